// A picture of a kitchen, with the dough wherever the step has put it.
import ./crust_color { CrustColor }
import ./dough { Dough, degree }
import ./kitchens { Kitchen }
import ./recipe { Work }
import ./room { Room, WallClock }
import ./slice { fraction, profile_of }

// `work` is none until something has been baked.
pub view Scene(kitchen: Kitchen, work: Work?, dough: Dough, time: Int, is_playing: Bool) {
  <svg class="scene" class.playing={is_playing} viewBox="0 0 400 190" aria-hidden="true">
    <Room kitchen={kitchen}/>
    <WallClock time={time}/>
    <Cooker is_lit={work is some(:bake(_, _))}/>
    if work is some(:bake(_, has_lid)) {
      <g class="in-oven" transform="translate(336 170) scale(0.6)">
        <Round dough={dough}/>
        if has_lid { <path class="lid" d="M-62 0q0-74 62-74t62 74zM-7-79h14"/> }
      </g>
    } else {
      <g transform="translate(176 160)"><OnTheTable work={work} dough={dough}/></g>
    }
  </svg>
}

view OnTheTable(work: Work?, dough: Dough) {
  live is_in_hand = work is some(:fold | :shape)

  if work is some(:rest(:fridge)) { <Fridge/> }
  if work is some(:rest(:cupboard)) { <Boiler/> }
  if @is_in_hand or dough.is_baked or dough.roundness > 0 {
    <g class.worked={@is_in_hand}><Round dough={dough}/></g>
  } else {
    if work is none | some(:mix(_, _)) { <path class="spoon" d="M0-10L34-88"/> }
    <GlassBowl dough={dough}/>
  }
  if dough.is_baked and dough.warmth > 45 * degree {
    <path class="steam" d="M-20-66q-7-8 0-15t0-15M0-72q-7-8 0-15t0-15M20-66q-7-8 0-15t0-15"/>
  }
}

view Round(dough: Dough) {
  live profile = profile_of(dough)

  <CrustColor dough={dough} transform="scale(0.38)">
    <path class="dough" d={@profile.path()} fill="currentColor"/>
    if dough.is_baked and dough.roundness > 0 {
      for slash in -1..=1 {
        <path
          class="slash"
          d="M{slash * 55 - 16} {-@profile.height * 0.35}q8 {-@profile.height * 0.2} 32 {-@profile.height * 0.3}"
        />
      }
    }
  </CrustColor>
}

// The marks on the glass are at the dough's mixed height, and at twice that.
view GlassBowl(dough: Dough) {
  live depth = 26.0 * (1.0 + fraction(dough.air))

  <path d="M-46-66v48q0 18 18 18h56q18 0 18-18v-48z" fill="white" opacity="0.45"/>
  if dough.bowl.total() > 0 {
    <path
      class="dough"
      d="M-44 {-@depth}V-18q0 16 16 16h56q16 0 16-16V{-@depth}q-44-12-88 0z"
      fill="#eedcb0"
    />
    for bubble in 0..14 {
      <circle
        cx={bubble * 29 % 68 - 36}
        cy={-@depth * (0.2 + F64(bubble * 5 % 14) / 20.0)}
        r={fraction(dough.air) * F64(2 + bubble % 3) * 0.7}
        fill="#d6bb82"
      />
    }
  }
  <path class="glass" d="M-50-68l4 3v47q0 18 18 18h56q18 0 18-18v-47l4-3zM46-26h-9M46-52h-9"/>
}

view Cooker(is_lit: Bool) {
  <rect x="282" y="84" width="108" height="112" rx="7" fill="#f7f0de" stroke="#b9ab8c"/>
  <rect x="280" y="79" width="112" height="8" rx="3" fill="#3f3a36"/>
  for knob in 0..4 {
    <circle cx={303 + knob * 22} cy="97" r="4" fill="#3f3a36"/>
  }
  <path d="M298 109h76" stroke="#a09a90" stroke-width="3" stroke-linecap="round"/>
  <rect
    x="291"
    y="116"
    width="90"
    height="62"
    rx="6"
    fill={if is_lit { "#f7a440" } else { "#4b443e" }}
    stroke="#3f3a36"
    stroke-width="3"
  />
  <path d="M293 171h86" stroke="#2c2825" stroke-width="2"/>
}

view Fridge() {
  <rect
    x="-76"
    y="-100"
    width="152"
    height="98"
    rx="8"
    fill="#d5ebf7"
    stroke="white"
    stroke-width="6"
  />
  <path d="M78-102l20 8v88l-20 6z" fill="white" stroke="#b7c6cf"/>
  <path
    d="M-60-92v16m-7-12l14 8m0-8l-14 8"
    stroke="#5f86b0"
    stroke-width="1.5"
    stroke-linecap="round"
  />
}

view Boiler() {
  <circle cx="50" cy="-50" r="50" fill="#ff9d3c" opacity="0.22"/>
  <path d="M72-40V0m14-40V0" stroke="#b8703c" stroke-width="4"/>
  <rect x="60" y="-98" width="38" height="60" rx="5" fill="#fffaf0" stroke="#b9ab8c"/>
  <path d="M79-72q12 14 0 20q-12-6 0-20z" fill="#e5702a"/>
}
