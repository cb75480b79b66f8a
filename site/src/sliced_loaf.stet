// A loaf cut open on the board, with the outline of the one that Len remembers.
import ./crust_color { CrustColor }
import ./dough { Dough }
import ./faults { Aspect, Fault }
import ./recipe { her_way }
import ./remarks
import ./slice { Point, Profile, holes_in, profile_of, rawness }
import ./stages { follow, loaf_of }
import ./trial { Trial }

const her_loaf: Dough = loaf_of(follow(her_way, :january))

pub view SlicedLoaf(trial: Trial) {
  live profile = profile_of(trial.loaf())
  live headlines = Aspect.all.map(aspect => remarks.headline(trial, aspect)).join(". ")

  <svg
    class="slice"
    viewBox="-200 -215 400 262"
    role="img"
    aria-label="{trial.kitchen.title}’s loaf, sliced. {@headlines}."
  >
    <rect x="-194" y="-3" width="388" height="15" rx="6" fill="#c79a62"/>
    <path d="M-180 3h130m30 4h150m20-5h30" stroke="#a97b45" stroke-linecap="round"/>
    <ellipse rx={@profile.width * 0.47} ry="4" fill="#4a2c10" opacity="0.3"/>
    <CutFace loaf={trial.loaf()} seed={Int(trial.kitchen)}/>
    if not trial.criticisms.is_empty() { <HerOutline/> }
    <Callout
      from={Point { x: -192.0, y: -198.0 }}
      to={@profile.edge(2.4)}
      words="Crust: {remarks.headline(trial, :crust).lower_ascii()}"
    />
    <Callout
      from={Point { x: 192.0, y: 38.0 }}
      to={Point { x: @profile.width * 0.28, y: -@profile.height * 0.4 }}
      words="Holes: {remarks.headline(trial, :holes).lower_ascii()}"
    />
  </svg>
}

view CutFace(loaf: Dough, seed: Int) {
  live profile = profile_of(loaf)
  live path = @profile.path()

  <clipPath id="face-{seed}"><path d={@path}/></clipPath>
  <linearGradient id="hollow-{seed}" x2="1" y2="0.6">
    <stop stop-color="#9a723c"/>
    <stop offset="1" stop-color="#dfc48f"/>
  </linearGradient>
  <CrustColor dough={loaf} class="face">
    <path
      class="far-side"
      d={@path}
      fill="currentColor"
      transform="translate(11 -3) scale(0.98 1.03)"
    />
    <g clip-path="url(#face-{seed})">
      <path d={@path} fill="#f6e8c6"/>
      <path
        class="soft"
        d={@path}
        fill="none"
        stroke="currentColor"
        stroke-width={@profile.crust * 3.5}
        opacity="0.45"
      />
      <g fill="url(#hollow-{seed})">
        for at, hole in holes_in(loaf, seed) key at {
          <ellipse
            class="hole"
            rx={hole.radius}
            ry={hole.radius * hole.flatness}
            transform="translate({hole.center.x} {hole.center.y}) rotate({hole.tilt})"
          />
        }
      </g>
      <Blemishes loaf={loaf} profile={@profile}/>
      <path
        class="crust"
        d={@path}
        fill="none"
        stroke="currentColor"
        stroke-width={@profile.crust * 2.0}
        stroke-linejoin="round"
      />
    </g>
  </CrustColor>
}

// These are drawn for a face that's 100 by 100, and stretched to fit.
view Blemishes(loaf: Dough, profile: Profile) {
  live raw = rawness(loaf)

  <g
    transform="scale({profile.width / 100.0} {profile.height / 100.0})"
    fill="none"
    stroke-linecap="round"
  >
    if @raw > 0.0 {
      <ellipse
        class="raw soft"
        cy="-36"
        rx={42.0 * @raw}
        ry={30.0 * @raw}
        fill="#c4b491"
        opacity="0.92"
      />
    }
    if Fault.streaky.is_in(loaf) {
      <path
        class="streaks"
        d="M-32-40q8-16 20-12M4-62q12 0 16 14M-8-24q14 6 28-4"
        stroke="white"
        stroke-width="3"
      />
    }
    if Fault.smeared.is_in(loaf) {
      <path
        class="smears"
        d="M-26-54l16 3M2-58l18 4M-34-34l20 4M8-38l22 4M-14-19l20 3"
        stroke="#cbb78c"
        stroke-width="2.5"
        opacity="0.8"
      />
    }
  </g>
}

view HerOutline() {
  <g class="hers">
    <path d={profile_of(her_loaf).path()}/>
    <path d="M122-202h22"/>
    <text x="192" y="-198" text-anchor="end">"her loaf"</text>
  </g>
}

// The words sit in a corner, and the line leaves from the side of them that faces the loaf.
view Callout(from: Point, to: Point, words: Str) {
  live is_top_left = from.x < 0.0
  live start = if @is_top_left {
    "{from.x + 22.0} {from.y + 6.0}"
  } else {
    "{from.x - 50.0} {from.y - 15.0}"
  }

  <g class="callout">
    <text x={from.x} y={from.y} text-anchor={if @is_top_left { "start" } else { "end" }}>
      {words}
    </text>
    <path d="M{@start}L{to.x} {to.y}"/>
    <circle cx={to.x} cy={to.y} r="2.5"/>
  </g>
}
