// The parts of a kitchen's picture that don't depend on the dough. The picture is 400 by 190.
import ./kitchens { Kitchen }

table wall_color(kitchen: Kitchen) -> Literal {
  :january => "#c9d5dc"
  :august  => "#f6dfa4"
  :flat    => "#e9d3c8"
  :cottage => "#cfd8c0"
}

pub view Room(kitchen: Kitchen) {
  <rect width="400" height="190" fill={wall_color(kitchen)}/>
  <rect y="116" width="400" height="74" fill="white" opacity="0.4"/>
  <path d="M0 116h400M0 138h400" stroke="white" opacity="0.7"/>
  <path d="M10 153h400" stroke="white" stroke-width="74" stroke-dasharray="1 21" opacity="0.7"/>
  <svg x="18" y="14" width="104" height="86" viewBox="0 0 104 86">
    match kitchen {
      :january => <Snow/>
      :august => <Sunshine/>
      :flat => <Rooftops/>
      :cottage => <Sea/>
    }
  </svg>
  <path d="M18 14h104v86H18zM70 14v86M18 50h104" fill="none" stroke="#fffaf0" stroke-width="4"/>
  <path d="M8 8h24q-2 44-18 62l4 28H8zM132 8h-24q2 44 18 62l-4 28h10z" fill="#b8574a"/>
  <path d="M4 8h132" stroke="#6d4a2c" stroke-width="3" stroke-linecap="round"/>
  <rect x="10" y="99" width="120" height="6" rx="2" fill="#fffaf0"/>
  <Shelf/>
  <rect y="160" width="278" height="12" rx="3" fill="#bd8b52"/>
  <rect y="172" width="270" height="18" fill="#96683a"/>
  <path d="M18 160l3-34-3-8h32l-3 8 3 34z" fill="#fbf5e6" stroke="#d5c5a3"/>
  <path
    d="M34 154v-20m0 6l-5-5m5 5l5-5m-5 12l-5-5m5 5l5-5"
    stroke="#c08f3c"
    stroke-width="1.6"
    stroke-linecap="round"
  />
}

// Ida's photograph stands between the jars.
view Shelf() {
  <rect x="156" y="22" width="17" height="24" rx="3" fill="#e08a2c"/>
  <rect x="155" y="19" width="19" height="5" rx="1" fill="#fffaf0"/>
  <rect x="188" y="13" width="28" height="32" fill="#e7dcc6" stroke="#6d4a2c" stroke-width="3"/>
  <circle cx="202" cy="19.5" r="2.6" fill="#8c8378"/>
  <circle cx="202" cy="26" r="6" fill="#8c8378"/>
  <circle cx="202" cy="28" r="4.6" fill="#dcb592"/>
  <path d="M193 43.5q1-10 9-10t9 10z" fill="#6f8ba3"/>
  <path d="M232 46q-5-12 2-20l-3-5h15v6q6 8 2 19z" fill="#5f86b0"/>
  <rect x="146" y="46" width="114" height="5" rx="2" fill="#96683a"/>
}

view AppleTree() {
  <path
    d="M34 76V46m0 12L22 42m12 8l12-16m-12 12l-3-16"
    stroke="#5b4632"
    stroke-width="3"
    stroke-linecap="round"
  />
}

view Snow() {
  <rect width="104" height="86" fill="#7d95b3"/>
  <path d="M0 68q30-10 56-2t48-4v24H0z" fill="#f3f7fb"/>
  <AppleTree/>
  <circle cx="44" cy="32" r="2.6" fill="#cf4b35"/>
  <g class="snowfall" fill="white">
    // The flakes are drawn twice, a window's height apart, so that their fall can loop.
    for flake in 0..44 {
      <circle
        cx={flake % 22 * 37 % 104}
        cy={(flake % 22).pow(2) * 13 % 86 - flake / 22 * 86}
        r="1.3"
      />
    }
  </g>
}

view Sunshine() {
  <rect width="104" height="86" fill="#8fcdec"/>
  <circle cx="74" cy="19" r="17" fill="#fff3b8" opacity="0.6"/>
  <circle cx="74" cy="19" r="11" fill="#ffd84d"/>
  <path d="M0 68q30-10 56-2t48-4v24H0z" fill="#9dbb55"/>
  <AppleTree/>
  <path d="M16 48a11 11 0 0 1 2-19a15 15 0 0 1 29-1a11 11 0 0 1 2 21q-16 7-33-1z" fill="#548a43"/>
  <path d="M24 42h0M35 26h0M44 44h0" stroke="#cf4b35" stroke-width="5" stroke-linecap="round"/>
}

view Rooftops() {
  <rect width="104" height="86" fill="#c3dcea"/>
  <path d="M0 86V44h22V24h24v30h16V34h22v16h20v36z" fill="#8a8496"/>
  <path
    d="M29 30v56m10-56v56M69 42v44m8-44v44M12 52v34"
    stroke="#f7e7b0"
    stroke-width="4"
    stroke-dasharray="5 6"
  />
}

view Sea() {
  <rect width="104" height="86" fill="#d3dde0"/>
  <rect y="52" width="104" height="34" fill="#5d8c9c"/>
  <path d="M0 86V46q26 0 44 40z" fill="#75855a"/>
  <path d="M72 60V42l11 18zm-8 2h21l-4 5H68z" fill="#fffaf0"/>
  <path d="M26 22q5-5 9 0q4-5 9 0" fill="none" stroke="#56626a" stroke-width="1.3"/>
}

// `time` is in minutes from midnight.
pub view WallClock(time: Int) {
  <g transform="translate(336 36)" stroke="#4a3421" stroke-linecap="round">
    <circle r="23" fill="#fffaf0" stroke-width="3"/>
    for hour in 0..12 { <path d="M0-19v2" transform="rotate({hour * 30})"/> }
    <path class="hour-hand" d="M0 0v-11" stroke-width="2.6" transform="rotate({time % 720 / 2})"/>
    <path class="minute-hand" d="M0 0v-16" stroke-width="1.5" transform="rotate({time % 60 * 6})"/>
  </g>
}
