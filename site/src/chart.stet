// The dough's size, strength and heat through a bake, over a band for each step.
import ./dough { Dough, degree, full, percent }
import ./sheet { kind_of }
import ./stages { Stage, total_minutes }
import ./timeline { Frame }
import ./wording { time_taken, times_its_size }

const left = 62.0
const width = 328.0
const lane_height = 28.0

table Lane | label: Str | floor: F64 {
  size     | "Size"     | 48.0
  strength | "Strength" | 80.0
  heat     | "Heat"     | 112.0
}

// `frames` are those played so far. `span` is the minutes across, which both kitchens share.
pub view Chart(stages: [Stage], frames: [Frame], span: Int) {
  <svg class="chart" viewBox="0 0 400 128" role="group" aria-label="The dough over time">
    for at, stage in stages key at {
      start = across(total_minutes(stages[..at]), span)
      room = across(stage.minutes, span) - left
      <g class="band kind-{kind_of(stage.card.work).name}">
        <rect class="wash" x={start} y="2" width={max(room - 0.7, 0.4)} height="110"/>
        <rect x={start} y="2" width={max(room - 0.7, 0.4)} height="13"/>
        if room > 8.0 { <text x={start + room / 2.0} y="12">{at + 1}</text> }
      </g>
    }
    for lane in Lane.all { <LaneLine lane={lane} frames={frames} span={span}/> }
    <text x={left} y="125">"0"</text>
    <text class="span" x={left + width} y="125" text-anchor="end">{time_taken(span)}</text>
  </svg>
}

view LaneLine(lane: Lane, frames: [Frame], span: Int) {
  now = frames.last() else return
  points =
    frames.map(it => "{across(it.elapsed, span).to_fixed(1)},{lane.level(it.dough).to_fixed(1)}")

  <g class="lane lane-{lane.name}">
    <text x="10" y={lane.floor - 16.0}>{lane.label}</text>
    <text class="reading" x="10" y={lane.floor - 2.0}>{lane.reading(now.dough)}</text>
    <path d="M{left} {lane.floor}h{width}"/>
    <polyline points={points.join(" ")}/>
    <circle cx={across(now.elapsed, span)} cy={lane.level(now.dough)} r="2.5"/>
  </g>
}

fn across(minutes: Int, span: Int) -> F64 { left + width * F64(minutes) / F64(span) }

// The lanes' tops are 2.5 times the mixed size, a strength of 100, and 100 °C.
fn Lane.level(self, dough: Dough) -> F64 {
  fraction = match self {
    :size => F64(dough.air) / F64(150 * percent)
    :strength => F64(dough.strength) / F64(full)
    :heat => F64(dough.warmth) / F64(100 * degree)
  }

  @floor - lane_height * fraction
}

fn Lane.reading(self, dough: Dough) -> Text {
  match self {
    :size => times_its_size(dough.air)
    :strength => "{dough.strength / percent}"
    :heat => "{dough.warmth / degree} °C"
  }
}
