// The steps drawn against Len's time away and the deadline. Each has a lane of its own, so that a
// short one can be seen. It's laid out in percentages, so its words don't shrink on a phone.
import ./days { Day }
import ./schedule { Slot }
import ./sheet { kind_of }
import ./wording { absence_times, time_and_day }

const lane_height = 14
const least_width = 0.8

// `longest_minutes` is the slower kitchen's time, so that both are drawn to the same scale.
pub view DayChart(slots: [Slot], day: Day, longest_minutes: Int) {
  live span = max(longest_minutes, day.deadline - day.start)
  live floor = slots.size * lane_height + 4

  fn across(time: Int) -> F64 { 100.0 * F64(time - day.start) / F64(@span) }

  <figure class="day-chart">
    <svg height={@floor + 16} role="img" aria-label="The steps against Len’s day">
      if day.absence() is some(away) {
        left = across(away.leaves)
        <rect
          class="away"
          x={percentage(left)}
          width={percentage(across(away.back) - left)}
          height={@floor}
        />
      }
      <line class="axis" x2="100%" y1={@floor} y2={@floor}/>
      deadline = percentage(across(day.deadline))
      <line class="deadline" x1={deadline} x2={deadline} y2={@floor}/>
      for at, slot in slots key at {
        <Bar
          at={at}
          slot={slot}
          left={across(slot.start)}
          needed_from={across(slot.needed_from)}
          right={across(slot.end)}
        />
      }
      <text class="edge" y={@floor + 14}>{time_and_day(day.start)}</text>
      <text class="edge" x="100%" y={@floor + 14} text-anchor="end">
        {time_and_day(day.start + @span)}
      </text>
    </svg>
    <figcaption>
      if day.absence() is some(away) { <span class="away-key">"He’s {absence_times(away)}"</span> }
      <span class="deadline-key">"Wanted by {time_and_day(day.deadline)}"</span>
    </figcaption>
  </figure>
}

// A bar is thick wherever Len is needed.
view Bar(at: Int, slot: Slot, left: F64, needed_from: F64, right: F64) {
  live top = at * lane_height + 3
  live thick_from = min(needed_from, right - least_width)

  <g class="bar kind-{kind_of(slot.card.work).name}" class.clashing={slot.is_clash}>
    if slot.card.work is :rest(_) {
      <rect
        class="waiting"
        x={percentage(left)}
        y={@top + 3}
        width={percentage(right - left)}
        height="4"
      />
    }
    <rect
      class="needed"
      x={percentage(@thick_from)}
      y={@top}
      width={percentage(right - @thick_from)}
      height="10"
    />
    <text x={percentage(left)} dx="-6" y={@top + 9} text-anchor="end">{at + 1}</text>
    if slot.is_clash {
      <text x={percentage(right)} dx="4" y={@top + 9}>"!"</text>
    }
  </g>
}

fn percentage(percent: F64) -> Text { "{percent.to_fixed(1)}%" }
