// When each step starts and ends in one kitchen, and what Len has to say about that.
import fields
import extra/data_table
import ./day_chart { DayChart }
import ./days { Day }
import ./schedule { Slot, first_clash, lateness, slots_for }
import ./sheet { Kind, kind_of }
import ./trial { Trial }
import ./verdict { StepLink }
import ./wording { absence_times, clock_time, later_day, time_and_day, time_taken }

data Row { number: Int, kind: Kind, start: Int, end: Int, is_clash: Bool }
Row is fields.Fields

pub view Timetable(trial: Trial, day: Day, longest_minutes: Int) {
  live slots = slots_for(trial.stages, day)
  live rows = List.filled_by(@slots.size, at => row_for(at, @slots[at]))
  live columns = [
    data_table.column("number", "Step", sortable: false),
    data_table.column("start", "Starts", sortable: false),
    data_table.column("end", "Ends", sortable: false),
  ]
  live table = data_table.table(@rows, row => "{row.number}", @columns)

  <div class="timetable">
    <DayChart slots={@slots} day={day} longest_minutes={longest_minutes}/>
    <data_table.Table table={@table} label="Timetable for {trial.kitchen.title}" cards={false}>
      view cell(row, field) {
        match field {
          "start" => <Time time={row.start}/>
          "end" => <Time time={row.end}/>
          else => <StepCell row={row}/>
        }
      }
    </data_table.Table>
  </div>
}

fn row_for(at: Int, slot: Slot) -> Row {
  Row {
    number: at + 1,
    kind: kind_of(slot.card.work),
    start: slot.start,
    end: slot.end,
    is_clash: slot.is_clash,
  }
}

view StepCell(row: Row) {
  <span class="what kind-{row.kind.name}">
    <span class="step-number">{row.number}</span>
    " {row.kind.label} "
    if row.is_clash { <b class="clash">"clash"</b> }
  </span>
}

view Time(time: Int) {
  {clock_time(time)}
  if later_day(time) is some(day) { " " <small>{day}</small> }
}

pub view Timekeeping(trial: Trial, day: Day) {
  live slots = slots_for(trial.stages, day)
  last = @slots.last() else return

  <div class="timekeeping">
    if first_clash(trial.stages, day) is some(at) and day.absence() is some(away) {
      slot = @slots[at]
      <p class="trouble first-clash">
        <StepLink at={at} card={slot.card}/>
        " needs Len {when_needed(slot)}, but he’d be {absence_times(away)}."
      </p>
    }
    if lateness(trial.stages, day) is some(late) {
      slot = @slots[late.at]
      <p class="trouble late">
        "It’s ready at {time_and_day(last.end)}, which is {time_taken(late.minutes)} late. "
        <StepLink at={late.at} card={slot.card}/>" {longest(slot, day)}"
      </p>
    } else {
      <p class="in-time">"It’s ready at {time_and_day(last.end)}, in time."</p>
    }
  </div>
}

// This is only asked of the first clash, which always takes some time.
fn when_needed(slot: Slot) -> Text {
  if slot.needed_from == slot.end { return "when it ends at {time_and_day(slot.end)}" }
  "from {time_and_day(slot.needed_from)} to {time_and_day(slot.end)}"
}

fn longest(slot: Slot, day: Day) -> Text {
  counted = slot.minutes_at_home(day)
  away = day.absence() else return "took longest, at {time_taken(counted)}."
  "took longest, at {time_taken(counted)}, not counting any time that he’s {away.whereabouts}."
}
