// A kitchen's steps, set against one of Len's days. They never wait for him.
import ./days { Day }
import ./recipe { Card }
import ./stages { Stage, total_minutes }

// When one step starts and ends.
pub data Slot { card: Card, start: Int, end: Int, is_clash: Bool }

// `at` is the position of the step that Len names for it.
pub data Lateness { minutes: Int, at: Int }

pub fn slots_for(stages: [Stage], day: Day) -> List<Slot> {
  List.filled_by(stages.size, at => {
    card = stages[at].card
    start = day.start + total_minutes(stages[..at])
    end = start + stages[at].minutes
    needed_from = if card.work is :rest(_) { end } else { start }
    is_clash = day.absence() is some(away) and needed_from < away.back and end > away.leaves
    Slot { card, start, end, is_clash }
  })
}

// How long the step takes, not counting the time that Len is away.
pub fn Slot.minutes_at_home(self, day: Day) -> Int {
  away = day.absence() else return @end - @start
  @end - @start - max(min(@end, away.back) - max(@start, away.leaves), 0)
}

pub fn first_clash(stages: [Stage], day: Day) -> Size? {
  slots_for(stages, day).find_where(slot => slot.is_clash)
}

// Returns none if the loaf is in time.
pub fn lateness(stages: [Stage], day: Day) -> Lateness? {
  minutes = day.start + total_minutes(stages) - day.deadline
  if minutes <= 0 { return none }

  slots = slots_for(stages, day)
  var longest = 0
  for at, slot in slots {
    if slot.minutes_at_home(day) >= slots[longest].minutes_at_home(day) { longest = at }
  }

  Lateness { minutes, at: longest }
}

pub fn fits(stages: [Stage], day: Day) -> Bool {
  first_clash(stages, day) is none and lateness(stages, day) is none
}
