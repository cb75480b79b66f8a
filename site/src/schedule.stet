// A kitchen's steps, set against one of Len's days. They never wait for him.
import ./days { Day }
import ./punctuality {
  clashes, is_away, minutes_counted, minutes_late, minutes_there, suits, time_after,
}
import ./recipe { Card }
import ./stages { Stage, total_minutes }

// When one step starts and ends. It needs Len from `needed_from` until its end.
pub data Slot { card: Card, start: Int, needed_from: Int, end: Int, is_clash: Bool }

// `at` is the position of the step that Len names for it.
pub data Lateness { minutes: Int, at: Int }

pub fn slots_for(stages: [Stage], day: Day) -> List<Slot> {
  claim result.size == stages.size
  claim every at, slot in result {
    slot.card == stages[at].card
      and slot.start == time_after(stages, at, day)
      and slot.end == time_after(stages, at + 1, day)
  }

  claim every slot in result {
    slot.needed_from == if slot.card.work is :rest(_) { slot.end } else { slot.start }
  }

  claim every at, slot in result { slot.is_clash == clashes(stages, at, day) }

  // No day makes a step longer or shorter, or leaves a gap before it.
  claim every at, slot in result { slot.end - slot.start == stages[at].minutes }
  claim every at in 1..result.size { result[at].start == result[at - 1].end }

  List.filled_by(stages.size, at => {
    card = stages[at].card
    start = day.start + total_minutes(stages[..at])
    end = start + stages[at].minutes
    needed_from = if card.work is :rest(_) { end } else { start }
    is_clash = day.absence() is some(away) and needed_from < away.back and end > away.leaves
    prove if is_clash and day.absence() is some(away) {
      is_away(day, max(needed_from, away.leaves + 1))
    }

    Slot { card, start, needed_from, end, is_clash }
  })
}

// How long the step takes, not counting the time that Len is away.
pub fn Slot.minutes_at_home(self, day: Day) -> Int {
  require @start <= @end
  claim result == minutes_there(day, @start, @end)

  away = day.absence() else return @end - @start
  @end - @start - max(min(@end, away.back) - max(@start, away.leaves), 0)
}

pub fn first_clash(stages: [Stage], day: Day) -> Size? {
  claim if result is some(at) { at < stages.size and clashes(stages, at, day) }
  claim every earlier in 0..(result else stages.size) { not clashes(stages, earlier, day) }

  // A step that takes no time is never the first, since the one before it ends at the same minute.
  claim if result is some(at) { stages[at].minutes > 0 }

  slots_for(stages, day).find_where(slot => slot.is_clash)
}

// Returns none if the loaf is in time.
pub fn lateness(stages: [Stage], day: Day) -> Lateness? {
  claim (result is none) == (minutes_late(stages, day) <= 0)
  claim if result is some(late) { late.minutes == minutes_late(stages, day) }
  claim if result is some(late) {
    0 <= late.at < stages.size and every other in 0..stages.size {
      (minutes_counted(stages, other, day), other)
        <= (minutes_counted(stages, late.at, day), late.at)
    }
  }

  minutes = day.start + total_minutes(stages) - day.deadline
  if minutes <= 0 { return none }

  slots = slots_for(stages, day)
  var longest = 0
  for at, slot in slots {
    if slot.minutes_at_home(day) >= slots[longest].minutes_at_home(day) { longest = at }
  }

  Lateness { minutes, at: longest }
}

pub fn fits(stages: [Stage], day: Day) -> Bool {
  claim result == suits(stages, day)

  // A recipe that fits never leaves a loaf in the oven, or a step to be ended, with nobody there.
  claim if result {
    every at, stage in stages {
      not is_away(day, time_after(stages, at + 1, day))
        and if stage.card.work is :bake(_, _) {
          every moment in time_after(stages, at, day)..time_after(stages, at + 1, day) {
            not is_away(day, moment)
          }
        }
    }
  }

  first_clash(stages, day) is none and lateness(stages, day) is none
}
