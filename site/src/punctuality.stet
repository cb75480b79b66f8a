// What it means to clash or to be late, for the claims. The days' times are given again here, apart
// from their table, which is held to them.
import ./days { Day }
import ./stages { Stage }

pub spec fn starting_time(day: Day) -> Int {
  match day {
    :lunch => 420    // 07:00
    :market => 480   // 08:00
    :picnic => 1080  // 18:00
  }
}

pub spec fn wanted_by(day: Day) -> Int {
  match day {
    :lunch => 780    // 13:00
    :market => 1140  // 19:00
    :picnic => 2160  // 12:00 next day
  }
}

pub spec fn is_away(day: Day, moment: Int) -> Bool {
  match day {
    :lunch => false
    :market => 540 < moment < 780    // 09:00 to 13:00
    :picnic => 1320 < moment < 1830  // 22:00 to 06:30 next day
  }
}

// Of the minutes from `start` to `end`, these are the ones that he's there from first to last.
pub spec fn minutes_there(day: Day, start: Int, end: Int) -> Int {
  decreases max(end - start, 0)

  if end <= start { return 0 }
  is_there = not is_away(day, end - 1) and not is_away(day, end)
  minutes_there(day, start, end - 1) + (if is_there { 1 } else { 0 })
}

// The time at which this many steps are over.
pub spec fn time_after(stages: [Stage], steps: Int, day: Day) -> Int {
  starting_time(day) + stages[..steps].sum(stage => stage.minutes)
}

pub spec fn clashes(stages: [Stage], at: Int, day: Day) -> Bool {
  (start, end) = (time_after(stages, at, day), time_after(stages, at + 1, day))
  match stages[at].card.work {
    :rest(_) => is_away(day, end)
    :mix(_, _) | :fold | :shape | :bake(_, _) => any moment in start..=end { is_away(day, moment) }
  }
}

pub spec fn minutes_counted(stages: [Stage], at: Int, day: Day) -> Int {
  minutes_there(day, time_after(stages, at, day), time_after(stages, at + 1, day))
}

pub spec fn minutes_late(stages: [Stage], day: Day) -> Int {
  time_after(stages, stages.size, day) - wanted_by(day)
}

pub spec fn suits(stages: [Stage], day: Day) -> Bool {
  opaque

  minutes_late(stages, day) <= 0 and every at in 0..stages.size { not clashes(stages, at, day) }
}
