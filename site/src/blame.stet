// Tracing a fault back to a step. The functions here see only a gauge's readings, in which step
// `at` took the gauge from `readings[at]` to `readings[at + 1]`.

// The step raised the gauge, and no later step brought it back down to where it was.
pub spec fn rose_for_good(readings: [Int], at: Int) -> Bool {
  0 <= at < readings.size - 1
    and every later in (at + 1)..readings.size { readings[later] > readings[at] }
}

// The step lowered the gauge, and no later step raised it to `least` or more.
pub spec fn lost_for_good(readings: [Int], at: Int, least: Int) -> Bool {
  0 <= at < readings.size - 1
    and readings[at + 1] < readings[at]
    and every later in (at + 2)..readings.size {
      if readings[later] > readings[later - 1] { readings[later] < least }
    }
}

pub fn fell_for_good(readings: [Int], at: Int, least: Int) -> Bool {
  claim result == lost_for_good(readings, at, least)

  0 <= at < readings.size - 1
    and readings[at + 1] < readings[at]
    and every later in (at + 2)..readings.size {
      readings[later] < least or readings[later] <= readings[later - 1]
    }
}

// The gauge was under `least` when the step ended, and after every step since.
pub spec fn left_short(readings: [Int], at: Int, least: Int) -> Bool {
  0 <= at < readings.size - 1 and every later in (at + 1)..readings.size { readings[later] < least }
}

// No step added more for good than this one, and no later one added as much.
pub spec fn rose_the_most(readings: [Int], at: Int) -> Bool {
  0 <= at < readings.size - 1 and every other in 0..(readings.size - 1) {
    lead = (lowest_from(readings, at + 1) - readings[at])
      - (lowest_from(readings, other + 1) - readings[other])
    lead > 0 or (lead == 0 and other <= at)
  }
}

spec fn lowest_from(readings: [Int], from: Int) -> Int {
  if not (0 <= from < readings.size - 1) { return readings.last() else 0 }
  min(readings[from], lowest_from(readings, from + 1))
}

// Finds the step that added the most, counting only what later steps didn't take away again.
pub fn largest_lasting_rise(readings: [Int]) -> Int {
  require readings.size >= 2 and readings[0] < readings[readings.size - 1]
  claim rose_for_good(readings, result)
  claim rose_the_most(readings, result)

  var floor = readings[readings.size - 1], best = 0, best_rise = 0
  for at in reverse 0..(readings.size - 1) {
    // No later reading is under `floor`, so a rise up to there was never taken away.
    invariant every later in (at + 1)..readings.size { readings[later] >= floor }
    invariant if best_rise > 0 {
      rose_for_good(readings, best)
    } else {
      floor == readings[readings.size - 1]
    }

    invariant floor == lowest_from(readings, at) and best_rise >= 0
    invariant if best_rise > 0 {
      at <= best and best_rise == lowest_from(readings, best + 1) - readings[best]
    }

    invariant every other in at..(readings.size - 1) {
      lead = best_rise - (lowest_from(readings, other + 1) - readings[other])
      lead > 0 or (lead == 0 and (other <= best or best_rise == 0))
    }

    rise = floor - readings[at]
    if rise > best_rise { (best, best_rise) = (at, rise) }
    floor = min(floor, readings[at])
  }

  best
}

// Finds the last step that either let the gauge fall short, or had the job of raising it and
// didn't raise it enough. Returns none if it was short all along, and no step had that job.
pub fn last_missed_chance(readings: [Int], least: Int, had_the_job: [Bool]) -> Int? {
  require readings.size == had_the_job.size + 1 and readings[had_the_job.size] < least
  claim if result is some(at) {
    left_short(readings, at, least)
      and (had_the_job[at] or readings[at] >= least)
      and every later in (at + 1)..had_the_job.size { not had_the_job[later] }
  }

  claim if result is none {
    not had_the_job.has(true) and readings.all(reading => reading < least)
  }

  for at in reverse 0..had_the_job.size {
    if had_the_job[at] or readings[at] >= least { return at }
  }

  none
}

expect largest_lasting_rise([0, 90, 95, 100]) == 0

// Most of the first rise was knocked out again, so the second counts for more.
expect largest_lasting_rise([0, 100, 30, 120]) == 2
expect fell_for_good([0, 70, 55, 45], 1, 50) and fell_for_good([0, 40, 20, 45], 1, 50)
expect not fell_for_good([0, 70, 20, 50, 45], 1, 50) and not fell_for_good([0, 40, 40], 1, 50)
expect last_missed_chance([0, 40, 45, 44], 50, [true, true, false]) == 1
expect last_missed_chance([0, 60, 45, 44], 50, [true, false, false]) == 1
expect last_missed_chance([0, 0, 0], 50, [false, false]) is none
