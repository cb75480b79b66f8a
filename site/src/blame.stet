// Tracing a fault back to a step. What its claims mean is in fairness.stet and ranking.stet.
import ./effort { gain_from, left_undone }
import ./fairness {
  contributed, did_harm, fell_for_good_spec, is_a_bystander, is_fair, is_in_order,
  is_late_flour_spec, is_no_scapegoat, jobs_agree, left_short, only_paused, rose_for_good,
  stopped_short_or_lowered,
}
import ./faults { Fault }
import ./gauges { Gauge }
import ./kitchens { Kitchen }
import ./ranking {
  cost_of, cost_the_most, is_a_lapse, is_in_view, is_most_to_blame, lowest_from, outranks,
  rose_the_most,
}
import ./stages { Stage, loaf_of }

// A Rest that's no longer than this takes little strength, so it's the last card to be blamed.
const pause_minutes = 20

// How much a step is to blame for a shortfall. The fields are compared in this order.
data Rank { is_harmful: Bool, is_more_than_a_pause: Bool, cost: Int }
Rank is Ordered

const blameless = Rank { is_harmful: false, is_more_than_a_pause: false, cost: 0 }

// Returns the position of the step that Len names for this fault.
pub fn culprit(stages: [Stage], fault: Fault, kitchen: Kitchen) -> Int {
  require stages.any(is_baking) and fault.is_in(loaf_of(stages))
  proved require is_in_order(stages)
  claim contributed(stages, result, fault, kitchen)
  claim is_fair(stages, result, fault, kitchen)
  claim is_no_scapegoat(stages, result, fault, kitchen)
  claim is_most_to_blame(stages, result, fault, kitchen)

  levels = readings(stages, fault.gauge)
  :at_least(least) = fault.limit else return largest_lasting_rise(levels)
  proof jobs_agree(stages, fault.gauge)
  if costliest_lapse(stages, fault.gauge, least, kitchen) is some(at) { return at }

  had_the_job = stages.map(stage => fault.gauge.is_job_of(stage))
  if last_missed_chance(levels, least, had_the_job) is some(at) { return at }
  stages.find_where(is_baking) else panic("every recipe that's followed has a Bake card")
}

// Finds the step that cost the loaf most, looking back as far as the last one that left some of its
// job undone or spoiled a dough that had enough. A loss that made no difference to the loaf ranks
// lowest, and then a mere pause. Returns none if every step did its best.
fn costliest_lapse(stages: [Stage], gauge: Gauge, least: Int, kitchen: Kitchen) -> Int? {
  require gauge.read(loaf_of(stages)) < least
  claim if result is some(at) {
    0 <= at < stages.size and is_a_lapse(stages, at, gauge, least, kitchen)
  } else {
    every at in 0..stages.size {
      not stopped_short_or_lowered(stages, at, gauge, least, kitchen)
    }
  }

  claim if result is some(at) and not did_harm(stages, at, gauge, least, kitchen) {
    every other in 0..stages.size { not did_harm(stages, other, gauge, least, kitchen) }
  }

  claim if result is some(at) { not is_a_bystander(stages, at, gauge, least, kitchen) }
  claim if result is some(at) { cost_the_most(stages, at, gauge, least, kitchen) }

  levels = readings(stages, gauge)
  var worst: Int? = none, worst_rank = blameless
  for at in reverse 0..stages.size {
    // Nothing has ended the search yet, and `worst` outranks every step that it has passed.
    invariant is_in_view(stages, at - 1, gauge, least, kitchen)
    invariant if worst is some(found) {
      at <= found < stages.size
        and is_a_lapse(stages, found, gauge, least, kitchen)
        and worst_rank.is_harmful == did_harm(stages, found, gauge, least, kitchen)
        and worst_rank.is_more_than_a_pause != only_paused(stages, found, gauge)
        and worst_rank.cost == cost_of(stages, found, gauge, least, kitchen)
        and every other in at..stages.size { outranks(stages, found, other, gauge, least, kitchen) }
    }

    // If there has been no lapse so far, the dough can't have had enough.
    invariant if worst is none {
      worst_rank == blameless and every other in at..stages.size {
        not is_a_lapse(stages, other, gauge, least, kitchen) and levels[other + 1] < least
      }
    }

    undone = left_undone(stages, at, gauge, least, kitchen)
    taken = if fell_for_good(levels, at, least) { levels[at] - levels[at + 1] } else { 0 }
    is_harmful = undone > 0
      or is_late_flour(stages, at, gauge, least)
      or (taken > 0 and gain_from(stages[at].before, stages, at, gauge, kitchen) > 0)
    is_rest = stages[at].card.work is :rest(_)
    is_pause = gauge == :strength and is_rest and stages[at].minutes <= pause_minutes
    rank = Rank { is_harmful, is_more_than_a_pause: not is_pause, cost: max(undone, taken) }
    if (is_harmful or taken > 0) and rank > worst_rank { (worst, worst_rank) = (at, rank) }

    // Every rest slackens a dough a little, and the steps before it have to allow for that.
    spoiled_it = is_harmful and levels[at] >= least and not is_rest
    if undone > 0 or spoiled_it { break }
  }

  worst
}

// The readings can hide what flour takes from a folded dough, since its card goes on to knead it.
pub fn is_late_flour(stages: [Stage], at: Int, gauge: Gauge, least: Int) -> Bool {
  require 0 <= at < stages.size
  claim result == is_late_flour_spec(stages, at, gauge, least)

  gauge == :strength
    and stages[at].card.work.portion().flour > 0
    and stages[..at].any(stage => stage.card.work is :fold)
    and stages[at..].all(stage => gauge.read(stage.after) < least)
}

// The gauge's reading in the empty bowl, and then after each step.
fn readings(stages: [Stage], gauge: Gauge) -> List<Int> {
  claim result == fairness.levels(stages, gauge)

  List.filled_by(stages.size + 1, at => if at == 0 { 0 } else { gauge.read(stages[at - 1].after) })
}

fn is_baking(stage: Stage) -> Bool { stage.card.work is :bake(_, _) }

// The functions from here on see only a gauge's readings, in which step `at` took the gauge from
// `readings[at]` to `readings[at + 1]`.

fn fell_for_good(readings: [Int], at: Int, least: Int) -> Bool {
  claim result == fell_for_good_spec(readings, at, least)

  0 <= at < readings.size - 1
    and readings[at + 1] < readings[at]
    and every later in (at + 2)..readings.size {
      readings[later] < least or readings[later] <= readings[later - 1]
    }
}

// Finds the step that added the most, counting only what later steps didn't take away again.
fn largest_lasting_rise(readings: [Int]) -> Int {
  require readings.size >= 2 and readings[0] < readings[readings.size - 1]
  claim rose_for_good(readings, result)
  claim rose_the_most(readings, result)

  var floor = readings[readings.size - 1], best = 0, best_rise = 0
  for at in reverse 0..(readings.size - 1) {
    // No later reading is under `floor`, so a rise up to there was never taken away.
    invariant every later in (at + 1)..readings.size { readings[later] >= floor }
    invariant if best_rise > 0 {
      rose_for_good(readings, best)
    } else {
      floor == readings[readings.size - 1]
    }

    invariant floor == lowest_from(readings, at) and best_rise >= 0
    invariant if best_rise > 0 {
      at <= best and best_rise == lowest_from(readings, best + 1) - readings[best]
    }

    invariant every other in at..(readings.size - 1) {
      lead = best_rise - (lowest_from(readings, other + 1) - readings[other])
      lead > 0 or (lead == 0 and (other <= best or best_rise == 0))
    }

    rise = floor - readings[at]
    if rise > best_rise { (best, best_rise) = (at, rise) }
    floor = min(floor, readings[at])
  }

  best
}

// Finds the last step that either let the gauge fall under `least`, or had the job of raising it
// and didn't raise it enough. Returns none if it was short all along, and no step had that job.
fn last_missed_chance(readings: [Int], least: Int, had_the_job: [Bool]) -> Int? {
  require readings.size == had_the_job.size + 1 and readings[had_the_job.size] < least
  claim if result is some(at) {
    left_short(readings, at, least)
      and (had_the_job[at] or readings[at] >= least)
      and every later in (at + 1)..had_the_job.size { not had_the_job[later] }
  }

  claim if result is none {
    not had_the_job.has(true) and readings.all(reading => reading < least)
  }

  for at in reverse 0..had_the_job.size {
    if had_the_job[at] or readings[at] >= least { return at }
  }

  none
}

expect largest_lasting_rise([0, 90, 95, 100]) == 0

// Most of the first rise was knocked out again, so the second counts for more.
expect largest_lasting_rise([0, 100, 30, 120]) == 2
expect fell_for_good([0, 70, 55, 45], 1, 50) and fell_for_good([0, 40, 20, 45], 1, 50)
expect not fell_for_good([0, 70, 20, 50, 45], 1, 50) and not fell_for_good([0, 40, 40], 1, 50)
expect last_missed_chance([0, 40, 45, 44], 50, [true, true, false]) == 1
expect last_missed_chance([0, 60, 45, 44], 50, [true, false, false]) == 1
expect last_missed_chance([0, 0, 0], 50, [false, false]) is none
