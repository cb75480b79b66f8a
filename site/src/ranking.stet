// Which card is named, of those that contributed. This is the rule that blame.stet is held to.
import ./effort { left_undone }
import ./fairness {
  did_harm, fell_for_good_spec, has_the_job, levels, only_paused, stopped_short_or_lowered,
}
import ./faults { Fault }
import ./gauges { Gauge }
import ./kitchens { Kitchen }
import ./stages { Stage }

pub spec fn is_most_to_blame(stages: [Stage], at: Int, fault: Fault, kitchen: Kitchen) -> Bool {
  opaque

  gauge = fault.gauge
  :at_least(least) = fault.limit else return rose_the_most(levels(stages, gauge), at)
  is_nobodys_lapse = every other in 0..stages.size {
    not stopped_short_or_lowered(stages, other, gauge, least, kitchen)
  }

  if is_nobodys_lapse {
    had_the_last_chance(stages, at, gauge, least)
  } else {
    cost_the_most(stages, at, gauge, least, kitchen)
  }
}

// No step added more for good than this one, and no later one added as much.
pub spec fn rose_the_most(readings: [Int], at: Int) -> Bool {
  0 <= at < readings.size - 1 and every other in 0..(readings.size - 1) {
    lead = (lowest_from(readings, at + 1) - readings[at])
      - (lowest_from(readings, other + 1) - readings[other])
    lead > 0 or (lead == 0 and other <= at)
  }
}

pub spec fn lowest_from(readings: [Int], from: Int) -> Int {
  if not (0 <= from < readings.size - 1) { return readings.last() else 0 }
  min(readings[from], lowest_from(readings, from + 1))
}

// It's the last step that had the job or was given a dough with enough, or else the first Bake.
spec fn had_the_last_chance(stages: [Stage], at: Int, gauge: Gauge, least: Int) -> Bool {
  if had_a_chance(stages, at, gauge, least) {
    return every later in (at + 1)..stages.size { not had_a_chance(stages, later, gauge, least) }
  }

  0 <= at < stages.size and stages[at].card.work is :bake(_, _) and every other, stage in stages {
    not had_a_chance(stages, other, gauge, least)
      and (other >= at or stage.card.work is not :bake(_, _))
  }
}

spec fn had_a_chance(stages: [Stage], at: Int, gauge: Gauge, least: Int) -> Bool {
  0 <= at < stages.size and (has_the_job(stages, at, gauge) or levels(stages, gauge)[at] >= least)
}

// Of the lapses that Len looks back at, those that did harm come first, and in each group a brief
// Rest comes last. Otherwise the costliest is named, and the later in a tie.
pub spec fn cost_the_most(
  stages: [Stage],
  at: Int,
  gauge: Gauge,
  least: Int,
  kitchen: Kitchen,
) -> Bool {
  is_a_lapse(stages, at, gauge, least, kitchen)
    and is_in_view(stages, at, gauge, least, kitchen)
    and every other in 0..stages.size {
      if is_in_view(stages, other, gauge, least, kitchen) {
        outranks(stages, at, other, gauge, least, kitchen)
      }
    }
}

pub spec fn is_a_lapse(
  stages: [Stage],
  at: Int,
  gauge: Gauge,
  least: Int,
  kitchen: Kitchen,
) -> Bool {
  did_harm(stages, at, gauge, least, kitchen)
    or fell_for_good_spec(levels(stages, gauge), at, least)
}

pub spec fn outranks(
  stages: [Stage],
  at: Int,
  other: Int,
  gauge: Gauge,
  least: Int,
  kitchen: Kitchen,
) -> Bool {
  if not is_a_lapse(stages, other, gauge, least, kitchen) { return true }
  is_harmful = did_harm(stages, at, gauge, least, kitchen)
  if is_harmful != did_harm(stages, other, gauge, least, kitchen) { return is_harmful }
  if only_paused(stages, at, gauge) != only_paused(stages, other, gauge) {
    return only_paused(stages, other, gauge)
  }

  lead = cost_of(stages, at, gauge, least, kitchen) - cost_of(stages, other, gauge, least, kitchen)
  lead > 0 or (lead == 0 and other <= at)
}

// What the step left undone or took away, whichever is more.
pub spec fn cost_of(stages: [Stage], at: Int, gauge: Gauge, least: Int, kitchen: Kitchen) -> Int {
  if not (0 <= at < stages.size) { return 0 }
  undone = left_undone(stages, at, gauge, least, kitchen)
  if not fell_for_good_spec(levels(stages, gauge), at, least) { return undone }
  max(undone, levels(stages, gauge)[at] - levels(stages, gauge)[at + 1])
}

// No later step stopped short or, not being a Rest, did harm to a dough that had enough.
pub spec fn is_in_view(
  stages: [Stage],
  at: Int,
  gauge: Gauge,
  least: Int,
  kitchen: Kitchen,
) -> Bool {
  every later, stage in stages {
    if later > at {
      left_undone(stages, later, gauge, least, kitchen) == 0
        and (stage.card.work is :rest(_)
          or levels(stages, gauge)[later] < least
          or not did_harm(stages, later, gauge, least, kitchen))
    }
  }
}
