// Whether a step did all that it could toward a gauge that ended up too low.
import ./dough { Dough }
import ./fairness { measure }
import ./gauges { Gauge }
import ./hindsight {
  Rerun, could_have_left, is_an_ending, is_its_best, is_the_gain, is_the_gain_from, is_the_lack,
  is_yet_to_show, level_at, no_ending_after,
}
import ./kitchens { Kitchen }
import ./recipe { Minutes, Sign }
import ./sheet { kind_of }
import ./signs { shows }
import ./stages { Stage, during, loaf_of }
import ./waiting { carry_on }
import ./weights { Grams }

// How much more the loaf would have had, if this step had done its job as well as it could.
pub fn left_undone(stages: [Stage], at: Int, gauge: Gauge, least: Int, kitchen: Kitchen) -> Int {
  claim result >= 0
  claim if not gauge.is_job_of(stages[at]) {
    result == 0
  } else if gauge is :flour | :water | :salt | :yeast | :live_yeast {
    is_the_lack(result, stages, at, gauge, least)
  } else {
    is_the_gain(result, stages, at, gauge, kitchen)
  }

  stage = stages[at]
  if not gauge.is_job_of(stage) { return 0 }

  // Weighing has no best, so what counts is the lack that no later step made up.
  if gauge.ingredient() is some(ingredient) {
    is_scale_full = Grams.of(stage.card.work.portion().grams(ingredient) + 1) is none
    if is_scale_full and gauge.read(stage.after) > gauge.read(stage.before) { return 0 }
    highest = stages[at..].map(it => gauge.read(it.after)).max() else panic("it has this stage")
    return max(least - highest, 0)
  }

  best = at_its_best(stage, gauge, kitchen)
  if gauge.read(best) == gauge.read(stage.after) { return 0 }

  // A later step may have finished the job or wiped it out, and then nothing was lost here.
  max(gain_from(best, stages, at, gauge, kitchen), 0)
}

// How much more the loaf would have had, if this step had left another dough.
pub fn gain_from(other: Dough, stages: [Stage], at: Int, gauge: Gauge, kitchen: Kitchen) -> Int {
  require 0 <= at < stages.size
  claim is_the_gain_from(result, other, stages, at, gauge, kitchen)

  var dough = other
  spec var doughs: [Dough] = [dough]
  for done, next in stages[(at + 1)..] {
    invariant doughs.size == done + 1 and doughs[0] == other and doughs[done] == dough
    invariant Rerun { doughs }.keeps_the_times_of(stages[at..=(at + done)], kitchen)

    dough = carry_on(dough.begin(next.card.work, kitchen), next.card.work, kitchen, next.minutes)
    spec doughs += [dough]
  }

  gauge.read(dough) - gauge.read(loaf_of(stages))
}

// The dough at whichever of its card's endings leaves the gauge highest. One pass tries them all,
// and goes beyond the longest time for as long as the dough changes, since a sign may yet come.
fn at_its_best(stage: Stage, gauge: Gauge, kitchen: Kitchen) -> Dough {
  claim is_its_best(result, stage, gauge, kitchen)
  claim terminates

  work = stage.card.work
  var times = kind_of(work).times(), signs = kind_of(work).signs()
  var dough = stage.before.begin(work, kitchen), best = stage.after, minute: Size = 0
  loop {
    invariant minute >= 0 and dough == during(stage.card, stage.before, kitchen, minute)
    invariant every time: Minutes {
      times.has(time) == (kind_of(work).times().has(time) and time >= minute)
    }

    invariant every sign: Sign {
      signs.has(sign)
        == (kind_of(work).signs().has(sign) and is_yet_to_show(sign, stage, kitchen, minute))
    }

    invariant could_have_left(best, stage, gauge, kitchen)
    invariant every earlier in 0..minute {
      if is_an_ending(earlier, stage, kitchen) {
        level_at(earlier, stage, gauge, kitchen) <= measure(best, gauge)
      }
    }

    // The times run out within a day, and after that it only goes on while the dough changes.
    invariant minute <= 24 * 60 or times.is_empty()
    decreases (max(24 * 60 + 1 - minute, 0), dough.change_left(work, kitchen))

    if times.any(time => time == minute) or signs.any(sign => shows(dough, sign)) {
      if gauge.read(dough) > gauge.read(best) { best = dough }
      times.retain(time => time > minute)
      signs.retain(sign => not shows(dough, sign))
    }

    // So the times that are left are just those that are still to come.
    prove every time in times { time > minute }
    prove times.is_empty() == every time in kind_of(work).times() { time <= minute }

    next = dough.minute_later(work, kitchen)
    if times.is_empty() and next == dough {
      proof no_ending_after(minute, stage, kitchen)
      return best
    }

    dough = next
    minute += 1
  }
}
