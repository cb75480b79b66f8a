// Whether a step did all that it could toward a gauge that ended up too low.
import ./dough { Dough }
import ./gauges { Gauge }
import ./kitchens { Kitchen }
import ./sheet { kind_of }
import ./signs { shows }
import ./stages { Stage, loaf_of }
import ./waiting { carry_on }
import ./weights { Grams }

// How much more the loaf would have had, if this step had done its job as well as it could.
pub fn left_undone(stages: [Stage], at: Int, gauge: Gauge, least: Int, kitchen: Kitchen) -> Int {
  claim result >= 0
  claim if result > 0 { gauge.is_job_of(stages[at]) }

  stage = stages[at]
  if not gauge.is_job_of(stage) { return 0 }

  // Weighing has no best, so what counts is the lack that no later step made up.
  if gauge.ingredient() is some(ingredient) {
    is_scale_full = Grams.of(stage.card.work.portion().grams(ingredient) + 1) is none
    if is_scale_full and gauge.read(stage.after) > gauge.read(stage.before) { return 0 }
    highest = stages[at..].map(it => gauge.read(it.after)).max() else panic("it has this stage")
    return max(least - highest, 0)
  }

  var dough = at_its_best(stage, gauge, kitchen)
  if gauge.read(dough) == gauge.read(stage.after) { return 0 }

  // A later step may have finished the job or wiped it out, and then nothing was lost here.
  for next in stages[(at + 1)..] {
    dough = carry_on(dough.begin(next.card.work, kitchen), next.card.work, kitchen, next.minutes)
  }

  max(gauge.read(dough) - gauge.read(loaf_of(stages)), 0)
}

// The dough at whichever of its card's endings leaves the gauge highest. One pass tries them all,
// and it only goes beyond the longest time while the gauge is still rising.
fn at_its_best(stage: Stage, gauge: Gauge, kitchen: Kitchen) -> Dough {
  work = stage.card.work
  var times = kind_of(work).times(), signs = kind_of(work).signs()
  var dough = stage.before.begin(work, kitchen), best = stage.after, minute = 0
  loop {
    if times.any(time => time == minute) or signs.any(sign => shows(dough, sign)) {
      if gauge.read(dough) > gauge.read(best) { best = dough }
      times.retain(time => time > minute)
      signs.retain(sign => not shows(dough, sign))
    }

    next = dough.minute_later(work, kitchen)
    if times.is_empty() and gauge.read(next) <= gauge.read(dough) { return best }
    dough = next
    minute += 1
  }
}
