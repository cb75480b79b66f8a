// Whether a step did all that it could toward a gauge that ended up too low.
import ./dough { Dough }
import ./gauges { Gauge }
import ./kitchens { Kitchen }
import ./stages { Stage, loaf_of }
import ./waiting { carry_on }
import ./weights { Grams }

// How much more the loaf would have had, if this step had done its job as well as it could.
pub fn left_undone(stages: [Stage], at: Int, gauge: Gauge, least: Int, kitchen: Kitchen) -> Int {
  claim result >= 0
  claim if result > 0 { gauge.is_job_of(stages[at]) }

  stage = stages[at]
  if not gauge.is_job_of(stage) { return 0 }

  // Weighing has no best, so what counts is the lack that no later step made up.
  if gauge.ingredient() is some(ingredient) {
    is_scale_full = Grams.of(stage.card.work.portion().grams(ingredient) + 1) is none
    if is_scale_full and gauge.read(stage.after) > gauge.read(stage.before) { return 0 }
    highest = stages[at..].map(it => gauge.read(it.after)).max() else panic("it has this stage")
    return max(least - highest, 0)
  }

  var dough = at_its_best(stage, gauge, kitchen)
  if gauge.read(dough) == gauge.read(stage.after) { return 0 }

  // A later step may have finished the job or wiped it out, and then nothing was lost here.
  for next in stages[(at + 1)..] {
    dough = carry_on(dough.begin(next.card.work, kitchen), next.card.work, kitchen, next.minutes)
  }

  max(gauge.read(dough) - gauge.read(loaf_of(stages)), 0)
}

// The dough when the gauge was highest in this stage, or would have been if it was still rising.
fn at_its_best(stage: Stage, gauge: Gauge, kitchen: Kitchen) -> Dough {
  var dough = stage.before.begin(stage.card.work, kitchen), best = dough, minute = 0
  loop {
    next = dough.minute_later(stage.card.work, kitchen)
    if minute >= stage.minutes and gauge.read(next) <= gauge.read(dough) { return best }
    if gauge.read(next) > gauge.read(best) { best = next }
    dough = next
    minute += 1
  }
}
