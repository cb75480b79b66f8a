// What a card could have done for the loaf. These are the definitions that effort.stet is held to.
import ./dough { Dough }
import ./fairness { measure }
import ./gauges { Gauge }
import ./kitchens { Kitchen }
import ./recipe { Sign }
import ./sheet { kind_of }
import ./signs { shows }
import ./stages { Stage, during, loaf_of }
import ./waiting { stays_settled }

// What a Mix card left undone of an ingredient is the least that the dough lacked from then on,
// unless the card raised it by all that the scale takes.
pub spec fn is_the_lack(lack: Int, stages: [Stage], at: Int, gauge: Gauge, least: Int) -> Bool {
  if not (0 <= at < stages.size) { return false }
  if fills_the_scale(stages[at], gauge) { return lack == 0 }
  (every stage in stages[at..] { lack <= max(least - measure(stage.after, gauge), 0) })
    and any stage in stages[at..] { lack == max(least - measure(stage.after, gauge), 0) }
}

spec fn fills_the_scale(stage: Stage, gauge: Gauge) -> Bool {
  :mix(portion, _) = stage.card.work else return false
  grams = match gauge {
    :flour => portion.flour
    :water => portion.water
    :salt => portion.salt
    else => portion.yeast
  }

  grams == 1000 and measure(stage.after, gauge) > measure(stage.before, gauge)
}

// What any other card left undone is how much more the loaf would have had with its best ending.
pub spec fn is_the_gain(
  gain: Int,
  stages: [Stage],
  at: Int,
  gauge: Gauge,
  kitchen: Kitchen,
) -> Bool {
  if not (0 <= at < stages.size) { return false }
  (gain == 0 and is_its_best(stages[at].after, stages[at], gauge, kitchen)) or any rerun: Rerun {
    rerun.keeps_the_times_of(stages[at..], kitchen)
      and rerun.doughs[0] != stages[at].after
      and is_its_best(rerun.doughs[0], stages[at], gauge, kitchen)
      and gain == max(rerun.gain_over(stages, gauge), 0)
  }
}

// It's how much more the loaf would have had, if the step had left this dough.
pub spec fn is_the_gain_from(
  gain: Int,
  dough: Dough,
  stages: [Stage],
  at: Int,
  gauge: Gauge,
  kitchen: Kitchen,
) -> Bool {
  0 <= at < stages.size and any rerun: Rerun {
    rerun.keeps_the_times_of(stages[at..], kitchen)
      and rerun.doughs[0] == dough
      and gain == rerun.gain_over(stages, gauge)
  }
}

// The dough after each of some steps, had the first of them ended another way.
pub spec data Rerun { doughs: [Dough] }

pub spec fn Rerun.keeps_the_times_of(self, steps: [Stage], kitchen: Kitchen) -> Bool {
  @doughs.size == steps.size and every at in 1..steps.size {
    @doughs[at] == during(steps[at].card, @doughs[at - 1], kitchen, steps[at].minutes)
  }
}

spec fn Rerun.gain_over(self, stages: [Stage], gauge: Gauge) -> Int {
  measure(@doughs.last() else Dough {}, gauge) - measure(loaf_of(stages), gauge)
}

// The step could have left this dough, and none of its card's endings leaves the gauge any higher.
pub spec fn is_its_best(dough: Dough, stage: Stage, gauge: Gauge, kitchen: Kitchen) -> Bool {
  could_have_left(dough, stage, gauge, kitchen) and every minute: Int {
    if is_an_ending(minute, stage, kitchen) {
      level_at(minute, stage, gauge, kitchen) <= measure(dough, gauge)
    }
  }
}

// It's the dough that the step did leave, or a better one from another of its card's endings.
pub spec fn could_have_left(dough: Dough, stage: Stage, gauge: Gauge, kitchen: Kitchen) -> Bool {
  dough == stage.after
    or (measure(dough, gauge) > measure(stage.after, gauge) and any minute: Int {
      is_an_ending(minute, stage, kitchen)
        and dough == during(stage.card, stage.before, kitchen, minute)
    })
}

// This is one of the times that the card offers, or the minute when one of its signs first shows.
pub spec fn is_an_ending(minute: Int, stage: Stage, kitchen: Kitchen) -> Bool {
  kind = kind_of(stage.card.work)
  minute >= 0
    and ((any time in kind.times() { time == minute }) or any sign in kind.signs() {
      is_yet_to_show(sign, stage, kitchen, minute)
        and shows(during(stage.card, stage.before, kitchen, minute), sign)
    })
}

pub spec fn is_yet_to_show(sign: Sign, stage: Stage, kitchen: Kitchen, minute: Int) -> Bool {
  every earlier in 0..minute {
    not shows(during(stage.card, stage.before, kitchen, earlier), sign)
  }
}

pub spec fn level_at(minute: Int, stage: Stage, gauge: Gauge, kitchen: Kitchen) -> Int {
  measure(during(stage.card, stage.before, kitchen, minute), gauge)
}

// Once the card's times have run out and the dough has settled, no ending is still to come.
pub proof fn no_ending_after(settled_at: Size, stage: Stage, kitchen: Kitchen) {
  spec work = stage.card.work
  spec settled = during(stage.card, stage.before, kitchen, settled_at)

  require settled.minute_later(work, kitchen) == settled
  require every time in kind_of(work).times() { time <= settled_at }

  claim every minute: Int {
    minute <= settled_at or not is_an_ending(minute, stage, kitchen)
  }

  prove every minute: Int {
    minute <= settled_at or during(stage.card, stage.before, kitchen, minute) == settled
  } by {
    stays_settled(stage.before.begin(work, kitchen), work, kitchen, settled_at, minute)
  }
}
