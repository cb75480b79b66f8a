// What it means for a criticism to be deserved. The claims use these definitions and the code uses
// its own, so that a slip in either fails a proof. Don't merge them, however alike they look.
// One whose name ends in `_spec` is the spec of blame.stet's function of that name.
import ./dough { Dough }
import ./effort { gain_from, left_undone }
import ./faults { Fault }
import ./gauges { Gauge }
import ./kitchens { Kitchen }
import ./recipe { Card, can_be_followed }
import ./stages { Stage, follow }

// A loaf that's just on the limit is sound.
pub spec fn has_fault(loaf: Dough, fault: Fault) -> Bool {
  match fault.limit {
    :at_least(least) => not (measure(loaf, fault.gauge) >= least)
    :at_most(most) => not (measure(loaf, fault.gauge) <= most)
  }
}

// A step contributes to an excess by adding to it, and to a shortfall by leaving some of its job
// undone or taking some away. Failing those, as `is_fair` says, it contributes by not making it up
// though that was its job, or by baking a dough for which no step had that job.
pub spec fn contributed(stages: [Stage], at: Int, fault: Fault, kitchen: Kitchen) -> Bool {
  opaque

  gauge = fault.gauge
  match fault.limit {
    :at_most(_) => rose_for_good(levels(stages, gauge), at)
    :at_least(least) => 0 <= at < stages.size
      and (left_undone(stages, at, gauge, least, kitchen) > 0
        or (fell_for_good_spec(levels(stages, gauge), at, least)
          and not is_a_bystander(stages, at, gauge, least, kitchen))
        or (left_short(levels(stages, gauge), at, least)
          and (has_the_job(stages, at, gauge)
            or (stages[at].card.work is :bake(_, _) and is_nobodys_job(stages, gauge)))))
  }
}

// Every Rest before the oven takes a little strength. A brief one doesn't answer for that while
// some card stopped short.
pub spec fn is_a_bystander(
  stages: [Stage],
  at: Int,
  gauge: Gauge,
  least: Int,
  kitchen: Kitchen,
) -> Bool {
  only_paused(stages, at, gauge)
    and any other in 0..stages.size { left_undone(stages, other, gauge, least, kitchen) > 0 }
}

pub spec fn only_paused(stages: [Stage], at: Int, gauge: Gauge) -> Bool {
  0 <= at < stages.size
    and gauge is :strength
    and stages[at].card.work is :rest(_)
    and stages[at].minutes <= 20
}

// A step that did all that it could is never blamed in place of one that didn't.
pub spec fn is_fair(stages: [Stage], at: Int, fault: Fault, kitchen: Kitchen) -> Bool {
  opaque

  :at_least(least) = fault.limit else return true
  stopped_short_or_lowered(stages, at, fault.gauge, least, kitchen)
    or every other in 0..stages.size {
      not stopped_short_or_lowered(stages, other, fault.gauge, least, kitchen)
    }
}

// The step left some of its job undone, or lowered the gauge, even if a later step made that up.
pub spec fn stopped_short_or_lowered(
  stages: [Stage],
  at: Int,
  gauge: Gauge,
  least: Int,
  kitchen: Kitchen,
) -> Bool {
  0 <= at < stages.size
    and (left_undone(stages, at, gauge, least, kitchen) > 0
      or levels(stages, gauge)[at + 1] < levels(stages, gauge)[at]
      or is_late_flour_spec(stages, at, gauge, least))
}

// The player is never sent to a card that did the loaf no harm, while another card did some.
pub spec fn is_no_scapegoat(stages: [Stage], at: Int, fault: Fault, kitchen: Kitchen) -> Bool {
  opaque

  :at_least(least) = fault.limit else return true
  did_harm(stages, at, fault.gauge, least, kitchen)
    or every other in 0..stages.size { not did_harm(stages, other, fault.gauge, least, kitchen) }
}

// The step stopped short, undid a Fold, or took what the loaf would have had without it.
pub spec fn did_harm(stages: [Stage], at: Int, gauge: Gauge, least: Int, kitchen: Kitchen) -> Bool {
  0 <= at < stages.size
    and (left_undone(stages, at, gauge, least, kitchen) > 0
      or is_late_flour_spec(stages, at, gauge, least)
      or (fell_for_good_spec(levels(stages, gauge), at, least)
        and gain_from(stages[at].before, stages, at, gauge, kitchen) > 0))
}

// Flour that goes in after a Fold thins out its strength, even if the same card then kneads the
// dough to more than it had. That counts if the dough is weak from then on.
pub spec fn is_late_flour_spec(stages: [Stage], at: Int, gauge: Gauge, least: Int) -> Bool {
  0 <= at < stages.size
    and gauge is :strength
    and stages[at].card.work is :mix(portion, _)
    and portion.flour > 0
    and left_short(levels(stages, gauge), at, least)
    and any earlier in 0..at { stages[earlier].card.work is :fold }
}

// In these three, step `at` took a gauge from `readings[at]` to `readings[at + 1]`.

// The step raised the gauge, and no later step brought it back down to where it was.
pub spec fn rose_for_good(readings: [Int], at: Int) -> Bool {
  0 <= at < readings.size - 1
    and every later in (at + 1)..readings.size { readings[later] > readings[at] }
}

// The step lowered the gauge, and no later step raised it to `least` or more.
pub spec fn fell_for_good_spec(readings: [Int], at: Int, least: Int) -> Bool {
  0 <= at < readings.size - 1
    and readings[at + 1] < readings[at]
    and every later in (at + 2)..readings.size {
      if readings[later] > readings[later - 1] { readings[later] < least }
    }
}

// The gauge was under `least` when the step ended, and after every step since.
pub spec fn left_short(readings: [Int], at: Int, least: Int) -> Bool {
  0 <= at < readings.size - 1 and every later in (at + 1)..readings.size { readings[later] < least }
}

// What's measured in the empty bowl, and then after each step.
pub spec fn levels(stages: [Stage], gauge: Gauge) -> [Int] {
  [0] + stages.map(stage => measure(stage.after, gauge))
}

pub spec fn measure(dough: Dough, gauge: Gauge) -> Int {
  opaque

  match gauge {
    :flour => dough.bowl.flour
    :water | :salt | :yeast if dough.bowl.flour == 0 => 0
    :water => 1000 * dough.bowl.water / dough.bowl.flour
    :salt => 1000 * dough.bowl.salt / dough.bowl.flour
    :yeast => 1000 * dough.bowl.yeast / dough.bowl.flour
    :live_yeast => dough.live_yeast_mg
    :blend => dough.blend
    :strength => dough.strength
    :toughness => if dough.strength > 68_000 { dough.strength - 68_000 } else { 0 }
    :roundness => dough.roundness
    :air => dough.air
    :torn => dough.torn
    :ripeness => dough.ripeness
    :peak_warmth => dough.peak_warmth
    :coolness => if dough.is_baked { -dough.warmth } else { 0 }
    :color => dough.color
    :unsteamed => dough.unsteamed_minutes
    :dried => dough.dried
  }
}

// Whose job it is to raise a gauge, as a player can tell from the cards alone.
pub spec fn has_the_job(stages: [Stage], at: Int, gauge: Gauge) -> Bool {
  opaque

  0 <= at < stages.size and match stages[at].card.work {
    :mix(portion, _) => match gauge {
      :blend | :strength => true
      :flour => at == 0 or portion.flour > 0
      :water => at == 0 or portion.water > 0
      :salt => at == 0 or portion.salt > 0
      :yeast | :live_yeast => at == 0 or portion.yeast > 0
      else => false
    }
    :fold => gauge is :strength
    :shape => gauge is :roundness
    :rest(_) if follows_a_bake(stages, at) => gauge is :coolness
    :rest(_) => gauge is :air | :ripeness
    :bake(_, _) => gauge is :peak_warmth | :color | :coolness
  }
}

spec fn follows_a_bake(stages: [Stage], at: Int) -> Bool {
  any earlier, stage in stages { earlier < at and stage.card.work is :bake(_, _) }
}

spec fn is_nobodys_job(stages: [Stage], gauge: Gauge) -> Bool {
  every at in 0..stages.size { not has_the_job(stages, at, gauge) }
}

// The code tells a step's job from the dough that it was given. That agrees with the cards
// wherever this holds, as it does for any recipe that can be followed.
pub spec fn is_in_order(stages: [Stage]) -> Bool {
  stages.size > 0
    and stages[0].card.work is :mix(_, _)
    and stages.any(stage => stage.card.work is :bake(_, _))
    and every at, stage in stages {
      (stage.before.bowl.flour == 0) == (at == 0)
        and stage.before.is_baked == follows_a_bake(stages, at)
        and stage.after.is_baked == (stage.before.is_baked or stage.card.work is :bake(_, _))
        and (not stage.before.is_baked or stage.card.work is :rest(_) | :bake(_, _))
    }
}

pub proof fn following_keeps_order(cards: [Card], kitchen: Kitchen, stages: [Stage]) {
  require can_be_followed(cards) and stages == follow(cards, kitchen)
  claim is_in_order(stages)

  prove every at in 0..stages.size { stages[at].after.bowl.flour > 0 }
  prove every at in 0..stages.size { stages[at].before.is_baked == follows_a_bake(stages, at) }
}

pub proof fn jobs_agree(stages: [Stage], gauge: Gauge) {
  require is_in_order(stages)
  claim every at, stage in stages { gauge.is_job_of(stage) == has_the_job(stages, at, gauge) }
}
