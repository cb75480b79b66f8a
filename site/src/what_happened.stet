// What a dough went through. A finished loaf doesn't show it all, and Len mustn't tell of what
// never happened.
import ./blame { is_late_flour }
import ./dough { Dough, percent }
import ./effort { left_undone }
import ./faults { Fault }
import ./kitchens { Kitchen }
import ./recipe { totals }
import ./signs { shows }
import ./stages { Stage }
import ./timeline { frames_of }
import ./trial { Criticism, Trial }
import ./weights { Ingredient }

// This is the least rise that's sure to show on the chart, which gives sizes in tenths.
const visible_rise = 10 * percent

pub fn has_risen(dough: Dough) -> Bool { not Fault.squat.is_in(dough) }

// The dough at the start of each Rest in which the yeast was seen to work.
pub fn rises(trial: Trial) -> List<Dough> {
  trial.stages.filter(it => it.after.air - it.before.air >= visible_rise).map(it => it.before)
}

// Len gave up on a Rest before the oven.
pub fn has_a_stalled_rise(trial: Trial) -> Bool {
  trial.stages.any(stage => is_unbaked_rest(stage) and stage.is_stalled)
}

// The chart shows that the dough had risen at some time, whatever became of that.
pub fn had_ever_risen(trial: Trial) -> Bool {
  frames_of(trial.stages, trial.kitchen).any(frame => has_risen(frame.dough))
}

// The chart shows that the dough sank during this step, and it isn't about to rise again.
pub fn passed_its_peak(stage: Stage, kitchen: Kitchen) -> Bool {
  frames_of([stage], kitchen).any(frame => frame.dough.air > stage.after.air)
    and stage.after.minute_later(stage.card.work, kitchen).air <= stage.after.air
}

// What the Mix that's named for a weak loaf did to the dough's strength.
pub type Mixing = stopped_short | thinned_it | did_its_best

pub fn mixing_behind(criticism: Criticism, trial: Trial) -> Mixing {
  :at_least(least) = criticism.fault.limit else panic("a weak loaf has too little strength")
  stages = trial.stages
  at = criticism.at
  if stages[at].after.strength < stages[at].before.strength { return :thinned_it }
  if left_undone(stages, at, :strength, least, trial.kitchen) > 0 { return :stopped_short }
  if is_late_flour(stages, at, :strength, least) { :thinned_it } else { :did_its_best }
}

// Dead yeast still tastes, so a loaf can have too much without this.
pub fn has_too_much_live_yeast(dough: Dough) -> Bool {
  :at_most(most) = Fault.beery.limit else panic("a beery loaf has too much yeast")
  dough.live_yeast_mg / dough.bowl.flour > most
}

// The loaf, with just the ripeness that it gained once there was live yeast in it.
pub fn ripened_by_yeast(trial: Trial) -> Dough {
  leavened = trial.stages.filter(stage => stage.before.live_yeast_mg > 0)
  Dough { ..trial.loaf(), ripeness: leavened.sum(it => it.after.ripeness - it.before.ripeness) }
}

// Yeast doesn't ripen a dough any faster or slower. It only decides how soon a sign comes.
pub fn would_rest_longer_with_less_yeast(trial: Trial) -> Bool {
  trial.loaf().bowl.yeast > 1 and trial.stages.any(it => {
    is_unbaked_rest(it) and it.card.ending is :sign(_) and it.minutes > 0 and not it.is_stalled
  })
}

// What has gone in since the dough was last fully mixed.
pub fn left_unmixed(trial: Trial) -> List<Ingredient> {
  since = trial.stages.find_last_where(it => shows(it.after, :blended)).map(at => at + 1) else 0
  added = totals(trial.stages[since..].map(stage => stage.card))
  Ingredient.all.filter(ingredient => added.grams(ingredient) > 0)
}

pub fn began_under_a_lid(trial: Trial) -> Bool {
  trial.stages.any(stage => stage.card.work is :bake(_, true) and not stage.before.is_baked)
}

fn is_unbaked_rest(stage: Stage) -> Bool {
  stage.card.work is :rest(_) and not stage.before.is_baked
}
