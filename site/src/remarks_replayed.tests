// What Len says happened to a loaf is held to a replay of its dough, a minute at a time. This is a
// slow model, so it mustn't use what_happened.stet.
import random
import ./dough { Dough, degree }
import ./drawn_recipes { astray, many_trials }
import ./faults { Aspect }
import ./kitchens { Kitchen }
import ./remarks { explanation }
import ./signs { shows }
import ./trial { Trial, try_out }
import ./weights { Ingredient }

// The dough at the start and the end of every minute that it spent resting, before the oven.
fn resting_minutes(trial: Trial) -> List<(Dough, Dough)> {
  var minutes = List<(Dough, Dough)>()
  for stage in trial.stages {
    if stage.card.work is not :rest(_) or stage.before.is_baked { continue }
    var dough = stage.before
    for _ in 0..stage.minutes {
      next = dough.minute_later(stage.card.work, trial.kitchen)
      minutes.push((dough, next))
      dough = next
    }
  }

  minutes
}

// What must be so for each of Len's explanations to be true. One that isn't listed is never true,
// so he can't be given anything new to say until it's here.
fn is_true_of(trial: Trial, resting: [(Dough, Dough)], said: Str) -> Bool {
  (loaf, bowl, stages) = (trial.loaf(), trial.loaf().bowl, trial.stages)
  rising = resting.filter(it => it.1.air > it.0.air).map(it => it.0)
  peak = resting.map(it => it.1.air).max() else 0
  ripened_by_yeast =
    resting.filter(it => it.0.live_yeast_mg > 0).sum(it => it.1.ripeness - it.0.ripeness)
  no_rise_stalled =
    stages.all(it => not it.is_stalled or it.card.work is not :rest(_) or it.before.is_baked)
  began_with_lid = stages.first_where(it => it.after.is_baked)?.card.work is some(:bake(_, true))
  last_flour = stages.find_last_where(it => it.after.bowl.flour > it.before.bowl.flour)
    else panic("it has flour")
  has_dry_flour = not stages[last_flour..].any(it => shows(it.after, :blended))
  is_browned = began_with_lid and loaf.unsteamed_minutes <= 3 and loaf.color >= 55_000

  if said.strip_prefix("The mixing stopped before the last of the ") is some(rest) {
    last_blended = stages.last_where(it => shows(it.after, :blended)) else return false
    return not has_dry_flour and Ingredient.all.all(it => {
      rest.contains(it.name) == (bowl.grams(it) > last_blended.after.bowl.grams(it))
    })
  }

  match said {
    "A tight skin sent the rise upward instead of outward." =>
      loaf.air >= 45_000 and loaf.roundness >= 55_000 and loaf.strength >= 54_000
    "It had a tight skin, though such weak dough can’t make the most of one." =>
      loaf.roundness >= 55_000 and loaf.strength < 54_000
    "Strong dough held its bubbles, and the oven caught them near their best." =>
      loaf.strength >= 54_000 and loaf.air >= 72_000
    "It cooked right through, and had time to set before the knife." =>
      shows(loaf, :hollow) and loaf.warmth <= 45 * degree
    "Steam kept it supple while it rose, and then the heat browned it." =>
      is_browned and loaf.steam_grams() > 0 and loaf.air >= 45_000
    "The lid kept it supple at first, and then the heat browned it." => is_browned
    "A little yeast had long enough to make flavour as well as gas." =>
      ripened_by_yeast >= 27_000 and peak > 0
    "The dough rested for long enough to make flavour." => loaf.ripeness >= 27_000

    "It would be gone by Sunday. She used more flour than this." => bowl.flour < 500
    "They’d never have finished it. She used less flour than this." => bowl.flour > 500
    "With no live yeast, it came out the size that it went in."
      | "Nothing was alive to make gas. The yeast was left out, or scalded."
      | "Most of bread’s flavour is made by living yeast, and this had none." =>
        loaf.live_yeast_mg == 0 and peak == 0
    "It rose further than its strength could bear, and fell in."
      | "The bubbles stretched until their walls tore, and the gas got out." =>
        peak > 0 and loaf.torn > 0
    "Dough this wet runs outward, however well it’s shaped." => bowl.per_kilo(:water) > 720
    "Without a freshly tightened skin, dough spreads as it rises." =>
      not shows(loaf, :taut) and loaf.air >= 45_000
    "Without a freshly tightened skin, dough spreads." => not shows(loaf, :taut)
    "It had hardly risen when it went into the oven." => peak < 50_000
    "It had hardly risen again when it went into the oven." => loaf.air < 45_000 <= peak
    "Handling knocked air out of it, and it didn’t rise enough again before the oven." =>
      stages.any(it => it.card.work is not :rest(_) and it.after.air < it.before.air)
    "It was left past its peak, when gas leaks out faster than the yeast can make it." =>
      resting.any(it => it.1.air < it.0.air)
    "There was too little water for the bubbles to stretch." => bowl.per_kilo(:water) < 720
    "The bubbles hadn’t filled up when the oven set them." => loaf.air < 72_000
    "It rose so far that the bubbles ran together. There goes the marmalade." => loaf.air > 110_000
    "The mixing stopped while there were still dry pockets." => has_dry_flour
    "The heat hadn’t got through. Under a lid, it can bake for longer without burning." =>
      not shows(loaf, :hollow)
    "Too much of its water left as steam during a long bake." => loaf.dried > 25_000
      and stages.filter(it => it.card.work is :bake(_, _)).sum(it => it.minutes) > 30
    "It was worked until it had more strength than it needed." => loaf.strength > 84_000
    "It was cut hot, before the crumb had set. A loaf needs time to cool." =>
      loaf.warmth > 45 * degree
    "The crust went past brown, and turned bitter." => loaf.color > 76_000
    "It needed more heat or more time, out in the open oven." => not shows(loaf, :conker)
    "With no steam around it at the start, the crust dried hard." => not began_with_lid
    "The lid came off before the crust had formed, and without steam it dried hard." =>
      began_with_lid and loaf.unsteamed_minutes > 0
    "It tastes of cardboard." => bowl.per_kilo(:salt) < 16
    "It tastes of cardboard, and the yeast had little to hold it back." =>
      no_rise_stalled and rising.any(it => it.bowl.per_kilo(:salt) < 16)
    "The salt drowns the wheat." => bowl.per_kilo(:salt) > 24
    "The salt drowns the wheat, and it slowed the yeast as well." =>
      rising.any(it => it.bowl.per_kilo(:salt) > 24)
    "So much yeast leaves a smell of beer." => bowl.per_kilo(:yeast) > 11
    "So much yeast hurries the rise, and leaves a smell of beer." =>
      no_rise_stalled and rising.any(it => it.live_yeast_mg > 11 * it.bowl.flour)
    "It fermented for so long that the acid took over." => ripened_by_yeast > 90_000
    "It rested for so long that the acid took over." => loaf.ripeness > 90_000
    "Flavour takes time, and it went into the oven without any." => resting.is_empty()

    // What these go on to say, of the named card or as advice, is tested in
    // remarks_borne_out.tests.
    _ if said.starts_with("The walls between the bubbles were weak. ") => loaf.strength < 54_000
    _ if said.starts_with("Flavour takes time. A longer rest") => loaf.ripeness < 27_000
    else => false
  }
}

fn untruths_about(trial: Trial) -> List<Text> {
  resting = resting_minutes(trial)
  Aspect.all
    .map(aspect => Text(explanation(trial, aspect).cut_text(" The recipe has no ").0))
    .filter(said => not is_true_of(trial, resting, said))
}

test "in praise or blame, what Len says happened to a loaf did happen" {
  set_time_limit(120s)
  var untruths = Set<Text>()
  for trial in many_trials() {
    for untruth in untruths_about(trial) { _ = untruths.add(untruth) }
  }

  expect untruths == Set()
}

test "on freshly drawn recipes, what Len says happened to a loaf did happen" (
  seed: u32,
  kitchen: Kitchen,
) {
  var rng = random.new(seed)
  for _ in 0..10 {
    if try_out(astray(edit rng), kitchen) is some(trial) { expect untruths_about(trial) == [] }
  }
}
