// Blame on drawn recipes. These tests take their own readings and tell jobs from the cards, so they
// share nothing with the code that they judge but the dough and the table of faults.
import random
import ./helpers { endings_offered, her_way_but, tried }
import ./recipe { Place, her_way }
import ./sheet { Kind, Sheet }
import ./stages { loaf_of }
import ./trial { Criticism, Trial, try_out }
import ./waiting { carry_on }
import ./weights { Portion }

fn reading(gauge: Gauge, dough: Dough) -> Int {
  match gauge {
    :flour => dough.bowl.flour
    :water => 1000 * dough.bowl.water / max(dough.bowl.flour, 1)
    :salt => 1000 * dough.bowl.salt / max(dough.bowl.flour, 1)
    :yeast => 1000 * dough.bowl.yeast / max(dough.bowl.flour, 1)
    :live_yeast => dough.live_yeast_mg
    :blend => dough.blend
    :strength => dough.strength
    :toughness => max(dough.strength, 68_000) - 68_000
    :roundness => dough.roundness
    :air => dough.air
    :torn => dough.torn
    :ripeness => dough.ripeness
    :peak_warmth => dough.peak_warmth
    :coolness => if dough.is_baked { -dough.warmth } else { 0 }
    :color => dough.color
    :unsteamed => dough.unsteamed_minutes
    :dried => dough.dried
  }
}

fn first_bake(trial: Trial) -> Int {
  trial.stages.find_where(stage => stage.card.work is :bake(_, _)) else panic("it was baked")
}

// This is none unless it's a Mix card, and the gauge is of an ingredient.
fn grams_weighed(card: Card, gauge: Gauge) -> Int? {
  match (card.work, gauge) {
    (:mix(portion, _), :flour) => portion.flour
    (:mix(portion, _), :water) => portion.water
    (:mix(portion, _), :salt) => portion.salt
    (:mix(portion, _), :live_yeast) => portion.yeast
    else => none
  }
}

fn is_its_job(trial: Trial, at: Int, gauge: Gauge) -> Bool {
  card = trial.stages[at].card
  if grams_weighed(card, gauge) is some(grams) { return grams > 0 or at == 0 }
  match card.work {
    :mix(_, _) => gauge is :blend | :strength
    :fold => gauge is :strength
    :shape => gauge is :roundness
    :rest(_) if at < first_bake(trial) => gauge is :air | :ripeness
    :rest(_) => gauge is :coolness
    :bake(_, _) => gauge is :peak_warmth | :color | :coolness
  }
}

// Does as a player would, and tries every ending on a card whose job it was.
fn another_ending_helps(trial: Trial, at: Int, gauge: Gauge) -> Bool {
  is_its_job(trial, at, gauge) and endings_offered(trial.stages[at].card).any(ending => {
    var cards = trial.stages.map(stage => stage.card)
    cards[at].ending = ending
    reading(gauge, loaf_of(follow(cards, trial.kitchen))) > reading(gauge, trial.loaf())
  })
}

fn did_its_best(trial: Trial, at: Int, gauge: Gauge) -> Bool {
  stage = trial.stages[at]
  reading(gauge, stage.after) >= reading(gauge, stage.before)
    and not another_ending_helps(trial, at, gauge)
}

// Her recipe with up to three more cards, and up to four other endings.
fn tinkered(edit rng: random.Rng) -> List<Card> {
  var laid_out = Sheet { cards: her_way, next_id: 10 }
  for _ in 0..rng.below(4) {
    _ = laid_out.add(Kind.all[rng.below(Kind.all.size)], 1 + rng.below(9), [])
  }

  for _ in 0..=rng.below(4) {
    edit card = laid_out.cards[rng.below(laid_out.cards.size)]
    endings = endings_offered(card)
    card.ending = endings[rng.below(endings.size)]
  }

  laid_out.cards
}

test "a card on which nothing can help is only named if that's so of every card" (
  seed: u32,
  kitchen: Kitchen,
) {
  var rng = random.new(seed)
  for _ in 0..20 {
    trial = try_out(tinkered(edit rng), kitchen) else continue
    for criticism in trial.criticisms {
      if criticism.fault.limit is :at_most(_) { continue }
      gauge = criticism.fault.gauge
      expect not did_its_best(trial, criticism.at, gauge)
        or every other in 0..trial.stages.size { did_its_best(trial, other, gauge) }

      // A brief Rest always takes a little strength, which is no reason to name it.
      named = trial.stages[criticism.at]
      is_brief = gauge == :strength and named.card.work is :rest(_) and named.minutes <= 20
      expect not is_brief
        or every other in 0..trial.stages.size { not another_ending_helps(trial, other, gauge) }
    }
  }
}

// The rest of this file is a slow, plain version of README.md's rule for which card is named.

// Follows the recipe afresh for each of the card's endings.
fn plainly_undone(trial: Trial, at: Int, gauge: Gauge, least: Int) -> Int {
  if not is_its_job(trial, at, gauge) { return 0 }
  (stage, kitchen) = (trial.stages[at], trial.kitchen)
  if grams_weighed(stage.card, gauge) is some(grams) {
    if grams == 1000 and reading(gauge, stage.after) > reading(gauge, stage.before) { return 0 }
    return trial.stages[at..].map(it => max(least - reading(gauge, it.after), 0)).sorted()[0]
  }

  earlier = trial.stages[..at].map(it => it.card)
  tries = endings_offered(stage.card)
    .map(ending => follow(earlier + [Card { ..stage.card, ending }], kitchen)[at])
  best = tries.sorted_by(it => (-reading(gauge, it.after), it.minutes))[0].after
  if reading(gauge, best) <= reading(gauge, stage.after) { return 0 }
  plain_gain(trial, at, gauge, best)
}

// What the loaf gains if the step leaves this dough, and the later ones keep their times.
fn plain_gain(trial: Trial, at: Int, gauge: Gauge, other: Dough) -> Int {
  kitchen = trial.kitchen
  var dough = other
  for next in trial.stages[(at + 1)..] {
    dough = carry_on(dough.begin(next.card.work, kitchen), next.card.work, kitchen, next.minutes)
  }

  max(reading(gauge, dough) - reading(gauge, trial.loaf()), 0)
}

fn named_for_too_little(trial: Trial, gauge: Gauge, least: Int) -> Int {
  steps = trial.stages.map(it => (reading(gauge, it.before), reading(gauge, it.after)))
  var lapses = List<(Bool, Bool, Int, Int)>()
  for at, (before, after) in reverse steps {
    is_rest = trial.stages[at].card.work is :rest(_)
    is_brief = gauge == :strength and is_rest and trial.stages[at].minutes <= 20
    was_made_up = steps[(at + 1)..].any(((from, to)) => to > from and to >= least)
    taken = if was_made_up { 0 } else { max(before - after, 0) }
    undone = plainly_undone(trial, at, gauge, least)
    is_floured_late = gauge == :strength
      and trial.stages[at].after.bowl.flour > trial.stages[at].before.bowl.flour
      and trial.stages[..at].any(it => it.card.work is :fold)
      and steps[at..].all(((_, to)) => to < least)
    is_better_without = plain_gain(trial, at, gauge, trial.stages[at].before) > 0
    is_harmful = undone > 0 or is_floured_late or (taken > 0 and is_better_without)
    if is_harmful or taken > 0 {
      lapses.push((is_harmful, not is_brief, max(undone, taken), at))
    }

    if undone > 0 or (is_harmful and before >= least and not is_rest) { break }
  }

  if lapses.max() is some(worst) { return worst.3 }
  for at, (before, _) in reverse steps {
    if is_its_job(trial, at, gauge) or before >= least { return at }
  }

  first_bake(trial)
}

fn named_for_too_much(trial: Trial, gauge: Gauge) -> Int {
  rises = List.filled_by(trial.stages.size, at => {
    lowest_since = trial.stages[at..].map(it => reading(gauge, it.after)).sorted()[0]
    (lowest_since - reading(gauge, trial.stages[at].before), at)
  })

  (rises.max() else panic("it has steps")).1
}

fn plain_criticisms(trial: Trial) -> List<Criticism> {
  Fault.all.filter_map(fault => {
    level = reading(fault.gauge, trial.loaf())
    at = match fault.limit {
      :at_least(least) if level < least => named_for_too_little(trial, fault.gauge, least)
      :at_most(most) if level > most => named_for_too_much(trial, fault.gauge)
      else => return none
    }

    some(Criticism { fault, at })
  })
}

// A tinkered recipe that has also lost up to two cards, and may have other weights and places.
fn overhauled(edit rng: random.Rng) -> List<Card> {
  var cards = tinkered(edit rng)
  for _ in 0..rng.below(3) { cards.remove(1 + rng.below(cards.size - 1)) }
  for edit card in cards {
    if rng.below(2) == 0 { continue }
    if card.work is :rest(_) { card.work = :rest(Place.all[rng.below(Place.all.size)]) }
    if card.work is :mix(_, _) {
      portion = Portion {
        flour: 100 * rng.below(11),
        water: 50 * rng.below(21),
        salt: rng.below(16),
        yeast: rng.below(8),
      }

      card.work = :mix(portion, if rng.below(8) == 0 { :kettle } else { :warm })
    }
  }

  cards
}

test "whichever one ending of her recipe is changed, the plain rule names the same cards" {
  (at, kitchen) = (each(0..her_way.size), each(Kitchen.january, Kitchen.august))
  for ending in endings_offered(her_way[at]) {
    trial = tried(her_way_but(at + 1, ending), kitchen)
    expect trial.criticisms == plain_criticisms(trial)
  }
}

test "however her recipe is overhauled, the plain rule names the same cards" (
  seed: u32,
  kitchen: Kitchen,
) {
  var rng = random.new(seed)
  for _ in 0..5 {
    trial = try_out(overhauled(edit rng), kitchen) else continue
    expect trial.criticisms == plain_criticisms(trial)
  }
}
