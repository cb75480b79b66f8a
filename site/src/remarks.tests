import random
import ./dough { Dough, degree }
import ./helpers {
  endings_offered, flour_in_two_lots, her_way_but, her_way_with, kneaded_on, short_mix_with, timed,
  tried, with_mix_after,
}
import ./kitchens { Kitchen }
import ./measurements { evidence, finished_amount }
import ./recipe { Card, Dial, Ending, Minutes, Place, Water, Work, first_guess, her_way }
import ./sheet { kind_of }
import ./signs { shows }
import ./stages { Stage, follow, loaf_of }
import ./trial { try_out }
import ./weights { Grams, Ingredient, Portion }
import ./wording { bakers_percent, times_its_size }

// What Len says of the holes in January: the explanation, and then what the named step did.
fn said_of_holes(cards: [Card]) -> Text {
  trial = tried(cards, :january)
  it = trial.criticism_of(:holes) else panic("these cards spoil the holes")
  "{explanation(trial, :holes)} Step {it.at + 1} {evidence(it.fault, trial.stages[it.at])}"
}

fn mix_card(portion: Portion) -> Card {
  Card { id: 10, work: :mix(portion, :tap), ending: :clock(5) }
}

test "a weak loaf is explained by what the named card did" {
  var chilled = her_way
  chilled[3].work = :rest(:fridge)
  var floured_late = her_way[..3] + [mix_card(Portion { flour: 100 })] + her_way[3..]
  floured_late[0].work = :mix(Portion { flour: 400, water: 360, salt: 10, yeast: 4 }, :warm)
  (cards, words) = each(
    (
      short_mix_with([]),
      "The mixing stopped before it had built the strength that it could. Step 1 left its strength at 20.",
    ),
    (
      her_way_but(3, :clock(1)),
      "Wet dough gets its strength from folding. Step 3 left its strength at 49.",
    ),
    (
      first_guess,
      "The mixing stopped before it had built the strength that it could. The recipe has no Fold. Step 1 left its strength at 50.",
    ),
    (
      kneaded_on[..1] + her_way[6..],
      "Mixing had done all that it could for them. The recipe has no Fold. Step 1 left its strength at 47.",
    ),
    (
      kneaded_on[..2] + her_way[6..],
      "Mixing had done all that it could for them. The recipe has no Fold. Step 2 left its strength at 47.",
    ),
    (
      chilled,
      "Dough loses strength all the while that it rests. Step 4 took its strength from 65 down to 53.",
    ),
    (
      floured_late,
      "Flour that goes in late thins out the dough’s strength. Step 4 left its strength at 47.",
    ),
  )
  expect said_of_holes(cards) == "The walls between the bubbles were weak. {words}"
}

test "a heavy loaf is explained by a short rise, or by the handling that knocked it back" {
  knocked = "Handling knocked air out of it, and it didn’t rise enough again before the oven."
  expect said_of_holes(her_way_but(6, :sign(:half_risen)))
    == "The bubbles hadn’t filled up when the oven set them. Step 6 left its size at 1.5×."
  expect said_of_holes(her_way[..5] + her_way[6..])
    == "{knocked} Step 5 took its size from 2.0× down to 1.3×."

  barely_risen = [her_way[0], her_way[2], Card { ..her_way[1], ending: :clock(10) }]
  expect said_of_holes(barely_risen + [mix_card(Portion {})] + her_way[6..])
    == "{knocked} Step 4 took a little off its size, leaving it at 1.0×."
}

test "a Mix that kneaded its late flour fully isn't said to have stopped short" {
  expect said_of_holes(flour_in_two_lots(335))
    == "The walls between the bubbles were weak. Flour that goes in late thins out the dough’s strength. Step 4 left its strength at 47."
}

test "late flour isn't given as the reason if there was no Fold to undo, and it was kneaded in" {
  expect said_of_holes(flour_in_two_lots(335).filter(card => card.work is not :fold | :rest(_)))
    == "The walls between the bubbles were weak. Mixing had done all that it could for them. The recipe has no Fold. Step 2 left its strength at 47."
}

test "a Rest that went on past its peak isn't explained as one that was too short" {
  var cards = her_way[..4] + her_way[2..4] + her_way[6..]
  (cards[3].ending, cards[5].ending) = (:clock(1440), :clock(1440))
  cards[0].work = :mix(Portion { flour: 500, water: 360, salt: 10, yeast: 1 }, :warm)
  expect said_of_holes(cards)
    == "It was left past its peak, when gas leaks out faster than the yeast can make it. Step 6 left its size at 1.4×."
}

test "a second Bake isn't credited with the heat that the middle only had in the first" {
  cards = her_way[..7] + [her_way[8], Card { ..her_way[7], ending: :clock(5) }]
  trial = tried(cards, :january)
  expect trial.criticism_of(:crumb) == Criticism { fault: :gummy, at: 8 }
  expect trial.loaf().warmth / degree == 45
  expect evidence(:gummy, trial.stages[8]) == "got the middle no hotter than 45 °C."
}

test "a step's numbers are rounded up for Rubbery and Sour, and down for the other faults" {
  stage = follow(her_way, :january)[3]
  low = Dough { ..stage.after, strength: 70_001, ripeness: 24_001 }
  high = Dough { ..stage.after, strength: 84_001, ripeness: 91_000 }
  (rose, fell) =
    (Stage { ..stage, before: low, after: high }, Stage { ..stage, before: high, after: low })
  expect evidence(:tough, rose) == "took its strength from 71 to 85."
  expect evidence(:sour, rose) == "took its ripeness from 25 to 91."
  expect evidence(:weak, fell) == "took its strength from 84 down to 70."
  expect evidence(:bland, fell) == "left its ripeness at 24."
  expect evidence(each(Fault.sunken, Fault.ragged), fell) == "took its strength from 84 to 70."
}

// Her cards, with little yeast, a second lot of flour and water somewhere, and a Rest between the
// Bakes. Any but the first may be left out, or have another ending.
fn roundabout(edit rng: random.Rng) -> List<Card> {
  (flour, water) = (50 * rng.below(6), 50 * rng.below(4))
  first_lot = Portion { flour: 500 - flour, water: 360 - water, salt: 10, yeast: 1 + rng.below(2) }
  var cards = [mix_card(first_lot)] + her_way[1..7] + [her_way[8]] + her_way[7..]
  cards.insert(1 + rng.below(6), mix_card(Portion { flour, water }))
  for _ in 0..rng.below(5) { cards.remove(1 + rng.below(cards.size - 1)) }
  for edit card in cards {
    endings = endings_offered(card)
    if rng.below(2) == 0 { card.ending = endings[rng.below(endings.size)] }
  }

  cards
}

fn expect_true_reasons(cards: [Card], kitchen: Kitchen) {
  trial = try_out(cards, kitchen) else return
  for aspect in Aspect.all {
    Criticism { fault, at } = trial.criticism_of(aspect) else continue
    named = trial.stages[at]
    said = "{explanation(trial, aspect)} {evidence(fault, named)}"
    better = endings_offered(named.card)
      .map(ending => follow(cards[..at] + [Card { ..named.card, ending }], kitchen)[at])
      .filter(other => fault.gauge.read(other.after) > fault.gauge.read(named.after))
    if said.contains("mixing stopped") { expect better.any(it => it.minutes > named.minutes) }
    if said.contains("goes in late") { expect at > 0 and named.card.work.portion().flour > 0 }
    if said.contains("done all that it could") { expect better.is_empty() }
    if said.contains("oven without any") { expect named.before.ripeness == 0 }
    if said.contains("A longer rest") { expect named.card.work is :rest(_) }
    if said.contains("loses strength") { expect named.after.strength < named.before.strength }
    if said.contains("knocked air") { expect named.after.air < named.before.air }
    if said.contains("past its peak") { expect better.all(it => it.minutes < named.minutes) }
    if said.contains("hadn’t filled") or said.contains("hardly risen") {
      expect better.all(it => it.minutes > named.minutes)
    }

    if said.contains("the middle") { expect said.ends_with(" {named.after.warmth / degree} °C.") }
  }
}

test "whatever Len says of a card, trying its other endings bears it out" (
  seed: u32,
  kitchen: Kitchen,
) {
  set_time_limit(120s)
  var rng = random.new(seed)
  for _ in 0..10 { expect_true_reasons(roundabout(edit rng), kitchen) }
}

test "so it does when a dough goes straight from two Mixes to the oven" {
  second = mix_card(each(Portion {}, Portion { flour: 10 }))
  first = Card { ..her_way[0], ending: :clock(each(1, 20)) }
  for ending in endings_offered(second) {
    expect_true_reasons([first, Card { ..second, ending }] + her_way[6..], :january)
  }
}

// What the owner has asked Len to say of a missing step, under this headline.
fn plainly_missing(heading: Str, cards: [Card]) -> Text? {
  names = cards.map(card => kind_of(card.work).name).join(" ")
  (unbaked, some(baked)) = names.cut_text("bake") else panic("it was baked")
  match heading {
    "Crumbly, like cake" if not names.contains("fold") => "Fold."
    "Sprawling" if not names.contains("shape") => "Shape."
    "Squat" | "Close and heavy" | "Bland" if not unbaked.contains("rest") =>
      "Rest before the first Bake."
    "Smeared by the knife" if not baked.contains("rest") => "Rest after the first Bake."
    else => none
  }
}

fn expect_true_omissions(cards: [Card], kitchen: Kitchen) {
  trial = try_out(cards, kitchen) else return
  for aspect in Aspect.all {
    said = explanation(trial, aspect)
    expect said.cut_text(" The recipe has no ").1 == plainly_missing(headline(trial, aspect), cards)
  }
}

test "whichever of her cards are left out, Len says that a step is missing just when it is" {
  // There's a Rest between the Bakes too, which counts though the loaf is cut hot.
  optional = her_way[1..7] + [her_way[1]] + her_way[7..]
  for chosen in 0..(1 << optional.size) {
    var cards: List<Card> = [her_way[0]]
    for at, card in optional {
      if (chosen >> at) % 2 == 1 { cards.push(card) }
    }

    expect_true_omissions(cards, :august)
  }
}

test "on drawn recipes too, Len says that a step is missing just when it is" (
  seed: u32,
  kitchen: Kitchen,
) {
  var rng = random.new(seed)
  for _ in 0..3 { expect_true_omissions(roundabout(edit rng), kitchen) }
}

// A Rest may go by the clock, wait for a sign, find it showing already, or wait for it in vain.
const rests: List<(Place, Ending)> = [
  (:counter, :clock(10)),
  (:cupboard, :clock(60)),
  (:counter, :sign(:half_risen)),
  (:cupboard, :sign(:slow_dent)),
  (:fridge, :sign(:cool)),
]

test "a bland loaf is offered less yeast just when a Rest waited for it, and then that does help" {
  set_time_limit(120s)
  (yeast, kitchen) = (each(1, 2, 5), each(Kitchen.january, Kitchen.august))
  rises = [each(rests), each(rests)][..each(0..=2)].map(((place, ending)) => Card {
    id: 10,
    work: :rest(place),
    ending,
  })

  cards = her_way_with(500, 360, 10, yeast)[..1] + [her_way[2]] + rises + her_way[6..]
  trial = tried(cards, kitchen)
  said = explanation(trial, :taste)
  waited = trial.stages[2..(2 + rises.size)].any(it => {
    it.card.ending is :sign(sign) and not shows(it.before, sign) and shows(it.after, sign)
  })

  is_offered = said.contains("less yeast")
  expect is_offered == (headline(trial, :taste) == "Bland" and waited and yeast > 1)
  if is_offered {
    with_less = her_way_with(500, 360, 10, 1)[..1] + cards[1..]
    expect loaf_of(follow(with_less, kitchen)).ripeness > trial.loaf().ripeness
  }
}

test "a gram of yeast on each of two cards is more than 1 g" {
  warm_rise = Card { ..her_way[3], work: :rest(:cupboard), ending: :sign(:half_risen) }
  cards = her_way_with(500, 360, 10, 1)[..1] + [mix_card(Portion { yeast: 1 }), warm_rise]
  trial = tried(cards + her_way[6..], :august)
  expect explanation(trial, :taste).ends_with("and so does less yeast.")
}

fn pick<T: Copy>(edit rng: random.Rng, choices: [T]) -> T { choices[rng.below(choices.size)] }

fn any_mix(edit rng: random.Rng, flour: [Grams], water: [Grams]) -> Work {
  portion = Portion {
    flour: pick(edit rng, flour),
    water: pick(edit rng, water),
    salt: pick<Grams>(edit rng, [0, 0, 5, 10, 10, 20]),
    yeast: pick<Grams>(edit rng, [0, 0, 1, 4, 4, 7]),
  }

  :mix(portion, pick(edit rng, Water.all))
}

// Her cards, with up to eight changes of any kind that a player can make.
fn astray(edit rng: random.Rng) -> List<Card> {
  var cards = her_way
  for _ in 0..=rng.below(8) {
    at = rng.below(cards.size)
    match (rng.below(6), cards[at].work) {
      (0, _) => cards[0].work = any_mix(edit rng, [300, 500, 500, 660], [1, 360, 360, 360, 420])
      (1, :mix(_, _) | :fold | :shape | :rest(_)) => {
        work = any_mix(edit rng, [0, 0, 0, 160], [0, 0, 50])
        cards.insert(at + 1, Card { id: 10, work, ending: :clock(pick<Minutes>(edit rng, [3, 5])) })
      }
      (2, _) => cards.insert(at, cards[at])
      (3, _) if at > 0 => _ = cards.remove(at)
      (4, :rest(_)) => cards[at].work = :rest(pick(edit rng, Place.all))
      (4, :bake(_, _)) =>
        cards[at].work = :bake(pick<Dial>(edit rng, [150, 230, 280]), rng.below(2) == 0)
      else => cards[at].ending = pick(edit rng, endings_offered(cards[at]))
    }
  }

  cards
}

// The same few thousand bakes each time, so that a test can tell that it has met every case.
fn many_trials() -> List<Trial> {
  var rng = random.new(1), trials = List<Trial>()
  while trials.size < 2000 {
    if try_out(astray(edit rng), pick(edit rng, Kitchen.all)) is some(trial) { trials.push(trial) }
  }

  trials
}

// How much a dough has of what this fault is too much of. Tearing is told by the strength left.
fn amount_in(dough: Dough, fault: Fault) -> Text? {
  of_flour = Ingredient.all.map(it => "{bakers_percent(dough.bowl.per_kilo(it))} of the flour")
  match fault {
    :huge => "{dough.bowl.flour} g"
    :slack => of_flour[1]
    :salty => of_flour[2]
    :beery => of_flour[3]
    :sunken | :ragged => "{dough.strength / 1000}"
    :cavernous => times_its_size(dough.air)
    :dry => "{dough.steam_grams()} g"
    :tough => "{dough.strength.ceil_div(1000)}"
    :sour => "{dough.ripeness.ceil_div(1000)}"
    :burnt => "{dough.color / 1000}%"
    :leathery => "{dough.unsteamed_minutes} min"
    else => none
  }
}

test "whatever a loaf has too much of, Len gives the loaf's own amount, and not hers" {
  set_time_limit(120s)
  var tipped_over = Set<Fault>()
  for trial in many_trials() {
    for Criticism { fault, at } in trial.criticisms {
      (stage, loaf) = (trial.stages[at], trial.loaf())
      added = finished_amount(fault, stage, loaf)
      if fault.limit is :at_least(_) {
        expect (added is not none) == (fault is :weak | :bland)
        continue
      }

      amount = amount_in(loaf, fault) else panic("every excess has an amount")
      is_the_steps = evidence(fault, stage).ends_with(" {amount}.")
      if not is_the_steps { tipped_over.add(fault) }
      if fault is :tough | :sour {
        expect added is some(words) and words.contains(" is {amount}, and hers was ")
      } else if is_the_steps {
        expect added is none
      } else {
        expect added is some(words) and words.ends_with(" is {amount}.")
        expect added is some(words) and not words.contains("hers")
      }
    }
  }

  expect Fault.all.filter(it => it.limit is :at_most(_) and not tipped_over.has(it)) == []
}

// The headline and the explanation, in January.
fn said_of(aspect: Aspect, cards: [Card]) -> Text {
  trial = tried(cards, :january)
  "{headline(trial, aspect)}. {explanation(trial, aspect)}"
}

test "yeast that went in after the last rise gets no credit, and no blame, for the flavour" {
  (minutes, words) = each<(Minutes, Text)>(
    (300, "Nutty and rounded. The dough rested for long enough to make flavour."),
    (1440, "Sour. It rested for so long that the acid took over."),
  )
  unleavened = timed(her_way_with(500, 360, 10, 0)[..5], [(4, minutes)])
  cards = with_mix_after(unleavened, 4, Portion { yeast: 4 }) + her_way[6..]
  expect said_of(:taste, cards) == words
}

test "salt that went in after the last rise isn't said to have slowed the yeast" {
  expect said_of(:taste, with_mix_after(her_way, 6, Portion { salt: 10 }))
    == "Salty. The salt drowns the wheat."
}

test "a lid that came off too soon isn't said to have been missing at the start" {
  expect said_of(:crust, her_way_but(7, :clock(10)))
    == "Thick and dull. The lid came off before the crust had formed, and without steam it dried hard."
}

test "flour that was mixed in isn't said to be in dry pockets" {
  late = timed(with_mix_after(her_way, 2, Portion { water: 10, salt: 1 }), [(3, 3)])
  expect said_of(:crumb, late)
    == "Streaks of flour. The mixing stopped before the last of the water and salt was worked in."
}

test "a weak loaf that's drawn flat isn't said to have risen upward instead of outward" {
  rise = Card { ..her_way[5], ending: :sign(:half_risen) }
  expect said_of(:shape, short_mix_with([])[..1] + [her_way[4], rise] + her_way[6..])
    == "Tall and round. It had a tight skin, though such weak dough can’t make the most of one."
}

test "a squat loaf that once doubled isn't said to have hardly risen at all" {
  expect said_of(:shape, her_way_but(6, :clock(10)))
    == "Squat. It had hardly risen again when it went into the oven."
}

test "a sprawling loaf that never rose isn't said to have spread as it did" {
  expect said_of(:shape, her_way[..1] + her_way[6..])
    == "Sprawling. Without a freshly tightened skin, dough spreads. The recipe has no Shape."
}

test "where the yeast did its work, Len still says what it did" {
  expect said_of(:crust, her_way).contains("Steam kept it supple while it rose")
  expect said_of(:taste, her_way).contains("A little yeast had long enough")
  expect said_of(:taste, first_guess).contains("the yeast had little to hold it back")
  expect said_of(:taste, her_way_with(500, 360, 20, 4)).contains("it slowed the yeast as well")
  expect said_of(:taste, her_way_with(500, 360, 10, 7)).contains("hurries the rise")
}

// The dough at the start and the end of every minute that it spent resting, before the oven.
fn resting_minutes(trial: Trial) -> List<(Dough, Dough)> {
  var minutes = List<(Dough, Dough)>()
  for stage in trial.stages {
    if stage.card.work is not :rest(_) or stage.before.is_baked { continue }
    var dough = stage.before
    for _ in 0..stage.minutes {
      next = dough.minute_later(stage.card.work, trial.kitchen)
      minutes.push((dough, next))
      dough = next
    }
  }

  minutes
}

// What must be so for each of Len's explanations to be true. One that isn't listed is never true,
// so he can't be given anything new to say until it's here.
fn is_true_of(trial: Trial, resting: [(Dough, Dough)], said: Str) -> Bool {
  (loaf, bowl, stages) = (trial.loaf(), trial.loaf().bowl, trial.stages)
  rising = resting.filter(it => it.1.air > it.0.air).map(it => it.0)
  peak = resting.map(it => it.1.air).max() else 0
  ripened_by_yeast =
    resting.filter(it => it.0.live_yeast_mg > 0).sum(it => it.1.ripeness - it.0.ripeness)
  no_rise_stalled =
    stages.all(it => not it.is_stalled or it.card.work is not :rest(_) or it.before.is_baked)
  began_with_lid = stages.first_where(it => it.after.is_baked)?.card.work is some(:bake(_, true))
  last_flour = stages.find_last_where(it => it.after.bowl.flour > it.before.bowl.flour)
    else panic("it has flour")
  has_dry_flour = not stages[last_flour..].any(it => shows(it.after, :blended))
  is_browned = began_with_lid and loaf.unsteamed_minutes <= 3 and loaf.color >= 55_000

  if said.strip_prefix("The mixing stopped before the last of the ") is some(rest) {
    last_blended = stages.last_where(it => shows(it.after, :blended)) else return false
    return not has_dry_flour and Ingredient.all.all(it => {
      rest.contains(it.name) == (bowl.grams(it) > last_blended.after.bowl.grams(it))
    })
  }

  match said {
    "A tight skin sent the rise upward instead of outward." =>
      loaf.air >= 45_000 and loaf.roundness >= 55_000 and loaf.strength >= 54_000
    "It had a tight skin, though such weak dough can’t make the most of one." =>
      loaf.roundness >= 55_000 and loaf.strength < 54_000
    "Strong dough held its bubbles, and the oven caught them near their best." =>
      loaf.strength >= 54_000 and loaf.air >= 72_000
    "It cooked right through, and had time to set before the knife." =>
      shows(loaf, :hollow) and loaf.warmth <= 45 * degree
    "Steam kept it supple while it rose, and then the heat browned it." =>
      is_browned and loaf.steam_grams() > 0 and loaf.air >= 45_000
    "The lid kept it supple at first, and then the heat browned it." => is_browned
    "A little yeast had long enough to make flavour as well as gas." =>
      ripened_by_yeast >= 27_000 and peak > 0
    "The dough rested for long enough to make flavour." => loaf.ripeness >= 27_000

    "It would be gone by Sunday. She used more flour than this." => bowl.flour < 500
    "They’d never have finished it. She used less flour than this." => bowl.flour > 500
    "With no live yeast, it came out the size that it went in."
      | "Nothing was alive to make gas. The yeast was left out, or scalded."
      | "Most of bread’s flavour is made by living yeast, and this had none." =>
        loaf.live_yeast_mg == 0 and peak == 0
    "It rose further than its strength could bear, and fell in."
      | "The bubbles stretched until their walls tore, and the gas got out." =>
        peak > 0 and loaf.torn > 0
    "Dough this wet runs outward, however well it’s shaped." => bowl.per_kilo(:water) > 720
    "Without a freshly tightened skin, dough spreads as it rises." =>
      not shows(loaf, :taut) and loaf.air >= 45_000
    "Without a freshly tightened skin, dough spreads." => not shows(loaf, :taut)
    "It had hardly risen when it went into the oven." => peak < 50_000
    "It had hardly risen again when it went into the oven." => loaf.air < 45_000 <= peak
    "Handling knocked air out of it, and it didn’t rise enough again before the oven." =>
      stages.any(it => it.card.work is not :rest(_) and it.after.air < it.before.air)
    "It was left past its peak, when gas leaks out faster than the yeast can make it." =>
      resting.any(it => it.1.air < it.0.air)
    "There was too little water for the bubbles to stretch." => bowl.per_kilo(:water) < 720
    "The bubbles hadn’t filled up when the oven set them." => loaf.air < 72_000
    "It rose so far that the bubbles ran together. There goes the marmalade." => loaf.air > 110_000
    "The mixing stopped while there were still dry pockets." => has_dry_flour
    "The heat hadn’t got through. Under a lid, it can bake for longer without burning." =>
      not shows(loaf, :hollow)
    "Too much of its water left as steam during a long bake." => loaf.dried > 25_000
      and stages.filter(it => it.card.work is :bake(_, _)).sum(it => it.minutes) > 30
    "It was worked until it had more strength than it needed." => loaf.strength > 84_000
    "It was cut hot, before the crumb had set. A loaf needs time to cool." =>
      loaf.warmth > 45 * degree
    "The crust went past brown, and turned bitter." => loaf.color > 76_000
    "It needed more heat or more time, out in the open oven." => not shows(loaf, :conker)
    "With no steam around it at the start, the crust dried hard." => not began_with_lid
    "The lid came off before the crust had formed, and without steam it dried hard." =>
      began_with_lid and loaf.unsteamed_minutes > 0
    "It tastes of cardboard." => bowl.per_kilo(:salt) < 16
    "It tastes of cardboard, and the yeast had little to hold it back." =>
      no_rise_stalled and rising.any(it => it.bowl.per_kilo(:salt) < 16)
    "The salt drowns the wheat." => bowl.per_kilo(:salt) > 24
    "The salt drowns the wheat, and it slowed the yeast as well." =>
      rising.any(it => it.bowl.per_kilo(:salt) > 24)
    "So much yeast leaves a smell of beer." => bowl.per_kilo(:yeast) > 11
    "So much yeast hurries the rise, and leaves a smell of beer." =>
      no_rise_stalled and rising.any(it => it.live_yeast_mg > 11 * it.bowl.flour)
    "It fermented for so long that the acid took over." => ripened_by_yeast > 90_000
    "It rested for so long that the acid took over." => loaf.ripeness > 90_000
    "Flavour takes time, and it went into the oven without any." => resting.is_empty()

    // What these go on to say, of the named card or as advice, has tests of its own above.
    _ if said.starts_with("The walls between the bubbles were weak. ") => loaf.strength < 54_000
    _ if said.starts_with("Flavour takes time. A longer rest") => loaf.ripeness < 27_000
    else => false
  }
}

fn untruths_about(trial: Trial) -> List<Text> {
  resting = resting_minutes(trial)
  Aspect.all
    .map(aspect => Text(explanation(trial, aspect).cut_text(" The recipe has no ").0))
    .filter(said => not is_true_of(trial, resting, said))
}

test "in praise or blame, what Len says happened to a loaf did happen" {
  set_time_limit(120s)
  var untruths = Set<Text>()
  for trial in many_trials() {
    for untruth in untruths_about(trial) { _ = untruths.add(untruth) }
  }

  expect untruths == Set()
}

test "so it did on freshly drawn recipes" (seed: u32, kitchen: Kitchen) {
  var rng = random.new(seed)
  for _ in 0..10 {
    if try_out(astray(edit rng), kitchen) is some(trial) { expect untruths_about(trial) == [] }
  }
}
