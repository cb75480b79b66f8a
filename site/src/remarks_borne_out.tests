// What Len says of the named card, and his advice, are held to what other cards would have done.
import random
import ./dough { degree }
import ./drawn_recipes { roundabout }
import ./faults { Aspect }
import ./helpers { endings_offered, her_way_with, mix_card, tried }
import ./kitchens { Kitchen }
import ./measurements { evidence }
import ./recipe { Card, Ending, Place, her_way }
import ./remarks { explanation, headline }
import ./signs { shows }
import ./stages { follow, loaf_of }
import ./trial { Criticism, try_out }
import ./weights { Portion }

fn expect_true_reasons(cards: [Card], kitchen: Kitchen) {
  trial = try_out(cards, kitchen) else return
  for aspect in Aspect.all {
    Criticism { fault, at } = trial.criticism_of(aspect) else continue
    named = trial.stages[at]
    said = "{explanation(trial, aspect)} {evidence(fault, named)}"
    better = endings_offered(named.card)
      .map(ending => follow(cards[..at] + [Card { ..named.card, ending }], kitchen)[at])
      .filter(other => fault.gauge.read(other.after) > fault.gauge.read(named.after))
    if said.contains("mixing stopped") { expect better.any(it => it.minutes > named.minutes) }
    if said.contains("goes in late") { expect at > 0 and named.card.work.portion().flour > 0 }
    if said.contains("done all that it could") { expect better.is_empty() }
    if said.contains("oven without any") { expect named.before.ripeness == 0 }
    if said.contains("A longer rest") { expect named.card.work is :rest(_) }
    if said.contains("loses strength") { expect named.after.strength < named.before.strength }
    if said.contains("knocked air") { expect named.after.air < named.before.air }
    if said.contains("past its peak") { expect better.all(it => it.minutes < named.minutes) }
    if said.contains("hadn’t filled") or said.contains("hardly risen") {
      expect better.all(it => it.minutes > named.minutes)
    }

    if said.contains("the middle") { expect said.ends_with(" {named.after.warmth / degree} °C.") }
  }
}

test "whatever Len says of a card, trying its other endings bears it out" (
  seed: u32,
  kitchen: Kitchen,
) {
  set_time_limit(120s)
  var rng = random.new(seed)
  for _ in 0..10 { expect_true_reasons(roundabout(edit rng), kitchen) }
}

test "what Len says of two Mixes that go straight to the oven is borne out by other endings" {
  second = mix_card(each(Portion {}, Portion { flour: 10 }))
  first = Card { ..her_way[0], ending: :clock(each(1, 20)) }
  for ending in endings_offered(second) {
    expect_true_reasons([first, Card { ..second, ending }] + her_way[6..], :january)
  }
}

// A Rest may go by the clock, wait for a sign, find it showing already, or wait for it in vain.
const rests: List<(Place, Ending)> = [
  (:counter, :clock(10)),
  (:cupboard, :clock(60)),
  (:counter, :sign(:half_risen)),
  (:cupboard, :sign(:slow_dent)),
  (:fridge, :sign(:cool)),
]

test "a bland loaf is offered less yeast just when a Rest waited for it, and then that does help" {
  set_time_limit(120s)
  (yeast, kitchen) = (each(1, 2, 5), each(Kitchen.january, Kitchen.august))
  rises = [each(rests), each(rests)][..each(0..=2)].map(((place, ending)) => Card {
    id: 10,
    work: :rest(place),
    ending,
  })

  cards = her_way_with(500, 360, 10, yeast)[..1] + [her_way[2]] + rises + her_way[6..]
  trial = tried(cards, kitchen)
  said = explanation(trial, :taste)
  waited = trial.stages[2..(2 + rises.size)].any(it => {
    it.card.ending is :sign(sign) and not shows(it.before, sign) and shows(it.after, sign)
  })

  is_offered = said.contains("less yeast")
  expect is_offered == (headline(trial, :taste) == "Bland" and waited and yeast > 1)
  if is_offered {
    with_less = her_way_with(500, 360, 10, 1)[..1] + cards[1..]
    expect loaf_of(follow(with_less, kitchen)).ripeness > trial.loaf().ripeness
  }
}
