// What the tests share. A `step` counts from 1, as it does on the page, so her Bakes are 7 and 8.
import json
import test_tabs { BrowserTab, css, open_tab }
import ./journal { Journal }
import ./kitchens { Kitchen }
import ./recipe { Card, Ending, Minutes, Place, Water, Work, her_way, numbered }
import ./sheet { Sheet, kind_of }
import ./trial { Trial, try_out }
import ./weights { Grams, Ingredient, Portion }

pub fn tried(cards: [Card], kitchen: Kitchen) -> Trial {
  try_out(cards, kitchen) else panic("these cards can be followed")
}

pub fn endings_offered(card: Card) -> List<Ending> {
  kind = kind_of(card.work)
  kind.signs().map(sign => Ending.sign(sign)) + kind.times().map(time => Ending.clock(time))
}

// Using the page.

pub fn open_with(cards: [Card]) -> BrowserTab {
  tab = open_tab("/")
  put_on_table(tab, cards)
  tab
}

pub fn put_on_table(tab: BrowserTab, cards: [Card]) {
  tab.store(:local, "recipe", json.encode(Sheet { cards, next_id: 100 }))
}

// The page's journal is of these bakes, oldest first, as if another tab had made them.
pub fn store_journal(tab: BrowserTab, bakes: [List<Card>], is_heard: Bool = true) {
  var journal = Journal {}
  for cards in bakes { journal.record(cards) }
  tab.store(:local, "journal", json.encode(journal), is_heard: is_heard)
}

// The diary is open at this day, and these cards were the latest to be baked.
pub fn open_on(title: Str, cards: [Card]) -> BrowserTab {
  tab = open_with(cards)
  store_journal(tab, [her_way, cards])
  tab.reload()
  tab.click(title)
  tab
}

pub fn bake_through(tab: BrowserTab) {
  tab.click("Bake in both kitchens")
  tab.click("Skip to the loaves")
}

pub fn pair_showing(tab: BrowserTab) -> Text {
  tab.texts(css("[role=tab][aria-selected=true]")).join("")
}

pub fn news_on(tab: BrowserTab) -> Text { tab.texts(css(".news")).join("") }

// The flour, water, salt and yeast that a Mix card shows.
pub fn weights_on(tab: BrowserTab, step: Int) -> Text {
  Ingredient.all.map(it => tab.value("{it.label} in step {step}")).join(" ")
}

// A number in a drawing, to one decimal place.
pub fn rounded(tab: BrowserTab, selector: Str, attribute: Str) -> Text? {
  text = try tab.attribute(css(selector), attribute)
  (try text.to_float()).to_fixed(1)
}

// Changing a recipe.

pub fn her_way_but(step: Int, ending: Ending) -> List<Card> {
  var cards = her_way
  cards[step - 1].ending = ending
  cards
}

// Her way, but with these weights in step 1.
pub fn her_way_with(
  flour: Grams,
  water: Grams,
  salt: Grams,
  yeast: Grams,
  warmth: Water = :warm,
) -> List<Card> {
  [Card { ..her_way[0], work: :mix(Portion { flour, water, salt, yeast }, warmth) }] + her_way[1..]
}

pub fn her_way_without(step: Int) -> List<Card> { her_way[..(step - 1)] + her_way[step..] }

pub fn timed(take cards: List<Card>, times: [(Int, Minutes)]) -> List<Card> {
  for (step, minutes) in times { cards[step - 1].ending = :clock(minutes) }
  cards
}

pub fn moved(take cards: List<Card>, step: Int, place: Place) -> List<Card> {
  cards[step - 1].work = :rest(place)
  cards
}

// The new card's id is none of hers, so more of her cards can be added afterward.
pub fn with_card_after(
  take cards: List<Card>,
  step: Int,
  work: Work,
  ending: Ending,
) -> List<Card> {
  newest = (cards + her_way).map(card => card.id).max() else panic("her way has cards")
  cards.insert(step, Card { id: newest + 1, work, ending })
  cards
}

// The new card is a Mix of 5 min, whose water is from the tap.
pub fn with_mix_after(cards: [Card], step: Int, portion: Portion) -> List<Card> {
  with_card_after(cards, step, :mix(portion, :tap), :clock(5))
}

// A Mix of 5 min, whose water is from the tap.
pub fn mix_card(portion: Portion) -> Card {
  Card { id: 10, work: :mix(portion, :tap), ending: :clock(5) }
}

// Recipes that several tests use.

// Her way, but mixed only until no dry flour is left, and with these steps after the Fold.
pub fn short_mix_with(after_fold: [(Work, Ending)]) -> List<Card> {
  steps = her_way_but(1, :sign(:blended)).map(card => (card.work, card.ending))
  numbered(steps[..3] + after_fold + steps[3..])
}

// A Mix of one minute, with the rest of her flour and water kneaded in after the Fold, and no rise.
pub fn flour_in_two_lots(first_lot: Int) -> List<Card> {
  numbered([
    (:mix(Portion { flour: first_lot, water: 250, salt: 10, yeast: 4 }, :warm), :clock(1)),
    (:rest(:counter), :clock(20)),
    (:fold, :sign(:resists)),
    (:mix(Portion { flour: 500 - first_lot, water: 110 }, :warm), :clock(10)),
    (:bake(230, true), :clock(25)),
  ])
}

// Her way, with a Bake that takes no time in place of the last Rest.
pub const baked_on: List<Card> =
  her_way[..8] + [Card { id: 9, work: :bake(230, false), ending: :sign(:hollow) }]

// Her way with no Fold, but a full Mix and then an empty one that takes no time.
pub const kneaded_on: List<Card> = [
  Card { ..her_way[0], ending: :clock(20) },
  Card { id: 10, work: :mix(Portion {}, :tap), ending: :sign(:blended) },
  her_way[1],
] + her_way[3..]

// A drier dough with no Fold, which two short Mixes make just strong enough before a 20 min Rest.
pub const kneaded_twice: List<Card> = [
  Card {
    id: 1,
    work: :mix(Portion { flour: 500, water: 335, salt: 10, yeast: 4 }, :warm),
    ending: :clock(10),
  },
  Card { id: 10, work: :rest(:counter), ending: :clock(30) },
  Card { id: 11, work: :mix(Portion {}, :tap), ending: :clock(1) },
  her_way[1],
] + her_way[3..]

// These three each meet one of Len's days, and no other.
pub fn for_lunch() -> List<Card> {
  var cards = her_way
  (cards[3].work, cards[5].work) = (:rest(:cupboard), :rest(:cupboard))
  cards
}

pub fn for_market() -> List<Card> { timed(chilled(240), [(1, 10), (2, 45), (3, 5)]) }

pub fn for_picnic() -> List<Card> { chilled(720) }

// Her way, but with the first rise in the fridge and the second by the boiler.
pub fn chilled(minutes: Minutes) -> List<Card> {
  timed(moved(for_lunch(), 4, :fridge), [(4, minutes)])
}

// Her way, but with a first rise that waits for a sign that never comes.
pub fn never_tripled() -> List<Card> {
  var cards = timed(for_lunch(), [(6, 10)])
  cards[3].ending = :sign(:tripled)
  cards
}

// Each time gives a different recipe, which doesn't win and is quick to judge.
pub fn unrisen(minutes: Minutes) -> List<Card> {
  [her_way[0], Card { ..her_way[6], ending: :clock(minutes) }]
}

// These all win. The second, third and fourth meet a day each, and the others meet none.
pub fn five_wins() -> List<List<Card>> {
  [her_way, for_lunch(), for_market(), for_picnic(), moved(for_picnic(), 6, :counter)]
}

// Her way, but with some of the flour and water, and all of the salt, in a second Mix at step 3.
pub fn in_two_mixes() -> List<Card> {
  with_mix_after(her_way_with(400, 300, 0, 4), 2, Portion { flour: 100, water: 60, salt: 10 })
}
