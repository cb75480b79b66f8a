import ./helpers { her_way_with, in_two_mixes }
import ./recipe { Ending, Work, her_way, numbered }
import ./weights { Bowl }

fn scaled_to(take cards: List<Card>, wanted: Int) -> List<Card> {
  expect scale(edit cards, wanted) is none
  cards
}

fn refusal_of(cards: [Card], wanted: Int) -> Refusal? {
  var tried: List<Card> = cards
  refusal = scale(edit tried, wanted)
  expect tried == cards
  refusal
}

fn mixes(portions: [Portion]) -> List<Card> {
  numbered(portions.map(portion => (Work.mix(portion, :tap), Ending.clock(5))))
}

test "weights that divide evenly are scaled exactly, up to a full scale and down to 100 g" {
  expect scaled_to(her_way, 437) == her_way_with(250, 180, 5, 2)
  expect scaled_to(her_way, 1748) == her_way_with(1000, 720, 20, 8)
  expect scaled_to(her_way_with(600, 380, 10, 10), 100) == her_way_with(60, 38, 1, 1)
}

test "weights that don't divide evenly still make just the dough that's wanted" {
  expect scaled_to(her_way, 700) == her_way_with(401, 288, 8, 3)
  expect scaled_to(her_way, 1747) == her_way_with(999, 720, 20, 8)
}

test "the yeast is never rounded away, even if that takes the last spare gram from the salt" {
  expect scaled_to(her_way, 100) == her_way_with(57, 41, 1, 1)
  expect scaled_to(her_way_with(500, 360, 10, 1), 100) == her_way_with(57, 41, 1, 1)
  expect scaled_to(her_way_with(600, 390, 7, 3), 100) == her_way_with(60, 39, 0, 1)
}

test "the roundings on many cards don't add up to another dough" {
  cards =
    scaled_to(mixes(List.filled(16, Portion { flour: 33, water: 21, salt: 1, yeast: 1 })), 448)
  expect totals(cards) == Bowl { flour: 264, water: 168, salt: 8, yeast: 8 }
  expect cards[0].work.portion() == Portion { flour: 17, water: 11, salt: 1, yeast: 1 }
  expect cards[15].work.portion() == Portion { flour: 16, water: 10 }
}

test "too little dough is refused, and so is any weight while there's none" {
  expect refusal_of(her_way, each(99, 0, -437, Int.min_value())) == :too_light
  expect refusal_of(each<List<Card>>([], her_way[1..], her_way_with(0, 0, 0, 0)), 700) == :no_dough
}

test "a card that would overload the scale is named, with what it would need" {
  expect refusal_of(her_way, 2185) == :too_heavy(0, :flour, 1250)
  expect refusal_of(in_two_mixes(), 2186) == :too_heavy(0, :flour, 1001)  // It's 1000.46 g.
  expect refusal_of(her_way[1..3] + her_way_with(100, 400, 0, 0), 1500)
    == :too_heavy(2, :water, 1200)
  expect refusal_of(her_way_with(1000, 0, 0, 0), Int.max_value())
    == :too_heavy(0, :flour, Int.max_value())
}

test "the weight that the dough already has is never refused" {
  expect refusal_of(her_way, 874) is none and refusal_of(her_way_with(30, 20, 0, 0), 50) is none
}

test "the largest recipe is scaled down and up again" {
  full = mixes(List.filled(16, Portion { flour: 1000, water: 1000, salt: 1000, yeast: 1000 }))
  expect totals(scaled_to(full, 100)) == Bowl { flour: 25, water: 25, salt: 25, yeast: 25 }
  expect scaled_to(scaled_to(full, 6400), 64_000) == full
  expect refusal_of(full, 64_001) == :too_heavy(0, :flour, 1001)
}

test "any cards are scaled in proportion, or else refused for a true reason" (
  before: List<Card>,
  per_cent: u8,
  extra: u8,
) {
  dough = totals(before).total()
  wanted = dough * per_cent / 100 + extra
  weights = before.flat_map(card => Ingredient.all.map(it => Int(card.work.portion().grams(it))))
  if wanted != dough
      and (dough == 0 or wanted < 100 or weights.any(it => it * wanted > 1000 * dough)) {
    expect refusal_of(before, wanted) is not none
    return
  }

  after = scaled_to(before, wanted)
  expect totals(after).total() == wanted
  expect after.map(card => with_portion(card, Portion {}))
    == before.map(card => with_portion(card, Portion {}))
  a_gram = max(dough, 1)
  for it in Ingredient.all {
    expect (totals(after).grams(it) * dough - totals(before).grams(it) * wanted).abs() < a_gram
    for at, card in before {
      expect (
        after[at].work.portion().grams(it) * dough - card.work.portion().grams(it) * wanted
      ).abs() < a_gram
    }
  }
}
