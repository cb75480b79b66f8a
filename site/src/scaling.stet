// Weighing all the Mix cards out again, for another weight of dough.
import ./recipe { Card, totals }
import ./shares { Ratio, is_share_of, share_out }
import ./weights { Ingredient, Portion, max_grams }

pub const least_dough = 100

// A position counts from 0, and `grams` is what that card would need, rounded up.
pub type Refusal =
  | no_dough
  | too_light
  | too_heavy(position: Int, ingredient: Ingredient, grams: Int)

spec fn weight_on(card: Card, ingredient: Ingredient) -> Int {
  card.work.portion().grams(ingredient)
}

spec fn total_of(cards: [Card], ingredient: Ingredient) -> Int {
  cards.sum(card => weight_on(card, ingredient))
}

spec fn dough_in(cards: [Card]) -> Int {
  total_of(cards, :flour)
    + total_of(cards, :water)
    + total_of(cards, :salt)
    + total_of(cards, :yeast)
}

spec fn fits_the_scale(cards: [Card], from: Int, to: Int) -> Bool {
  every card in cards {
    every it: Ingredient { weight_on(card, it) * to <= 1000 * from }
  }
}

spec fn differs_only_in_weights(card: Card, earlier: Card) -> Bool {
  card.id == earlier.id and card.ending == earlier.ending and match earlier.work {
    :mix(_, water) => card.work is :mix(_, kept) and kept == water
    else => card.work == earlier.work
  }
}

// Returns the reason if the weight is refused.
pub fn scale(edit cards: List<Card>, wanted: Int) -> Refusal? {
  spec had = dough_in(old cards)
  claim if result is not none or wanted == had { identical(cards, old cards) }
  claim cards.size == old cards.size
  claim every at, card in cards { differs_only_in_weights(card, (old cards)[at]) }
  claim every at, card in cards {
    every it: Ingredient {
      if weight_on((old cards)[at], it) == 0 { weight_on(card, it) == 0 }
    }
  }

  // The dough weighs just what was asked for, and everything in it is within a gram of its share.
  claim if result is none { dough_in(cards) == wanted }
  claim if result is none and had > 0 {
    every it: Ingredient {
      is_share_of(total_of(cards, it), total_of(old cards, it), had, wanted)
        and every at, card in cards {
          is_share_of(weight_on(card, it), weight_on((old cards)[at], it), had, wanted)
        }
    }
  }

  // Nobody is left with a dough that can't rise, because its yeast was rounded away.
  claim if total_of(old cards, :yeast) > 0 { total_of(cards, :yeast) > 0 }

  // A weight is refused only for a true reason, and always if there's one.
  claim match result {
    none => wanted == had or (had > 0 and wanted >= 100 and fits_the_scale(old cards, had, wanted))
    some(:no_dough) => wanted != had and had == 0
    some(:too_light) => wanted != had and wanted < 100
    some(:too_heavy(position, it, grams)) => 0 <= position < cards.size
      and grams > 1000
      and (grams - 1) * had < weight_on(cards[position], it) * wanted <= grams * had
  }

  dough = totals(cards).total()
  if wanted == dough { return none }
  if dough == 0 { return :no_dough }
  if wanted < least_dough { return :too_light }
  ratio = Ratio { from: dough, to: wanted }
  if find_overload(cards, ratio) is some(refusal) { return refusal }
  cards = scaled(cards, ratio)
  none
}

fn find_overload(cards: [Card], ratio: Ratio) -> Refusal? {
  claim match result {
    none => fits_the_scale(cards, ratio.from, ratio.to)
    some(:too_heavy(position, it, grams)) => 0 <= position < cards.size
      and grams > 1000
      and (grams - 1) * ratio.from < weight_on(cards[position], it) * ratio.to <= grams * ratio.from
    else => false
  }

  for position, card in cards {
    for ingredient in Ingredient.all {
      // Any Int can be typed, so the product may not fit in one.
      exact = i128(card.work.portion().grams(ingredient)) * ratio.to
      grams = Int((exact + ratio.from - 1) / ratio.from)
      if grams > max_grams { return :too_heavy(position, ingredient, grams) }
    }
  }

  none
}

// The totals are settled first, so that the cards' roundings can't add up and change the dough.
fn scaled(cards: [Card], ratio: Ratio) -> List<Card> {
  proved require ratio.from == dough_in(cards) and ratio.to > 0
  claim result.size == cards.size and dough_in(result) == ratio.to
  claim every at, card in result { differs_only_in_weights(card, cards[at]) }
  claim every it: Ingredient {
    is_share_of(total_of(result, it), total_of(cards, it), ratio.from, ratio.to)
  }

  claim every at, card in result {
    every it: Ingredient {
      is_share_of(weight_on(card, it), weight_on(cards[at], it), ratio.from, ratio.to)
    }
  }

  claim if total_of(cards, :yeast) > 0 { total_of(result, :yeast) > 0 }

  bowl = totals(cards)

  // The yeast is first in line for a spare gram, so that it's never rounded away.
  in_all = share_out(ratio.to, [bowl.yeast, bowl.salt, bowl.water, bowl.flour], ratio)
  prove in_all[0] + in_all[1] + in_all[2] + in_all[3] == ratio.to by {
    prove in_all == [in_all[0], in_all[1], in_all[2], in_all[3]]
  }

  prove if bowl.yeast > 0 { in_all[0] > 0 }
  yeast = share_out(in_all[0], weights_of(cards, :yeast), ratio)
  salt = share_out(in_all[1], weights_of(cards, :salt), ratio)
  water = share_out(in_all[2], weights_of(cards, :water), ratio)
  flour = share_out(in_all[3], weights_of(cards, :flour), ratio)
  reweighed = List.filled_by(cards.size, at => {
    portion = Portion { flour: flour[at], water: water[at], salt: salt[at], yeast: yeast[at] }
    with_portion(cards[at], portion)
  })

  proof column_adds_up(reweighed, :yeast, yeast)
  proof column_adds_up(reweighed, :salt, salt)
  proof column_adds_up(reweighed, :water, water)
  proof column_adds_up(reweighed, :flour, flour)
  reweighed
}

proof fn column_adds_up(cards: [Card], ingredient: Ingredient, column: [Int]) {
  require column.size == cards.size
  require every at, card in cards { weight_on(card, ingredient) == column[at] }
  claim total_of(cards, ingredient) == column.sum()

  if cards.size > 0 { column_adds_up(cards[1..], ingredient, column[1..]) }
}

fn weights_of(cards: [Card], ingredient: Ingredient) -> List<Int> {
  claim result.size == cards.size and result.sum() == total_of(cards, ingredient)
  claim every at, weight in result { weight >= 0 and weight == weight_on(cards[at], ingredient) }

  cards.map(card => Int(card.work.portion().grams(ingredient)))
}

fn with_portion(card: Card, portion: Portion) -> Card {
  if card.work is :mix(_, water) { Card { ..card, work: :mix(portion, water) } } else { card }
}
