// Weighing all the Mix cards out again, for another weight of dough.
import ./recipe { Card, totals }
import ./shares { Ratio, is_share_of, share_out }
import ./weights { Ingredient, Portion, max_grams }

pub const least_dough = 100

// A position counts from 0, and `grams` is what that card would need, rounded up.
pub type Refusal =
  | no_dough
  | too_light
  | too_heavy(position: Int, ingredient: Ingredient, grams: Int)

// Returns the reason if the weight is refused.
pub fn scale(edit cards: List<Card>, wanted: Int) -> Refusal? {
  claim if result is not none { identical(cards, old cards) }

  dough = totals(cards).total()
  if wanted == dough { return none }
  if dough == 0 { return :no_dough }
  if wanted < least_dough { return :too_light }
  ratio = Ratio { from: dough, to: wanted }
  if find_overload(cards, ratio) is some(refusal) { return refusal }
  cards = scaled(cards, ratio)
  none
}

fn find_overload(cards: [Card], ratio: Ratio) -> Refusal? {
  for position, card in cards {
    for ingredient in Ingredient.all {
      // Any Int can be typed, so the product may not fit in one.
      exact = i128(card.work.portion().grams(ingredient)) * ratio.to
      grams = Int((exact + ratio.from - 1) / ratio.from)
      if grams > max_grams { return :too_heavy(position, ingredient, grams) }
    }
  }

  none
}

// The totals are settled first, so that the cards' roundings can't add up and change the dough.
fn scaled(cards: [Card], ratio: Ratio) -> List<Card> {
  bowl = totals(cards)

  // The yeast is first in line for a spare gram, so that it's never rounded away.
  in_all = share_out(ratio.to, [bowl.yeast, bowl.salt, bowl.water, bowl.flour], ratio)
  yeast = share_out(in_all[0], weights_of(cards, :yeast), ratio)
  salt = share_out(in_all[1], weights_of(cards, :salt), ratio)
  water = share_out(in_all[2], weights_of(cards, :water), ratio)
  flour = share_out(in_all[3], weights_of(cards, :flour), ratio)
  List.filled_by(cards.size, at => {
    with_portion(cards[at], Portion {
      flour: flour[at],
      water: water[at],
      salt: salt[at],
      yeast: yeast[at],
    })
  })
}

fn weights_of(cards: [Card], ingredient: Ingredient) -> List<Int> {
  cards.map(card => Int(card.work.portion().grams(ingredient)))
}

fn with_portion(card: Card, portion: Portion) -> Card {
  if card.work is :mix(_, water) { Card { ..card, work: :mix(portion, water) } } else { card }
}
