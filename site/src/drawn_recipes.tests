// Recipes drawn at random, for the tests of what Len says.
import random
import ./helpers { endings_offered, mix_card }
import ./kitchens { Kitchen }
import ./recipe { Card, Dial, Minutes, Place, Water, Work, her_way }
import ./trial { Trial, try_out }
import ./weights { Grams, Portion }

// Her cards, with little yeast, a second lot of flour and water somewhere, and a Rest between the
// Bakes. Any but the first may be left out, or have another ending.
pub fn roundabout(edit rng: random.Rng) -> List<Card> {
  (flour, water) = (50 * rng.below(6), 50 * rng.below(4))
  first_lot = Portion { flour: 500 - flour, water: 360 - water, salt: 10, yeast: 1 + rng.below(2) }
  var cards = [mix_card(first_lot)] + her_way[1..7] + [her_way[8]] + her_way[7..]
  cards.insert(1 + rng.below(6), mix_card(Portion { flour, water }))
  for _ in 0..rng.below(5) { cards.remove(1 + rng.below(cards.size - 1)) }
  for edit card in cards {
    endings = endings_offered(card)
    if rng.below(2) == 0 { card.ending = endings[rng.below(endings.size)] }
  }

  cards
}

// Her cards, with up to eight changes of any kind that a player can make.
pub fn astray(edit rng: random.Rng) -> List<Card> {
  var cards = her_way
  for _ in 0..=rng.below(8) {
    at = rng.below(cards.size)
    match (rng.below(6), cards[at].work) {
      (0, _) => cards[0].work = any_mix(edit rng, [300, 500, 500, 660], [1, 360, 360, 360, 420])
      (1, :mix(_, _) | :fold | :shape | :rest(_)) => {
        work = any_mix(edit rng, [0, 0, 0, 160], [0, 0, 50])
        cards.insert(at + 1, Card { id: 10, work, ending: :clock(pick<Minutes>(edit rng, [3, 5])) })
      }
      (2, _) => cards.insert(at, cards[at])
      (3, _) if at > 0 => _ = cards.remove(at)
      (4, :rest(_)) => cards[at].work = :rest(pick(edit rng, Place.all))
      (4, :bake(_, _)) =>
        cards[at].work = :bake(pick<Dial>(edit rng, [150, 230, 280]), rng.below(2) == 0)
      else => cards[at].ending = pick(edit rng, endings_offered(cards[at]))
    }
  }

  cards
}

// The same few thousand bakes each time, so that a test can tell that it has met every case.
pub fn many_trials() -> List<Trial> {
  var rng = random.new(1), trials = List<Trial>()
  while trials.size < 2000 {
    if try_out(astray(edit rng), pick(edit rng, Kitchen.all)) is some(trial) { trials.push(trial) }
  }

  trials
}

fn any_mix(edit rng: random.Rng, flour: [Grams], water: [Grams]) -> Work {
  portion = Portion {
    flour: pick(edit rng, flour),
    water: pick(edit rng, water),
    salt: pick<Grams>(edit rng, [0, 0, 5, 10, 10, 20]),
    yeast: pick<Grams>(edit rng, [0, 0, 1, 4, 4, 7]),
  }

  :mix(portion, pick(edit rng, Water.all))
}

fn pick<T: Copy>(edit rng: random.Rng, choices: [T]) -> T { choices[rng.below(choices.size)] }
