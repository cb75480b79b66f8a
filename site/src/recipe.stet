// A recipe is a list of cards. Each says what to do, and when to stop doing it.
import json { Json }
import ./weights { Bowl, Ingredient, Portion }

pub type Minutes = Int where 1 <= it <= 1440
pub type Dial = Int where 150 <= it <= 280

pub table Water | label: Str {
  tap           | "cold from the tap"
  warm          | "blood warm"
  kettle        | "hot from the kettle"
}

pub table Place | label: Str {
  counter       | "on the table"
  cupboard      | "by the boiler"
  fridge        | "in the fridge"
}

// Each label follows the word "until".
pub table Sign | label: Str {
  blended      | "no dry flour is left"
  smooth       | "it turns smooth"
  windowpane   | "it stretches paper thin"
  resists      | "it pulls back"
  taut         | "the skin is taut"
  half_risen   | "it has risen by half"
  doubled      | "it has doubled"
  tripled      | "it has tripled"
  slow_dent    | "a dent fills slowly"
  cool         | "the loaf is cool"
  golden       | "it is golden"
  conker       | "it is conker brown"
  hollow       | "it sounds hollow"
}

pub type Work =
  | mix(portion: Portion, water: Water)
  | fold
  | shape
  | rest(place: Place)
  | bake(dial: Dial, has_lid: Bool)

pub type Ending = clock(Minutes) | sign(Sign)

pub data Card { key id: Int, work: Work, ending: Ending }
pub Card is Json

pub fn Work.portion(self) -> Portion {
  // Only a Mix card weighs anything out.
  claim match self {
    :mix(weighed, _) => result == weighed
    else => result.flour + result.water + result.salt + result.yeast == 0
  }

  if self is :mix(portion, _) { portion } else { Portion {} }
}

// The bowl holds just what these cards weigh out, to the gram.
pub spec fn adds_up(bowl: Bowl, cards: [Card]) -> Bool {
  bowl.flour == cards.sum(card => card.work.portion().flour)
    and bowl.water == cards.sum(card => card.work.portion().water)
    and bowl.salt == cards.sum(card => card.work.portion().salt)
    and bowl.yeast == cards.sum(card => card.work.portion().yeast)
}

pub fn totals(cards: [Card]) -> Bowl {
  claim adds_up(result, cards)

  var bowl = Bowl {}
  for card in cards { bowl = bowl.plus(card.work.portion()) }

  bowl
}

// Why a list of cards can't be followed at all. A position counts from 0.
pub type Snag = no_mix_first | no_dough | no_bake | handled_after_baking(position: Int)

// A recipe begins by mixing flour and water, has a Bake card, and after that only rests or bakes.
pub spec fn can_be_followed(cards: [Card]) -> Bool {
  starts_with_dough(cards)
    and cards.any(card => card.work is :bake(_, _))
    and every at in 0..cards.size { not handles_a_baked_loaf(cards, at) }
}

spec fn starts_with_mixing(cards: [Card]) -> Bool { cards.size > 0 and cards[0].work is :mix(_, _) }

spec fn starts_with_dough(cards: [Card]) -> Bool {
  cards.size > 0 and cards[0].work is :mix(portion, _) and portion.flour > 0 and portion.water > 0
}

spec fn handles_a_baked_loaf(cards: [Card], at: Int) -> Bool {
  0 <= at < cards.size
    and cards[at].work is not :rest(_) | :bake(_, _)
    and any earlier in 0..at { cards[earlier].work is :bake(_, _) }
}

pub fn find_snag(cards: [Card]) -> Snag? {
  claim (result is none) == can_be_followed(cards)

  // The reason that the player is given is a true one.
  claim match result {
    none => true
    some(:no_mix_first) => not starts_with_mixing(cards)
    some(:no_dough) => starts_with_mixing(cards) and not starts_with_dough(cards)
    some(:no_bake) => not cards.any(card => card.work is :bake(_, _))
    some(:handled_after_baking(position)) => handles_a_baked_loaf(cards, position)
      and every earlier in 0..position { not handles_a_baked_loaf(cards, earlier) }
  }

  some(:mix(portion, _)) = cards.first()?.work else return :no_mix_first
  if portion.flour == 0 or portion.water == 0 { return :no_dough }
  oven = cards.find_where(card => card.work is :bake(_, _)) else return :no_bake
  for position in oven..cards.size {
    if cards[position].work is :mix(_, _) | :fold | :shape {
      return :handled_after_baking(position)
    }
  }

  none
}

pub fn numbered(steps: [(Work, Ending)]) -> List<Card> {
  List.filled_by(steps.size, at => Card { id: at + 1, work: steps[at].0, ending: steps[at].1 })
}

// Len's first try goes wholly by the clock.
pub const first_guess: List<Card> = numbered([
  (:mix(Portion { flour: 500, water: 340, salt: 5, yeast: 7 }, :tap), :clock(10)),
  (:rest(:counter), :clock(90)),
  (:shape, :clock(3)),
  (:rest(:counter), :clock(75)),
  (:bake(210, false), :clock(30)),
])

// One way to make Ida's loaf. The player's is judged by how it comes out, and never against this.
pub const her_way: List<Card> = numbered([
  (:mix(Portion { flour: 500, water: 360, salt: 10, yeast: 4 }, :warm), :sign(:smooth)),
  (:rest(:counter), :clock(20)),
  (:fold, :sign(:resists)),
  (:rest(:counter), :sign(:doubled)),
  (:shape, :sign(:taut)),
  (:rest(:counter), :sign(:slow_dent)),
  (:bake(230, true), :clock(25)),
  (:bake(230, false), :sign(:conker)),
  (:rest(:counter), :sign(:cool)),
])
