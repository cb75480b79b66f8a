// The cards as the player has laid them out, and the ways to change that.
import json { Json }
import ./recipe { Card, Ending, Minutes, Sign, Work }
import ./weights { Portion }

pub const max_cards = 16

pub table Kind | label: Str | usual_minutes: Minutes | usual_sign: Sign {
  mix          | "Mix"      | 5                      | :blended
  fold         | "Fold"     | 1                      | :resists
  rest         | "Rest"     | 60                     | :half_risen
  shape        | "Shape"    | 2                      | :taut
  bake         | "Bake"     | 20                     | :golden
}

pub fn kind_of(work: Work) -> Kind {
  match work {
    :mix(_, _) => :mix
    :fold => :fold
    :rest(_) => :rest
    :shape => :shape
    :bake(_, _) => :bake
  }
}

pub fn Kind.signs(self) -> List<Sign> {
  match self {
    :mix => [:blended, :smooth, :windowpane]
    :fold => [:resists, :windowpane]
    :rest => [:half_risen, :doubled, :tripled, :slow_dent, :cool]
    :shape => [:taut]
    :bake => [:golden, :conker, :hollow]
  }
}

pub fn Kind.times(self) -> List<Minutes> {
  match self {
    :mix => [1, 2, 3, 5, 8, 10, 15, 20]
    :fold | :shape => [1, 2, 3, 4, 5, 10]
    :rest => [10, 20, 30, 45, 60, 75, 90, 120, 150, 180, 240, 300, 360, 480, 720, 960, 1440]
    :bake => [5, 10, 15, 20, 25, 30, 35, 40, 45, 50, 60, 75]
  }
}

claim every kind: Kind {
  kind.signs().has(kind.usual_sign) and kind.times().has(kind.usual_minutes)
}

// An id is never used again, so a criticism of a card that has gone can't land on a new one.
pub data Sheet { cards: List<Card>, next_id: Int }
pub Sheet is Json

pub fn Sheet.position_of(self, id: Int) -> Size? { @cards.find_where(card => card.id == id) }

pub fn Sheet.is_full(self) -> Bool { @cards.size >= max_cards }

// The new card goes after the one with this id, or else last. Returns its id, if there was room.
// `judged` are the cards that Len's criticisms point to. They're saved apart from the sheet, so it
// may not know of them.
pub fn Sheet.add(edit self, kind: Kind, after_id: Int?, judged: [Card]) -> Int? {
  claim (result is none) == (old @cards.size >= 16)
  claim every card in judged { result != card.id }
  claim if result is some(id) {
    id >= old @next_id and @next_id > id and any at, card in @cards {
      card.id == id
        and kind_of(card.work) == kind
        and @cards[..at] + @cards[(at + 1)..] == old @cards
    }
  } else {
    self == old self
  }

  if @is_full() { return none }
  @retire_ids(judged)
  at = @cards.find_where(card => card.id == after_id).map(it => it + 1) else @cards.size
  card = Card { id: @next_id, work: @fresh_work(kind), ending: :clock(kind.usual_minutes) }
  @cards.insert(at, card)
  @next_id += 1
  card.id
}

fn Sheet.fresh_work(self, kind: Kind) -> Work {
  has_dough = @cards.any(card => card.work is :mix(_, _))
  match kind {
    :mix => :mix(if has_dough { Portion {} } else { Portion { flour: 500, water: 300 } }, :tap)
    :fold => :fold
    :rest => :rest(:counter)
    :shape => :shape
    :bake => :bake(210, false)
  }
}

pub fn Sheet.lay_out(edit self, cards: [Card]) {
  claim @cards == cards
  claim @next_id >= old @next_id and every card in cards { card.id < @next_id }

  @cards = cards
  @retire_ids(cards)
}

fn Sheet.retire_ids(edit self, cards: [Card]) {
  claim @cards == old @cards
  claim @next_id >= old @next_id and every card in cards { card.id < @next_id }

  for card in cards { @next_id = max(@next_id, card.id + 1) }
}

pub fn Sheet.remove(edit self, id: Int) { @cards.retain(card => card.id != id) }

pub fn Sheet.rewrite(edit self, card: Card) {
  at = @position_of(card.id) else return
  @cards[at] = card
}

// The sign that a card starts with. A rest that follows the oven can only be for cooling.
pub fn Sheet.first_sign_for(self, card: Card) -> Sign {
  earlier = @cards[..(@position_of(card.id) else 0)]
  is_cooling = card.work is :rest(_) and earlier.any(other => other.work is :bake(_, _))
  if is_cooling { :cool } else { kind_of(card.work).usual_sign }
}
