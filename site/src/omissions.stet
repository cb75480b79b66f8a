// The kinds of step that a recipe can be without. No card stands for one, so Len has to say it.
import ./faults { Fault }
import ./recipe { Card }
import ./sheet { Kind }

pub table Omission | kind: Kind | whereabouts: Str {
  fold             | :fold      | ""
  shape            | :shape     | ""
  rise             | :rest      | " before the first Bake"
  cooling          | :rest      | " after the first Bake"
}

// Returns the kind of step that would mend this fault, if the recipe has none of it.
pub fn omission_behind(fault: Fault, cards: [Card]) -> Omission? {
  claim (result == :fold) == (fault is :weak and every card in cards { card.work is not :fold })
  claim (result == :shape)
    == (fault is :sprawling and every card in cards { card.work is not :shape })
  claim (result == :rise)
    == (fault is :squat | :dense | :bland and every at, card in cards {
      if card.work is :rest(_) { comes_after_a_bake(cards, at) }
    })

  claim (result == :cooling)
    == (fault is :smeared and every at, card in cards {
      if card.work is :rest(_) { not comes_after_a_bake(cards, at) }
    })

  oven = cards.find_where(card => card.work is :bake(_, _)) else cards.size
  match fault {
    :weak if not cards.any(card => card.work is :fold) => :fold
    :sprawling if not cards.any(card => card.work is :shape) => :shape
    :squat | :dense | :bland if not cards[..oven].any(card => card.work is :rest(_)) => :rise
    :smeared if not cards[oven..].any(card => card.work is :rest(_)) => :cooling
    else => none
  }
}

spec fn comes_after_a_bake(cards: [Card], at: Int) -> Bool {
  any earlier, card in cards { earlier < at and card.work is :bake(_, _) }
}
