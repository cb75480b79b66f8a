// Len's record of what he has tried.
import json { Json }
import ./kitchens { Kitchen }
import ./recipe { Card, can_be_followed }
import ./trial { try_out }

pub const max_entries = 30

pub data Mark { kitchen: Kitchen, aspects_right: Int, has_stalled: Bool, is_her_loaf: Bool }
pub data Entry { number: Int, cards: List<Card>, marks: List<Mark> }

// The newest entry is first.
pub data Journal { entries: List<Entry> = [] }
pub Journal is Json

pub fn Journal.latest_cards(self) -> List<Card> { @entries.first()?.cards else [] }

// Baking the same cards twice running gives the same loaves, so it's only written down once.
pub fn Journal.record(edit self, cards: [Card]) {
  spec earlier = old @entries
  claim if cards == old @latest_cards() {
    @entries == earlier
  } else {
    @entries.size > 0
      and @entries[0].cards == cards
      and @entries[1..] == earlier[..min(earlier.size, 29)]
  }

  if cards == @latest_cards() { return }

  marks = Kitchen.all.filter_map(kitchen => mark(cards, kitchen))
  number = (@entries.first()?.number else 0) + 1
  @entries.insert(0, Entry { number, cards, marks })
  @entries.truncate(max_entries)
}

fn mark(cards: [Card], kitchen: Kitchen) -> Mark? {
  claim (result is not none) == can_be_followed(cards)
  claim if result is some(given) {
    given.kitchen == kitchen
      and given.is_her_loaf == (given.aspects_right == 5 and not given.has_stalled)
  }

  trial = try try_out(cards, kitchen)
  Mark {
    kitchen,
    aspects_right: trial.aspects_right(),
    has_stalled: trial.has_stalled(),
    is_her_loaf: trial.is_her_loaf(),
  }
}
