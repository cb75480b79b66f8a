// Len's record of what he has tried.
import json { Json }
import ./days { Day }
import ./faults { Aspect }
import ./kitchens { Kitchen, Pair }
import ./recipe { Card, can_be_followed }
import ./schedule { fits }
import ./stages { follow, loaf_of }
import ./trial { is_as_remembered, try_out }

const recent_bakes = 30

pub data Mark { kitchen: Kitchen, aspects_right: Int, has_stalled: Bool, is_her_loaf: Bool }
pub data Entry { number: Int, cards: List<Card>, marks: List<Mark> }

// The newest entry is first.
pub data Journal { entries: List<Entry> = [] }
pub Journal is Json

pub fn Journal.latest_cards(self) -> List<Card> { @entries.first()?.cards else [] }

// Baking the same cards twice running gives the same loaves, so it's only written down once.
pub fn Journal.record(edit self, cards: [Card]) {
  spec earlier = old @entries
  spec is_repeat = cards == old @latest_cards()
  claim if is_repeat {
    @entries == earlier
  } else {
    @entries.size > 0
      and @entries[0].cards == cards
      and is_kept_from(@entries, [@entries[0]] + earlier)
  }

  // Only a newer win can take the place of the newest, so no number of bakes loses it.
  claim every at, entry in earlier {
    if is_newest_win(earlier, at) {
      any kept in 0..@entries.size {
        is_newest_win(@entries, kept) and (@entries[kept] == entry or (kept == 0 and not is_repeat))
      }
    }
  }

  // The new row has each kitchen's own result.
  claim if not is_repeat and can_be_followed(cards) {
    (every kitchen: Kitchen { @entries[0].marks.any(it => it.kitchen == kitchen) })
      and every given in @entries[0].marks { is_earned(given, cards) }
  }

  if cards == @latest_cards() { return }

  marks = Kitchen.all.filter_map(kitchen => mark(cards, kitchen))
  number = (@entries.first()?.number else 0) + 1
  @entries.insert(0, Entry { number, cards, marks })
  if @entries.size > recent_bakes { @entries = worth_keeping(@entries) }
}

pub fn Journal.holds_a_win(self) -> Bool { @entries.any(entry => entry.is_a_win()) }

// The diary ticks a day when there is one.
pub fn Journal.newest_to_meet(self, day: Day) -> Entry? {
  @entries.first_where(entry => entry.meets(day))
}

fn worth_keeping(bakes: [Entry]) -> List<Entry> {
  win = bakes.find_where(entry => entry.is_a_win())
  met = Day.all.map(day => bakes.find_where(entry => entry.meets(day)))
  var kept = List<Entry>()
  for at, entry in bakes {
    if at < recent_bakes or win == at or met.has(at) { kept.push(entry) }
  }

  kept
}

// This isn't saved, but worked out from the cards, so bakes from before there was a diary count.
pub fn Entry.meets(self, day: Day) -> Bool {
  @is_hers_in(day.pair) and day.pair.kitchens().all(kitchen => fits(follow(@cards, kitchen), day))
}

fn Entry.is_a_win(self) -> Bool {
  claim result == won(self)

  @is_hers_in(:home)
}

fn Entry.is_hers_in(self, pair: Pair) -> Bool {
  pair.kitchens().all(kitchen => @marks.any(it => it.kitchen == kitchen and it.is_her_loaf))
}

// These are the last 30 bakes and also, if none of those won, the newest that did.
spec fn is_kept_from(kept: [Entry], bakes: [Entry]) -> Bool {
  if any at in 30..bakes.size { is_newest_win(bakes, at) } {
    any at in 30..bakes.size {
      is_newest_win(bakes, at) and kept == bakes[..30] + [bakes[at]]
    }
  } else {
    kept == bakes[..min(bakes.size, 30)]
  }
}

spec fn is_newest_win(entries: [Entry], at: Int) -> Bool {
  0 <= at < entries.size and won(entries[at]) and every newer in 0..at { not won(entries[newer]) }
}

spec fn won(entry: Entry) -> Bool {
  (any it in entry.marks { it.kitchen is :january and it.is_her_loaf })
    and any it in entry.marks { it.kitchen is :august and it.is_her_loaf }
}

fn mark(cards: [Card], kitchen: Kitchen) -> Mark? {
  claim (result is not none) == can_be_followed(cards)
  claim if result is some(given) { given.kitchen == kitchen and is_earned(given, cards) }

  trial = try try_out(cards, kitchen)
  Mark {
    kitchen,
    aspects_right: trial.aspects_right(),
    has_stalled: trial.has_stalled(),
    is_her_loaf: trial.is_her_loaf(),
  }
}

// The mark says how these cards come out in the kitchen that it's for.
spec fn is_earned(given: Mark, cards: [Card]) -> Bool {
  stages = follow(cards, given.kitchen)
  given.aspects_right == Aspect.all.count(aspect => is_as_remembered(loaf_of(stages), aspect))
    and given.has_stalled == (any stage in stages { stage.is_stalled })
    and given.is_her_loaf == (given.aspects_right == 5 and not given.has_stalled)
}
