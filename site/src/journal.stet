// Len's record of what he has tried.
import json { Json }
import ./days { Day }
import ./faults { Aspect }
import ./kitchens { Kitchen, Pair }
import ./punctuality { suits }
import ./recipe { Card, can_be_followed }
import ./schedule { fits }
import ./stages { follow, loaf_of }
import ./trial { is_as_remembered, try_out }

const recent_bakes = 30

pub data Mark { kitchen: Kitchen, aspects_right: Int, has_stalled: Bool, is_her_loaf: Bool }
pub data Entry { number: Int, cards: List<Card>, marks: List<Mark> }

// The newest entry is first.
pub data Journal { entries: List<Entry> = [] }
pub Journal is Json

pub fn Journal.latest_cards(self) -> List<Card> { @entries.first()?.cards else [] }

// Baking the same cards twice running gives the same loaves, so it's only written down once.
pub fn Journal.record(edit self, cards: [Card]) {
  spec earlier = old @entries
  spec is_repeat = cards == old @latest_cards()
  claim if is_repeat {
    @entries == earlier
  } else {
    @entries.size > 0
      and @entries[0].cards == cards
      and @entries == kept_from([@entries[0]] + earlier, earlier.size + 1)
  }

  // Only a newer win can take the place of the newest, so no number of bakes loses it.
  claim every at, entry in earlier {
    if is_newest_win(earlier, at) {
      any kept in 0..@entries.size {
        is_newest_win(@entries, kept) and (@entries[kept] == entry or (kept == 0 and not is_repeat))
      }
    }
  }

  // Nor does any number of bakes lose the newest that met a day, or tick one that none has met.
  claim every day: Day {
    @entries.first_where(it => met(it, day))
      == if not is_repeat and met(@entries[0], day) {
        some(@entries[0])
      } else {
        earlier.first_where(it => met(it, day))
      }
  }

  // The new row meets a day just when its cards do.
  claim if not is_repeat and can_be_followed(cards) {
    every day: Day { met(@entries[0], day) == would_meet(cards, day) }
  }

  // The new row has each kitchen's own result.
  claim if not is_repeat and can_be_followed(cards) {
    (every kitchen: Kitchen { @entries[0].marks.any(it => it.kitchen == kitchen) })
      and every given in @entries[0].marks { is_earned(given, cards) }
  }

  if cards == @latest_cards() { return }

  bakes = [entry_for(cards, (@entries.first()?.number else 0) + 1)] + @entries
  prove every day: Day {
    bakes.first_where(it => met(it, day))
      == if met(bakes[0], day) { some(bakes[0]) } else { earlier.first_where(it => met(it, day)) }
  }

  @entries = worth_keeping(bakes)
}

fn entry_for(cards: [Card], number: Int) -> Entry {
  claim result.cards == cards
  claim if can_be_followed(cards) {
    every day: Day { met(result, day) == would_meet(cards, day) }
  }

  claim if can_be_followed(cards) {
    (every kitchen: Kitchen { result.marks.any(it => it.kitchen == kitchen) })
      and every given in result.marks { is_earned(given, cards) }
  }

  Entry { number, cards, marks: Kitchen.all.filter_map(kitchen => mark(cards, kitchen)) }
}

pub fn Journal.holds_a_win(self) -> Bool {
  claim result == any entry in @entries { won(entry) }

  @entries.any(entry => entry.is_a_win())
}

// The diary ticks a day when there is one.
pub fn Journal.newest_to_meet(self, day: Day) -> Entry? {
  claim result == @entries.first_where(it => met(it, day))

  @entries.first_where(entry => entry.meets(day))
}

fn worth_keeping(bakes: [Entry]) -> List<Entry> {
  claim result == kept_from(bakes, bakes.size)
  claim if bakes.size > 0 { result.size > 0 and result[0] == bakes[0] }
  claim bakes.first_where(won) == result.first_where(won)
  claim every day: Day {
    result.first_where(it => met(it, day)) == bakes.first_where(it => met(it, day))
  }

  proof keeps_the_newest_win(bakes, bakes.size)
  prove every day: Day {
    kept_from(bakes, bakes.size).first_where(it => met(it, day))
      == bakes.first_where(it => met(it, day))
  } by {
    keeps_the_newest_to_meet(bakes, bakes.size, day)
  }

  win = bakes.find_where(entry => entry.is_a_win())
  newest = Day.all.map(day => bakes.find_where(entry => entry.meets(day)))
  var kept = List<Entry>()
  for at, entry in bakes {
    invariant kept == kept_from(bakes, at)

    invariant if at > 0 { kept.size > 0 and kept[0] == bakes[0] }

    prove (win == at) == is_newest_win(bakes, at)
    prove every day: Day {
      (newest[Int(day)] == at) == is_newest_to_meet(bakes, at, day)
    }

    if at < recent_bakes or win == at or newest.has(at) { kept.push(entry) }
  }

  kept
}

// This isn't saved, but worked out from the cards, so bakes from before there was a diary count.
pub fn Entry.meets(self, day: Day) -> Bool {
  claim result == met(self, day)

  @is_hers_in(day.pair) and day.pair.kitchens().all(kitchen => fits(follow(@cards, kitchen), day))
}

fn Entry.is_a_win(self) -> Bool {
  claim result == won(self)

  @is_hers_in(:home)
}

fn Entry.is_hers_in(self, pair: Pair) -> Bool {
  pair.kitchens().all(kitchen => @marks.any(it => it.kitchen == kitchen and it.is_her_loaf))
}

// Of the newest `count` bakes, these are the ones that are kept, in order and once each.
spec fn kept_from(bakes: [Entry], count: Int) -> [Entry] {
  if count <= 0 or count > bakes.size { return [] }
  at = count - 1
  is_kept = at < 30
    or is_newest_win(bakes, at)
    or any day: Day { is_newest_to_meet(bakes, at, day) }
  if is_kept { kept_from(bakes, at) + [bakes[at]] } else { kept_from(bakes, at) }
}

proof fn keeps_the_newest_win(bakes: [Entry], count: Int) {
  require 0 <= count <= bakes.size
  claim kept_from(bakes, count).first_where(won) == bakes[..count].first_where(won)

  if count > 0 { keeps_the_newest_win(bakes, count - 1) }
}

proof fn keeps_the_newest_to_meet(bakes: [Entry], count: Int, day: Day) {
  require 0 <= count <= bakes.size
  claim kept_from(bakes, count).first_where(it => met(it, day))
    == bakes[..count].first_where(it => met(it, day))

  if count > 0 { keeps_the_newest_to_meet(bakes, count - 1, day) }
}

spec fn is_newest_to_meet(entries: [Entry], at: Int, day: Day) -> Bool {
  0 <= at < entries.size
    and met(entries[at], day)
    and every newer in 0..at { not met(entries[newer], day) }
}

spec fn met(entry: Entry, day: Day) -> Bool {
  opaque

  every kitchen: Kitchen {
    if is_used_on(kitchen, day) {
      (any it in entry.marks { it.kitchen == kitchen and it.is_her_loaf })
        and suits(follow(entry.cards, kitchen), day)
    }
  }
}

spec fn would_meet(cards: [Card], day: Day) -> Bool {
  opaque

  every kitchen: Kitchen {
    stages = follow(cards, kitchen)
    if is_used_on(kitchen, day) {
      Aspect.all.count(aspect => is_as_remembered(loaf_of(stages), aspect)) == 5
        and (every stage in stages { not stage.is_stalled })
        and suits(stages, day)
    }
  }
}

spec fn is_used_on(kitchen: Kitchen, day: Day) -> Bool {
  if day is :picnic { kitchen is :flat | :cottage } else { kitchen is :january | :august }
}

spec fn is_newest_win(entries: [Entry], at: Int) -> Bool {
  0 <= at < entries.size and won(entries[at]) and every newer in 0..at { not won(entries[newer]) }
}

spec fn won(entry: Entry) -> Bool {
  (any it in entry.marks { it.kitchen is :january and it.is_her_loaf })
    and any it in entry.marks { it.kitchen is :august and it.is_her_loaf }
}

fn mark(cards: [Card], kitchen: Kitchen) -> Mark? {
  claim (result is not none) == can_be_followed(cards)
  claim if result is some(given) { given.kitchen == kitchen and is_earned(given, cards) }

  trial = try try_out(cards, kitchen)
  Mark {
    kitchen,
    aspects_right: trial.aspects_right(),
    has_stalled: trial.has_stalled(),
    is_her_loaf: trial.is_her_loaf(),
  }
}

// The mark says how these cards come out in the kitchen that it's for.
spec fn is_earned(given: Mark, cards: [Card]) -> Bool {
  stages = follow(cards, given.kitchen)
  given.aspects_right == Aspect.all.count(aspect => is_as_remembered(loaf_of(stages), aspect))
    and given.has_stalled == (any stage in stages { stage.is_stalled })
    and given.is_her_loaf == (given.aspects_right == 5 and not given.has_stalled)
}
