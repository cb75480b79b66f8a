import ./helpers {
  chilled, five_wins, for_lunch, for_market, for_picnic, her_way_but, moved, never_tripled, timed,
  unrisen,
}
import ./recipe { her_way }

fn Journal.lose(edit self, times: Int) {
  for _ in 0..times { @record(unrisen(@entries[0].number)) }
}

fn Journal.numbers(self) -> List<Int> { @entries.map(entry => entry.number) }

fn thirty_down_from(newest: Int) -> List<Int> { List.filled_by(30, at => newest - at) }

test "the journal keeps the latest thirty bakes, and goes on counting" {
  var journal = Journal {}
  for minutes in 1..=32 { journal.record(her_way_but(2, :clock(minutes))) }
  expect journal.entries.size == 30
  expect journal.entries[0].number == 32 and journal.entries[29].number == 3
}

test "a win is kept just as it was, however many bakes come after it" {
  var journal = Journal {}
  journal.record(her_way)
  win = copy journal.entries[0]
  losses = each(29, 30, 31, 100)
  journal.lose(losses)
  expect journal.numbers()[..30] == thirty_down_from(losses + 1)
  expect journal.entries.size == min(losses + 1, 31) and journal.entries.last() == win
}

test "once there's a newer win, the older is a bake like any other" {
  var journal = Journal {}
  journal.record(her_way)
  journal.lose(3)
  journal.record(her_way_but(2, :clock(30)))
  journal.lose(25)
  expect journal.numbers() == thirty_down_from(30)
  journal.lose(1)
  expect journal.numbers() == thirty_down_from(31)
  journal.lose(9)
  expect journal.numbers() == thirty_down_from(40) + [5]
}

test "a win takes January and August, and neither of the other kitchens" {
  var by_the_boiler = her_way
  by_the_boiler[8].work = :rest(:cupboard)
  (cards, hers_in, size) = each<(List<Card>, List<Kitchen>, Int)>(
    (her_way_but(8, :clock(20)), [:january, :august], 31),
    (by_the_boiler, [:january, :flat, :cottage], 30),
    (her_way_but(6, :clock(60)), [:august], 30),
  )
  var journal = Journal {}
  journal.record(cards)
  expect journal.entries[0].marks.filter(it => it.is_her_loaf).map(it => it.kitchen) == hers_in
  journal.lose(30)
  expect journal.entries.size == size
}

fn Journal.ticks(self) -> List<Day> { Day.all.filter(day => @newest_to_meet(day) is not none) }

test "a day takes her loaf in both of its kitchens, with no clash and in time" {
  (cards, is_a_win, days) = each<(List<Card>, Bool, List<Day>)>(
    (her_way, true, []),
    (for_lunch(), true, [:lunch]),
    (timed(for_lunch(), [(8, 20), (9, 75)]), true, [:lunch]),
    (timed(for_lunch(), [(1, 10), (9, 75)]), true, []),
    (for_market(), true, [:market]),
    (timed(for_market(), [(3, 10)]), true, []),
    (for_picnic(), true, [:picnic]),
    (moved(for_picnic(), 6, :counter), true, []),
    (timed(chilled(300), [(9, 10)]), false, []),
    (never_tripled(), false, []),
  )
  var journal = Journal {}
  journal.record(cards)
  expect journal.holds_a_win() == is_a_win and journal.ticks() == days
}

test "the newest bake to meet each day is kept, until a newer one meets it" {
  var journal = Journal {}
  for cards in five_wins() { journal.record(cards) }
  journal.lose(35)
  expect journal.numbers() == thirty_down_from(40) + [5, 4, 3, 2]
  expect Day.all.map(day => journal.newest_to_meet(day)?.number else 0) == [2, 3, 4]
  journal.record(for_lunch())
  expect journal.numbers() == thirty_down_from(41) + [4, 3]

  // Bake 41 is both the newest win and the newest to meet lunch, and is listed once.
  journal.lose(31)
  expect journal.numbers() == thirty_down_from(72) + [41, 4, 3]
}

test "a bake that meets the picnic is kept though it didn't win, and doesn't open the diary" {
  var journal = Journal {}
  journal.record(timed(moved(for_picnic(), 9, :cupboard), [(9, 75)]))
  journal.lose(31)
  expect journal.numbers() == thirty_down_from(32) + [1]
  expect journal.ticks() == [Day.picnic] and not journal.holds_a_win()
}
