import ./helpers { her_way_but }

test "the journal keeps the latest thirty bakes, and goes on counting" {
  var journal = Journal {}
  for minutes in 1..=32 { journal.record(her_way_but(1, :clock(minutes))) }
  expect journal.entries.size == 30
  expect journal.entries[0].number == 32 and journal.entries[29].number == 3
}
