import ./helpers { her_way_but }
import ./recipe { Card, her_way }
import ./stages { follow }
import ./weights { Portion }

fn undone_by_each(cards: [Card], gauge: Gauge, least: Int) -> List<Int> {
  stages = follow(cards, :august)
  List.filled_by(cards.size, at => left_undone(stages, at, gauge, least, :august))
}

test "what a card left undone is as worked out by hand" {
  // Mixing blends 25% a minute.
  expect undone_by_each(her_way_but(1, :clock(1)), :blend, 100_000)
    == [75_000, 0, 0, 0, 0, 0, 0, 0, 0]

  // This browns it to 15% under the lid, and to 27% in all. The lid's best is "conker brown" at
  // 60%, a sign that comes 25 minutes after the card's longest time.
  expect undone_by_each(her_way_but(8, :clock(5)), :color, 55_000)
    == [0, 0, 0, 0, 0, 0, 45_000, 73_000, 0]

  // That's 10 g to the kilogram.
  var cards = her_way
  cards[0].work = :mix(Portion { flour: 500, water: 360, salt: 5, yeast: 4 }, :warm)
  expect undone_by_each(cards, :salt, 16) == [6, 0, 0, 0, 0, 0, 0, 0, 0]
}
