const half = Ratio { from: 2, to: 1 }

test "shares that are whole are met exactly, and so are none at all" {
  expect share_out(437, [500, 360, 0, 10, 4], half) == [250, 180, 0, 5, 2]
  expect share_out(0, [0, 0], half) == [0, 0] and share_out(0, [], half) == []
}

test "the spare grams go to the largest fractions, and a tie to the earlier" {
  // These come to 3.20, 8.01, 288.33 and 400.46, whose nearest grams only make 699.
  expect share_out(700, [4, 10, 360, 500], Ratio { from: 874, to: 700 }) == [3, 8, 288, 401]

  // Here the nearest grams would make 10.
  expect share_out(8, [3, 3, 5, 5], half) == [2, 2, 2, 2]
}

test "a weight that would vanish gets a spare gram first, while there is one" {
  // These come to 57.41, 41.33, 1.15 and 0.11.
  expect share_out(100, [500, 360, 10, 1], Ratio { from: 871, to: 100 }) == [57, 41, 1, 1]
  expect share_out(100, [600, 390, 3, 7], Ratio { from: 10, to: 1 }) == [60, 39, 1, 0]
}

test "any weights make the total, and each is within a gram of its share" (
  drawn: List<u8>,
  to: u16,
) {
  weights = drawn.map(weight => Int(weight))
  from = weights.sum()
  if from == 0 { return }
  shares = share_out(to, weights, Ratio { from, to })
  expect shares.sum() == to and shares.size == weights.size
  for at, grams in shares { expect (grams * from - weights[at] * to).abs() < from }
}
