// Scaling weights in whole grams, without gaining or losing a gram in all.

// Every `from` grams become `to` grams.
pub data Ratio { from: Int, to: Int } where from > 0 and to >= 0

// `grams` is the weight's exact share, rounded up or down. So a share that's whole is met exactly.
pub spec fn is_share_of(grams: Int, weight: Int, ratio: Ratio) -> Bool {
  (grams - 1) * ratio.from < weight * ratio.to < (grams + 1) * ratio.from
}

// Scales each weight, and rounds just enough of them up to make `total`.
pub fn share_out(total: Int, weights: [Int], ratio: Ratio) -> List<Int> {
  proved require weights.all(weight => weight >= 0) and is_share_of(total, weights.sum(), ratio)
  claim result.size == weights.size and result.sum() == total
  claim every at, grams in result { is_share_of(grams, weights[at], ratio) }

  var shares = weights.map(weight => weight * ratio.to / ratio.from)
  while shares.sum() < total {
    at = next_to_round_up(shares, weights, ratio)
    shares[at] += 1
  }

  shares
}

// A pinch matters more than a gram of flour, so the first weight that would vanish comes first.
// After that it's the largest fraction.
fn next_to_round_up(shares: [Int], weights: [Int], ratio: Ratio) -> Int {
  var neediest = 0, most_short = 0
  for at, grams in shares {
    short = weights[at] * ratio.to - grams * ratio.from
    if grams == 0 and short > 0 { return at }
    if short > most_short { (neediest, most_short) = (at, short) }
  }

  neediest
}
