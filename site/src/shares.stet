// Scaling weights in whole grams, without gaining or losing a gram in all.

// Every `from` grams become `to` grams.
pub data Ratio { from: Int, to: Int } where from > 0 and to >= 0

// `grams` is the weight's exact share, rounded up or down. So a share that's whole is met exactly.
pub spec fn is_share_of(grams: Int, weight: Int, from: Int, to: Int) -> Bool {
  (grams - 1) * from < weight * to < (grams + 1) * from
}

// Scales each weight, and rounds just enough of them up to make `total`.
pub fn share_out(total: Int, weights: [Int], ratio: Ratio) -> List<Int> {
  proved require weights.all(weight => weight >= 0)
  proved require is_share_of(total, weights.sum(), ratio.from, ratio.to)
  claim result.size == weights.size and result.sum() == total
  claim every at, grams in result { is_share_of(grams, weights[at], ratio.from, ratio.to) }
  claim every grams in result { grams >= 0 }

  // If any gram is spare, the first weight doesn't vanish.
  claim if weights.size > 0
      and weights[0] > 0
      and ratio.to > 0
      and total * ratio.from >= weights.sum() * ratio.to {
    result[0] > 0
  }

  var shares = weights.map(weight => weight * ratio.to / ratio.from)
  proof sums_compare(shares, ratio.from, weights, ratio.to)
  while shares.sum() < total {
    invariant every at, grams in shares {
      grams >= 0 and is_share_of(grams, weights[at], ratio.from, ratio.to)
    }

    invariant if shares.size > 0 and shares[0] == 0 and weights[0] * ratio.to > 0 {
      shares.sum() * ratio.from < weights.sum() * ratio.to
    }

    proof sums_compare(weights, ratio.to, shares, ratio.from)
    at = next_to_round_up(shares, weights, ratio)
    shares[at] += 1
  }

  shares
}

// A pinch matters more than a gram of flour, so the first weight that would vanish comes first.
// After that it's the largest fraction.
fn next_to_round_up(shares: [Int], weights: [Int], ratio: Ratio) -> Int {
  proved require shares.size == weights.size
  proved require any at, grams in shares { grams * ratio.from < weights[at] * ratio.to }
  claim 0 <= result < shares.size and shares[result] * ratio.from < weights[result] * ratio.to
  claim if shares[0] == 0 and weights[0] * ratio.to > 0 { result == 0 }

  var neediest = 0, most_short = 0
  for at, grams in shares {
    invariant if most_short > 0 {
      shares[neediest] * ratio.from < weights[neediest] * ratio.to
    } else {
      every earlier in 0..at { shares[earlier] * ratio.from >= weights[earlier] * ratio.to }
    }

    short = weights[at] * ratio.to - grams * ratio.from
    if grams == 0 and short > 0 { return at }
    if short > most_short { (neediest, most_short) = (at, short) }
  }

  neediest
}

// If each item of one list is at most the other's, once both are multiplied, so is its sum.
// The sums are then at least as far apart as the first items.
proof fn sums_compare(low: [Int], low_times: Int, high: [Int], high_times: Int) {
  require low.size == high.size
  claim if (every at in 0..low.size { low[at] * low_times <= high[at] * high_times }) {
    low.sum() * low_times <= high.sum() * high_times
      and (low.size == 0
        or high.sum() * high_times - low.sum() * low_times
          >= high[0] * high_times - low[0] * low_times)
  }

  if low.size > 0 { sums_compare(low[1..], low_times, high[1..], high_times) }
}
