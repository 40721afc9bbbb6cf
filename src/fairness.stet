// How unfair the crews' total penalties are.

// The spread decides. Among equal spreads, the smaller scatter leaves more room to improve, since
// it also draws in the crews between the extremes.
pub data Unfairness { spread: Int, scatter: i128 }

pub Unfairness is Ordered

pub fn unfairness(totals: [Int]) -> Unfairness {
  Unfairness { spread: spread(totals), scatter: scatter(totals) }
}

// Returns the gap between the luckiest crew and the unluckiest.
pub fn spread(totals: [Int]) -> Int {
  claim every a in totals {
    every b in totals { a - b <= result }
  }

  claim totals.is_empty() or any a in totals {
    any b in totals { a - b == result }
  }

  claim result == highest(totals) - lowest(totals)

  (some(least), some(most)) = (totals.min(), totals.max()) else return 0
  most - least
}

pub spec fn lowest(totals: [Int]) -> Int {
  claim every total in totals { result <= total }
  claim if totals.is_empty() { result == 0 } else { totals.has(result) }

  last = totals.last() else return 0
  if totals.size == 1 { last } else { min(lowest(totals[..totals.size - 1]), last) }
}

pub spec fn highest(totals: [Int]) -> Int {
  claim every total in totals { total <= result }
  claim if totals.is_empty() { result == 0 } else { totals.has(result) }

  last = totals.last() else return 0
  if totals.size == 1 { last } else { max(highest(totals[..totals.size - 1]), last) }
}

// Returns the sum of the squared gaps between all pairs of crews.
fn scatter(totals: [Int]) -> i128 {
  var sum: i128 = 0, squares: i128 = 0
  for total in totals {
    sum += total
    squares += i128(total) * total
  }

  squares * totals.size - sum * sum
}

expect spread([5, 9, 2, 9]) == 7
expect spread([5]) == 0
expect scatter([1, 2, 4]) == 1 + 9 + 4
expect unfairness([0, 0, 9, 9]) < unfairness([0, 5, 5, 10])
expect unfairness([0, 5, 5, 10]) < unfairness([0, 0, 10, 10])
