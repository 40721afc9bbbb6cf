// How unfair the crews' total penalties are.

// The spread decides. Among equal spreads, the smaller scatter leaves more room to improve, since
// it also draws in the crews between the extremes.
pub data Unfairness { spread: Int, scatter: i128 }

pub Unfairness is Ordered

pub fn unfairness(totals: [Int]) -> Unfairness {
  Unfairness { spread: spread(totals), scatter: scatter(totals) }
}

// Returns the gap between the luckiest crew and the unluckiest.
pub fn spread(totals: [Int]) -> Int {
  claim every a in totals {
    every b in totals { a - b <= result }
  }

  claim totals.is_empty() or any a in totals {
    any b in totals { a - b == result }
  }

  (some(lowest), some(highest)) = (totals.min(), totals.max()) else return 0
  highest - lowest
}

// Returns the sum of the squared gaps between all pairs of crews.
fn scatter(totals: [Int]) -> i128 {
  var sum: i128 = 0, squares: i128 = 0
  for total in totals {
    sum += total
    squares += i128(total) * total
  }

  squares * totals.size - sum * sum
}

expect spread([5, 9, 2, 9]) == 7
expect spread([5]) == 0
expect scatter([1, 2, 4]) == 1 + 9 + 4
expect unfairness([0, 0, 9, 9]) < unfairness([0, 5, 5, 10])
expect unfairness([0, 5, 5, 10]) < unfairness([0, 0, 10, 10])
