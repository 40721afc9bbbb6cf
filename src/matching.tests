test "the unluckiest crew gets the fastest lane" {
  expect best_lanes([10, 30, 20], [0, 1, 2], [5, 0, 9]) == [2, 1, 0]
}

test "with lanes to spare, level crews get the lanes that are most alike" {
  expect best_lanes([0, 0], [0, 1], [26, 0, 10, 25]) == [3, 0]
}

test "crews that sit a heat out count toward the spread" {
  expect best_lanes([0, 10], [0], [0, 9, 20]) == [1]
}

// Tries every way to give the crews different lanes.
fn least_spread(totals: [Int], crews: [Int], free: [Milliseconds]) -> Int {
  crew = crews.first() else {
    ordered = totals.sorted()
    return ordered[ordered.size - 1] - ordered[0]
  }

  var least = Int.max_value()
  for lane, penalty in free {
    var after = copy totals, others = copy free
    after[crew] += penalty
    _ = others.remove(lane)
    least = min(least, least_spread(after, crews[1..], others))
  }

  least
}

type Few = Int where 1 <= it <= 6

test "no other matching has a smaller spread" (
  crews: [(u8, Bool); 6],
  crew_count: Few,
  costs: [u8; 6],
  lane_count: Few,
) {
  totals = crews[..crew_count].map(crew => Int(crew.0))
  racing = copy positions(crew_count).filter(crew => crews[crew].1).first_items(lane_count)
  penalties = costs[..lane_count].map(cost => u32(cost))

  lanes = best_lanes(totals, racing, penalties)
  expect lanes.size == racing.size and Set.of(lanes).size == racing.size

  var after = copy totals
  for entry, crew in racing { after[crew] += penalties[lanes[entry]] }
  expect fairness.spread(after) == least_spread(totals, racing, penalties)
}
