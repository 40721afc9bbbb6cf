// Why no matching has a smaller spread than `best_lanes`.
//
// Any matching keeps the totals in some window. Swaps put it in order without leaving that window,
// and `lanes_to_skip` never moves a crew past such a rival before it has done at least as well.
part of matching

// A matching that's in order, and a window that it keeps all the totals in.
spec data Rival { skipped: List<Int>, low: Int, high: Int }

spec fn is_rival(rival: Rival, totals: [Int], crews: [Int], penalties: [u32]) -> Bool {
  rival.skipped.size == crews.size
    and rises_to(rival.skipped, penalties.size - crews.size)
    and fits(totals, crews, past(rival.skipped), penalties, rival.low, rival.high)
}

spec fn is_best_in_order(totals: [Int], crews: [Int], skipped: [Int], penalties: [u32]) -> Bool {
  every rival: Rival {
    if is_rival(rival, totals, crews, penalties) {
      spread_after(totals, crews, past(skipped), penalties) <= rival.high - rival.low
    }
  }
}

// The lane that each crew gets, once it has gone past the lanes that it skips.
spec fn past(skipped: [Int]) -> [Int] {
  claim result.size == skipped.size
  claim every rank in 0..skipped.size { result[rank] == rank + skipped[rank] }

  last = skipped.last() else return []
  past(skipped[..skipped.size - 1]) + [skipped.size - 1 + last]
}

spec fn is_behind(skipped: [Int], other: [Int]) -> Bool {
  skipped.size == other.size and every rank in 0..skipped.size { skipped[rank] <= other[rank] }
}

spec fn is_rising(penalties: [u32]) -> Bool {
  every i in 0..penalties.size {
    every j in 0..i { penalties[j] <= penalties[i] }
  }
}

// Every number below `count` appears once.
spec fn is_order(order: [Int], count: Int) -> Bool {
  is_matching(order, count, count) and every at in 0..count { order.has(at) }
}

// `ranked` is the crews from unluckiest to luckiest, and `costs` the penalties from least to most.
// `entries` and `by_speed` say where each of those came from.
spec data Ranking { entries: List<Int>, by_speed: List<Int>, ranked: List<Int>, costs: List<u32> }

spec fn is_ranking(totals: [Int], crews: [Int], penalties: [u32], ranking: Ranking) -> Bool {
  Ranking { entries, by_speed, ranked, costs } = ranking
  are_distinct_below(crews, totals.size)
    and is_order(entries, crews.size)
    and is_order(by_speed, penalties.size)
    and ranked.size == crews.size
    and costs.size == penalties.size
    and (every rank in 0..ranked.size { ranked[rank] == crews[entries[rank]] })
    and (every rank in 0..costs.size { costs[rank] == penalties[by_speed[rank]] })
    and are_distinct_below(ranked, totals.size)
    and is_falling(totals, ranked)
    and is_rising(costs)
}

spec fn is_falling(totals: [Int], crews: [Int]) -> Bool {
  every i in 0..crews.size {
    every j in 0..i {
      (totals.get(crews[j]) else 0) >= (totals.get(crews[i]) else 0)
    }
  }
}

// After the heat, every total is from `low` to `high`.
spec fn fits(
  totals: [Int],
  crews: [Int],
  lanes: [Int],
  penalties: [u32],
  low: Int,
  high: Int,
) -> Bool {
  low <= high
    and racers_fit(totals, crews, lanes, penalties, low, high)
    and every crew in 0..totals.size { crews.has(crew) or low <= totals[crew] <= high }
}

spec fn racers_fit(
  totals: [Int],
  crews: [Int],
  lanes: [Int],
  penalties: [u32],
  low: Int,
  high: Int,
) -> Bool {
  lanes.size == crews.size and every entry in 0..crews.size {
    low <= (totals.get(crews[entry]) else 0) + (penalties.get(lanes[entry]) else 0) <= high
  }
}

spec fn is_outcome(
  after: [Int],
  totals: [Int],
  crews: [Int],
  lanes: [Int],
  penalties: [u32],
) -> Bool {
  after.size == totals.size
    and lanes.size == crews.size
    and (every crew in 0..totals.size { crews.has(crew) or after[crew] == totals[crew] })
    and every entry in 0..crews.size {
      0 <= crews[entry] < totals.size
        and after[crews[entry]] == totals[crews[entry]] + (penalties.get(lanes[entry]) else 0)
    }
}

proof fn true_outcome(totals: [Int], crews: [Int], lanes: [Int], penalties: [u32]) {
  require are_distinct_below(crews, totals.size), lanes.size == crews.size
  claim is_outcome(totals_after(totals, crews, lanes, penalties), totals, crews, lanes, penalties)
}

proof fn outcome_spread(after: [Int], totals: [Int], crews: [Int], lanes: [Int], penalties: [u32]) {
  require are_distinct_below(crews, totals.size), is_outcome(after, totals, crews, lanes, penalties)
  claim spread_after(totals, crews, lanes, penalties)
    == fairness.highest(after) - fairness.lowest(after)

  prove every crew in 0..totals.size {
    after[crew] == totals_after(totals, crews, lanes, penalties)[crew]
  }
}

proof fn window_bounds_spread(
  totals: [Int],
  crews: [Int],
  lanes: [Int],
  penalties: [u32],
  low: Int,
  high: Int,
) {
  require are_distinct_below(crews, totals.size), fits(totals, crews, lanes, penalties, low, high)
  claim spread_after(totals, crews, lanes, penalties) <= high - low

  true_outcome(totals, crews, lanes, penalties)
}

// The bottom of the narrowest window that a matching fits.
spec fn floor_after(totals: [Int], crews: [Int], lanes: [Int], penalties: [u32]) -> Int {
  opaque
  fairness.lowest(totals_after(totals, crews, lanes, penalties))
}

proof fn fits_own_window(totals: [Int], crews: [Int], lanes: [Int], penalties: [u32]) {
  require are_distinct_below(crews, totals.size), lanes.size == crews.size
  claim fits(
    totals,
    crews,
    lanes,
    penalties,
    floor_after(totals, crews, lanes, penalties),
    floor_after(totals, crews, lanes, penalties) + spread_after(totals, crews, lanes, penalties),
  )

  true_outcome(totals, crews, lanes, penalties)
}

// Crews that are behind a rival's are under the top of its window. So either they're all in it, or
// the luckiest is below it, and has to move on.
proof fn fits_or_moves(
  rival: Rival,
  totals: [Int],
  crews: [Int],
  penalties: [u32],
  skipped: [Int],
  luckiest: Int,
) {
  require are_distinct_below(crews, totals.size), is_rising(penalties)
  require is_rival(rival, totals, crews, penalties), is_behind(skipped, rival.skipped)
  require rises_to(skipped, penalties.size - crews.size), 0 <= luckiest < crews.size
  require every rank in 0..crews.size {
    totals[crews[luckiest]] + penalties[luckiest + skipped[luckiest]]
      <= totals[crews[rank]] + penalties[rank + skipped[rank]]
  }

  claim spread_after(totals, crews, past(skipped), penalties) <= rival.high - rival.low
    or skipped[luckiest] < rival.skipped[luckiest]

  if skipped[luckiest] < rival.skipped[luckiest] { return }

  window_bounds_spread(totals, crews, past(skipped), penalties, rival.low, rival.high)
}

// Ranking the crews and the lanes only renames them.
proof fn same_spread(
  totals: [Int],
  crews: [Int],
  penalties: [u32],
  ranking: Ranking,
  lanes: [Int],
  places: [Int],
) {
  require is_ranking(totals, crews, penalties, ranking)
  require lanes.size == crews.size, places.size == crews.size
  require every rank in 0..crews.size {
    0 <= places[rank] < ranking.costs.size
      and lanes[ranking.entries[rank]] == ranking.by_speed[places[rank]]
  }

  claim spread_after(totals, crews, lanes, penalties)
    == spread_after(totals, ranking.ranked, places, ranking.costs)

  Ranking { entries, by_speed, ranked, costs } = ranking
  after = totals_after(totals, crews, lanes, penalties)
  prove every entry in 0..crews.size { entries.has(entry) and ranked.has(crews[entry]) }
  outcome_spread(after, totals, ranked, places, costs)
}

// Keeps swapping the slowest lane to the luckiest crew that's left, and returns how many lanes each
// crew then skips.
spec fn in_order(lanes: [Int]) -> [Int] {
  decreases lanes.size
  claim result.size == lanes.size

  slowest = fairness.highest(lanes)
  at = lanes.find(slowest) else return lanes
  last = lanes.size - 1
  in_order(lanes.with_item_at(at, lanes[last])[..last]) + [slowest - last]
}

proof fn order_keeps_window(
  totals: [Int],
  crews: [Int],
  lanes: [Int],
  penalties: [u32],
  low: Int,
  high: Int,
  limit: Int,
) {
  decreases lanes.size
  require is_falling(totals, crews), is_rising(penalties), 0 <= limit <= penalties.size
  require are_distinct_below(lanes, limit), racers_fit(totals, crews, lanes, penalties, low, high)
  claim lanes.size <= limit
  claim rises_to(in_order(lanes), limit - lanes.size)
  claim racers_fit(totals, crews, past(in_order(lanes)), penalties, low, high)

  if lanes.is_empty() { return }
  last = lanes.size - 1
  slowest = fairness.highest(lanes)
  at = lanes.find(slowest) else return
  rest = lanes.with_item_at(at, lanes[last])[..last]

  // The unluckier crew gets the faster lane, so both new totals are between the two old ones.
  prove low <= (totals.get(crews[last]) else 0) + penalties[slowest] <= high
    and low <= (totals.get(crews[at]) else 0) + penalties[lanes[last]] <= high
  order_keeps_window(totals, crews[..last], rest, penalties, low, high, slowest)
}

proof fn beats_any_matching(
  totals: [Int],
  crews: [Int],
  penalties: [u32],
  ranking: Ranking,
  skipped: [Int],
  other: [Int],
) {
  require is_ranking(totals, crews, penalties, ranking)
  require is_best_in_order(totals, ranking.ranked, skipped, ranking.costs),
    is_matching(other, crews.size, penalties.size)
  claim spread_after(totals, ranking.ranked, past(skipped), ranking.costs)
    <= spread_after(totals, crews, other, penalties)

  Ranking { entries, by_speed, ranked, costs } = ranking
  places = entries.map(entry => by_speed.find(other.get(entry) else 0) else 0)
  prove every rank in 0..crews.size { by_speed.has(other[entries[rank]]) }
  prove every rank in 0..crews.size {
    0 <= places[rank] < costs.size and other[entries[rank]] == by_speed[places[rank]]
  }

  prove are_distinct_below(places, costs.size)
  same_spread(totals, crews, penalties, ranking, other, places)

  low = floor_after(totals, ranked, places, costs)
  high = low + spread_after(totals, ranked, places, costs)
  fits_own_window(totals, ranked, places, costs)
  order_keeps_window(totals, ranked, places, costs, low, high, costs.size)
  rival = Rival { skipped: in_order(places), low, high }
  prove is_rival(rival, totals, ranked, costs)
}
