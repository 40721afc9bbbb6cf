// Matches one heat's crews to lanes.
//
// A crew's penalty in a lane doesn't depend on the crew, so no general assignment solver is needed.
// If an unluckier crew has a slower lane than a luckier one, swapping them brings both totals
// inward. So some best matching gives the lanes out from fastest to slowest, to the crews from
// unluckiest to luckiest, and all that's left to choose is which lanes stay empty.
part proofs/matching

import ./course { Milliseconds }
import ./draw
import ./fairness
import ./schedule { are_distinct_below }

// Returns a lane for each of `crews`, so that the spread of all the totals is as small as this heat
// can make it. `totals` has every crew's penalty from the other heats, whether it races here or
// not.
pub fn best_lanes(totals: [Int], crews: [Int], penalties: [Milliseconds]) -> List<Int> {
  proved require crews.size <= penalties.size and are_distinct_below(crews, totals.size)
  claim is_matching(result, crews.size, penalties.size)
  claim every other: List<Int> {
    if is_matching(other, crews.size, penalties.size) {
      spread_after(totals, crews, result, penalties)
        <= spread_after(totals, crews, other, penalties)
    }
  }

  entries = positions(crews.size).sorted_by(entry => -totals[crews[entry]])
  by_speed = positions(penalties.size).sorted_by(lane => penalties[lane])
  ranked = entries.map(entry => crews[entry])
  costs = by_speed.map(lane => penalties[lane])
  spec ranking = Ranking { entries, by_speed, ranked, costs }
  prove is_order(by_speed, penalties.size)
  skipped = lanes_to_skip(totals, ranked, costs)

  var lanes = List.filled(crews.size, 0)
  for rank, entry in entries { lanes[entry] = by_speed[rank + skipped[rank]] }
  prove every rank, entry in entries { lanes[entry] == by_speed[rank + skipped[rank]] }
  prove is_matching(lanes, crews.size, penalties.size)
  proof same_spread(totals, crews, penalties, ranking, lanes, past(skipped))
  prove every other: List<Int> {
    if is_matching(other, crews.size, penalties.size) {
      spread_after(totals, ranked, past(skipped), costs)
        <= spread_after(totals, crews, other, penalties)
    }
  } by {
    beats_any_matching(totals, crews, penalties, ranking, skipped, other)
  }

  lanes
}

// Each of `crew_count` crews has a lane of its own.
pub spec fn is_matching(lanes: [Int], crew_count: Int, lane_count: Int) -> Bool {
  lanes.size == crew_count and are_distinct_below(lanes, lane_count)
}

// The spread of all the totals, once `crews` have raced in `lanes`.
pub spec fn spread_after(totals: [Int], crews: [Int], lanes: [Int], penalties: [u32]) -> Int {
  opaque
  after = totals_after(totals, crews, lanes, penalties)
  fairness.highest(after) - fairness.lowest(after)
}

pub spec fn totals_after(totals: [Int], crews: [Int], lanes: [Int], penalties: [u32]) -> [Int] {
  range_list(0, totals.size)
    .map(crew => (totals.get(crew) else 0) + draw.penalty_of(crew, crews, lanes, penalties))
}

// Takes the crews from unluckiest to luckiest and the penalties from least to most, and returns
// how many lanes to leave empty among those that are faster than each crew's.
//
// It starts with the fastest lanes, and keeps moving the crew with the lowest total to the next
// slower lane. Only that move can raise the lowest total, and it moves no other crew further than
// it has to, so the least spread is met along the way.
fn lanes_to_skip(totals: [Int], crews: [Int], penalties: [Milliseconds]) -> List<Int> {
  proved require crews.size <= penalties.size and are_distinct_below(crews, totals.size)
  proved require is_rising(penalties)
  claim result.size == crews.size and rises_to(result, penalties.size - crews.size)
  claim is_best_in_order(totals, crews, result, penalties)

  spare = penalties.size - crews.size
  var skipped = List.filled(crews.size, 0)
  var best = copy skipped, least: fairness.Unfairness? = none
  var trial = copy totals
  loop {
    invariant skipped.size == crews.size and rises_to(skipped, spare)
    invariant best.size == crews.size and rises_to(best, spare)
    invariant trial.size == totals.size
      and every crew in 0..totals.size { crews.has(crew) or trial[crew] == totals[crew] }
    invariant if least is some(found) {
      found.spread == spread_after(totals, crews, past(best), penalties)
    }

    invariant every rival: Rival {
      if is_rival(rival, totals, crews, penalties) {
        (least is some(found) and found.spread <= rival.high - rival.low)
          or is_behind(skipped, rival.skipped)
      }
    }

    for rank, crew in crews { trial[crew] = totals[crew] + penalties[rank + skipped[rank]] }
    score = fairness.unfairness(trial)
    prove is_outcome(trial, totals, crews, past(skipped), penalties)
    proof outcome_spread(trial, totals, crews, past(skipped), penalties)
    prove score.spread == spread_after(totals, crews, past(skipped), penalties)
    if least is not some(so_far) or score < so_far {
      best = skipped
      least = score
    }

    luckiest = crews.find_min_by(crew => trial[crew]) else return best
    prove every rival: Rival {
      if is_rival(rival, totals, crews, penalties) and is_behind(skipped, rival.skipped) {
        score.spread <= rival.high - rival.low or skipped[luckiest] < rival.skipped[luckiest]
      }
    } by {
      fits_or_moves(rival, totals, crews, penalties, skipped, luckiest)
    }

    needed = skipped[luckiest] + 1
    if needed > spare { return best }
    for rank in luckiest..crews.size { skipped[rank] = max(skipped[rank], needed) }
  }
}

spec fn rises_to(counts: [Int], limit: Int) -> Bool {
  every i in 0..counts.size {
    0 <= counts[i] <= limit and every j in 0..i { counts[j] <= counts[i] }
  }
}

fn positions(count: Size) -> List<Int> { List.filled_by(count, at => Int(at)) }
