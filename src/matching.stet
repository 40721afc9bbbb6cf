// Matches one heat's crews to lanes.
//
// A crew's penalty in a lane doesn't depend on the crew, so no general assignment solver is needed.
// If an unluckier crew has a slower lane than a luckier one, swapping them brings both totals
// inward. So some best matching gives the lanes out from fastest to slowest, to the crews from
// unluckiest to luckiest, and all that's left to choose is which lanes stay empty.
import ./course { Milliseconds }
import ./fairness
import ./schedule { are_distinct_below }

// Returns a lane for each of `crews`, so that the spread of all the totals is as small as this heat
// can make it. `totals` has every crew's penalty from the other heats, whether it races here or
// not.
pub fn best_lanes(totals: [Int], crews: [Int], penalties: [Milliseconds]) -> List<Int> {
  proved require crews.size <= penalties.size
  claim result.size == crews.size and are_distinct_below(result, penalties.size)

  entries = positions(crews.size).sorted_by(entry => -totals[crews[entry]])
  by_speed = positions(penalties.size).sorted_by(lane => penalties[lane])
  skipped =
    lanes_to_skip(totals, entries.map(entry => crews[entry]), by_speed.map(lane => penalties[lane]))

  var lanes = List.filled(crews.size, 0)
  for rank, entry in entries { lanes[entry] = by_speed[rank + skipped[rank]] }
  lanes
}

// Takes the crews from unluckiest to luckiest and the penalties from least to most, and returns
// how many lanes to leave empty among those that are faster than each crew's.
//
// It starts with the fastest lanes, and keeps moving the crew with the lowest total to the next
// slower lane. Only that move can raise the lowest total, and it moves no other crew further than
// it has to, so the least spread is met along the way.
fn lanes_to_skip(totals: [Int], crews: [Int], penalties: [Milliseconds]) -> List<Int> {
  proved require crews.size <= penalties.size
  claim result.size == crews.size and rises_to(result, penalties.size - crews.size)

  spare = penalties.size - crews.size
  var skipped = List.filled(crews.size, 0)
  var best = copy skipped, least: fairness.Unfairness? = none
  var trial = copy totals
  loop {
    for rank, crew in crews { trial[crew] = totals[crew] + penalties[rank + skipped[rank]] }
    score = fairness.unfairness(trial)
    if least is not some(so_far) or score < so_far {
      best = skipped
      least = score
    }

    luckiest = crews.find_min_by(crew => trial[crew]) else return best
    needed = skipped[luckiest] + 1
    if needed > spare { return best }
    for rank in luckiest..crews.size { skipped[rank] = max(skipped[rank], needed) }
  }
}

spec fn rises_to(counts: [Int], limit: Int) -> Bool {
  every i in 0..counts.size {
    0 <= counts[i] <= limit and every j in 0..i { counts[j] <= counts[i] }
  }
}

fn positions(count: Size) -> List<Int> { List.filled_by(count, at => Int(at)) }
