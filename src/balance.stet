// Finds a draw that evens out the crews' penalties.
import ./course { Milliseconds }
import ./draw { Draw }
import ./fairness { Unfairness }
import ./matching
import ./schedule { Schedule }

pub fn fair_draw(plan: Schedule, penalties: [Milliseconds]) -> Draw {
  // Matching looks no further than one heat, so it can lose to a rotation that comes full circle.
  rotation = draw.rotation(plan)
  matched = heat_by_heat(plan, penalties)
  if score(plan, penalties, matched) < score(plan, penalties, rotation) {
    matched
  } else {
    rotation
  }
}

fn score(plan: Schedule, penalties: [Milliseconds], lanes: Draw) -> Unfairness {
  fairness.unfairness(draw.totals(plan, penalties, lanes))
}

// Matches each heat in turn, given the penalties from the heats before it.
fn heat_by_heat(plan: Schedule, penalties: [Milliseconds]) -> Draw {
  var totals = List.filled(plan.crews.size, 0), lanes = Draw()
  for crews in plan.heats {
    matched = matching.best_lanes(totals, crews, penalties)
    for entry, crew in crews { totals[crew] += penalties[matched[entry]] }
    lanes.push(matched)
  }

  lanes
}
