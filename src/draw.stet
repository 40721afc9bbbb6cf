// A lane draw, and what it costs each crew.
import ./course { Milliseconds }
import ./schedule { Schedule, are_distinct_below }

// For each heat, the lane of each of its crews, in the order that the schedule lists them.
pub type Draw = List<List<Int>>

// In every heat, each racing crew has exactly one lane of the course, and no lane has two crews.
pub spec fn is_valid(plan: Schedule, draw: [List<Int>]) -> Bool {
  draw.size == plan.heats.size and every heat in 0..draw.size {
    draw[heat].size == plan.heats[heat].size and are_distinct_below(draw[heat], plan.lane_count)
  }
}

// The simple rotation: crews take the lanes in order, starting one lane further on in each heat.
pub fn rotation(plan: Schedule) -> Draw {
  claim is_valid(plan, result)

  List.filled_by(plan.heats.size, heat => {
    List.filled_by(plan.heats[heat].size, entry => (heat + entry) % plan.lane_count)
  })
}

// Returns each crew's total penalty, in milliseconds.
pub fn totals(plan: Schedule, penalties: [Milliseconds], draw: Draw) -> List<Int> {
  var sums = List.filled(plan.crews.size, 0)
  for heat, crews in plan.heats {
    for entry, crew in crews { sums[crew] += penalties[draw[heat][entry]] }
  }

  sums
}
