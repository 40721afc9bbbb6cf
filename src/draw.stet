// A lane draw, and what it costs each crew.
import ./course { Milliseconds }
import ./fairness
import ./schedule { Schedule, are_distinct_below }

// For each heat, the lane of each of its crews, in the order that the schedule lists them.
pub type Draw = List<List<Int>>

// In every heat, each racing crew has exactly one lane of the course, and no lane has two crews.
pub spec fn is_valid(plan: Schedule, draw: [List<Int>]) -> Bool {
  draw.size == plan.heats.size and every heat in 0..draw.size {
    draw[heat].size == plan.heats[heat].size and are_distinct_below(draw[heat], plan.lane_count)
  }
}

// Crews take the first `width` lanes in order, starting one lane further on for each heat's number.
spec fn rotates_through(draw: [List<Int>], last_rowed: Int, width: Int) -> Bool {
  every heat, lanes in draw {
    every entry, lane in lanes { width > 0 and lane == (last_rowed + heat + entry) % width }
  }
}

pub fn rotation(plan: Schedule, width: Int) -> Draw {
  proved require every crews in plan.heats { crews.size <= width <= plan.lane_count }
  claim is_valid(plan, result) and rotates_through(result, plan.last_rowed, width)

  List.filled_by(plan.heats.size, heat => {
    List.filled_by(
      plan.heats[heat].size,
      entry => Int((i128(plan.last_rowed) + heat + entry) % width),
    )
  })
}

// The two simple rotations go through all the lanes, and through just as many as the heats need.
pub fn full_rotation(plan: Schedule) -> Draw {
  claim is_valid(plan, result) and rotates_through(result, plan.last_rowed, plan.lane_count)

  rotation(plan, plan.lane_count)
}

pub fn narrow_rotation(plan: Schedule) -> Draw {
  claim is_valid(plan, result) and rotates_through(result, plan.last_rowed, plan.largest_heat())

  rotation(plan, plan.largest_heat())
}

// Returns the simple rotation with the smaller spread, which is the full one if they tie.
pub fn best_rotation(plan: Schedule, penalties: [Milliseconds]) -> Draw {
  claim is_valid(plan, result)
  claim spread_of(plan, penalties, result) == min(
    spread_of(plan, penalties, full_rotation(plan)),
    spread_of(plan, penalties, narrow_rotation(plan)),
  )

  full = full_rotation(plan)
  narrow = narrow_rotation(plan)
  if spread(plan, penalties, narrow) < spread(plan, penalties, full) { narrow } else { full }
}

// Returns each racing crew's total penalty, with what it carries, in milliseconds.
pub fn totals(plan: Schedule, penalties: [Milliseconds], draw: Draw) -> List<Int> {
  claim result.size == plan.crews.size
  claim every crew in 0..result.size {
    result[crew] == plan.carried[crew] + total_of(crew, plan.heats, draw, penalties)
  }

  claim result == totals_of(plan, penalties, draw)

  var sums = copy plan.carried
  for heat, crews in plan.heats { add_heat(edit sums, crews, draw[heat], penalties) }

  sums
}

// Adds the penalty of each crew's lane in one heat to that crew's total.
pub fn add_heat(edit sums: [Int], crews: [Int], lanes: [Int], penalties: [Milliseconds]) {
  claim every crew in 0..sums.size {
    sums[crew] == (old sums)[crew] + penalty_of(crew, crews, lanes, penalties)
  }

  for entry, racer in crews { sums[racer] += penalties[lanes[entry]] }
}

// Returns the gap between the luckiest crew's total and the unluckiest crew's.
pub fn spread(plan: Schedule, penalties: [Milliseconds], draw: Draw) -> Int {
  claim result == spread_of(plan, penalties, draw)

  fairness.spread(totals(plan, penalties, draw))
}

pub spec fn spread_of(plan: Schedule, penalties: [u32], draw: [List<Int>]) -> Int {
  opaque

  claim result >= 0

  sums = totals_of(plan, penalties, draw)
  fairness.highest(sums) - fairness.lowest(sums)
}

pub spec fn totals_of(plan: Schedule, penalties: [u32], draw: [List<Int>]) -> [Int] {
  range_list(0, plan.crews.size)
    .map(crew => (plan.carried.get(crew) else 0) + total_of(crew, plan.heats, draw, penalties))
}

// What the new heats cost a crew.
pub spec fn total_of(crew: Int, heats: [List<Int>], draw: [List<Int>], penalties: [u32]) -> Int {
  crews = heats.last() else return 0
  earlier = total_of(crew, heats[..heats.size - 1], draw, penalties)
  lanes = draw.get(heats.size - 1) else return earlier
  earlier + penalty_of(crew, crews, lanes, penalties)
}

// What one heat costs a crew, which is nothing if it sits the heat out.
pub spec fn penalty_of(crew: Int, crews: [Int], lanes: [Int], penalties: [u32]) -> Int {
  racer = crews.last() else return 0
  others = penalty_of(crew, crews[..crews.size - 1], lanes, penalties)
  lane = lanes.get(crews.size - 1) else return others
  if racer == crew { others + (penalties.get(lane) else 0) } else { others }
}
