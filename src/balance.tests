fn all_race(crew_count: Size, lane_count: Int, heat_count: schedule.HeatCount) -> Schedule {
  Schedule.all_race(List.filled_by(crew_count, crew => "crew {crew}"), lane_count, heat_count)
}

// Works out the spread from the spec's words. `lane_of` takes a heat and a position in that heat.
fn spread_of(plan: Schedule, penalties: [Milliseconds], lane_of: fn(Int, Int) -> Int) -> Int {
  var lowest = Int.max_value(), highest = 0
  for crew in 0..plan.crews.size {
    var total = 0
    for heat, crews in plan.heats {
      if crews.find(crew) is some(entry) { total += penalties[lane_of(heat, entry)] }
    }

    lowest = min(lowest, total)
    highest = max(highest, total)
  }

  highest - lowest
}

fn drawn_spread(plan: Schedule, penalties: [Milliseconds]) -> Int {
  lanes = fair_draw(plan, penalties)
  spread_of(plan, penalties, (heat, entry) => lanes[heat][entry])
}

fn check_rules(plan: Schedule, penalties: [Milliseconds]) {
  lanes = fair_draw(plan, penalties)
  expect lanes.size == plan.heats.size
  for heat, crews in plan.heats {
    expect lanes[heat].size == crews.size and Set.of(lanes[heat]).size == crews.size
    expect lanes[heat].all(lane => 0 <= lane < penalties.size)
  }

  expect spread_of(plan, penalties, (heat, entry) => lanes[heat][entry])
    <= spread_of(plan, penalties, (heat, entry) => (heat + entry) % penalties.size)
}

type Few = Int where 1 <= it <= 6

test "each crew gets a lane of its own, and the spread is no worse than a rotation's" (
  costs: [u32; 6],
  lane_count: Few,
  crew_count: Few,
  heat_count: Few,
) {
  check_rules(all_race(min(crew_count, lane_count), lane_count, heat_count), costs[..lane_count])
}

test "two heats cancel out an even slope, which a rotation doesn't" {
  expect drawn_spread(all_race(4, 4, 2), [0, 10, 20, 30]) == 0
}

test "as many heats as lanes leave no spread" {
  expect drawn_spread(all_race(5, 5, 5), [0, 13, 170, 1900, 2300]) == 0
}
