// Draws lanes so that every crew has each of them equally often, which adds nothing to the spread.
//
// `equal_shares` can do that for any even heats. `taking_turns` does it only for whole cycles, the
// even heats that every crew is in, and is kept because its draws have been published.
part proofs/sharing

import ./draw { Draw }
import ./fairness
import ./schedule { Schedule, are_distinct_below }

// The heats are even: they all have K crews, and the crews all have the same number of heats, which
// is a multiple of K. So each crew could have each of K lanes equally often.
pub spec fn can_share_lanes(plan: Schedule) -> Bool {
  plan.heats.first() is some(first)
    and first.size > 0
    and (every heat in plan.heats { heat.size == first.size })
    and races_of(0, plan.heats) % first.size == 0
    and every crew in 0..plan.crews.size { races_of(crew, plan.heats) == races_of(0, plan.heats) }
}

spec fn races_of(crew: Int, heats: [List<Int>]) -> Int { heats.count(heat => heat.has(crew)) }

pub fn has_even_heats(plan: Schedule) -> Bool {
  claim result == can_share_lanes(plan)

  first = plan.heats.first() else return false
  var races = List.filled(plan.crews.size, 0)
  for at, heat in plan.heats {
    invariant races.size == plan.crews.size
      and every crew, count in races { count == races_of(crew, plan.heats[..at]) }

    for crew in heat { races[crew] += 1 }
  }

  first.size > 0
    and plan.heats.all(heat => heat.size == first.size)
    and races[0] % first.size == 0
    and races.all(count => count == races[0])
}

// Every racing crew is in every new heat, and the number of those is a multiple of the crews'.
pub fn has_whole_cycles(plan: Schedule) -> Bool {
  claim result
    == (plan.crews.size > 0
      and plan.heats.size % plan.crews.size == 0
      and every heat in plan.heats {
        every crew in 0..plan.crews.size { heat.has(crew) }
      })

  // So whatever is claimed of even heats holds for whole cycles too.
  claim if result { can_share_lanes(plan) }

  prove every heat in plan.heats {
    (heat.size == plan.crews.size) == every crew in 0..plan.crews.size { heat.has(crew) }
  } by {
    full_heat(heat, plan.crews.size)
  }

  plan.crews.size > 0
    and plan.heats.size % plan.crews.size == 0
    and plan.heats.all(heat => heat.size == plan.crews.size)
}

// Like the narrow rotation, but goes by a crew's place among all the crews and not in its heat. So
// each crew has each of those lanes equally often, however the schedule orders the heats' crews.
pub fn taking_turns(plan: Schedule) -> Draw {
  proved require has_whole_cycles(plan)
  claim draw.is_valid(plan, result)
  claim every heat, lanes in result {
    every entry, lane in lanes { lane == (heat + plan.heats[heat][entry]) % plan.crews.size }
  }

  List.filled_by(plan.heats.size, heat => {
    plan.heats[heat].map(crew => (heat + crew) % plan.crews.size)
  })
}

// A crew's first K races are its cycle 0, the next K its cycle 1, and so on.
data Cycle { crew: Int, number: Int }

// Uses the first K lanes, where a heat has K crews. Each crew's races are cut into cycles of K, and
// no cycle may have a lane twice. That's coloring the edges of a bipartite graph of cycles and
// heats with K colors, which König's theorem says can always be done.
pub fn equal_shares(plan: Schedule) -> Draw {
  proved require can_share_lanes(plan)
  claim draw.is_valid(plan, result)

  // Whatever the lanes' penalties are, it adds nothing to the spread that's carried in.
  claim every penalties: List<u32> {
    draw.spread_of(plan, penalties, result)
      <= fairness.highest(plan.carried) - fairness.lowest(plan.carried)
  }

  width = plan.heats[0].size
  cycles = cycles_in(plan, width)
  lineups = line_up(cycles, width)
  lanes = List.filled_by(cycles.size, heat => lanes_in(lineups[heat], cycles[heat]))
  prove is_shared(plan.heats, cycles, lanes, width, races_of(0, plan.heats))
  prove every penalties: List<u32> {
    draw.spread_of(plan, penalties, lanes)
      <= fairness.highest(plan.carried) - fairness.lowest(plan.carried)
  } by {
    adds_no_spread(plan, cycles, lanes, penalties)
  }

  lanes
}

// Returns the cycle that each crew of each heat is in.
fn cycles_in(plan: Schedule, width: Int) -> List<List<Cycle>> {
  proved require width > 0
  claim result.size == plan.heats.size and every heat, crews in plan.heats {
    result[heat].size == crews.size and every entry, crew in crews {
      result[heat][entry].crew == crew
        and 0 <= result[heat][entry].number * width < races_of(crew, plan.heats)
    }
  }

  var raced = List.filled(plan.crews.size, 0), cycles = List<List<Cycle>>()
  for heat, crews in plan.heats {
    invariant raced.size == plan.crews.size
      and every crew, count in raced { count == races_of(crew, plan.heats[..heat]) }

    prove every crew in crews { 0 <= raced[crew] < races_of(crew, plan.heats) }
    cycles.push(crews.map(crew => Cycle { crew, number: raced[crew] / width }))
    for crew in crews { raced[crew] += 1 }
  }

  cycles
}

// Puts each heat's cycles in the order of their lanes, so that no cycle has a lane twice.
//
// Each heat in turn keeps the order that it's given in. If a cycle already has its lane in an
// earlier heat, it moves to a lane that it lacks there, by changing places with another cycle. That
// one may then have the lane twice, and moves in the same way. No heat is in such a chain twice, so
// it ends.
fn line_up(heats: [List<Cycle>], width: Int) -> List<List<Cycle>> {
  proved require every cycles in heats { cycles.size == width }
  claim result.size == heats.size
  claim every heat, lineup in result {
    lineup.size == width and is_permutation(lineup, heats[heat])
  }

  claim every heat, lineup in result {
    every other in 0..heat {
      every lane in 0..width { lineup[lane] != result[other][lane] }
    }
  }

  var lineups = List<List<Cycle>>(), heat_of = Map<(Cycle, Int), Int>()
  for heat, cycles in heats {
    invariant lineups.size == heat and are_reordered(lineups, heats, width)
    invariant is_index(heat_of, lineups, [], none)

    for lane, cycle in cycles {
      invariant lineups.size == heat and are_reordered(lineups, heats, width)
      invariant is_index(heat_of, lineups, cycles[..lane], none)

      var lacked = 0
      while heat_of.has((cycle, lacked)) { lacked += 1 }

      var moving = cycle, clash = heat_of.put((cycle, lane), heat)
      while clash is some(earlier) {
        invariant lineups.size == heat and are_reordered(lineups, heats, width)
        invariant clash == heat or is_index(heat_of, lineups, cycles[..=lane], clash)
        invariant if clash is some(at) and at != heat {
          0 <= at < heat
            and lineups[at][lane] == moving
            and lacked != lane
            and not heat_of.has((moving, lacked))
        }

        lineups[earlier].swap(lane, lacked)
        heat_of[(moving, lacked)] = earlier
        moving = lineups[earlier][lane]
        _ = heat_of.swap_remove((moving, lacked))
        clash = heat_of.put((moving, lane), earlier)
      }
    }

    lineups.push(cycles)
  }

  lineups
}

fn lanes_in(lineup: [Cycle], cycles: [Cycle]) -> List<Int> {
  claim result.size == cycles.size
  claim every entry, lane in result { 0 <= lane < lineup.size and lineup[lane] == cycles[entry] }

  cycles.map(cycle => lineup.find(cycle) else panic("a lineup has all of its heat's cycles"))
}
