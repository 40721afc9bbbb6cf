// Why a draw in which no cycle has a lane twice costs every crew the same, and other lemmas.
part of sharing

spec fn are_reordered(lineups: [List<Cycle>], heats: [List<Cycle>], width: Int) -> Bool {
  lineups.size <= heats.size and every heat, lineup in lineups {
    lineup.size == width and is_permutation(lineup, heats[heat])
  }
}

// `heat_of` gives the heat in which a cycle has a lane, for the finished heats and for the lanes
// that the next one has filled. It leaves out the latest of those lanes in the heat of a clash.
spec fn is_index(
  heat_of: Map<(Cycle, Int), Int>,
  lineups: [List<Cycle>],
  filled: [Cycle],
  clash: Int?,
) -> Bool {
  (every heat, lineup in lineups {
    every lane, cycle in lineup {
      (clash == heat and lane == filled.size - 1) or heat_of.get((cycle, lane)) == heat
    }
  })
    and (every lane, cycle in filled { heat_of.get((cycle, lane)) == lineups.size })
    and every key, heat in heat_of {
      if heat == lineups.size {
        filled.get(key.1) == key.0
      } else {
        0 <= heat < lineups.size
          and lineups[heat].get(key.1) == key.0
          and not (clash == heat and key.1 == filled.size - 1)
      }
    }
}

// A crew's races fill the slots from 0 up to their number, one in each, so its total is theirs.
proof fn adds_no_spread(
  plan: Schedule,
  cycles: [List<Cycle>],
  lanes: [List<Int>],
  penalties: [u32],
) {
  require can_share_lanes(plan)
  require is_shared(plan.heats, cycles, lanes, plan.heats[0].size, races_of(0, plan.heats))
  claim draw.spread_of(plan, penalties, lanes)
    <= fairness.highest(plan.carried) - fairness.lowest(plan.carried)

  width = plan.heats[0].size
  races = races_of(0, plan.heats)
  prove every crew in 0..plan.crews.size {
    draw.total_of(crew, plan.heats, lanes, penalties)
      == slots_total(range_list(0, races), width, penalties)
  } by {
    slots_are_distinct(crew, plan.heats, cycles, lanes, width, races)
    total_by_slots(crew, plan.heats, cycles, lanes, width, races, penalties)
    any_order(slots_of(crew, plan.heats, cycles, lanes, width), width, penalties)
  }
}

// Each race is in one of its crew's cycles and one of the first lanes, and no cycle has a lane
// twice.
spec fn is_shared(
  heats: [List<Int>],
  cycles: [List<Cycle>],
  lanes: [List<Int>],
  width: Int,
  races: Int,
) -> Bool {
  width > 0
    and races % width == 0
    and heats.size <= min(cycles.size, lanes.size)
    and (every heat, crews in heats {
      crews.size == width
        and cycles[heat].size == width
        and lanes[heat].size == width
        and crews.all_distinct(crew => crew)
        and every entry, crew in crews {
          cycles[heat][entry].crew == crew
            and 0 <= cycles[heat][entry].number * width < races
            and 0 <= lanes[heat][entry] < width
        }
    })
    and every heat in 0..heats.size {
      every other in 0..heat {
        every entry in 0..width {
          every rival in 0..width {
            cycles[heat][entry] != cycles[other][rival] or lanes[heat][entry] != lanes[other][rival]
          }
        }
      }
    }
}

// A slot numbers the lanes of a crew's cycles, one cycle after another.
spec fn slots_of(
  crew: Int,
  heats: [List<Int>],
  cycles: [List<Cycle>],
  lanes: [List<Int>],
  width: Int,
) -> [Int] {
  claim result.size == races_of(crew, heats)

  crews = heats.last() else return []
  heat = heats.size - 1
  earlier = slots_of(crew, heats[..heat], cycles, lanes, width)
  entry = crews.find(crew) else return earlier
  earlier + [slot_at(heat, entry, cycles, lanes, width)]
}

spec fn slot_at(
  heat: Int,
  entry: Int,
  cycles: [List<Cycle>],
  lanes: [List<Int>],
  width: Int,
) -> Int {
  if 0 <= heat < min(cycles.size, lanes.size)
      and 0 <= entry < min(cycles[heat].size, lanes[heat].size) {
    cycles[heat][entry].number * width + lanes[heat][entry]
  } else {
    0
  }
}

spec fn slots_total(slots: [Int], width: Int, penalties: [u32]) -> Int {
  slots.sum(slot => slot_cost(slot, width, penalties))
}

spec fn slot_cost(slot: Int, width: Int, penalties: [u32]) -> Int {
  if width > 0 { penalties.get(slot % width) else 0 } else { 0 }
}

proof fn slots_are_distinct(
  crew: Int,
  heats: [List<Int>],
  cycles: [List<Cycle>],
  lanes: [List<Int>],
  width: Int,
  races: Int,
) {
  require is_shared(heats, cycles, lanes, width, races)
  claim are_distinct_below(slots_of(crew, heats, cycles, lanes, width), races)
  claim every slot in slots_of(crew, heats, cycles, lanes, width) {
    any heat, crews in heats {
      crews.find(crew) is some(entry) and slot == slot_at(heat, entry, cycles, lanes, width)
    }
  }

  crews = heats.last() else return
  last = heats.size - 1
  slots_are_distinct(crew, heats[..last], cycles, lanes, width, races)
  entry = crews.find(crew) else return
  prove every heat in 0..last {
    if heats[heat].find(crew) is some(rival) {
      slot_at(heat, rival, cycles, lanes, width) != slot_at(last, entry, cycles, lanes, width)
    }
  }
}

proof fn slot_parts(number: Int, lane: Int, width: Int, races: Int) {
  require 0 <= lane < width, 0 <= number * width < races, races % width == 0
  claim (number * width + lane) / width == number and (number * width + lane) % width == lane
  claim number * width + lane < races
}

proof fn total_by_slots(
  crew: Int,
  heats: [List<Int>],
  cycles: [List<Cycle>],
  lanes: [List<Int>],
  width: Int,
  races: Int,
  penalties: [u32],
) {
  require is_shared(heats, cycles, lanes, width, races)
  claim draw.total_of(crew, heats, lanes, penalties)
    == slots_total(slots_of(crew, heats, cycles, lanes, width), width, penalties)

  crews = heats.last() else return
  last = heats.size - 1
  total_by_slots(crew, heats[..last], cycles, lanes, width, races, penalties)
  entry = crews.find(crew) else return
  slot_parts(cycles[last][entry].number, lanes[last][entry], width, races)
  penalty_at(entry, crews, lanes[last], penalties)
}

proof fn penalty_at(entry: Int, crews: [Int], lanes: [Int], penalties: [u32]) {
  require 0 <= entry < crews.size <= lanes.size, crews.all_distinct(crew => crew)
  claim draw.penalty_of(crews[entry], crews, lanes, penalties)
    == (penalties.get(lanes[entry]) else 0)

  earlier = crews[..crews.size - 1]
  if entry < earlier.size { penalty_at(entry, earlier, lanes, penalties) }
}

proof fn any_order(slots: [Int], width: Int, penalties: [u32]) {
  require are_distinct_below(slots, slots.size)
  claim slots_total(slots, width, penalties)
    == slots_total(range_list(0, slots.size), width, penalties)
  decreases slots.size

  if slots.is_empty() { return }
  pigeonhole_in_range(slots, slot => slot, 0, slots.size)
  at = slots.find(slots.size - 1) else return
  any_order(slots.without(at), width, penalties)
}

// A heat has as many crews as the regatta just when it has every one of them.
proof fn full_heat(heat: [Int], crew_count: Int) {
  require crew_count >= 0, are_distinct_below(heat, crew_count)
  claim (heat.size == crew_count) == every crew in 0..crew_count { heat.has(crew) }

  pigeonhole_in_range(heat, crew => crew, 0, crew_count)
  if every crew in 0..crew_count { heat.has(crew) } {
    pigeonhole(range_list(0, crew_count), crew => crew, heat)
  }
}
