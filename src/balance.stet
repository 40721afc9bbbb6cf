// Finds a draw that evens out the crews' penalties.
//
// Matching each heat in turn is shortsighted, since an early heat knows nothing of the later ones.
// So each heat is then matched again, given all the others, until none can be improved. That can
// still be a dead end, so the search starts from several draws and keeps the fairest result.
part proofs/balance

import random
import ./course { Milliseconds }
import ./draw { Draw }
import ./fairness { Unfairness }
import ./matching
import ./schedule { Schedule }
import ./sharing

// The search is limited by work and not by time, so that every machine finds the same draw.
const max_shuffles = 2000
const shuffle_budget = 2_000_000
const shuffle_seed = 1

pub fn fair_draw(
  plan: Schedule,
  penalties: [Milliseconds],
  shuffle_limit: Int = max_shuffles,
) -> Draw {
  proved require penalties.size == plan.lane_count
  claim draw.is_valid(plan, result)
  claim draw.spread_of(plan, penalties, result)
    <= draw.spread_of(plan, penalties, draw.full_rotation(plan))
  claim draw.spread_of(plan, penalties, result)
    <= draw.spread_of(plan, penalties, draw.narrow_rotation(plan))
  claim if draw.spread_of(plan, penalties, draw.full_rotation(plan)) == 0 {
    result == draw.full_rotation(plan)
  } else if draw.spread_of(plan, penalties, draw.narrow_rotation(plan)) == 0 {
    result == draw.narrow_rotation(plan)
  }

  claim if sharing.can_share_lanes(plan) {
    draw.spread_of(plan, penalties, result)
      <= fairness.highest(plan.carried) - fairness.lowest(plan.carried)
  }

  claim is_settled(plan, penalties, result)

  simple = draw.best_rotation(plan, penalties)
  to_beat = draw.spread(plan, penalties, simple)
  if to_beat == 0 { return simple }

  var found = search(plan, penalties, min(shuffle_limit, affordable_shuffles(plan)))

  // Each fallback serves only if it's sure to be strictly fairer than the draw so far. Organizers
  // publish their draws, so none may be dropped or moved, though the last could do the first's job.
  carried_in = fairness.spread(plan.carried)

  // 1. If every crew is in every heat, for whole cycles, they take turns in the lanes.
  if sharing.has_whole_cycles(plan) and draw.spread(plan, penalties, found) > carried_in {
    found = refined(plan, penalties, sharing.taking_turns(plan))
  }

  // 2. In any regatta, the simple rotation is the draw to beat.
  if draw.spread(plan, penalties, found) > to_beat { found = refined(plan, penalties, simple) }

  // 3. If the heats are even in some other way, the crews get equal shares of the lanes.
  if sharing.has_even_heats(plan) and draw.spread(plan, penalties, found) > carried_in {
    found = refined(plan, penalties, sharing.equal_shares(plan))
  }

  found
}

// No one heat can be drawn in another way that makes the spread smaller.
pub spec fn is_settled(plan: Schedule, penalties: [u32], lanes: [List<Int>]) -> Bool {
  every heat in 0..plan.heats.size { is_best_in_heat(plan, penalties, lanes, heat) }
}

spec fn is_best_in_heat(plan: Schedule, penalties: [u32], lanes: [List<Int>], heat: Int) -> Bool {
  opaque
  0 <= heat < min(lanes.size, plan.heats.size) and every other: List<Int> {
    if matching.is_matching(other, plan.heats[heat].size, plan.lane_count) {
      draw.spread_of(plan, penalties, lanes)
        <= draw.spread_of(plan, penalties, lanes.with_item_at(heat, other))
    }
  }
}

fn search(plan: Schedule, penalties: [Milliseconds], shuffles: Int) -> Draw {
  proved require penalties.size == plan.lane_count
  claim draw.is_valid(plan, result)
  claim draw.spread_of(plan, penalties, result)
    <= draw.spread_of(plan, penalties, draw.full_rotation(plan))
  claim is_settled(plan, penalties, result)

  var best = refined(plan, penalties, draw.full_rotation(plan))
  best = fairer(plan, penalties, best, refined(plan, penalties, heat_by_heat(plan, penalties)))

  var rng = random.new(shuffle_seed)
  for _ in 0..shuffles {
    best = fairer(plan, penalties, best, refined(plan, penalties, shuffled(plan, edit rng)))
  }

  best
}

// A larger regatta gets fewer shuffles, since each takes longer to refine.
fn affordable_shuffles(plan: Schedule) -> Int {
  // Matching a heat scores all the crews once for each move of a crew into a spare lane.
  moves = plan.heats.sum(crews => 1 + crews.size * (plan.lane_count - crews.size))
  shuffle_budget / (moves * plan.crews.size)
}

fn fairer(plan: Schedule, penalties: [Milliseconds], take held: Draw, take rival: Draw) -> Draw {
  claim result == old held or result == old rival
  claim draw.spread_of(plan, penalties, result)
    == min(draw.spread_of(plan, penalties, old held), draw.spread_of(plan, penalties, old rival))

  if score(plan, penalties, rival) < score(plan, penalties, held) { rival } else { held }
}

fn score(plan: Schedule, penalties: [Milliseconds], lanes: Draw) -> Unfairness {
  claim result.spread == draw.spread_of(plan, penalties, lanes)

  fairness.unfairness(draw.totals(plan, penalties, lanes))
}

// Matches each heat in turn, given the penalties from the heats before it.
fn heat_by_heat(plan: Schedule, penalties: [Milliseconds]) -> Draw {
  proved require penalties.size == plan.lane_count
  claim draw.is_valid(plan, result)

  var totals = copy plan.carried, lanes = Draw()
  for crews in plan.heats {
    matched = matching.best_lanes(totals, crews, penalties)
    draw.add_heat(edit totals, crews, matched, penalties)
    lanes.push(matched)
  }

  lanes
}

fn shuffled(plan: Schedule, edit rng: random.Rng) -> Draw {
  claim draw.is_valid(plan, result)

  var lanes = Draw(), order = List.filled_by(plan.lane_count, lane => Int(lane))
  for crews in plan.heats {
    rng.shuffle(edit order)
    lanes.push(order[..crews.size])
  }

  lanes
}

// Matches each heat again, given all the others, until a whole pass improves nothing.
fn refined(plan: Schedule, penalties: [Milliseconds], take start: Draw) -> Draw {
  proved require penalties.size == plan.lane_count and draw.is_valid(plan, start)
  claim draw.is_valid(plan, result) and is_settled(plan, penalties, result)
  claim draw.spread_of(plan, penalties, result) <= draw.spread_of(plan, penalties, old start)

  var lanes = start
  var totals = draw.totals(plan, penalties, lanes)
  var least = fairness.unfairness(totals)
  loop {
    invariant draw.is_valid(plan, lanes) and totals == draw.totals_of(plan, penalties, lanes)
    invariant least.spread
      == draw.spread_of(plan, penalties, lanes)
      <= draw.spread_of(plan, penalties, old start)

    before = least
    for heat, crews in plan.heats {
      invariant least.spread == draw.spread_of(plan, penalties, lanes) and least <= before
      invariant if least == before {
        every done in 0..heat { is_best_in_heat(plan, penalties, lanes, done) }
      }

      var trial = without_heat(totals, crews, lanes[heat], penalties)
      matched = matching.best_lanes(trial, crews, penalties)
      spec others = trial
      draw.add_heat(edit trial, crews, matched, penalties)
      unfairness = fairness.unfairness(trial)
      proof redrawn(plan, penalties, lanes, heat, others, matched)
      prove trial == matching.totals_after(others, crews, matched, penalties)
      prove unfairness.spread == matching.spread_after(others, crews, matched, penalties)
      prove every other: List<Int> {
        matching.spread_after(others, crews, other, penalties)
          == draw.spread_of(plan, penalties, lanes.with_item_at(heat, other))
      } by {
        redrawn(plan, penalties, lanes, heat, others, other)
      }

      prove if not (unfairness < least) { is_best_in_heat(plan, penalties, lanes, heat) }
      if unfairness < least {
        lanes[heat] = matched
        totals = trial
        least = unfairness
      }
    }

    if least == before { return lanes }
  }
}

fn without_heat(
  take totals: List<Int>,
  crews: [Int],
  lanes: [Int],
  penalties: [Milliseconds],
) -> List<Int> {
  claim result.size == (old totals).size and every crew in 0..result.size {
    result[crew] == (old totals)[crew] - draw.penalty_of(crew, crews, lanes, penalties)
  }

  for entry, crew in crews { totals[crew] -= penalties[lanes[entry]] }
  totals
}
