// Turns a draw into the rows of a record.
import ./course { Milliseconds }
import ./draw { Draw }
import ./record { Record, Row }
import ./schedule { Schedule }

// Returns a row for each crew in each heat, rowed or new.
pub fn record_of(plan: Schedule, penalties: [Milliseconds], lanes: Draw) -> Record {
  proved require draw.is_valid(plan, lanes) and penalties.size == plan.lane_count

  // The rowed heats stay as they were, and gain no rows.
  claim result.size >= plan.rowed.size and result[..plan.rowed.size] == plan.rowed
  claim every at in plan.rowed.size..result.size { result[at].heat > plan.last_rowed }

  // Each new row is of a crew in the lane that it was drawn in.
  claim every at in plan.rowed.size..result.size {
    any heat in 0..lanes.size { is_row_of(result[at], plan, penalties, heat, lanes[heat]) }
  }

  // What a crew would carry from this record is its total in this draw.
  claim every crew, name in plan.crews {
    record.carried_by(name, result) == draw.totals_of(plan, penalties, lanes)[crew]
  }

  claim every name: Text {
    plan.crews.has(name) or record.carried_by(name, result) == record.carried_by(name, plan.rowed)
  }

  var rows = copy plan.rowed
  for heat in 0..plan.heats.size { rows.append(heat_rows(plan, penalties, heat, lanes[heat])) }

  rows
}

fn heat_rows(plan: Schedule, penalties: [Milliseconds], heat: Int, lanes: [Int]) -> Record {
  proved require 0 <= heat < plan.heats.size and lanes.size == plan.heats[heat].size
  claim result.size == lanes.size
  claim every row in result { is_row_of(row, plan, penalties, heat, lanes) }
  claim every crew, name in plan.crews {
    record.carried_by(name, result) == draw.penalty_of(crew, plan.heats[heat], lanes, penalties)
  }

  claim every name: Text { plan.crews.has(name) or record.carried_by(name, result) == 0 }

  var rows = Record()
  for entry, crew in plan.heats[heat] {
    lane = lanes[entry]
    rows.push(Row {
      heat: plan.heat_number(heat),
      lane: lane + 1,
      crew: plan.crews[crew],
      penalty: penalties[lane],
    })
  }

  rows.sort_by(row => row.lane)
  rows
}

spec fn is_row_of(row: Row, plan: Schedule, penalties: [u32], heat: Int, lanes: [Int]) -> Bool {
  plan.heats.get(heat) is some(crews)
    and lanes.size == crews.size
    and row.heat == plan.last_rowed + heat + 1
    and any entry, lane in lanes {
      row.lane == lane + 1
        and row.crew == plan.crews[crews[entry]]
        and penalties.get(lane) == row.penalty
    }
}
