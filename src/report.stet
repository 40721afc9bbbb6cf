// Lays out what the organizer reads.
import unicode
import ./columns
import ./course { Milliseconds, Seconds }
import ./draw { Draw }
import ./fairness
import ./record
import ./schedule { Schedule }

// A table's cells, with its header in the first row.
type Rows = List<List<Text>>

pub fn render(
  plan: Schedule,
  times: [Milliseconds],
  penalties: [Milliseconds],
  lanes: Draw,
) -> Text {
  proved require draw.is_valid(plan, lanes)
  proved require draw.spread_of(plan, penalties, lanes)
    <= draw.spread_of(plan, penalties, draw.best_rotation(plan, penalties))
  claim result
    == unicode.format_table(lane_rows(times, penalties), [:right, :right, :right])
      + "\n"
      + columns.format(heat_rows(plan, lanes), [:right])
      + "\n"
      + crew_table(plan, penalties, lanes)
      + "\nSpread: "
      + in_seconds(draw.spread_of(plan, penalties, lanes))
      + " s (a simple rotation gives "
      + in_seconds(
        min(
          draw.spread_of(plan, penalties, draw.full_rotation(plan)),
          draw.spread_of(plan, penalties, draw.narrow_rotation(plan)),
        )
      )
      + " s)\n"

  spread = draw.spread(plan, penalties, lanes)
  rotation_spread = draw.spread(plan, penalties, draw.best_rotation(plan, penalties))
  sections = [
    lane_table(times, penalties),
    columns.format(heat_rows(plan, lanes), [:right]),
    crew_table(plan, penalties, lanes),
    "Spread: {seconds(spread)} s (a simple rotation gives {seconds(rotation_spread)} s)\n",
  ]
  sections.join("\n")
}

pub fn lane_table(times: [Milliseconds], penalties: [Milliseconds]) -> Text {
  unicode.format_table(lane_rows(times, penalties), [:right, :right, :right])
}

fn lane_rows(times: [Milliseconds], penalties: [Milliseconds]) -> Rows {
  claim result.size == times.size + 1 and result[0] == ["Lane", "Time (s)", "Penalty (s)"]
  claim every lane, time in times {
    lane < penalties.size
      and result[lane + 1] is [number, shown_time, penalty]
      and number == signed_decimal(lane + 1)
      and shown_time == in_seconds(time)
      and penalty == in_seconds(penalties[lane])
  }

  var rows: Rows = [["Lane", "Time (s)", "Penalty (s)"]]
  for lane, time in times {
    rows.push(["{lane + 1}", seconds(time), seconds(penalties[lane])])
  }

  rows
}

fn heat_rows(plan: Schedule, lanes: Draw) -> Rows {
  proved require draw.is_valid(plan, lanes)
  claim result.size == plan.heats.size + 1
  claim result[0].size == max(plan.lane_count, 0) + 1 and result[0][0] == "Heat"
  claim every lane in 1..=plan.lane_count { result[0][lane] == "Lane " + signed_decimal(lane) }
  claim every heat in 0..plan.heats.size { shows_heat(result[heat + 1], plan, heat, lanes[heat]) }

  var header: List<Text> = ["Heat"]
  for lane in 1..=plan.lane_count { header.push("Lane {lane}") }

  var rows: Rows = [header]
  for heat in 0..plan.heats.size { rows.push(heat_row(plan, heat, lanes[heat])) }
  rows
}

fn heat_row(plan: Schedule, heat: Int, lanes: [Int]) -> List<Text> {
  proved require 0 <= heat < plan.heats.size and lanes.size == plan.heats[heat].size
  proved require schedule.are_distinct_below(lanes, plan.lane_count)
  claim shows_heat(result, plan, heat, lanes)

  // A crew that looks for its name finds it in one lane if it's racing, and in none if it isn't.
  claim every crew, name in plan.crews {
    every lane in 0..plan.lane_count {
      (result[lane + 1] == name)
        == (plan.heats[heat].find(crew) is some(entry) and lanes[entry] == lane)
    }
  }

  var cells: List<Text> = List.filled(plan.lane_count, "-")
  for entry, crew in plan.heats[heat] { cells[lanes[entry]] = plan.crews[crew] }
  cells.insert(0, "{plan.heat_number(heat)}")
  cells
}

// After the heat's number, each crew's name is under its lane, and every other lane has a dash.
spec fn shows_heat(row: [Text], plan: Schedule, heat: Int, lanes: [Int]) -> Bool {
  plan.heats.get(heat) is some(crews)
    and lanes.size == crews.size
    and row.size == plan.lane_count + 1
    and row[0] == signed_decimal(plan.last_rowed + heat + 1)
    and (every entry, lane in lanes {
      0 <= lane < plan.lane_count and row[lane + 1] == plan.crews[crews[entry]]
    })
    and every lane in 0..plan.lane_count { lanes.has(lane) or row[lane + 1] == "-" }
}

fn crew_table(plan: Schedule, penalties: [Milliseconds], lanes: Draw) -> Text {
  claim result == columns.format(
    crew_rows(plan, penalties, lanes),
    if plan.has_record { [:left, :right, :right] } else { [:left, :right] },
  )

  // Each column after the names has a figure, apart from the marks, which have no heading.
  rows = crew_rows(plan, penalties, lanes)
  columns.format(rows, List.filled_by(rows[0].size, at => if at == 0 { :left } else { :right }))
}

fn crew_rows(plan: Schedule, penalties: [Milliseconds], lanes: Draw) -> Rows {
  claim result.size == plan.entry_list.size + 1
  claim if plan.has_record {
    result[0] == ["Crew", "Carried (s)", "Total penalty (s)"]
  } else {
    result[0] == ["Crew", "Total penalty (s)"]
  }

  claim every at, name in plan.entry_list {
    shows_crew(result[at + 1], plan, name, draw.totals_of(plan, penalties, lanes))
  }

  var header: List<Text> = ["Crew", "Total penalty (s)"]
  if plan.has_record { header.insert(1, "Carried (s)") }

  totals = draw.totals(plan, penalties, lanes)
  carried = record.carried(plan.rowed)
  var rows: Rows = [header]
  for name in plan.entry_list {
    rows.push(crew_row(plan, name, carried.get(name) else 0, totals))
  }

  rows
}

// `totals` has just the racing crews'.
fn crew_row(plan: Schedule, name: Text, carried: Int, totals: [Int]) -> List<Text> {
  proved require carried == record.carried_by(name, plan.rowed)
  claim shows_crew(result, plan, name, totals)

  var cells: List<Text> = [name]
  if plan.has_record { cells.push(seconds(carried)) }
  crew = plan.crews.find(name) else {
    cells.push(seconds(carried))
    cells.push("not racing")
    return cells
  }

  total = totals[crew]
  lowest = totals.min()
  highest = totals.max()
  cells.push(seconds(total))
  if lowest != highest and total == lowest { cells.push("luckiest") }
  if lowest != highest and total == highest { cells.push("unluckiest") }
  cells
}

// A crew's name, what it carries if there's a record, and its total are followed by a mark if it
// isn't racing, or if it's at one end of the spread and not both.
spec fn shows_crew(row: [Text], plan: Schedule, name: Text, totals: [Int]) -> Bool {
  carried = record.carried_by(name, plan.rowed)
  at = if plan.has_record { 2 } else { 1 }
  if row.size <= at or row[0] != name { return false }
  if plan.has_record and row[1] != in_seconds(carried) { return false }
  crew = plan.crews.find(name)
    else return row.size == at + 2
      and row[at] == in_seconds(carried)
      and row[at + 1] == "not racing"

  total = totals.get(crew) else return false
  is_lowest = total == fairness.lowest(totals)
  is_highest = total == fairness.highest(totals)
  row.size == (if is_lowest == is_highest { at + 1 } else { at + 2 })
    and row[at] == in_seconds(total)
    and (row.size == at + 1 or row[at + 1] == if is_lowest { "luckiest" } else { "unluckiest" })
}

fn seconds(milliseconds: Int) -> Text {
  claim result == in_seconds(milliseconds)

  Seconds.units(milliseconds).text()
}

spec fn in_seconds(milliseconds: Int) -> [u8] { fixed_point_text(milliseconds, 3) }
