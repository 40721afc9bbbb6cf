// Lays out what the organizer reads.
import unicode
import ./course { Milliseconds }
import ./draw { Draw }
import ./fairness
import ./schedule { Schedule }

type Seconds = Decimal(3)

pub fn render(
  plan: Schedule,
  times: [Milliseconds],
  penalties: [Milliseconds],
  lanes: Draw,
) -> Text {
  proved require draw.is_valid(plan, lanes)
  proved require draw.spread_of(plan, penalties, lanes)
    <= draw.spread_of(plan, penalties, draw.best_rotation(plan, penalties))

  totals = draw.totals(plan, penalties, lanes)
  rotation_spread = draw.spread(plan, penalties, draw.best_rotation(plan, penalties))
  sections = [
    lane_table(times, penalties),
    heat_table(plan, lanes),
    crew_table(plan, totals),
    "Spread: {seconds(fairness.spread(totals))} s "
      + "(a simple rotation gives {seconds(rotation_spread)} s)\n",
  ]
  sections.join("\n")
}

fn lane_table(times: [Milliseconds], penalties: [Milliseconds]) -> Text {
  var rows: List<List<Text>> = [["Lane", "Time (s)", "Penalty (s)"]]
  for lane, time in times {
    rows.push(["{lane + 1}", seconds(time), seconds(penalties[lane])])
  }

  unicode.format_table(rows, [:right, :right, :right])
}

fn heat_table(plan: Schedule, lanes: Draw) -> Text {
  var header: List<Text> = ["Heat"]
  for lane in 1..=plan.lane_count { header.push("Lane {lane}") }

  var rows: List<List<Text>> = [header]
  for heat, crews in plan.heats {
    var cells: List<Text> = List.filled(plan.lane_count, "-")
    for entry, crew in crews { cells[lanes[heat][entry]] = plan.crews[crew] }
    cells.insert(0, "{heat + 1}")
    rows.push(cells)
  }

  unicode.format_table(rows, [:right])
}

fn crew_table(plan: Schedule, totals: [Int]) -> Text {
  lowest = totals.min()
  highest = totals.max()
  var rows: List<List<Text>> = [["Crew", "Total penalty (s)"]]
  for crew, total in totals {
    var cells: List<Text> = [plan.crews[crew], seconds(total)]
    if lowest != highest and total == lowest { cells.push("luckiest") }
    if lowest != highest and total == highest { cells.push("unluckiest") }
    rows.push(cells)
  }

  unicode.format_table(rows, [:left, :right])
}

fn seconds(milliseconds: Int) -> Text { Seconds.units(milliseconds).text() }
