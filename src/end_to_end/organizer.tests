// Reads a printed report and checks it, as an organizer would. It calls none of the program's code.

// Returns the cells of one of a report's tables, without its header.
pub fn table_in(output: Str, number: Int) -> List<List<Text>> {
  section = output.split_text("\n\n").get(number) else panic("the report has this table")
  section.lines()[1..].map(line => line.words().map(word => Text(word)))
}

fn milliseconds_in(seconds: Str) -> Int {
  seconds.replace(".", "").to_int() else panic("the report has a time here")
}

// Returns a record's lines for the heats in a report.
pub fn record_lines(output: Str) -> Text {
  lanes = table_in(output, 0)
  var lines = ""
  for row in table_in(output, 1) {
    for lane, crew in row[1..] {
      if crew != "-" { lines.add("{row[0]},{lane + 1},{crew},{lanes[lane][2]}\n") }
    }
  }

  lines
}

// Works out the spread of a simple rotation through `width` lanes, from README.md's words.
fn rotation_spread(
  heats: [List<Text>],
  penalties: [Int],
  width: Int,
  last_heat: Int,
  carried: Map<Text, Int>,
) -> Int {
  var totals = Map<Text, Int>()
  for heat, crews in heats {
    for entry, crew in crews {
      lane = (last_heat + heat + entry) % width
      totals.get_or_insert(crew, carried.get(crew) else 0) += penalties[lane]
    }
  }

  ordered = totals.values().sorted()
  ordered[ordered.size - 1] - ordered[0]
}

// What a run with --rowed starts from. `carried` may leave out a crew that hasn't rowed.
pub data Rowed { last_heat: Int = 0, carried: Map<Text, Int> = Map() }

// Checks the rules from the schedule and the printed report alone, and returns the crews' totals.
pub fn check_report(
  output: Str,
  names: [Text],
  heats: [List<Text>],
  rowed: Rowed? = none,
) -> Map<Text, Int> {
  Rowed { last_heat, carried } = (rowed else Rowed {})
  times = table_in(output, 0).map(row => milliseconds_in(row[1]))
  penalties = table_in(output, 0).map(row => milliseconds_in(row[2]))
  expect penalties == times.map(time => time - times.sorted()[0])

  expect table_in(output, 1).map(row => row[0])
    == List.filled_by(heats.size, heat => "{last_heat + heat + 1}")
  drawn = table_in(output, 1).map(row => copy row[1..])
  expect drawn.all(row => row.size == penalties.size)
  expect drawn.map(row => row.filter(cell => cell != "-").sorted())
    == heats.map(crews => crews.sorted())

  totals = Map.of(names, name => {
    lanes = drawn.filter_map(row => row.find(name))
    (name, (carried.get(name) else 0) + lanes.sum(lane => penalties[lane]))
  })

  racing = Set.of(heats.flat_map(heat => heat))
  ordered = racing.map(name => totals[name]).sorted()
  (low, high) = (ordered[0], ordered[ordered.size - 1])
  expect table_in(output, 2).map(row => row[0]) == names
  for row in table_in(output, 2) {
    (name, total) = (row[0], totals[row[0]])
    figures: List<Int> = if rowed is none { [total] } else { [carried.get(name) else 0, total] }
    expect row[1..=figures.size].map(cell => milliseconds_in(cell)) == figures
    mark = row[figures.size + 1..].join(" ")
    expect (mark == "not racing") == not racing.has(name)
    expect (mark == "luckiest") == (racing.has(name) and total == low < high)
    expect (mark == "unluckiest") == (racing.has(name) and total == high > low)
  }

  largest = heats.map(crews => crews.size).max() else panic("there's a heat")
  to_beat = min(
    rotation_spread(heats, penalties, penalties.size, last_heat, carried),
    rotation_spread(heats, penalties, largest, last_heat, carried),
  )
  last_line = table_in("\n{output.lines()[output.lines().size - 1]}", 0)[0]
  expect milliseconds_in(last_line[1]) == high - low <= to_beat
  expect milliseconds_in(last_line[7]) == to_beat
  totals
}
