// Reads a printed report and checks it, as an organizer would. It calls none of the program's code.

// Returns the cells of one of a report's tables, without its header.
pub fn table_in(output: Str, number: Int) -> List<List<Text>> {
  section = output.split_text("\n\n").get(number) else panic("the report has this table")
  section.lines()[1..].map(line => line.words().map(word => Text(word)))
}

fn milliseconds_in(seconds: Str) -> Int {
  seconds.replace(".", "").to_int() else panic("the report has a time here")
}

// Returns a record's lines for the heats in a report.
pub fn record_lines(output: Str) -> Text {
  lanes = table_in(output, 0)
  var lines = ""
  for row in table_in(output, 1) {
    for lane, crew in row[1..] {
      if crew != "-" { lines.add("{row[0]},{lane + 1},{crew},{lanes[lane][2]}\n") }
    }
  }

  lines
}

// Works out the spread from the spec's words. `lane_of` takes a heat and a position in that heat.
fn spread_in(
  heats: [List<Text>],
  penalties: [Int],
  lane_of: fn(Int, Int) -> Int,
  carried: Map<Text, Int> = Map(),
) -> Int {
  var totals = Map<Text, Int>()
  for heat, crews in heats {
    for entry, crew in crews {
      totals.get_or_insert(crew, carried.get(crew) else 0) += penalties[lane_of(heat, entry)]
    }
  }

  ordered = totals.values().sorted()
  ordered[ordered.size - 1] - ordered[0]
}

// Checks the rules as an organizer would, from the schedule and the printed report alone.
pub fn check_report(output: Str, names: [Text], heats: [List<Text>]) {
  times = table_in(output, 0).map(row => milliseconds_in(row[1]))
  penalties = table_in(output, 0).map(row => milliseconds_in(row[2]))
  expect penalties == times.map(time => time - times.sorted()[0])

  drawn = table_in(output, 1).map(row => copy row[1..])
  expect drawn.all(row => row.size == penalties.size)
  expect drawn.map(row => row.filter(cell => cell != "-").sorted())
    == heats.map(crews => crews.sorted())

  totals = names.map(name => drawn.filter_map(row => row.find(name)).sum(lane => penalties[lane]))
  expect table_in(output, 2).map(row => copy row[0]) == names
  expect table_in(output, 2).map(row => milliseconds_in(row[1])) == totals

  spread = totals.sorted()[totals.size - 1] - totals.sorted()[0]
  largest = heats.map(crews => crews.size).max() else panic("there's a heat")
  to_beat = min(
    spread_in(heats, penalties, (heat, entry) => (heat + entry) % penalties.size),
    spread_in(heats, penalties, (heat, entry) => (heat + entry) % largest),
  )
  last_line = table_in("\n{output.lines()[output.lines().size - 1]}", 0)[0]
  expect milliseconds_in(last_line[1]) == spread and milliseconds_in(last_line[7]) == to_beat
  expect spread <= to_beat
}

// Checks a report against what each crew should carry into it, and returns the crews' totals.
pub fn check_round(
  output: Str,
  carried: Map<Text, Int>,
  heats: [List<Text>],
  last_heat: Int,
) -> Map<Text, Int> {
  penalties = table_in(output, 0).map(row => milliseconds_in(row[2]))
  drawn = table_in(output, 1)
  expect drawn.map(row => row[0]) == List.filled_by(heats.size, heat => "{last_heat + heat + 1}")
  expect drawn.map(row => row[1..].filter(cell => cell != "-").sorted())
    == heats.map(crews => crews.sorted())

  var totals = copy carried
  for row in drawn {
    for lane, crew in row[1..] {
      if crew != "-" { totals.get_or_insert(crew, 0) += penalties[lane] }
    }
  }

  racing = Set.of(heats.flat_map(heat => heat))
  ordered = racing.map(name => totals[name]).sorted()
  (low, high) = (ordered[0], ordered[ordered.size - 1])
  expect table_in(output, 2).map(row => row[0]) == carried.keys()
  for row in table_in(output, 2) {
    total = totals[row[0]]
    expect milliseconds_in(row[1]) == carried[row[0]] and milliseconds_in(row[2]) == total
    mark = row[3..].join(" ")
    expect (mark == "not racing") == not racing.has(row[0])
    expect (mark == "luckiest") == (racing.has(row[0]) and total == low < high)
    expect (mark == "unluckiest") == (racing.has(row[0]) and total == high > low)
  }

  largest = heats.map(crews => crews.size).max() else panic("there's a heat")
  to_beat = min(
    spread_in(
      heats,
      penalties,
      (heat, entry) => (last_heat + heat + entry) % penalties.size,
      carried,
    ),
    spread_in(heats, penalties, (heat, entry) => (last_heat + heat + entry) % largest, carried),
  )
  last_line = table_in("\n{output.lines()[output.lines().size - 1]}", 0)[0]
  expect milliseconds_in(last_line[1]) == high - low <= to_beat
  expect milliseconds_in(last_line[7]) == to_beat
  totals
}
