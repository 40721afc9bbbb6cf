import random

const measured = """
  lane,distance,along,across
  4,100,3,
  2,300,2,0.5
  2,100,1,-0.5
  """

// `lane` counts from 1, as in the file.
fn current_in(text: Str, lane: Int, distance: F64) -> (F64, F64) {
  position = layout.lane_start(lane - 1) + Vector { along: distance, across: 0.0 }
  current = Survey.parse(text).current_at(position)
  (current.along, current.across)
}

test "a reading is the current at its own point" {
  expect current_in(measured, 2, 100.0) == (1.0, -0.5)
  expect current_in(measured, 2, 300.0) == (2.0, 0.5)
  expect current_in(measured, 4, 100.0) == (3.0, 0.0)
}

test "the current changes evenly between readings, and between measured lanes" {
  expect current_in(measured, 2, 150.0) == (1.25, -0.25)
  expect current_in(measured, 3, 150.0) == (2.125, -0.125)
}

test "the nearest reading holds past the last one" {
  expect current_in(measured, 2, 0.0) == (1.0, -0.5)
  expect current_in(measured, 1, 900.0) == (2.0, 0.5)
  expect current_in(measured, 8, 900.0) == (3.0, 0.0)
}

test "a spreadsheet's mark, capitals and spaces are accepted, and across may be left out" {
  expect current_in("\u{feff}Distance, Lane, Along\r\n0, 1, -0.25\r\n", 1, 5.0) == (-0.25, 0.0)
}

expect Survey.parse("lane,distance,along\n") fails SurveyError.no_readings
expect Survey.parse("lane,distance,along,acros\n1,0,0,1") fails SurveyError.unknown_column("acros")
expect Survey.parse("lane,distance,along\n2,0,1\n1,0,1\n2,-0,1") fails SurveyError.repeated(2, _)

test "a bad cell is refused, with its line" {
  row = each("0,0,1,0", "1,nan,1,0", "1,0,inf,0", "1,0,1,1e999", "1,0,fast,0", "1,0,,0")
  expect Survey.parse("lane,distance,along,across\n{row}") fails SurveyError.bad_cell(2, _, _)
}

test "damaged readings are read or refused, with no panic" (position: u16, new_byte: u8?) {
  var input = copy measured.bytes
  index = Int(position) % input.size
  if new_byte is some(byte) { input[index] = byte } else { input.truncate(index) }
  _ = current_in(input.utf8_lossy(), 3, 150.0) catch _ { return }
}

test "the current changes evenly between readings whose gap is too large for a float" {
  expect current_in("lane,distance,along\n1,-1e308,0\n1,1e308,-20", 1, 0.0) == (-10.0, 0.0)
}

// What a schedule or a record takes for a blank cell, as it's written in the file.
const blanks: List<Text> = ["", "", " ", "\t", "\u{a0}", "\u{200b}", `""`, `" "`]

fn blank(edit rng: random.Rng) -> Text { blanks[rng.below(blanks.size)] }

// Writes the rows with blank rows and unnamed columns anywhere among them, and with any number of
// blank cells at the end of each. Also returns the line that the last of them is on.
fn as_spreadsheet(rows: [List<Text>], seed: u64) -> (Text, Int) {
  var rng = random.new(seed), lines = List<Text>(), last_line = 0
  gaps = List.filled_by(5, _ => rng.below(3) / 2)
  for row in rows + [[]] {
    for _ in 0..rng.below(3) {
      lines.push(List.filled_by(rng.below(9), _ => blank(edit rng)).join(","))
    }

    var cells = List<Text>()
    for column, cell in row {
      for _ in 0..gaps[column] { cells.push(blank(edit rng)) }
      cells.push(cell)
    }

    if row.size == 4 {
      for _ in 0..rng.below(3) { cells.push(blank(edit rng)) }
    }

    lines.push(cells.join(","))
    if not row.is_empty() { last_line = lines.size }
  }

  (lines.join(if rng.below(2) == 0 { "\n" } else { "\r\n" }), last_line)
}

test "blank rows and unnamed empty columns change no reading, and hide no mistake" (
  currents: [(i8, i8?); 4],
  seed: u64,
) {
  var rows: List<List<Text>> = [["lane", "distance", "along", "across"]]
  var neat = "lane,distance,along,across\n"
  for at, (along, across) in currents {
    var row: List<Text> = ["{at % 2 + 1}", "{at}", "{along}"]
    neat.add("{row.join(",")},{across else 0}\n")
    if across is some(current) { row.push("{current}") }
    rows.push(row)
  }

  expect Survey.parse(as_spreadsheet(rows, seed).0) == Survey.parse(neat)

  for mistake in [",9,1", "1,,1", "1,9", "1,9,,1", ",,,1", "1,9,1,1,1"] {
    (text, line) = as_spreadsheet(rows + [mistake.split(',').map(cell => Text(cell))], seed)
    expect refusal_of(text).ends_with(", on line {line}")
  }
}

fn refusal_of(text: Str) -> Text {
  _ = Survey.parse(text) catch e { return "{e}" }
  "none"
}

test "a refusal's line counts the line breaks inside cells" {
  expect refusal_of("\"lane\n\",distance,along,\n\"\n\",\n1,0,1,\"\n\"\n2,0")
    == "along: is empty, but must be a number, on line 7"
}

test "a stray cell or a bad quote anywhere is reported first, then the header, then a bad number" {
  (text, reason) = each(
    ("lane,lane,acros\n1,1,1,9", `the column "acros" isn't lane, distance, along or across`),
    ("lane,lane\n1,1\n1,1,9", `"9" is in a column that has no name, on line 3`),
    ("lane,distance,along\nx,0,0\n1,1,1,9", `"9" is in a column that has no name, on line 3`),
    ("lane,distance,along\nx,0,0\n\"", "a quote isn't closed, on line 3"),
    ("\nlane,lane", "two columns have the same name, on line 2"),
    ("along,lane", "there are no readings"),
    ("along,lane\nx,y", "distance: there's no column with this name, on line 2"),
    ("along,lane,distance\nx,y,z", "along: must be a number, on line 2"),
    ("lane,distance,along\n1,0,0\n1,0,0\n0,0,0", "lane: has to be at least 1, on line 4"),
    (
      "\u{a0}lane,distance,along",
      "the column \"\u{a0}lane\" isn't lane, distance, along or across",
    ),
  )
  expect refusal_of(text) == reason
}

type ModelNumber = F64 where it.is_finite(), "has to be a finite number"
type ModelLane = Int where it >= 1, "has to be at least 1"

data ModelReading {
  lane: ModelLane,
  distance: ModelNumber,
  along: ModelNumber,
  across: ModelNumber?,
}

ModelReading is csv.Csv

// Puts the cell in one column of a reading, and compares the answer with the csv package's own.
fn check_cell(cell: Str) {
  for column in 0..4 {
    var row: List<Text> = ["1", "2", "3", "4"], text = "lane,distance,along,across\n"
    row[column] = cell
    csv.add_exact_row(edit text, row, ',')
    decoded = csv.decode<ModelReading>(text, ',', csv.RecordOptions { trim_cells: true }) catch e {
      expect refusal_of(text) == "{e}"
      continue
    }

    ModelReading { lane, distance, along, across } = decoded[0]
    expect Survey.parse(text)
      == Survey.parse("lane,distance,along,across\n{lane},{distance},{along},{across else 0.0}")
  }
}

test "a cell is read or refused just as the csv package would, and in its words" {
  pieces: List<Text> = [
    "",
    "1",
    "0",
    "00",
    ".",
    "-",
    "+",
    "e+",
    "e999",
    "inf",
    "NaN",
    " ",
    "\t",
    "\n",
    ",",
    "\"",
    "\u{feff}",
  ]
  first = pieces[each(0..pieces.size)]
  for second in pieces {
    for third in pieces { check_cell(first + second + third) }
  }

  for last in ["2.0", "2.000", "1e+05", "1e5", "9223372036854775808", "2\u{a0}"] {
    check_cell(first + last)
    check_cell(last + first)
  }
}
