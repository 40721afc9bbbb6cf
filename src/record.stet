// The record of a regatta's heats, which one run saves and the next one reads.
import csv
import unicode
import ./course { Milliseconds, Seconds }
import ./naming { name_key }
import ./sheet { Sheet, StrayCell }

// One crew in one heat. Heats and lanes count from 1, as they do in the file.
pub data Row { heat: Int, lane: Int, crew: Text, penalty: Milliseconds }

// The rows are in order of heat and then lane.
pub type Record = List<Row>

const columns: List<Text> = ["heat", "lane", "crew", "penalty"]

// Each `row` is the number that a spreadsheet shows beside it.
pub type RecordError =
  | missing_column(Text)
  | unknown_column(Text)
  | repeated_column(Text)
  | stray_cell(row: Int, cell: Text)
  | bad_number(row: Int, column: Text, cell: Text)
  | bad_penalty(row: Int, cell: Text)
  | unknown_crew(row: Int, name: Text)
  | crew_twice(row: Int, heat: Int, name: Text)
  | lane_twice(row: Int, heat: Int, lane: Int)

pub RecordError is Shown {
  fn text(self) -> Text {
    match self {
      :missing_column(name) => "the column \"{name}\" is missing"
      :unknown_column(name) => "the column \"{name}\" isn't heat, lane, crew or penalty"
      :repeated_column(name) => "the column \"{name}\" is there twice"
      :stray_cell(row, cell) => "row {row}: \"{cell}\" is in a column that has no name"
      :bad_number(
        row, column, cell,
      ) => "row {row}: the {column} \"{cell}\" isn't a whole number from 1"
        + if is_too_large(cell) { " to {Int.max_value()}" } else { "" }
      :bad_penalty(row, cell) => "row {row}: the penalty \"{cell}\" {penalty_fault(cell)}"
      :unknown_crew(row, name) => "row {row}: \"{name}\" isn't one of the crews"
      :crew_twice(row, heat, name) => "row {row}: heat {heat} has the crew \"{name}\" twice"
      :lane_twice(row, heat, lane) => "row {row}: heat {heat} has lane {lane} twice"
    }
  }
}

fn is_too_large(cell: Str) -> Bool {
  cell.to_float() is some(number) and number >= F64(Int.max_value())
}

fn penalty_fault(cell: Str) -> Text {
  limit = Seconds.units(u32.max_value()).text()
  match cell.to_float() {
    some(seconds) if seconds < 0.0 => "is negative"
    some(seconds) if seconds > F64(u32.max_value()) / 1000.0 =>
      "is over the limit of {limit} s on a lane's time"
    some(seconds) if seconds.is_finite() => "has over three decimals"
    else => "isn't a number of seconds"
  }
}

// Reads a record that may have been corrected in a spreadsheet, and spells its names as in `crews`.
// Heats after `through` are dropped, and may have any crews.
pub fn parse(crews: [Text], text: Str, through: Int? = none) -> Record {
  claim if succeeds {
    every row in result { crews.has(row.crew) and row.heat >= 1 and row.lane >= 1 }
  }

  claim if succeeds and through is some(last) {
    every row in result { row.heat <= last }
  }

  spellings = Map.of(crews, name => (name_key(name), name))
  var file = Sheet(text, heading => unicode.trim(heading))
  check_header(file.header)
  var rows = Record(), entered = Set<(Int, Text)>(), taken = Set<(Int, Int)>()
  while next_row(edit file) {
    at = file.row_number()
    heat = read_number(at, "heat", unicode.trim(file.cell("heat")))
    lane = read_number(at, "lane", unicode.trim(file.cell("lane")))
    penalty = read_penalty(at, unicode.trim(file.cell("penalty")))
    typed = unicode.trim(file.cell("crew"))
    key = name_key(typed)
    if not entered.add((heat, key)) { fail RecordError.crew_twice(at, heat, typed) }
    if not taken.add((heat, lane)) { fail RecordError.lane_twice(at, heat, lane) }
    if through is some(last) and heat > last { continue }
    crew = spellings.get(key) else fail RecordError.unknown_crew(at, typed)
    rows.push(Row { heat, lane, crew, penalty })
  }

  rows.sort_by(row => (row.heat, row.lane))
  rows
}

fn check_header(header: [Text]) {
  for at, name in header {
    if name == "" { continue }
    if not columns.has(name) { fail RecordError.unknown_column(name) }
    if header[..at].has(name) { fail RecordError.repeated_column(name) }
  }

  for name in columns {
    if not header.has(name) { fail RecordError.missing_column(name) }
  }
}

fn next_row(edit file: Sheet) -> Bool {
  file.next() catch StrayCell(stray) { fail RecordError.stray_cell(stray.row, stray.cell) }
}

fn read_number(row: Int, column: Str, cell: Str) -> Int {
  if cell.to_int() is some(number) and number >= 1 { return number }
  fail RecordError.bad_number(row, column, cell)
}

fn read_penalty(row: Int, cell: Str) -> Milliseconds {
  seconds = Seconds.read(cell) else fail RecordError.bad_penalty(row, cell)
  u32.of(seconds.units) else fail RecordError.bad_penalty(row, cell)
}

// Returns the highest heat's number, or 0 if there's no heat.
pub fn last_heat(rows: [Row]) -> Int {
  claim result >= 0 and is_last_heat(result, rows)

  var last = 0
  for row in rows { last = max(last, row.heat) }
  last
}

pub spec fn is_last_heat(last: Int, rows: [Row]) -> Bool {
  (every row in rows { row.heat <= last }) and (last == 0 or any row in rows { row.heat == last })
}

// Returns the sum of the penalties of each crew that has rowed.
pub fn carried(rows: [Row]) -> Map<Text, Int> {
  claim every name: Text { (result.get(name) else 0) == carried_by(name, rows) }
  claim every name: Text { result.has(name) == has_rowed(name, rows) }

  var sums = Map<Text, Int>()
  for row in rows { sums.get_or_insert(row.crew, 0) += row.penalty }
  sums
}

pub spec fn carried_by(name: Text, rows: [Row]) -> Int {
  rows.sum(row => if row.crew == name { Int(row.penalty) } else { 0 })
}

pub spec fn has_rowed(name: Text, rows: [Row]) -> Bool {
  any row in rows { row.crew == name }
}

pub fn to_csv(rows: [Row]) -> Text {
  // The writer for people would put a mark before some names, and so change their spelling.
  var writer = csv.Writer.for_programs(',', line_ending: :lf)
  writer.write_row(columns)
  for row in rows {
    writer.write_row(["{row.heat}", "{row.lane}", row.crew, Seconds.units(row.penalty).text()])
  }

  writer.take_text()
}
