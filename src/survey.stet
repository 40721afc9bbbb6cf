// A current that was measured at some points, and is interpolated between them.
import csv
import ./layout
import ./sheet { Sheet, StrayCell }
import ./vector { Vector }

const padding = ascii_set(" \t")  // It may stand on either side of a number.

type Finite = F64 where it.is_finite()
type LaneNumber = Int where it >= 1
type Column = lane | distance | along | across

// One row of the file, which is filled in cell by cell.
data Reading {
  lane: LaneNumber = 1,
  distance: Finite = 0.0,
  along: Finite = 0.0,
  across: Finite = 0.0,
}

// The current at one point on a line.
data Sample { at: F64, current: Vector }

// One lane's samples, from the start to the finish. There's at least one.
data Profile { across: F64, samples: List<Sample> }

// The profiles are in order of their lanes. There's at least one.
pub type Survey { profiles: List<Profile> }

pub type SurveyError =
  | no_readings
  | unknown_column(Text)
  | repeated_column(line: Int)
  | missing_column(line: Int, column: Text)
  | stray_cell(line: Int, cell: Text)
  | bad_cell(line: Int, column: Text, fault: Fault)
  | repeated(lane: Int, distance: F64)

// What's wrong with one cell.
pub table Fault | words: Str {
  no_lane       | "is empty, but must be a whole number"
  not_whole     | "must be a whole number"
  below_one     | "has to be at least 1"
  no_number     | "is empty, but must be a number"
  not_number    | "must be a number"
  not_finite    | "has to be a finite number"
}

pub SurveyError is Shown {
  fn text(self) -> Text {
    match self {
      :no_readings => "there are no readings"
      :unknown_column(name) => "the column \"{name}\" isn't lane, distance, along or across"
      :repeated_column(line) => "two columns have the same name, on line {line}"
      :missing_column(line, name) => "{name}: there's no column with this name, on line {line}"
      :stray_cell(line, cell) => "\"{cell}\" is in a column that has no name, on line {line}"
      :bad_cell(line, column, fault) => "{column}: {fault.words}, on line {line}"
      :repeated(lane, distance) => "lane {lane} has two readings at {distance} m"
    }
  }
}

// Reads CSV with the columns lane, distance, along and optionally across, with rows in any order.
pub fn Survey.parse(text: Str) -> Survey {
  var readings = read_file(text) catch StrayCell(stray) {
    fail SurveyError.stray_cell(stray.line, stray.cell)
  }

  if readings.is_empty() { fail SurveyError.no_readings }

  readings.sort_by(reading => (reading.lane, reading.distance))
  var profiles = List<Profile>()
  for in_lane in readings.chunks_by(reading => reading.lane) { profiles.push(profile(in_lane)) }
  Survey { profiles }
}

fn read_file(text: Str) -> List<Reading> {
  var file = Sheet(text, heading => heading.trim())

  // An unknown column is refused, or a misspelled `across` would be taken for no cross current.
  names = file.header.filter(name => name != "")
  columns = names.map(name => Column.from_name(name) else fail SurveyError.unknown_column(name))

  read_rows(edit file, columns) catch SurveyError(problem) {
    // A stray cell or a bad quote is reported first, even if it's further down.
    while file.next() {}
    fail problem
  }
}

fn read_rows(edit file: Sheet, columns: [Column]) -> List<Reading> {
  if Set.of(columns).size < columns.size { fail SurveyError.repeated_column(file.line()) }
  missing = Column.all.first_where(column => column != :across and not columns.has(column))

  var readings = List<Reading>()
  while file.next() {
    if missing is some(column) { fail SurveyError.missing_column(file.line(), column.name) }

    // The cells are read from left to right, so the first bad one is reported.
    var reading = Reading {}
    for column in columns {
      reading.set(column, file.cell(column.name).trim_chars(padding)) catch fault {
        fail SurveyError.bad_cell(file.line(), column.name, fault)
      }
    }

    readings.push(reading)
  }

  readings
}

fn Reading.set(edit self, column: Column, cell: Str) {
  match column {
    :lane => @lane = read_lane(cell)
    :distance => @distance = read_number(cell)
    :along => @along = read_number(cell)
    :across => @across = if cell == "" { 0.0 } else { read_number(cell) }
  }
}

fn read_lane(cell: Str) -> LaneNumber {
  if cell == "" { fail Fault.no_lane }
  lane = cell.to_int() else whole_number(cell) else fail Fault.not_whole
  LaneNumber.of(lane) else fail Fault.below_one
}

data WholeNumber { value: Int }
WholeNumber is csv.Csv

// Other programs may write a whole number as 2.0 or 1e+05. The csv package knows which of those
// spellings are safe to accept, so it's given the cell as a row of its own.
fn whole_number(cell: Str) -> Int? {
  var alone = csv.reader(cell, ',')
  {
    if alone.next() and alone.row == [cell] { alone.decode<WholeNumber>().value } else { none }
  } catch _ {
    none
  }
}

fn read_number(cell: Str) -> Finite {
  if cell == "" { fail Fault.no_number }
  number = cell.to_float() else cell.bytes.to_inf_or_nan() else fail Fault.not_number
  Finite.of(number) else fail Fault.not_finite
}

// Takes one lane's readings, in order of distance.
fn profile(readings: [Reading]) -> Profile {
  var samples = List<Sample>()
  for reading in readings {
    if samples.last() is some(previous) and previous.at == reading.distance {
      fail SurveyError.repeated(reading.lane, reading.distance)
    }

    current = Vector { along: reading.along, across: reading.across }
    samples.push(Sample { at: reading.distance, current })
  }

  Profile { across: layout.lane_start(readings[0].lane - 1).across, samples }
}

// Interpolates along the nearest measured lane on each side, and then between those two.
pub fn Survey.current_at(self, position: Vector) -> Vector {
  (near, far) = neighbors(@profiles, position.across, side => side.across)
  interpolate(
    @profiles[near].sample(position.along),
    @profiles[far].sample(position.along),
    position.across,
  )
}

// Returns the distances of the readings that a lane's current comes from. It changes evenly between
// them, so a boat that can row at each of them, and at the course's ends, can row all the way.
pub fn Survey.distances_for(self, lane: Int) -> List<F64> {
  (near, far) = neighbors(@profiles, layout.lane_start(lane).across, side => side.across)
  @profiles[near..=far].flat_map(side => side.samples.map(sample => sample.at))
}

// Returns this lane's current at a distance from the start, as a point on a line across the course.
fn Profile.sample(self, distance: F64) -> Sample {
  (before, after) = neighbors(@samples, distance, sample => sample.at)
  Sample { at: @across, current: interpolate(@samples[before], @samples[after], distance) }
}

// Returns the positions of the sorted items on each side of `at`. Past either end, both are that
// end.
fn neighbors<T>(items: [T], at: F64, place: fn(T) -> F64) -> (Int, Int) {
  next = items.partition_point(item => place(item) <= at)
  (max(next - 1, 0), min(next, items.size - 1))
}

fn interpolate(low: Sample, high: Sample, at: F64) -> Vector {
  if low.at == high.at { return low.current }

  // A gap that overflowed would hide the far reading, but half of any gap fits in a float.
  scale = if (high.at - low.at).is_finite() { 1.0 } else { 0.5 }
  share = (at * scale - low.at * scale) / (high.at * scale - low.at * scale)
  low.current * (1.0 - share) + high.current * share
}
