// A current that was measured at some points, and is interpolated between them.
import csv
import ./layout
import ./sheet { is_blank }
import ./vector { Vector }

type Finite = F64 where it.is_finite(), "has to be a finite number"
type LaneNumber = Int where it >= 1, "has to be at least 1"

data Reading { lane: LaneNumber, distance: Finite, along: Finite, across: Finite? }
Reading is csv.Csv

// The current at one point on a line.
data Sample { at: F64, current: Vector }

// One lane's samples, from the start to the finish. There's at least one.
data Profile { across: F64, samples: List<Sample> }

// The profiles are in order of their lanes. There's at least one.
pub type Survey { profiles: List<Profile> }

pub type SurveyError =
  | no_readings
  | unknown_column(Text)
  | stray_cell(line: Int, cell: Text)
  | repeated(lane: Int, distance: F64)

pub fn SurveyError.message(self) -> Text {
  match self {
    :no_readings => "there are no readings"
    :unknown_column(name) => "the column \"{name}\" isn't lane, distance, along or across"
    :stray_cell(line, cell) => "\"{cell}\" is in a column that has no name, on line {line}"
    :repeated(lane, distance) => "lane {lane} has two readings at {distance} m"
  }
}

// Reads CSV with the columns lane, distance, along and optionally across, with rows in any order.
pub fn Survey.parse(text: Str) -> Survey {
  options = csv.RecordOptions { allow_missing: ["across"], trim_cells: true }
  var reader = csv.named_reader(tidied(text), ','), readings = List<Reading>()
  while reader.next() { readings.push(reader.decode<Reading>(options)) }
  if readings.is_empty() { fail SurveyError.no_readings }

  readings.sort_by(reading => (reading.lane, reading.distance))
  var profiles = List<Profile>()
  for in_lane in readings.chunks_by(reading => reading.lane) { profiles.push(profile(in_lane)) }
  Survey { profiles }
}

// Returns the file without the blank rows and unnamed columns that a spreadsheet may add, and with
// a cell in each row for each name. Every row stays on its own line, for a refusal to give.
fn tidied(text: Str) -> Text {
  var reader = csv.reader(text, ','), header = List<Text>(), tidy = "", line = 1
  while reader.next() {
    var row = copy reader.row
    if row.all(cell => is_blank(cell)) { continue }
    if header.is_empty() {
      header = column_names(row)
      row = copy header
    }

    row.grow_to(header.size, "")
    var named = List<Text>()
    for column, cell in row {
      if header.get(column) is some(name) and name != "" {
        named.push(cell)
      } else if not is_blank(cell) {
        fail SurveyError.stray_cell(reader.line, cell)
      }
    }

    tidy.add("\n".repeat(reader.line - line))
    csv.add_exact_row(edit tidy, named, ',')
    line = reader.line + 1 + named.sum(cell => cell.count("\n"))
  }

  tidy
}

// Returns "" for a column that has no name.
fn column_names(cells: [Text]) -> List<Text> {
  names = cells.map(cell => if is_blank(cell) { "" } else { cell.trim().lower_ascii() })

  // Otherwise a misspelled `across` would be taken for no cross current.
  known = csv.column_names<Reading>()
  for name in names {
    if name != "" and not known.has(name) { fail SurveyError.unknown_column(name) }
  }

  names
}

// Takes one lane's readings, in order of distance.
fn profile(readings: [Reading]) -> Profile {
  var samples = List<Sample>()
  for reading in readings {
    if samples.last() is some(previous) and previous.at == reading.distance {
      fail SurveyError.repeated(reading.lane, reading.distance)
    }

    current = Vector { along: reading.along, across: reading.across else 0.0 }
    samples.push(Sample { at: reading.distance, current })
  }

  Profile { across: layout.lane_start(readings[0].lane - 1).across, samples }
}

// Interpolates along the nearest measured lane on each side, and then between those two.
pub fn Survey.current_at(self, position: Vector) -> Vector {
  (near, far) = neighbors(@profiles, position.across, side => side.across)
  interpolate(
    @profiles[near].sample(position.along),
    @profiles[far].sample(position.along),
    position.across,
  )
}

// Returns the distances of the readings that a lane's current comes from. It changes evenly between
// them, so a boat that can row at each of them, and at the course's ends, can row all the way.
pub fn Survey.distances_for(self, lane: Int) -> List<F64> {
  (near, far) = neighbors(@profiles, layout.lane_start(lane).across, side => side.across)
  @profiles[near..=far].flat_map(side => side.samples.map(sample => sample.at))
}

// Returns this lane's current at a distance from the start, as a point on a line across the course.
fn Profile.sample(self, distance: F64) -> Sample {
  (before, after) = neighbors(@samples, distance, sample => sample.at)
  Sample { at: @across, current: interpolate(@samples[before], @samples[after], distance) }
}

// Returns the positions of the sorted items on each side of `at`. Past either end, both are that
// end.
fn neighbors<T>(items: [T], at: F64, place: fn(T) -> F64) -> (Int, Int) {
  next = items.partition_point(item => place(item) <= at)
  (max(next - 1, 0), min(next, items.size - 1))
}

fn interpolate(low: Sample, high: Sample, at: F64) -> Vector {
  if low.at == high.at { return low.current }

  // A gap that overflowed would hide the far reading, but half of any gap fits in a float.
  scale = if (high.at - low.at).is_finite() { 1.0 } else { 0.5 }
  share = (at * scale - low.at * scale) / (high.at * scale - low.at * scale)
  low.current * (1.0 - share) + high.current * share
}
