// Who races in each heat.
import csv
import unicode

pub type HeatCount = Int where it >= 1, "has to be at least 1"

// A heat lists its crews by their positions in `crews`.
pub type Schedule {
  pub readonly crews: List<Text>,
  pub readonly lane_count: Int,
  pub readonly heats: List<List<Int>>,
}
  claim every heat in @heats {
    heat.size <= @lane_count and are_distinct_below(heat, @crews.size)
  }
  claim are_told_apart(@crews)
  claim are_printed_apart(@crews)

// No two crews have the same name, and none has the dash that stands for an empty lane.
pub spec fn are_told_apart(names: [Text]) -> Bool {
  every i in 0..names.size {
    names[i] != "-" and every j in 0..i { names[i] != names[j] }
  }
}

// The same goes for the names as a table prints them, and none is printed as an empty cell.
spec fn are_printed_apart(names: [Text]) -> Bool {
  every i in 0..names.size {
    printed(names[i]) != printed("-")
      and printed(names[i]) != printed("")
      and every j in 0..i { printed(names[i]) != printed(names[j]) }
  }
}

// A table leaves some characters out, and replaces others.
spec fn printed(name: Str) -> Text { unicode.format_table([[name]], []) }

// No number appears twice, and each is from 0 up to the limit.
pub spec fn are_distinct_below(numbers: [Int], limit: Int) -> Bool {
  (every i in 0..numbers.size { 0 <= numbers[i] < limit }) and every i in 0..numbers.size {
    every j in 0..i { numbers[i] != numbers[j] }
  }
}

pub type ScheduleError =
  | no_crews
  | blank_name
  | dash_name
  | same_name(Text)
  | too_few_lanes(crew_count: Int, lane_count: Int)
  | unknown_crew(heat: Int, name: Text)
  | entered_twice(heat: Int, name: Text)
  | crowded_heat(heat: Int, crew_count: Int, lane_count: Int)
  | never_races(Text)

pub fn ScheduleError.message(self) -> Text {
  match self {
    :no_crews => "there are no crews"
    :blank_name => "a crew's name is blank"
    :dash_name => "a crew can't be called \"-\", which stands for an empty lane"
    :same_name(name) => "two crews are called \"{name}\""
    :too_few_lanes(crew_count, lane_count) =>
      "{crew_count} crews can't all race in {lane_count.with_noun("lane", "lanes")}, "
        + "so say who races in each heat with --schedule"
    :unknown_crew(heat, name) => "heat {heat + 1} has \"{name}\", which isn't one of the crews"
    :entered_twice(heat, name) => "heat {heat + 1} has \"{name}\" twice"
    :crowded_heat(heat, crew_count, lane_count) =>
      "heat {heat + 1} has {crew_count} crews for {lane_count.with_noun("lane", "lanes")}"
    :never_races(name) => "\"{name}\" isn't in any heat"
  }
}

// Every crew races in every heat.
pub fn Schedule.all_race(names: [Text], lane_count: Int, heat_count: HeatCount) -> Schedule {
  claim if succeeds { result.lane_count == lane_count }
  claim if succeeds {
    result.crews.size == names.size
      and result.heats.size == heat_count
      and every heat in result.heats { heat == range_list(0, names.size) }
  }

  crews = crew_names(names)
  if crews.size > lane_count { fail ScheduleError.too_few_lanes(crews.size, lane_count) }
  everyone = List.filled_by(crews.size, crew => Int(crew))
  Schedule { crews, lane_count, heats: List.filled(heat_count, everyone) }
}

// Reads CSV with a row of crews' names for each heat. Blank cells and blank rows are passed over,
// since a spreadsheet pads its shorter rows.
pub fn Schedule.parse(names: [Text], lane_count: Int, text: Str) -> Schedule {
  claim if succeeds { result.lane_count == lane_count }

  crews = crew_names(names)
  keys = crews.map(name => name_key(name))
  var heats = List<List<Int>>()
  for row in csv.rows(text, ',') {
    entered = entrants(row, keys, heats.size)
    if entered.size > lane_count {
      fail ScheduleError.crowded_heat(heats.size, entered.size, lane_count)
    }

    if not entered.is_empty() { heats.push(entered) }
  }

  // A crew that never raced would count as the luckiest, with no penalty at all.
  racing = Set.of(heats.flat_map(heat => heat))
  for crew, name in crews {
    if not racing.has(crew) { fail ScheduleError.never_races(name) }
  }

  Schedule { crews, lane_count, heats }
}

// Returns the number of crews in the largest heat.
pub fn Schedule.largest_heat(self) -> Int {
  claim every heat in @heats { heat.size <= result }
  claim @heats.is_empty() or any heat in @heats { heat.size == result }

  @heats.map(heat => heat.size).max() else 0
}

// Every crew races in every heat, and the number of heats is a multiple of the number of crews.
pub fn Schedule.has_whole_cycles(self) -> Bool {
  claim result
    == (@crews.size > 0 and @heats.size % @crews.size == 0 and every heat in @heats {
      every crew in 0..@crews.size { heat.has(crew) }
    })

  prove every heat in @heats {
    (heat.size == @crews.size) == every crew in 0..@crews.size { heat.has(crew) }
  } by {
    full_heat(heat, @crews.size)
  }

  @crews.size > 0
    and @heats.size % @crews.size == 0
    and @heats.all(heat => heat.size == @crews.size)
}

// Returns the crews that one row names. `keys` has the key of each crew's name.
fn entrants(row: [Text], keys: [Text], heat: Int) -> List<Int> {
  claim if succeeds { are_distinct_below(result, keys.size) }

  var entered = List<Int>()
  for cell in row {
    name = unicode.trim(cell)
    key = name_key(name)
    if key == name_key("") { continue }
    crew = keys.find(key) else fail ScheduleError.unknown_crew(heat, name)
    if entered.has(crew) { fail ScheduleError.entered_twice(heat, name) }
    entered.push(crew)
  }

  entered
}

// Trims the names, and checks that they tell the crews apart.
pub fn crew_names(names: [Text]) -> List<Text> {
  claim if succeeds { result.size == names.size and are_told_apart(result) }
  claim if succeeds { are_printed_apart(result) }

  if names.is_empty() { fail ScheduleError.no_crews }
  var crews = List<Text>(), seen = Set<Text>()
  for typed in names {
    invariant every earlier in crews { seen.has(name_key(earlier)) }

    name = unicode.trim(typed)
    key = name_key(name)
    if key == name_key("") { fail ScheduleError.blank_name }
    if key == name_key("-") { fail ScheduleError.dash_name }
    if not seen.add(key) { fail ScheduleError.same_name(name) }
    crews.push(name)
  }

  crews
}

// Names are compared as the report prints them, since that's all that a crew has to go by.
pub fn name_key(name: Str) -> Text {
  claim result == as_read(printed(name))

  as_read(unicode.format_table([[name]], []))
}

// Leaves out what a reader doesn't see or doesn't count: invisible characters, spacing and case.
fn as_read(text: Str) -> Text {
  var visible = ""
  for character in text.chars {
    if not unicode.is_default_ignorable(character) { visible.push_char(character) }
  }

  unicode.name_key(unicode.words(visible).join(" "))
}

// A heat has as many crews as the regatta just when it has every one of them.
proof fn full_heat(heat: [Int], crew_count: Int) {
  require crew_count >= 0, are_distinct_below(heat, crew_count)
  claim (heat.size == crew_count) == every crew in 0..crew_count { heat.has(crew) }

  pigeonhole_in_range(heat, crew => crew, 0, crew_count)
  if every crew in 0..crew_count { heat.has(crew) } {
    pigeonhole(range_list(0, crew_count), crew => crew, heat)
  }
}
