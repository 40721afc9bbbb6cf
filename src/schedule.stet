// Who races in each heat.
import unicode

pub type HeatCount = Int where it >= 1, "has to be at least 1"

// A heat lists its crews by their positions in `crews`.
pub type Schedule {
  pub readonly crews: List<Text>,
  pub readonly lane_count: Int,
  pub readonly heats: List<List<Int>>,
}

pub type ScheduleError =
  | no_crews
  | blank_name
  | same_name(Text)
  | too_few_lanes(crew_count: Int, lane_count: Int)

pub fn ScheduleError.message(self) -> Text {
  match self {
    :no_crews => "there are no crews"
    :blank_name => "a crew's name is blank"
    :same_name(name) => "two crews are called \"{name}\""
    :too_few_lanes(crew_count, lane_count) =>
      "{crew_count} crews can't all race in {lane_count.with_noun("lane", "lanes")}"
  }
}

// Every crew races in every heat.
pub fn Schedule.all_race(names: [Text], lane_count: Int, heat_count: HeatCount) -> Schedule {
  crews = crew_names(names)
  if crews.size > lane_count { fail ScheduleError.too_few_lanes(crews.size, lane_count) }
  everyone = List.filled_by(crews.size, crew => Int(crew))
  Schedule { crews, lane_count, heats: List.filled(heat_count, everyone) }
}

// Trims the names, and checks that they tell the crews apart.
fn crew_names(names: [Text]) -> List<Text> {
  if names.is_empty() { fail ScheduleError.no_crews }
  var crews = List<Text>(), seen = Set<Text>()
  for typed in names {
    name = unicode.trim(typed)
    if name.is_empty() { fail ScheduleError.blank_name }
    if not seen.add(unicode.name_key(name)) { fail ScheduleError.same_name(name) }
    crews.push(name)
  }

  crews
}
