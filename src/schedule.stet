// Who races in each new heat, and what they carry from the heats that have been rowed.
import csv
import unicode
import ./naming { Roster, are_printed_apart, are_told_apart, blank_key, name_key, typed_key }
import ./record { Record }
import ./scratch { is_among, left_in }

pub type HeatCount = Int where it >= 1, "has to be at least 1"

// `entry_list` has every crew that isn't scratched, and `crews` just those in a new heat, which the
// draw evens out. A heat lists its crews by their positions in `crews`, and `carried` goes by those
// too. `rowed` keeps the rows of a crew that has since been scratched. `has_record` says whether a
// record was given at all, since one may have no rows.
pub type Schedule {
  pub readonly entry_list: List<Text>,
  pub readonly crews: List<Text>,
  pub readonly lane_count: Int,
  pub readonly heats: List<List<Int>>,
  pub readonly has_record: Bool,
  pub readonly rowed: Record,
  pub readonly last_rowed: Int,
  pub readonly carried: List<Int>,
}
  claim @heats.size > 0 and every heat in @heats {
    heat.size <= @lane_count and are_distinct_below(heat, @crews.size)
  }
  claim are_told_apart(@crews)
  claim are_printed_apart(@entry_list)
  claim @last_rowed >= 0 and @carried.size == @crews.size
  claim every crew, name in @crews { @carried[crew] == record.carried_by(name, @rowed) }
  claim record.is_last_heat(@last_rowed, @rowed)

// No number appears twice, and each is from 0 up to the limit.
pub spec fn are_distinct_below(numbers: [Int], limit: Int) -> Bool {
  (every i in 0..numbers.size { 0 <= numbers[i] < limit }) and every i in 0..numbers.size {
    every j in 0..i { numbers[i] != numbers[j] }
  }
}

// A `heat` counts from 0 and includes the rowed heats, whose numbers may be as large as any Int.
pub type ScheduleError =
  | too_few_lanes(crew_count: Int, lane_count: Int)
  | unknown_crew(heat: i128, name: Text)
  | entered_twice(heat: i128, name: Text)
  | crowded_heat(heat: i128, crew_count: Int, lane_count: Int)
  | never_races(Text)
  | no_heats
  | no_heats_left
  | out_of_numbers

pub ScheduleError is Shown {
  fn text(self) -> Text {
    match self {
      :too_few_lanes(crew_count, lane_count) =>
        "{crew_count} crews can't all race in {lane_count.with_noun("lane", "lanes")}, "
          + "so say who races in each heat with --schedule"
      :unknown_crew(heat, name) => "heat {heat + 1} has \"{name}\", which isn't one of the crews"
      :entered_twice(heat, name) => "heat {heat + 1} has \"{name}\" twice"
      :crowded_heat(heat, crew_count, lane_count) =>
        "heat {heat + 1} has {crew_count} crews for {lane_count.with_noun("lane", "lanes")}"
      :never_races(name) => "\"{name}\" isn't in any heat"
      :no_heats => "the schedule has no new heats"
      :no_heats_left => "there's no heat left to draw after --scratch"
      :out_of_numbers => "a heat can't be numbered above {Int.max_value()}"
    }
  }
}

// Every crew that isn't scratched races in every heat.
pub fn Schedule.all_race(
  roster: Roster,
  lane_count: Int,
  heat_count: HeatCount,
  rowed: Record? = none,
  scratched: [Text] = [],
) -> Schedule {
  claim if succeeds {
    result.lane_count == lane_count and follows_record(result, rowed)
  }

  claim if succeeds { counts_just_racers(result) }
  claim if succeeds { leaves_out(result, roster.names, scratched) }
  claim if succeeds {
    result.crews == result.entry_list
      and (not scratched.is_empty() or result.crews.size == roster.names.size)
      and result.heats.size == heat_count
      and every heat in result.heats { heat == range_list(0, result.crews.size) }
  }

  crews = scratch.still_entered(roster, scratched)
  if crews.is_empty() { fail ScheduleError.no_heats_left }
  if crews.size > lane_count { fail ScheduleError.too_few_lanes(crews.size, lane_count) }
  everyone = List.filled_by(crews.size, crew => Int(crew))
  heats = List.filled(heat_count, everyone)
  prove every crew in 0..crews.size { heats[0][crew] == crew and heats[0].has(crew) }
  after_rowed(crews, crews, lane_count, heats, rowed)
}

// Reads CSV with a row of crews' names for each heat. Blank cells and blank rows are passed over,
// since a spreadsheet pads its shorter rows. A scratched crew's cell counts as blank.
pub fn Schedule.parse(
  roster: Roster,
  lane_count: Int,
  text: Str,
  rowed: Record? = none,
  scratched: [Text] = [],
) -> Schedule {
  claim if succeeds {
    result.lane_count == lane_count and follows_record(result, rowed)
  }

  claim if succeeds { counts_just_racers(result) }
  claim if succeeds { leaves_out(result, roster.names, scratched) }
  claim if succeeds { follows_rows(result, csv.rows(text, ','), scratched) }

  entry_list = scratch.still_entered(roster, scratched)
  struck = scratch.keys_of(scratched)
  keys = entry_list.map(name => name_key(name))
  last_rowed = record.last_heat(rowed else [])
  var heats = List<List<Int>>()
  rows = csv.rows(text, ',')
  for at, row in rows {
    invariant every heat in heats { are_distinct_below(heat, keys.size) }
    invariant heats.map(heat => heat.map(crew => keys[crew]))
      == rows[..at].map(done => left_in(done, scratched)).filter(left => left.size > 0)

    heat = i128(last_rowed) + heats.size
    entered = entrants(row, keys, struck, heat)
    proof filter_same(
      row.map(cell => typed_key(cell)),
      key => key != blank_key() and not struck.has(key),
      key => key != blank_key() and not is_among(key, scratched),
    )
    if entered.size > lane_count {
      fail ScheduleError.crowded_heat(heat, entered.size, lane_count)
    }

    if not entered.is_empty() { heats.push(entered) }
  }

  carried = record.carried(rowed else [])
  racing = Set.of(heats.flat_map(heat => heat))
  for entrant, name in entry_list {
    if not racing.has(entrant) and not carried.has(name) { fail ScheduleError.never_races(name) }
  }

  if heats.is_empty() and not scratched.is_empty() { fail ScheduleError.no_heats_left }
  (crews, renumbered) = racing_only(entry_list, heats)
  prove every at in 0..heats.size {
    renumbered[at].map(crew => name_key(crews[crew])) == heats[at].map(crew => keys[crew])
  }

  prove renumbered.map(heat => heat.map(crew => name_key(crews[crew])))
    == heats.map(heat => heat.map(crew => keys[crew]))
  after_rowed(entry_list, crews, lane_count, renumbered, rowed)
}

// The heats that were rowed are the record's, or none if there's no record.
spec fn follows_record(plan: Schedule, rowed: Record?) -> Bool {
  plan.has_record == (rowed is not none) and plan.rowed == (rowed else [])
}

// The report lists all but the scratched crews, in their order, and no scratched crew is racing.
pub spec fn leaves_out(plan: Schedule, crews: [Text], scratched: [Text]) -> Bool {
  plan.entry_list == crews.filter(crew => not is_among(name_key(crew), scratched))
    and every crew in scratched { not plan.crews.has(crew) }
}

// The heats are the rows that have anyone left, each with just those crews, in the row's order.
pub spec fn follows_rows(plan: Schedule, rows: [List<Text>], scratched: [Text]) -> Bool {
  plan.heats.map(heat => heat.map(crew => name_key(plan.crews[crew])))
    == rows.map(row => left_in(row, scratched)).filter(row => row.size > 0)
}

// Returns the crews that are in a heat, and the same heats with their positions among those crews.
fn racing_only(entry_list: [Text], heats: [List<Int>]) -> (List<Text>, List<List<Int>>) {
  proved require are_told_apart(entry_list)
  proved require every heat in heats { are_distinct_below(heat, entry_list.size) }
  claim are_told_apart(result.0) and result.1.size == heats.size
  claim every at, heat in result.1 {
    heat.size == heats[at].size
      and are_distinct_below(heat, result.0.size)
      and every entry, crew in heat { result.0[crew] == entry_list[heats[at][entry]] }
  }

  claim every name in result.0 { entry_list.has(name) }
  claim all_race_in(result.1, result.0.size)

  racing = Set.of(heats.flat_map(heat => heat))
  var crews = List<Text>(), positions = List<Int>()
  spec var entrants_of = List<Int>()
  for entrant, name in entry_list {
    invariant positions.size == entrant and entrants_of.size == crews.size
    invariant every crew, done in entrants_of {
      0 <= done < entrant
        and racing.has(done)
        and positions[done] == crew
        and crews[crew] == entry_list[done]
    }

    invariant every done in 0..entrant {
      if racing.has(done) {
        0 <= positions[done] < crews.size and entrants_of[positions[done]] == done
      }
    }

    positions.push(crews.size)
    if racing.has(entrant) {
      crews.push(name)
      spec entrants_of = entrants_of + [entrant]
    }
  }

  (crews, heats.map(heat => heat.map(entrant => positions[entrant])))
}

// A crew only counts toward the spread if it's in a new heat, and it's in the report either way.
pub spec fn counts_just_racers(plan: Schedule) -> Bool {
  all_race_in(plan.heats, plan.crews.size)
    and every name in plan.crews { plan.entry_list.has(name) }
}

// Each of the crews is in at least one heat.
spec fn all_race_in(heats: [List<Int>], crew_count: Int) -> Bool {
  every crew in 0..crew_count {
    any heat in heats { heat.has(crew) }
  }
}

// Puts the new heats after those that have been rowed.
fn after_rowed(
  take entry_list: List<Text>,
  take crews: List<Text>,
  lane_count: Int,
  take heats: List<List<Int>>,
  given: Record?,
) -> Schedule {
  proved require every heat in heats {
    heat.size <= lane_count and are_distinct_below(heat, crews.size)
  }

  proved require are_told_apart(crews) and are_printed_apart(entry_list)

  if heats.is_empty() { fail ScheduleError.no_heats }
  (has_record, rowed) = (given is not none, given else [])
  last_rowed = record.last_heat(rowed)
  if last_rowed > Int.max_value() - heats.size { fail ScheduleError.out_of_numbers }
  sums = record.carried(rowed)
  carried = crews.map(name => sums.get(name) else 0)
  Schedule { entry_list, crews, lane_count, heats, has_record, rowed, last_rowed, carried }
}

// Returns the number that people see for a new heat.
pub fn Schedule.heat_number(self, heat: Int) -> Int { @last_rowed + heat + 1 }

// Returns the number of crews in the largest heat.
pub fn Schedule.largest_heat(self) -> Int {
  claim every heat in @heats { heat.size <= result }
  claim @heats.is_empty() or any heat in @heats { heat.size == result }

  @heats.map(heat => heat.size).max() else 0
}

// Returns the crews that one row names. `keys` has the key of each crew's name, and `struck` those
// of the names to pass over.
fn entrants(row: [Text], keys: [Text], struck: Set<Text>, heat: i128) -> List<Int> {
  claim if succeeds { are_distinct_below(result, keys.size) }
  claim if succeeds {
    result.map(crew => keys[crew])
      == row.map(cell => typed_key(cell)).filter(key => key != blank_key() and not struck.has(key))
  }

  var entered = List<Int>()
  for cell in row {
    name = unicode.trim(cell)
    key = name_key(name)
    if key == blank_key() or struck.has(key) { continue }
    crew = keys.find(key) else fail ScheduleError.unknown_crew(heat, name)
    if entered.has(crew) { fail ScheduleError.entered_twice(heat, name) }
    entered.push(crew)
  }

  entered
}
