import ./course { Course }
import ./naming { Roster }
import ./record { Record, Row }
import ./river { River }

fn all_race(crew_count: Size, lane_count: Int, heat_count: schedule.HeatCount) -> Schedule {
  Schedule.all_race(
    Roster(List.filled_by(crew_count, crew => "crew {crew}")),
    lane_count,
    heat_count,
  )
}

// Works out the spread from the spec's words. `lane_of` takes a heat and a position in that heat.
fn spread_of(plan: Schedule, penalties: [Milliseconds], lane_of: fn(Int, Int) -> Int) -> Int {
  var lowest = Int.max_value(), highest = 0
  for crew in 0..plan.crews.size {
    var total = plan.rowed.filter(row => row.crew == plan.crews[crew]).sum(row => Int(row.penalty))
    for heat, crews in plan.heats {
      if crews.find(crew) is some(entry) { total += penalties[lane_of(heat, entry)] }
    }

    lowest = min(lowest, total)
    highest = max(highest, total)
  }

  highest - lowest
}

fn drawn_spread(plan: Schedule, penalties: [Milliseconds]) -> Int {
  lanes = fair_draw(plan, penalties)
  spread_of(plan, penalties, (heat, entry) => lanes[heat][entry])
}

// A few shuffles are enough to try every part of the search, and leave it far from the best draw.
fn check_rules(plan: Schedule, penalties: [Milliseconds]) {
  lanes = fair_draw(plan, penalties, shuffle_limit: 3)
  expect lanes.size == plan.heats.size
  for heat, crews in plan.heats {
    expect lanes[heat].size == crews.size and Set.of(lanes[heat]).size == crews.size
    expect lanes[heat].all(lane => 0 <= lane < penalties.size)
  }

  // If both rotations have no spread, the first of these is the draw.
  largest = plan.heats.map(crews => crews.size).max() else panic("there's a heat")
  last_rowed = plan.rowed.map(row => row.heat).max() else 0
  for width in [penalties.size, largest] {
    to_beat = spread_of(plan, penalties, (heat, entry) => (last_rowed + heat + entry) % width)
    expect spread_of(plan, penalties, (heat, entry) => lanes[heat][entry]) <= to_beat
    if to_beat == 0 {
      for heat, drawn in lanes {
        for entry, lane in drawn { expect lane == (last_rowed + heat + entry) % width }
      }

      return
    }
  }
}

type Few = Int where 1 <= it <= 6

test "each crew gets a lane of its own, and the spread is no worse than either rotation's" (
  costs: [u32; 6],
  lane_count: Few,
  crew_count: Few,
  heat_count: Few,
) {
  check_rules(all_race(min(crew_count, lane_count), lane_count, heat_count), costs[..lane_count])
}

test "two heats cancel out an even slope, which a rotation doesn't" {
  expect drawn_spread(all_race(4, 4, 2), [0, 10, 20, 30]) == 0
}

test "as many heats as lanes leave no spread" {
  expect drawn_spread(all_race(5, 5, 5), [0, 13, 170, 1900, 2300]) == 0
}

// The narrow rotation evens out the six full heats, and then costs A 1 ms that lane 7 wouldn't.
test "a rotation that beats the search is refined, and may then use a spare lane" {
  plan = Schedule.parse(Roster(["A", "B", "C", "D", "E", "F"]), 8, "A,B,C,D,E,F\n".repeat(6) + "A")
  penalties: [Milliseconds; 8] = [1, 7760, 2785, 12_130, 692, 4901, 0, 18_878]
  expect draw.spread(plan, penalties, search(plan, penalties, max_shuffles)) > 1
  expect drawn_spread(plan, penalties) == 0
}

fn arrangements(crew_count: Int, lane_count: Int) -> List<List<Int>> {
  if crew_count == 0 { return [[]] }
  var longer = List<List<Int>>()
  for shorter in arrangements(crew_count - 1, lane_count) {
    for lane in 0..lane_count {
      if not shorter.has(lane) { longer.push(shorter + [lane]) }
    }
  }

  longer
}

test "three heats get the least spread of all possible draws" {
  penalties: [Milliseconds; 4] =
    each([2019, 5686, 6859, 0], [0, 2604, 2348, 8340], [735, 0, 0, 4775])
  crew_count = each(2..=4)
  plan = all_race(crew_count, 4, 3)
  choices = arrangements(crew_count, 4)
  var least = Int.max_value()
  for first in choices {
    for second in choices {
      for third in choices {
        lanes = [first, second, third]
        least = min(least, spread_of(plan, penalties, (heat, entry) => lanes[heat][entry]))
      }
    }
  }

  expect drawn_spread(plan, penalties) == least
}

test "the rules also hold where crews sit out some heats" (
  costs: [u32; 6],
  lane_count: Few,
  picks: [[Few; 6]; 5],
) {
  heats = picks.map(row => copy Set.of(row).keys().first_items(lane_count))
  names = Set.of(heats.flat_map(heat => heat)).map(crew => "{crew}")
  text = heats.map(heat => heat.map(crew => "{crew}").join(",")).join("\n")
  check_rules(Schedule.parse(Roster(names), lane_count, text), costs[..lane_count])
}

// One heat, in which crew "0" lost the first of `losses`, and so on.
fn one_rowed_heat(heat: Int, losses: [u32]) -> Record {
  List.filled_by(losses.size, at => Row { heat, lane: at + 1, crew: "{at}", penalty: losses[at] })
}

test "the rules hold on top of what's carried, and no one new heat can be drawn better" (
  costs: [u32; 4],
  losses: [u32; 5],
  last_rowed: Few,
  picks: [[Few; 4]; 3],
) {
  // Crew "0" never races again, and crews "5" and "6" haven't rowed.
  heats = picks[..].map(row => Set.of(row).map(crew => "{crew}"))
  rowed = one_rowed_heat(last_rowed, losses)
  names = Set.of(rowed.map(row => row.crew) + heats.flat_map(heat => heat)).keys()
  plan = Schedule.parse(Roster(names), 4, heats.map(heat => heat.join(",")).join("\n"), rowed)
  check_rules(plan, costs)

  lanes = fair_draw(plan, costs, shuffle_limit: 3)
  drawn = spread_of(plan, costs, (heat, entry) => lanes[heat][entry])
  for redrawn, crews in plan.heats {
    for other in arrangements(crews.size, 4) {
      expect drawn <= spread_of(plan, costs, (heat, entry) => {
        if heat == redrawn { other[entry] } else { lanes[heat][entry] }
      })
    }
  }
}

// Deals out `race_count` races to each crew, in heats of `heat_size` that needn't fall into rounds.
fn even_heats(names: [Text], heat_size: Int, race_count: Int, edit rng: random.Rng) -> Text {
  var left = List.filled(names.size, race_count), heats = List<Text>()
  var order = List.filled_by(names.size, crew => Int(crew))
  while left.sum() > 0 {
    // The crews with the most races left go first, so that the last heat is full too.
    rng.shuffle(edit order)
    var heat = copy order.sorted_by(crew => -left[crew])[..heat_size]
    for crew in heat { left[crew] -= 1 }
    rng.shuffle(edit heat)
    heats.push(heat.map(crew => names[crew]).join(","))
  }

  rng.shuffle(edit heats)
  heats.join("\n")
}

// Draws heats in which each racing crew could have each of `heat_size` lanes `cycles` times, and
// checks that they add nothing to the spread that those crews carry in.
fn check_equal_shares(
  racing: [Text],
  heat_size: Int,
  cycles: Int,
  penalties: [Milliseconds],
  rowed: Record,
  seed: u64,
) {
  var rng = random.new(seed)
  text = even_heats(racing, heat_size, heat_size * cycles, edit rng)
  names = Set.of(rowed.map(row => row.crew) + racing).keys()
  plan = Schedule.parse(Roster(names), penalties.size, text, rowed)
  check_rules(plan, penalties)

  lanes = fair_draw(plan, penalties, shuffle_limit: 3)
  carried =
    racing.map(name => rowed.filter(row => row.crew == name).sum(row => Int(row.penalty))).sorted()
  expect spread_of(plan, penalties, (heat, entry) => lanes[heat][entry])
    <= carried[racing.size - 1] - carried[0]
}

fn numbered(count: Size) -> List<Text> { List.filled_by(count, crew => "{crew}") }

test "whole cycles of heats leave no spread, whatever the order and the spare lanes" (
  costs: [u32; 12],
  crew_count: Few,
  cycles: Few,
  seed: u64,
) {
  penalties = costs[..crew_count + each(0, 1, 2, 6)]
  check_equal_shares(numbered(crew_count), crew_count, cycles, penalties, [], seed)
}

test "whole cycles of new heats add nothing to the spread that the racing crews carry in" (
  costs: [u32; 8],
  losses: [u8; 7],
  crew_count: Few,
  last_rowed: Few,
  seed: u64,
) {
  // The first crew isn't racing. The others are close, so that the search often does worse.
  penalties = costs[..crew_count + each(0, 2)]
  rowed = one_rowed_heat(last_rowed, losses[..=crew_count].map(loss => u32(loss)))
  check_equal_shares(numbered(crew_count + 1)[1..], crew_count, each(1, 2), penalties, rowed, seed)
}

test "crews that can share the lanes equally never end further apart than they came in" (
  costs: [u32; 8],
  losses: [u8; 12]?,
  heat_size: Few,
  others: Few,
  seed: u64,
) {
  penalties = costs[..heat_size + each(0, 2)]
  names = numbered(heat_size + others)
  rowed = one_rowed_heat(1, (losses else [0; 12])[..names.size].map(loss => u32(loss)))
  check_equal_shares(names, heat_size, each(1, 2), penalties, rowed, seed)
}

test "whole cycles leave no spread on a full course, even where the search misses that" {
  names = "ABCDEFG".char_list().map(letter => "{letter}")
  rows = ["DAEGBFC", "EACGBFD", "EABCDFG", "CFDBAEG", "DCBGEFA", "DEABFCG", "EGCDFAB"]
  text = rows.map(row => row.char_list().map(letter => "{letter}").join(",")).join("\n")
  plan = Schedule.parse(Roster(names), 7, text)
  penalties: [Milliseconds; 7] = [822, 1645, 1639, 3036, 1014, 0, 3579]
  expect draw.spread(plan, penalties, search(plan, penalties, max_shuffles)) > 0
  expect drawn_spread(plan, penalties) == 0
}

test "a draw that the search has already evened out stands" {
  plan = Schedule.parse(Roster(["A", "B", "C"]), each(3, 4), "A,B,C\nC,A,B\nB,A,C")
  penalties: [Milliseconds] = [u32(700), 0, 2300, 160][..plan.lane_count]
  expect fair_draw(plan, penalties) == search(plan, penalties, max_shuffles)
  expect fair_draw(plan, penalties) != sharing.taking_turns(plan)
}

test "an evened-out draw also stands where the crews take turns to sit out" {
  plan = Schedule.parse(Roster(["A", "B", "C", "D"]), each(3, 4), "B,A,D\nA,C,B\nD,B,C\nA,D,C")
  penalties: [Milliseconds] = [u32(700), 0, 2300, 160][..plan.lane_count]
  expect fair_draw(plan, penalties) == search(plan, penalties, max_shuffles)
  expect fair_draw(plan, penalties) != sharing.equal_shares(plan)
}

data Regatta { plan: Schedule, penalties: List<Milliseconds> }

// Every crew races once in each round, against new opponents, on a seed's river.
fn regatta(crew_count: Size, heat_size: Int, lane_count: Int, rounds: Int, seed: u64) -> Regatta {
  names = numbered(crew_count)
  var rng = random.new(seed), order = copy names, text = ""
  for _ in 0..rounds {
    rng.shuffle(edit order)
    for heat in order.chunks(heat_size) { text.add("{heat.join(",")}\n") }
  }

  water = River(seed)
  venue = Course { length: 2000, lane_count, boat_speed: 5.0 }
  times = venue.lane_times(position => water.current_at(position))
  Regatta {
    plan: Schedule.parse(Roster(names), lane_count, text),
    penalties: course.penalties(times),
  }
}

test "32 crews that are mixed afresh in each of four rounds on four lanes have no spread" {
  Regatta { plan, penalties } = regatta(32, 4, 4, rounds: 4, seed: u64(each(1..=12)))
  expect drawn_spread(plan, penalties) == 0
}

// One choice of lanes for all of a crew's heats. `places` has a bit for each lane of each heat.
data Route { places: u64, total: Int }

fn routes_of(crew: Int, plan: Schedule, penalties: [Milliseconds]) -> List<Route> {
  var routes: List<Route> = [Route { places: 0, total: 0 }]
  for heat, crews in plan.heats {
    if not crews.has(crew) { continue }
    var longer = List<Route>()
    for route in routes {
      for lane, penalty in penalties {
        place = u64(1) << (heat * plan.lane_count + lane)
        longer.push(Route { places: route.places | place, total: route.total + penalty })
      }
    }

    routes = longer
  }

  routes.sorted_by(route => route.total)
}

// Whether each crew can take one of its routes, so that no two of them share a place and their
// totals add up to `sum`. Each crew's routes are in order of their totals.
fn can_all_fit(choices: [List<Route>], sum: Int) -> Bool {
  if choices.any(routes => routes.is_empty()) { return false }
  least = choices.sum(routes => routes[0].total)
  most = choices.sum(routes => routes[routes.size - 1].total)
  if sum < least or sum > most { return false }

  next = choices.find_min_by(routes => routes.size) else return true
  var others = copy choices
  for taken in others.swap_remove(next) {
    free = others.map(routes => routes.filter(route => (route.places & taken.places) == 0))
    if can_all_fit(free, sum - taken.total) { return true }
  }

  false
}

// Tries all possible draws for one whose spread is at most `limit`. It's only for full heats, where
// the totals add up to the same in every draw.
fn has_draw_within(limit: Int, plan: Schedule, penalties: [Milliseconds]) -> Bool {
  choices = List.filled_by(plan.crews.size, crew => routes_of(crew, plan, penalties))
  sum = penalties.sum(penalty => Int(penalty)) * plan.heats.size
  Set.of(choices.flat_map(routes => routes.map(route => route.total))).any(low => {
    within = choices.map(routes => routes.filter(route => low <= route.total <= low + limit))
    can_all_fit(within, sum)
  })
}

test "twelve crews on six lanes get the least spread of all possible draws" {
  set_time_limit(120s)
  Regatta { plan, penalties } = regatta(12, 6, 6, rounds: each(2, 3), seed: u64(each(1..=8)))
  found = drawn_spread(plan, penalties)
  expect has_draw_within(found, plan, penalties)
  expect not has_draw_within(found - 1, plan, penalties)
}

// Trying every draw takes too long here, so these are the spreads that the search has reached, in
// milliseconds, for seeds 1 to 3. Some aren't the least possible. Lower them if it does better.
test "other regattas of ordinary size are as fair as they have been" {
  set_time_limit(120s)
  (crew_count, heat_size, lane_count, rounds, reached) = each(
    (12, 6, 6, 4, [877, 784, 177]),
    (12, 6, 8, 3, [368, 210, 490]),
    (18, 6, 6, 3, [1411, 789, 2064]),
    (10, 5, 6, 3, [523, 607, 803]),
    (6, 6, 6, 4, [792, 454, 177]),
    (6, 6, 8, 3, [183, 31, 34]),
    (13, 6, 6, 3, [523, 607, 2064]),
    (24, 8, 8, 3, [860, 952, 1776]),
  )
  for at, spread in reached {
    Regatta { plan, penalties } = regatta(crew_count, heat_size, lane_count, rounds, u64(at + 1))
    expect drawn_spread(plan, penalties) <= spread
  }
}
