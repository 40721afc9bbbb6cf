test "every crew races in every heat" {
  plan = Schedule.all_race([" Avon", "Cam "], 3, 2)
  expect plan.crews == ["Avon", "Cam"]
  expect plan.heats == [[0, 1], [0, 1]]
}

expect Schedule.all_race([], 3, 1) fails :no_crews
expect Schedule.all_race(["Avon", " "], 3, 1) fails :blank_name
expect Schedule.all_race(["Avon", " - "], 3, 1) fails :dash_name
expect Schedule.all_race(["Avon-A", "-B"], 3, 1) succeeds
expect Schedule.all_race(["Åre", "Cam", "åRE "], 3, 1) fails :same_name("åRE")
expect Schedule.all_race(["Avon", "Cam", "Dee"], 2, 1) fails :too_few_lanes(3, 2)

fn two_lanes(text: Str) -> Schedule { Schedule.parse(["Avon", "Cam", "Dee"], 2, text) }

test "a schedule has a row for each heat, and its blanks are passed over" {
  expect two_lanes("Dee, avon\r\n,,\r\n\r\n\"Cam\",,\r\nCam,Dee").heats == [[2, 0], [1], [1, 2]]
}

test "a schedule's names are read as they look" {
  plan = Schedule.parse(["Avon A", "Cam"], 2, "Avon\u{a0}A,\u{200b}\n\u{feff}Cam,Avon  A\u{200e}")
  expect plan.heats == [[0], [1, 0]]
}

expect two_lanes("Avon,Cam\nDee,Exe") fails ScheduleError.unknown_crew(1, "Exe")
expect two_lanes("Avon,Cam\nDee,dee") fails ScheduleError.entered_twice(1, "dee")
expect two_lanes("Avon,Cam,Dee") fails ScheduleError.crowded_heat(0, 3, 2)
expect two_lanes("Avon,Dee") fails ScheduleError.never_races("Cam")
expect two_lanes("") fails ScheduleError.never_races("Avon")

// What's typed, and what a reader sees of it, in lower case. "?" stands for U+FFFD.
table Piece      | typed: Str | seen: Str {
  capital        | "A"        | "a"
  small          | "a"        | "a"
  dash           | "-"        | "-"
  space          | " "        | " "
  no_break_space | "\u{a0}"   | " "
  wide_space     | "\u{3000}" | " "
  direction_mark | "\u{200e}" | ""
  zero_width     | "\u{200b}" | ""
  joiner         | "\u{200d}" | ""
  order_mark     | "\u{feff}" | ""
  selector       | "\u{fe0f}" | ""
  control        | "\u{1}"    | "?"
  escape         | "\u{1b}"   | "?"
  override       | "\u{202e}" | "?"
  replacement    | "\u{fffd}" | "?"
}

type Name = [Piece?; 4]

fn as_typed(name: Name) -> Text { name[..].filter_map(piece => piece?.typed).join("") }

fn as_seen(name: Name) -> Text {
  name[..].filter_map(piece => piece?.seen).join("").words().list().join(" ")
}

test "crews are accepted just when a reader can tell them apart, and from an empty lane" (
  first: Name,
  second: Name,
) {
  names = [as_typed(first), as_typed(second)]
  if Set.of(["", "-", as_seen(first), as_seen(second)]).size == 4 {
    expect Schedule.all_race(names, 2, 1) succeeds
  } else {
    expect Schedule.all_race(names, 2, 1) fails _
  }
}
