test "every crew races in every heat" {
  plan = Schedule.all_race(Roster([" Avon", "Cam "]), 3, 2)
  expect plan.crews == ["Avon", "Cam"]
  expect plan.heats == [[0, 1], [0, 1]]
}

expect Schedule.all_race(Roster(["Avon", "Cam", "Dee"]), 2, 1) fails :too_few_lanes(3, 2)

fn two_lanes(text: Str) -> Schedule { Schedule.parse(Roster(["Avon", "Cam", "Dee"]), 2, text) }

test "a schedule has a row for each heat, and its blanks are passed over" {
  expect two_lanes("Dee, avon\r\n,,\r\n\r\n\"Cam\",,\r\nCam,Dee").heats == [[2, 0], [1], [1, 2]]
}

test "a schedule's names are read as they look" {
  plan = Schedule.parse(
    Roster(["Avon A", "Cam"]),
    2,
    "Avon\u{a0}A,\u{200b}\n\u{feff}Cam,Avon  A\u{200e}",
  )
  expect plan.heats == [[0], [1, 0]]
}

expect two_lanes("Avon,Cam\nDee,Exe") fails ScheduleError.unknown_crew(1, "Exe")
expect two_lanes("Avon,Cam\nDee,dee") fails ScheduleError.entered_twice(1, "dee")
expect two_lanes("Avon,Cam,Dee") fails ScheduleError.crowded_heat(0, 3, 2)
expect two_lanes("Avon,Dee") fails ScheduleError.never_races("Cam")
expect two_lanes("") fails ScheduleError.never_races("Avon")

fn after(rows: Str, text: Str) -> Schedule {
  names: List<Text> = ["Avon", "Cam", "Dee", "Exe"]
  Schedule.parse(Roster(names), 3, text, record.parse(names, "heat,lane,crew,penalty\n{rows}"))
}

const rowed_rows = "2,1,Avon,0\n2,9,Cam,1.5\n5,1,Cam,0.25\n5,2,Exe,30"

test "the racing crews carry their recorded penalties, and the others are left out" {
  plan = after(rowed_rows, "Dee,Cam\nCam")
  expect plan.crews == ["Cam", "Dee"] and plan.carried == [1750, 0]
  expect plan.heats == [[1, 0], [0]] and plan.heat_number(0) == 6
}

expect after(rowed_rows, "Avon,Cam") fails ScheduleError.never_races("Dee")
expect after(rowed_rows, "Dee\nFal") fails ScheduleError.unknown_crew(6, "Fal")
expect after("{rowed_rows}\n5,3,Dee,0", ",,\n") fails ScheduleError.no_heats

test "the heats' numbers can run out, but don't overflow" {
  rows = "{rowed_rows}\n{Int.max_value() - 1},1,Dee,0"
  expect after(rows, "Dee").heat_number(0) == Int.max_value()
  expect after(rows, "Dee\nDee") fails ScheduleError.out_of_numbers
  expect after(rows, "Dee\nDee\nDee\nFal") fails ScheduleError.unknown_crew(_, "Fal")
}

fn without_cam(text: Str) -> Schedule {
  Schedule.parse(Roster(["Avon", "Cam", "Dee", "Exe"]), 2, text, scratched: ["Cam"])
}

test "a scratched crew's cells count as blank, however many there are" {
  plan = without_cam("Exe, CAM,Avon\nCam\ncam,Dee,Cam")
  expect plan.entry_list == ["Avon", "Dee", "Exe"] and plan.heats == [[2, 0], [1]]
}

expect without_cam("Avon,Dee\nExe") succeeds
expect without_cam("Cam\nAvon,Cam,Dee,Exe") fails ScheduleError.crowded_heat(0, 3, 2)
expect without_cam("Cam\nAvon,Dee\nCam,Fal") fails ScheduleError.unknown_crew(1, "Fal")
expect without_cam("Avon,Cam\nExe") fails ScheduleError.never_races("Dee")
