test "every crew races in every heat" {
  plan = Schedule.all_race([" Avon", "Cam "], 3, 2)
  expect plan.crews == ["Avon", "Cam"]
  expect plan.heats == [[0, 1], [0, 1]]
}

expect Schedule.all_race([], 3, 1) fails :no_crews
expect Schedule.all_race(["Avon", " "], 3, 1) fails :blank_name
expect Schedule.all_race(["Åre", "Cam", "åRE "], 3, 1) fails :same_name("åRE")
expect Schedule.all_race(["Avon", "Cam", "Dee"], 2, 1) fails :too_few_lanes(3, 2)
