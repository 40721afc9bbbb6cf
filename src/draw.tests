test "a rotation wraps around, and goes through spare lanes" {
  plan = Schedule.all_race(["Avon", "Cam"], 3, 4)
  expect rotation(plan) == [[0, 1], [1, 2], [2, 0], [0, 1]]
  expect totals(plan, [100, 0, 7], rotation(plan)) == [207, 107]
}
