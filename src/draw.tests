import ./naming { Roster }
import ./record { Record, Row }

test "a rotation wraps around, and goes through spare lanes" {
  plan = Schedule.all_race(Roster(["Avon", "Cam"]), 3, 4)
  expect full_rotation(plan) == [[0, 1], [1, 2], [2, 0], [0, 1]]
  expect totals(plan, [100, 0, 7], full_rotation(plan)) == [207, 107]
}

test "a narrow rotation wraps around after the largest heat's lanes" {
  plan = Schedule.parse(Roster(["A", "B", "C"]), 5, "A,B\nC,A,B\nC\nB,C")
  expect narrow_rotation(plan) == [[0, 1], [1, 2, 0], [2], [0, 1]]
}

test "a rotation goes by the heat's number, on top of what's carried" {
  rowed: Record = [Row { heat: 2, lane: 7, crew: "B", penalty: 50 }]
  plan = Schedule.parse(Roster(["A", "B", "C"]), 4, "A,B,C\nC,A", rowed)
  expect full_rotation(plan) == [[2, 3, 0], [3, 0]]
  expect narrow_rotation(plan) == [[2, 0, 1], [0, 1]]
  expect totals(plan, [1, 2, 4, 8], full_rotation(plan)) == [5, 58, 9]
}
