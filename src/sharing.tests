import ./naming { Roster }

test "a clash is passed along a chain of earlier heats" {
  plan = Schedule.parse(Roster(["A", "B", "C", "D"]), 3, "A,B\nB,C\nA,D\nC,D")
  expect draw.totals(plan, [1, 10, 100], equal_shares(plan)) == [11, 11, 11, 11]
}

test "taking turns gives each crew each lane once, in whatever order the heats list them" {
  plan = Schedule.parse(Roster(["A", "B", "C"]), 4, "A,B,C\nC,A,B\nB,A,C")
  expect draw.totals(plan, [1, 10, 100, 1000], taking_turns(plan)) == [111, 111, 111]
}
