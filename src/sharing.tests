test "a clash is passed along a chain of earlier heats" {
  plan = Schedule.parse(["A", "B", "C", "D"], 3, "A,B\nB,C\nA,D\nC,D")
  expect draw.totals(plan, [1, 10, 100], equal_shares(plan)) == [11, 11, 11, 11]
}
