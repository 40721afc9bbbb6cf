test "a report shows the lanes, the heats, the totals and the spread" {
  plan = Schedule.parse(["Avon", "Côte d'Or"], 3, "Avon,Côte d'Or\nCôte d'Or,Avon")
  expect render(plan, [61_500, 60_000, 60_020], [1500, 0, 20], [[0, 1], [0, 2]]) == """
    Lane  Time (s)  Penalty (s)
       1    61.500        1.500
       2    60.000        0.000
       3    60.020        0.020

    Heat  Lane 1     Lane 2     Lane 3
       1  Avon       Côte d'Or  -
       2  Côte d'Or  -          Avon

    Crew       Total penalty (s)
    Avon                   1.520  unluckiest
    Côte d'Or              1.500  luckiest

    Spread: 0.020 s (a simple rotation gives 1.520 s)

    """
}

test "nobody is called lucky if all the totals are equal" {
  plan = Schedule.all_race(["Avon", "Cam"], 2, 2)
  expect not render(plan, [1000, 1005], [0, 5], [[0, 1], [1, 0]]).contains("luckiest")
}

test "a name can't send control characters to the terminal" {
  text = render(Schedule.all_race(["A\u{1b}[2J"], 1, 1), [1000], [0], [[0]])
  expect not text.contains("\u{1b}")
}
