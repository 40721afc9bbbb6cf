// These tests run the real main on a simulated machine.
import random
import server/scenarios { CommandResult, run_command, write_file }

fn with_tool(scene: fn()) { scenarios.run(main, autostart: false, scene) }

fn refused(message: Str) -> CommandResult {
  CommandResult { exit_code: 2, stderr: "fairlanes: {message}\n" }
}

test "a boat that's too slow for the river is refused" with scenarios {
  with_tool(() => {
    expect run_command("--length 2000 --lanes 4 --crews A,B --heats 2 --seed 7 --speed 0.0001")
      == refused("lane 1 can't be rowed: at 0 m, the current is too strong for the boat")
  })
}

test "a number that's out of range is refused" with scenarios {
  with_tool(() => {
    (option, others) = each(
      ("--length 0", "--lanes 4 --heats 2"),
      ("--lanes 0", "--length 2000 --heats 2"),
      ("--heats 0", "--length 2000 --lanes 4"),
      ("--speed 0", "--length 2000 --lanes 4 --heats 2"),
      ("--speed inf", "--length 2000 --lanes 4 --heats 2"),
      ("--speed nan", "--length 2000 --lanes 4 --heats 2"),
    )
    outcome = run_command("{option} {others} --crews A,B --seed 7")
    expect outcome.exit_code == 2 and outcome.stdout == ""
    expect outcome.stderr.contains(option.cut(' ').0)
  })
}

test "crews that can't be drawn are refused" with scenarios {
  with_tool(() => {
    regatta = "--length 500 --lanes 2 --heats 2 --seed 7"
    expect run_command("{regatta} --crews A,B,C")
      == refused("3 crews can't all race in 2 lanes, so say who races in each heat with --schedule")
    expect run_command("{regatta} --crews A,a") == refused(`two crews are called "a"`)
    expect run_command("{regatta} --crews A,") == refused("a crew's name is blank")
    expect run_command("{regatta} --crews A,-")
      == refused(`a crew can't be called "-", which stands for an empty lane`)
  })
}

test "a name that would be printed like another, a dash or nothing is refused" with scenarios {
  with_tool(() => {
    (crews, reason) = each(
      ("Avon,Avon\u{200e}", "two crews are called"),
      ("A\u{1}B,A\u{2}B", "two crews are called"),
      ("Avon,-\u{200e}", `a crew can't be called "-"`),
      ("Avon,\u{200b}", "a crew's name is blank"),
    )
    outcome = run_command("--length 500 --lanes 3 --heats 2 --seed 7 --crews {crews}")
    expect outcome.exit_code == 2 and outcome.stdout == ""
    expect outcome.stderr.contains(reason)
  })
}

// The lane table comes first in a report.
fn lane_table_for(crews: Str) -> Text {
  outcome = run_command("--length 500 --lanes 4 --heats 3 --seed 7 --crews {crews}")
  expect outcome.exit_code == 0
  outcome.stdout.cut_text("\n\n").0
}

test "a lane's penalty doesn't depend on the order of the crews" with scenarios {
  with_tool(() => {
    reordered = each("A,C,B", "B,A,C", "B,C,A", "C,A,B", "C,B,A")
    expect lane_table_for(reordered) == lane_table_for("A,B,C")
  })
}

type Few = Int where 1 <= it <= 6

// A reading's lane, its distance in tens of meters, and its current in centimeters a second.
type Readings = [(Few, u8, i8, i8); 5]

fn readings_file(readings: Readings) -> Text {
  var text = "lane,distance,along,across\n", points = Set<(Int, u8)>()
  for (lane, tens, along, across) in readings {
    if points.add((lane, tens)) { text.add("{lane},{tens}0,{along}e-2,{across}e-2\n") }
  }

  text
}

// Returns the cells of one of a report's tables, without its header.
fn table_in(output: Str, number: Int) -> List<List<Text>> {
  section = output.split_text("\n\n").get(number) else panic("the report has this table")
  section.lines()[1..].map(line => line.words().map(word => Text(word)))
}

fn milliseconds_in(seconds: Str) -> Int {
  seconds.replace(".", "").to_int() else panic("the report has a time here")
}

// Works out the spread from the spec's words. `lane_of` takes a heat and a position in that heat.
fn spread_in(heats: [List<Text>], penalties: [Int], lane_of: fn(Int, Int) -> Int) -> Int {
  var totals = Map<Text, Int>()
  for heat, crews in heats {
    for entry, crew in crews {
      totals.get_or_insert(crew, 0) += penalties[lane_of(heat, entry)]
    }
  }

  ordered = totals.values().sorted()
  ordered[ordered.size - 1] - ordered[0]
}

// Checks the rules as an organizer would, from the schedule and the printed report alone.
fn check_report(output: Str, names: [Text], heats: [List<Text>]) {
  times = table_in(output, 0).map(row => milliseconds_in(row[1]))
  penalties = table_in(output, 0).map(row => milliseconds_in(row[2]))
  expect penalties == times.map(time => time - times.sorted()[0])

  drawn = table_in(output, 1).map(row => copy row[1..])
  expect drawn.all(row => row.size == penalties.size)
  expect drawn.map(row => row.filter(cell => cell != "-").sorted())
    == heats.map(crews => crews.sorted())

  totals = names.map(name => drawn.filter_map(row => row.find(name)).sum(lane => penalties[lane]))
  expect table_in(output, 2).map(row => copy row[0]) == names
  expect table_in(output, 2).map(row => milliseconds_in(row[1])) == totals

  spread = totals.sorted()[totals.size - 1] - totals.sorted()[0]
  largest = heats.map(crews => crews.size).max() else panic("there's a heat")
  to_beat = min(
    spread_in(heats, penalties, (heat, entry) => (heat + entry) % penalties.size),
    spread_in(heats, penalties, (heat, entry) => (heat + entry) % largest),
  )
  last_line = table_in("\n{output.lines()[output.lines().size - 1]}", 0)[0]
  expect milliseconds_in(last_line[1]) == spread and milliseconds_in(last_line[7]) == to_beat
  expect spread <= to_beat
}

test "any regatta's report keeps the rules, and has the same lanes with the crews in any order" (
  picks: [[Few; 4]; 3],
  lane_count: Few,
  readings: Readings?,
  seed: u64,
) with scenarios {
  with_tool(() => {
    var regatta = "--length 300 --lanes {lane_count}"
    if readings is some(measured) {
      write_file("river.csv", readings_file(measured))
      regatta.add(" --readings river.csv")
    } else {
      regatta.add(" --seed {seed}")
    }

    var heats =
      picks[..].map(row => Set.of(row).keys().first_items(lane_count).map(crew => "c{crew}"))
    var names = Set.of(heats.flat_map(heat => heat)).keys(), rng = random.new(seed)
    alone = run_command("{regatta} --crews A --heats 1")
    expect alone.exit_code == 0
    for _ in 0..2 {
      write_file("heats.csv", heats.map(heat => heat.join(",")).join("\n"))
      outcome = run_command("{regatta} --crews {names.join(",")} --schedule heats.csv")
      expect outcome.exit_code == 0
      expect table_in(outcome.stdout, 0) == table_in(alone.stdout, 0)
      check_report(outcome.stdout, names, heats)

      rng.shuffle(edit names)
      for edit heat in heats { rng.shuffle(edit heat) }
    }
  })
}

// This is README.md's first example. If it changes, a published draw can't be made again.
test "a seed always gives the same draw" with scenarios {
  with_tool(() => {
    outcome = run_command("--length 2000 --lanes 4 --crews Avon,Cam,Dee,Exe --heats 3 --seed 2")
    expected = """
      Lane  Time (s)  Penalty (s)
         1   373.427        0.000
         2   376.031        2.604
         3   375.775        2.348
         4   375.077        1.650

      Heat  Lane 1  Lane 2  Lane 3  Lane 4
         1  Avon    Dee     Exe     Cam
         2  Exe     Avon    Dee     Cam
         3  Dee     Exe     Avon    Cam

      Crew  Total penalty (s)
      Avon              4.952  unluckiest
      Cam               4.950  luckiest
      Dee               4.952  unluckiest
      Exe               4.952  unluckiest

      Spread: 0.002 s (a simple rotation gives 2.604 s)

      """
    expect outcome == CommandResult { stdout: expected }
  })
}

const two_crews = "--length 1000 --lanes 2 --crews A,B --heats 1"

test "measured readings set the lanes' times" with scenarios {
  with_tool(() => {
    write_file("river.csv", "lane,distance,along\n1,0,-2\n2,0,1\n")
    outcome = run_command("{two_crews} --speed 4 --readings river.csv")
    expect outcome.exit_code == 0
    expect outcome.stdout.lines()[1..3]
      == ["   1   500.000      300.000", "   2   200.000        0.000"]
  })
}

test "the current comes from readings or a seed, and not both" with scenarios {
  with_tool(() => {
    source = each("", " --seed 1 --readings river.csv")
    expect run_command("{two_crews}{source}")
      == refused("give either --readings or --seed (see --help)")
  })
}

test "an option that's given twice is refused, and not half ignored" with scenarios {
  with_tool(() => {
    write_file("upper.csv", "lane,distance,along\n1,0,0\n2,0,-1\n")
    write_file("lower.csv", "lane,distance,along\n1,1000,0\n2,1000,0\n")
    (option, value) = each(("--readings", "lower.csv"), ("--crews", "C"), ("--heats", "2"))
    expect run_command("{two_crews} --readings upper.csv {option} {value}")
      == refused("{option} was given twice (see --help)")
  })
}

test "bad readings are refused" with scenarios {
  with_tool(() => {
    command = "{two_crews} --readings river.csv"
    expect run_command(command) == refused("river.csv: no such file or folder")

    write_file("river.csv", "lane,distance,along\n1,5,0\n1,5,1\n")
    expect run_command(command) == refused("river.csv: lane 1 has two readings at 5 m")

    write_file("river.csv", "lane,distance,along\n1,0,0\n2,0,0\n2,1000,-10\n")
    expect run_command(command)
      == refused("lane 2 can't be rowed: at 500 m, the current is too strong for the boat")
  })
}

test "a lane that can't be rowed is refused, even if it could be left empty" with scenarios {
  with_tool(() => {
    command = "--length 1000 --lanes 3 --crews A --heats 1 --readings river.csv"
    write_file("river.csv", "lane,distance,along,across\n1,0,0,0\n2,0,0,0\n3,0,0,-5\n")
    expect run_command(command)
      == refused("lane 3 can't be rowed: at 0 m, the current is too strong for the boat")

    // The cross current is interpolated from a lane that's beyond the course.
    write_file("river.csv", "lane,distance,along,across\n1,0,0,0\n5,0,0,11\n")
    expect run_command(command)
      == refused("lane 3 can't be rowed: at 0 m, the current is too strong for the boat")

    write_file("river.csv", "lane,distance,along\n1,0,0\n2,0,-4.9999\n3,0,0\n")
    expect run_command(command)
      == refused("lane 2 takes over 49 days to row, which is too long to count")
  })
}

test "a reading that's too strong blocks its lane, even between two half meters" with scenarios {
  with_tool(() => {
    lane_2 = each("2,100,0\n2,100.25,-10\n2,100.5,0", "2,90,0\n2,100.2,-5.05\n2,110,0")
    write_file("river.csv", "lane,distance,along\n1,0,0\n{lane_2}\n")
    expect run_command("{two_crews} --readings river.csv")
      == refused("lane 2 can't be rowed: at 100 m, the current is too strong for the boat")
  })
}

const three_crews = "--length 1000 --lanes 2 --crews A,B,C"

test "a schedule says who races in each heat" with scenarios {
  with_tool(() => {
    write_file("river.csv", "lane,distance,along\n1,0,0\n2,0,-1\n")
    write_file("heats.csv", "A,B\nA,C\nB,C\n")
    outcome = run_command("{three_crews} --schedule heats.csv --readings river.csv")
    expect outcome.exit_code == 0
    expect outcome.stdout.ends_with("""
      Crew  Total penalty (s)
      A                50.000
      B                50.000
      C                50.000

      Spread: 0.000 s (a simple rotation gives 0.000 s)

      """)
  })
}

test "the heats come from a number or a schedule, and not both" with scenarios {
  with_tool(() => {
    source = each("", " --heats 1 --schedule heats.csv")
    expect run_command("{three_crews} --seed 1{source}")
      == refused("give either --heats or --schedule (see --help)")
  })
}

test "a bad schedule is refused" with scenarios {
  with_tool(() => {
    write_file("heats.csv", "A,B\nC,D\n")
    expect run_command("{three_crews} --seed 1 --schedule heats.csv")
      == refused(`heat 2 has "D", which isn't one of the crews`)
  })
}

test "five crews in five heats rotate through five of six lanes" with scenarios {
  with_tool(() => {
    outcome =
      run_command("--length 2000 --lanes 6 --crews Avon,Cam,Dee,Exe,Fal --heats 5 --seed 28")
    expected = """
      Lane  Time (s)  Penalty (s)
         1   376.365        5.232
         2   371.133        0.000
         3   373.075        1.942
         4   378.792        7.659
         5   382.994       11.861
         6   385.645       14.512

      Heat  Lane 1  Lane 2  Lane 3  Lane 4  Lane 5  Lane 6
         1  Avon    Cam     Dee     Exe     Fal     -
         2  Fal     Avon    Cam     Dee     Exe     -
         3  Exe     Fal     Avon    Cam     Dee     -
         4  Dee     Exe     Fal     Avon    Cam     -
         5  Cam     Dee     Exe     Fal     Avon    -

      Crew  Total penalty (s)
      Avon             26.694
      Cam              26.694
      Dee              26.694
      Exe              26.694
      Fal              26.694

      Spread: 0.000 s (a simple rotation gives 0.000 s)

      """
    expect outcome == CommandResult { stdout: expected }
  })
}

test "six crews in six heats rotate through six of eight lanes" with scenarios {
  with_tool(() => {
    rows = "1,0,0.21\n2,0,0.27\n3,0,0.34\n4,0,0.38\n5,0,0.37\n6,0,0.31\n7,0,0.24\n8,0,0.12\n"
    write_file("river.csv", "lane,distance,along\n{rows}")
    regatta = "--length 2000 --lanes 8 --crews Avon,Cam,Dee,Exe,Fal,Ouse --heats 6"
    outcome = run_command("{regatta} --readings river.csv")
    expected = """
      Lane  Time (s)  Penalty (s)
         1   383.877       12.130
         2   379.507        7.760
         3   374.532        2.785
         4   371.747        0.000
         5   372.439        0.692
         6   376.648        4.901
         7   381.679        9.932
         8   390.625       18.878

      Heat  Lane 1  Lane 2  Lane 3  Lane 4  Lane 5  Lane 6  Lane 7  Lane 8
         1  Avon    Cam     Dee     Exe     Fal     Ouse    -       -
         2  Ouse    Avon    Cam     Dee     Exe     Fal     -       -
         3  Fal     Ouse    Avon    Cam     Dee     Exe     -       -
         4  Exe     Fal     Ouse    Avon    Cam     Dee     -       -
         5  Dee     Exe     Fal     Ouse    Avon    Cam     -       -
         6  Cam     Dee     Exe     Fal     Ouse    Avon    -       -

      Crew  Total penalty (s)
      Avon             28.268
      Cam              28.268
      Dee              28.268
      Exe              28.268
      Fal              28.268
      Ouse             28.268

      Spread: 0.000 s (a simple rotation gives 0.000 s)

      """
    expect outcome == CommandResult { stdout: expected }
  })
}

test "a rotation through the largest heat's lanes is the draw if it has no spread" with scenarios {
  with_tool(() => {
    write_file("heats.csv", "Avon,Cam\nAvon,Dee\nCam,Dee\n")
    write_file("river.csv", "lane,distance,along\n1,0,0.3\n2,0,0.2\n3,0,0.25\n4,0,0.1\n")
    regatta = "--length 2000 --lanes 4 --crews Avon,Cam,Dee --schedule heats.csv"
    outcome = run_command("{regatta} --readings river.csv")
    expected = """
      Lane  Time (s)  Penalty (s)
         1   377.358        0.000
         2   384.615        7.257
         3   380.952        3.594
         4   392.157       14.799

      Heat  Lane 1  Lane 2  Lane 3  Lane 4
         1  Avon    Cam     -       -
         2  Dee     Avon    -       -
         3  Cam     Dee     -       -

      Crew  Total penalty (s)
      Avon              7.257
      Cam               7.257
      Dee               7.257

      Spread: 0.000 s (a simple rotation gives 0.000 s)

      """
    expect outcome == CommandResult { stdout: expected }
  })
}

test "if neither rotation has a spread, the one through all the lanes is the draw" with scenarios {
  with_tool(() => {
    write_file("river.csv", "lane,distance,along\n1,0,0.3\n2,0,0.2\n3,0,0.1\n")
    regatta = "--length 2000 --lanes 3 --crews Avon,Cam --heats 6"
    outcome = run_command("{regatta} --readings river.csv")
    expected = """
      Lane  Time (s)  Penalty (s)
         1   377.358        0.000
         2   384.615        7.257
         3   392.157       14.799

      Heat  Lane 1  Lane 2  Lane 3
         1  Avon    Cam     -
         2  -       Avon    Cam
         3  Cam     -       Avon
         4  Avon    Cam     -
         5  -       Avon    Cam
         6  Cam     -       Avon

      Crew  Total penalty (s)
      Avon             44.112
      Cam              44.112

      Spread: 0.000 s (a simple rotation gives 0.000 s)

      """
    expect outcome == CommandResult { stdout: expected }
  })
}

test "a draw uses a spare lane where that's fairer than either rotation" with scenarios {
  with_tool(() => {
    write_file("heats.csv", "Avon,Dee\nDee,Cam\n")
    write_file("river.csv", "lane,distance,along\n1,0,0.3\n2,0,0.4\n3,0,0.12\n")
    regatta = "--length 2000 --lanes 3 --crews Avon,Cam,Dee --schedule heats.csv"
    outcome = run_command("{regatta} --readings river.csv")
    expected = """
      Lane  Time (s)  Penalty (s)
         1   377.358        6.988
         2   370.370        0.000
         3   390.625       20.255

      Heat  Lane 1  Lane 2  Lane 3
         1  Dee     -       Avon
         2  Dee     -       Cam

      Crew  Total penalty (s)
      Avon             20.255  unluckiest
      Cam              20.255  unluckiest
      Dee              13.976  luckiest

      Spread: 6.279 s (a simple rotation gives 6.988 s)

      """
    expect outcome == CommandResult { stdout: expected }
  })
}

test "the last line gives the rotation through all the lanes where that's the fairer one"
    with scenarios {
  with_tool(() => {
    write_file("heats.csv", "Dee,Cam\nAvon,Cam\n")
    write_file("river.csv", "lane,distance,along\n1,0,0.17\n2,0,0.21\n3,0,0.26\n")
    regatta = "--length 2000 --lanes 3 --crews Avon,Cam,Dee --schedule heats.csv"
    outcome = run_command("{regatta} --readings river.csv")
    expected = """
      Lane  Time (s)  Penalty (s)
         1   386.847        6.619
         2   383.877        3.649
         3   380.228        0.000

      Heat  Lane 1  Lane 2  Lane 3
         1  Dee     Cam     -
         2  Avon    Cam     -

      Crew  Total penalty (s)
      Avon              6.619  luckiest
      Cam               7.298  unluckiest
      Dee               6.619  luckiest

      Spread: 0.679 s (a simple rotation gives 2.970 s)

      """
    expect outcome == CommandResult { stdout: expected }
  })
}

test "five heats of five crews even out, in whatever order each lists them" with scenarios {
  with_tool(() => {
    write_file("heats.csv", "B,C,A,E,D\nC,E,B,D,A\nC,B,E,D,A\nA,D,B,E,C\nC,D,E,B,A\n")
    outcome =
      run_command("--length 2000 --lanes 6 --crews A,B,C,D,E --schedule heats.csv --seed 14")
    expect outcome.exit_code == 0
    expect outcome.stdout.ends_with("Spread: 0.000 s (a simple rotation gives 4.783 s)\n")
  })
}
