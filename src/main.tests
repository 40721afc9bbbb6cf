// These tests run the real main on a simulated machine.
import random
import system { FakeDisk }
import server/scenarios { CommandResult, read_file, run_command, write_file }

fn with_tool(scene: fn()) { scenarios.run(main, autostart: false, scene) }

fn refused(message: Str) -> CommandResult {
  CommandResult { exit_code: 2, stderr: "fairlanes: {message}\n" }
}

test "a boat that's too slow for the river is refused" with scenarios {
  with_tool(() => {
    expect run_command("--length 2000 --lanes 4 --crews A,B --heats 2 --seed 7 --speed 0.0001")
      == refused("lane 1 can't be rowed: at 0 m, the current is too strong for the boat")
  })
}

test "a number that's out of range is refused" with scenarios {
  with_tool(() => {
    (option, others) = each(
      ("--length 0", "--lanes 4 --heats 2"),
      ("--lanes 0", "--length 2000 --heats 2"),
      ("--heats 0", "--length 2000 --lanes 4"),
      ("--speed 0", "--length 2000 --lanes 4 --heats 2"),
      ("--speed inf", "--length 2000 --lanes 4 --heats 2"),
      ("--speed nan", "--length 2000 --lanes 4 --heats 2"),
    )
    outcome = run_command("{option} {others} --crews A,B --seed 7")
    expect outcome.exit_code == 2 and outcome.stdout == ""
    expect outcome.stderr.contains(option.cut(' ').0)
  })
}

test "of several mistakes, the same one is always reported" with scenarios {
  with_tool(() => {
    write_file("bad.csv", "\"")
    same_name = `two crews are called "a"`
    (options, reason) = each(
      ("--crews A,a --schedule lost.csv", "lost.csv: no such file or folder"),
      ("--crews A,a --schedule bad.csv", same_name),
      ("--crews A,a --schedule lost.csv --scratch C", same_name),
      ("--crews A,a --schedule lost.csv --rowed bad.csv", same_name),
      ("--crews A,B --schedule lost.csv --rowed bad.csv --scratch ,", "--scratch has a blank name"),
      ("--crews A,B --schedule lost.csv --rowed gone.csv", "gone.csv: no such file or folder"),
      ("--crews A,B --schedule bad.csv", "bad.csv: a quote isn't closed, on line 1"),
    )
    expect run_command("--length 500 --lanes 2 --readings none.csv {options}") == refused(reason)
  })
}

test "crews that can't be drawn are refused" with scenarios {
  with_tool(() => {
    regatta = "--length 500 --lanes 2 --heats 2 --seed 7"
    expect run_command("{regatta} --crews A,B,C")
      == refused("3 crews can't all race in 2 lanes, so say who races in each heat with --schedule")
    expect run_command("{regatta} --crews A,a") == refused(`two crews are called "a"`)
    expect run_command("{regatta} --crews A,") == refused("a crew's name is blank")
    expect run_command("{regatta} --crews A,-")
      == refused(`a crew can't be called "-", which stands for an empty lane`)
  })
}

test "a name that would be printed like another, a dash or nothing is refused" with scenarios {
  with_tool(() => {
    (crews, reason) = each(
      ("Avon,Avon\u{200e}", "two crews are called"),
      ("A\u{1}B,A\u{2}B", "two crews are called"),
      ("Avon,-\u{200e}", `a crew can't be called "-"`),
      ("Avon,\u{200b}", "a crew's name is blank"),
    )
    outcome = run_command("--length 500 --lanes 3 --heats 2 --seed 7 --crews {crews}")
    expect outcome.exit_code == 2 and outcome.stdout == ""
    expect outcome.stderr.contains(reason)
  })
}

test "names that differ only in a control character are one name" with scenarios {
  with_tool(() => {
    regatta = "--length 2000 --lanes 3 --heats 1 --seed 1"
    outcome = run_command("{regatta} --crews A\u{1}B,A\u{2}B")
    expect outcome.exit_code == 2 and outcome.stdout == ""
    expect outcome.stderr.contains("two crews are called")

    expect run_command("{regatta} --crews A\u{1}B,Cam --scratch A\u{2}B")
      == run_command("{regatta} --crews Cam")
  })
}

// The lane table comes first in a report.
fn lane_table_for(crews: Str) -> Text {
  outcome = run_command("--length 500 --lanes 4 --heats 3 --seed 7 --crews {crews}")
  expect outcome.exit_code == 0
  outcome.stdout.cut_text("\n\n").0
}

test "a lane's penalty doesn't depend on the order of the crews" with scenarios {
  with_tool(() => {
    reordered = each("A,C,B", "B,A,C", "B,C,A", "C,A,B", "C,B,A")
    expect lane_table_for(reordered) == lane_table_for("A,B,C")
  })
}

type Few = Int where 1 <= it <= 6

// A reading's lane, its distance in tens of meters, and its current in centimeters a second.
type Readings = [(Few, u8, i8, i8); 5]

fn readings_file(readings: Readings) -> Text {
  var text = "lane,distance,along,across\n", points = Set<(Int, u8)>()
  for (lane, tens, along, across) in readings {
    if points.add((lane, tens)) { text.add("{lane},{tens}0,{along}e-2,{across}e-2\n") }
  }

  text
}

// Returns the cells of one of a report's tables, without its header.
fn table_in(output: Str, number: Int) -> List<List<Text>> {
  section = output.split_text("\n\n").get(number) else panic("the report has this table")
  section.lines()[1..].map(line => line.words().map(word => Text(word)))
}

fn milliseconds_in(seconds: Str) -> Int {
  seconds.replace(".", "").to_int() else panic("the report has a time here")
}

// Works out the spread from the spec's words. `lane_of` takes a heat and a position in that heat.
fn spread_in(
  heats: [List<Text>],
  penalties: [Int],
  lane_of: fn(Int, Int) -> Int,
  carried: Map<Text, Int> = Map(),
) -> Int {
  var totals = Map<Text, Int>()
  for heat, crews in heats {
    for entry, crew in crews {
      totals.get_or_insert(crew, carried.get(crew) else 0) += penalties[lane_of(heat, entry)]
    }
  }

  ordered = totals.values().sorted()
  ordered[ordered.size - 1] - ordered[0]
}

// Checks the rules as an organizer would, from the schedule and the printed report alone.
fn check_report(output: Str, names: [Text], heats: [List<Text>]) {
  times = table_in(output, 0).map(row => milliseconds_in(row[1]))
  penalties = table_in(output, 0).map(row => milliseconds_in(row[2]))
  expect penalties == times.map(time => time - times.sorted()[0])

  drawn = table_in(output, 1).map(row => copy row[1..])
  expect drawn.all(row => row.size == penalties.size)
  expect drawn.map(row => row.filter(cell => cell != "-").sorted())
    == heats.map(crews => crews.sorted())

  totals = names.map(name => drawn.filter_map(row => row.find(name)).sum(lane => penalties[lane]))
  expect table_in(output, 2).map(row => copy row[0]) == names
  expect table_in(output, 2).map(row => milliseconds_in(row[1])) == totals

  spread = totals.sorted()[totals.size - 1] - totals.sorted()[0]
  largest = heats.map(crews => crews.size).max() else panic("there's a heat")
  to_beat = min(
    spread_in(heats, penalties, (heat, entry) => (heat + entry) % penalties.size),
    spread_in(heats, penalties, (heat, entry) => (heat + entry) % largest),
  )
  last_line = table_in("\n{output.lines()[output.lines().size - 1]}", 0)[0]
  expect milliseconds_in(last_line[1]) == spread and milliseconds_in(last_line[7]) == to_beat
  expect spread <= to_beat
}

test "any regatta's report keeps the rules, and has the same lanes with the crews in any order" (
  picks: [[Few; 4]; 3],
  lane_count: Few,
  readings: Readings?,
  seed: u64,
) with scenarios {
  with_tool(() => {
    var regatta = "--length 300 --lanes {lane_count}"
    if readings is some(measured) {
      write_file("river.csv", readings_file(measured))
      regatta.add(" --readings river.csv")
    } else {
      regatta.add(" --seed {seed}")
    }

    var heats =
      picks[..].map(row => Set.of(row).keys().first_items(lane_count).map(crew => "c{crew}"))
    var names = Set.of(heats.flat_map(heat => heat)).keys(), rng = random.new(seed)
    alone = run_command("{regatta} --crews A --heats 1")
    expect alone.exit_code == 0
    for _ in 0..2 {
      write_file("heats.csv", heats.map(heat => heat.join(",")).join("\n"))
      outcome = run_command("{regatta} --crews {names.join(",")} --schedule heats.csv")
      expect outcome.exit_code == 0
      expect table_in(outcome.stdout, 0) == table_in(alone.stdout, 0)
      check_report(outcome.stdout, names, heats)

      rng.shuffle(edit names)
      for edit heat in heats { rng.shuffle(edit heat) }
    }
  })
}

// This is README.md's first example. If it changes, a published draw can't be made again.
test "a seed always gives the same draw" with scenarios {
  with_tool(() => {
    outcome = run_command("--length 2000 --lanes 4 --crews Avon,Cam,Dee,Exe --heats 3 --seed 2")
    expected = """
      Lane  Time (s)  Penalty (s)
         1   373.427        0.000
         2   376.031        2.604
         3   375.775        2.348
         4   375.077        1.650

      Heat  Lane 1  Lane 2  Lane 3  Lane 4
         1  Avon    Dee     Exe     Cam
         2  Exe     Avon    Dee     Cam
         3  Dee     Exe     Avon    Cam

      Crew  Total penalty (s)
      Avon              4.952  unluckiest
      Cam               4.950  luckiest
      Dee               4.952  unluckiest
      Exe               4.952  unluckiest

      Spread: 0.002 s (a simple rotation gives 2.604 s)

      """
    expect outcome == CommandResult { stdout: expected }
  })
}

const two_crews = "--length 1000 --lanes 2 --crews A,B --heats 1"

test "measured readings set the lanes' times" with scenarios {
  with_tool(() => {
    write_file("river.csv", "lane,distance,along\n1,0,-2\n2,0,1\n")
    outcome = run_command("{two_crews} --speed 4 --readings river.csv")
    expect outcome.exit_code == 0
    expect outcome.stdout.lines()[1..3]
      == ["   1   500.000      300.000", "   2   200.000        0.000"]
  })
}

test "readings may be in any order, and lie beyond the course" with scenarios {
  with_tool(() => {
    write_file(
      "river.csv",
      "Along,Across,Lane,Distance\n-0.6,0,4,600\n-0.9,-0.5,4,0\n-0.8,0.3,1,1500\n-0.4,0,1,-100\n",
    )
    expected = """
      Lane  Time (s)  Penalty (s)
         1   339.453        0.000
         2   344.598        5.145

      Heat  Lane 1  Lane 2
         1  Avon    Cam
         2  Cam     Avon

      Crew  Total penalty (s)
      Avon              5.145
      Cam               5.145

      Spread: 0.000 s (a simple rotation gives 0.000 s)

      """
    regatta = "--length 1000 --lanes 2 --crews Avon,Cam --heats 2 --speed 3.5"
    expect run_command("{regatta} --readings river.csv") == CommandResult { stdout: expected }
  })
}

test "the current comes from readings or a seed, and not both" with scenarios {
  with_tool(() => {
    source = each("", " --seed 1 --readings river.csv")
    expect run_command("{two_crews}{source}")
      == refused("give either --readings or --seed (see --help)")
  })
}

test "an option that's given twice is refused, and not half ignored" with scenarios {
  with_tool(() => {
    write_file("upper.csv", "lane,distance,along\n1,0,0\n2,0,-1\n")
    write_file("lower.csv", "lane,distance,along\n1,1000,0\n2,1000,0\n")
    (option, value) = each(("--readings", "lower.csv"), ("--crews", "C"), ("--heats", "2"))
    expect run_command("{two_crews} --readings upper.csv {option} {value}")
      == refused("{option} was given twice (see --help)")
  })
}

test "bad readings are refused" with scenarios {
  with_tool(() => {
    command = "{two_crews} --readings river.csv"
    expect run_command(command) == refused("river.csv: no such file or folder")

    write_file("river.csv", "lane,distance,along\n1,5,0\n1,5,1\n")
    expect run_command(command) == refused("river.csv: lane 1 has two readings at 5 m")

    write_file("river.csv", "lane,distance,along\n1,0,0\n2,0,0\n2,1000,-10\n")
    expect run_command(command)
      == refused("lane 2 can't be rowed: at 500 m, the current is too strong for the boat")
  })
}

test "a lane that can't be rowed is refused, even if it could be left empty" with scenarios {
  with_tool(() => {
    command = "--length 1000 --lanes 3 --crews A --heats 1 --readings river.csv"
    write_file("river.csv", "lane,distance,along,across\n1,0,0,0\n2,0,0,0\n3,0,0,-5\n")
    expect run_command(command)
      == refused("lane 3 can't be rowed: at 0 m, the current is too strong for the boat")

    // The cross current is interpolated from a lane that's beyond the course.
    write_file("river.csv", "lane,distance,along,across\n1,0,0,0\n5,0,0,11\n")
    expect run_command(command)
      == refused("lane 3 can't be rowed: at 0 m, the current is too strong for the boat")

    write_file("river.csv", "lane,distance,along\n1,0,0\n2,0,-4.9999\n3,0,0\n")
    expect run_command(command)
      == refused("lane 2 takes over 49 days to row, which is too long to count")
  })
}

test "a reading that's too strong blocks its lane, even between two half meters" with scenarios {
  with_tool(() => {
    lane_2 = each("2,100,0\n2,100.25,-10\n2,100.5,0", "2,90,0\n2,100.2,-5.05\n2,110,0")
    write_file("river.csv", "lane,distance,along\n1,0,0\n{lane_2}\n")
    expect run_command("{two_crews} --readings river.csv")
      == refused("lane 2 can't be rowed: at 100 m, the current is too strong for the boat")
  })
}

test "a reading that's too strong blocks a lane between two that can be rowed" with scenarios {
  with_tool(() => {
    write_file("river.csv", "lane,distance,along\n1,0,0\n2,700,0\n2,700.25,-6\n2,700.5,0\n3,0,0\n")
    expect run_command("--length 2000 --lanes 3 --crews Avon,Cam --heats 1 --readings river.csv")
      == refused("lane 2 can't be rowed: at 700 m, the current is too strong for the boat")
  })
}

const three_crews = "--length 1000 --lanes 2 --crews A,B,C"

test "a schedule says who races in each heat" with scenarios {
  with_tool(() => {
    write_file("river.csv", "lane,distance,along\n1,0,0\n2,0,-1\n")
    write_file("heats.csv", "A,B\nA,C\nB,C\n")
    outcome = run_command("{three_crews} --schedule heats.csv --readings river.csv")
    expect outcome.exit_code == 0
    expect outcome.stdout.ends_with("""
      Crew  Total penalty (s)
      A                50.000
      B                50.000
      C                50.000

      Spread: 0.000 s (a simple rotation gives 0.000 s)

      """)
  })
}

test "the heats come from a number or a schedule, and not both" with scenarios {
  with_tool(() => {
    source = each("", " --heats 1 --schedule heats.csv")
    expect run_command("{three_crews} --seed 1{source}")
      == refused("give either --heats or --schedule (see --help)")
  })
}

test "a bad schedule is refused" with scenarios {
  with_tool(() => {
    write_file("heats.csv", "A,B\nC,D\n")
    expect run_command("{three_crews} --seed 1 --schedule heats.csv")
      == refused(`heat 2 has "D", which isn't one of the crews`)
  })
}

test "five crews in five heats rotate through five of six lanes" with scenarios {
  with_tool(() => {
    outcome =
      run_command("--length 2000 --lanes 6 --crews Avon,Cam,Dee,Exe,Fal --heats 5 --seed 28")
    expected = """
      Lane  Time (s)  Penalty (s)
         1   376.365        5.232
         2   371.133        0.000
         3   373.075        1.942
         4   378.792        7.659
         5   382.994       11.861
         6   385.645       14.512

      Heat  Lane 1  Lane 2  Lane 3  Lane 4  Lane 5  Lane 6
         1  Avon    Cam     Dee     Exe     Fal     -
         2  Fal     Avon    Cam     Dee     Exe     -
         3  Exe     Fal     Avon    Cam     Dee     -
         4  Dee     Exe     Fal     Avon    Cam     -
         5  Cam     Dee     Exe     Fal     Avon    -

      Crew  Total penalty (s)
      Avon             26.694
      Cam              26.694
      Dee              26.694
      Exe              26.694
      Fal              26.694

      Spread: 0.000 s (a simple rotation gives 0.000 s)

      """
    expect outcome == CommandResult { stdout: expected }
  })
}

test "six crews in six heats rotate through six of eight lanes" with scenarios {
  with_tool(() => {
    rows = "1,0,0.21\n2,0,0.27\n3,0,0.34\n4,0,0.38\n5,0,0.37\n6,0,0.31\n7,0,0.24\n8,0,0.12\n"
    write_file("river.csv", "lane,distance,along\n{rows}")
    regatta = "--length 2000 --lanes 8 --crews Avon,Cam,Dee,Exe,Fal,Ouse --heats 6"
    outcome = run_command("{regatta} --readings river.csv")
    expected = """
      Lane  Time (s)  Penalty (s)
         1   383.877       12.130
         2   379.507        7.760
         3   374.532        2.785
         4   371.747        0.000
         5   372.439        0.692
         6   376.648        4.901
         7   381.679        9.932
         8   390.625       18.878

      Heat  Lane 1  Lane 2  Lane 3  Lane 4  Lane 5  Lane 6  Lane 7  Lane 8
         1  Avon    Cam     Dee     Exe     Fal     Ouse    -       -
         2  Ouse    Avon    Cam     Dee     Exe     Fal     -       -
         3  Fal     Ouse    Avon    Cam     Dee     Exe     -       -
         4  Exe     Fal     Ouse    Avon    Cam     Dee     -       -
         5  Dee     Exe     Fal     Ouse    Avon    Cam     -       -
         6  Cam     Dee     Exe     Fal     Ouse    Avon    -       -

      Crew  Total penalty (s)
      Avon             28.268
      Cam              28.268
      Dee              28.268
      Exe              28.268
      Fal              28.268
      Ouse             28.268

      Spread: 0.000 s (a simple rotation gives 0.000 s)

      """
    expect outcome == CommandResult { stdout: expected }
  })
}

test "a rotation through the largest heat's lanes is the draw if it has no spread" with scenarios {
  with_tool(() => {
    write_file("heats.csv", "Avon,Cam\nAvon,Dee\nCam,Dee\n")
    write_file("river.csv", "lane,distance,along\n1,0,0.3\n2,0,0.2\n3,0,0.25\n4,0,0.1\n")
    regatta = "--length 2000 --lanes 4 --crews Avon,Cam,Dee --schedule heats.csv"
    outcome = run_command("{regatta} --readings river.csv")
    expected = """
      Lane  Time (s)  Penalty (s)
         1   377.358        0.000
         2   384.615        7.257
         3   380.952        3.594
         4   392.157       14.799

      Heat  Lane 1  Lane 2  Lane 3  Lane 4
         1  Avon    Cam     -       -
         2  Dee     Avon    -       -
         3  Cam     Dee     -       -

      Crew  Total penalty (s)
      Avon              7.257
      Cam               7.257
      Dee               7.257

      Spread: 0.000 s (a simple rotation gives 0.000 s)

      """
    expect outcome == CommandResult { stdout: expected }
  })
}

test "if neither rotation has a spread, the one through all the lanes is the draw" with scenarios {
  with_tool(() => {
    write_file("river.csv", "lane,distance,along\n1,0,0.3\n2,0,0.2\n3,0,0.1\n")
    regatta = "--length 2000 --lanes 3 --crews Avon,Cam --heats 6"
    outcome = run_command("{regatta} --readings river.csv")
    expected = """
      Lane  Time (s)  Penalty (s)
         1   377.358        0.000
         2   384.615        7.257
         3   392.157       14.799

      Heat  Lane 1  Lane 2  Lane 3
         1  Avon    Cam     -
         2  -       Avon    Cam
         3  Cam     -       Avon
         4  Avon    Cam     -
         5  -       Avon    Cam
         6  Cam     -       Avon

      Crew  Total penalty (s)
      Avon             44.112
      Cam              44.112

      Spread: 0.000 s (a simple rotation gives 0.000 s)

      """
    expect outcome == CommandResult { stdout: expected }
  })
}

test "a draw uses a spare lane where that's fairer than either rotation" with scenarios {
  with_tool(() => {
    write_file("heats.csv", "Avon,Dee\nDee,Cam\n")
    write_file("river.csv", "lane,distance,along\n1,0,0.3\n2,0,0.4\n3,0,0.12\n")
    regatta = "--length 2000 --lanes 3 --crews Avon,Cam,Dee --schedule heats.csv"
    outcome = run_command("{regatta} --readings river.csv")
    expected = """
      Lane  Time (s)  Penalty (s)
         1   377.358        6.988
         2   370.370        0.000
         3   390.625       20.255

      Heat  Lane 1  Lane 2  Lane 3
         1  Dee     -       Avon
         2  Dee     -       Cam

      Crew  Total penalty (s)
      Avon             20.255  unluckiest
      Cam              20.255  unluckiest
      Dee              13.976  luckiest

      Spread: 6.279 s (a simple rotation gives 6.988 s)

      """
    expect outcome == CommandResult { stdout: expected }
  })
}

test "the last line gives the rotation through all the lanes where that's the fairer one"
    with scenarios {
  with_tool(() => {
    write_file("heats.csv", "Dee,Cam\nAvon,Cam\n")
    write_file("river.csv", "lane,distance,along\n1,0,0.17\n2,0,0.21\n3,0,0.26\n")
    regatta = "--length 2000 --lanes 3 --crews Avon,Cam,Dee --schedule heats.csv"
    outcome = run_command("{regatta} --readings river.csv")
    expected = """
      Lane  Time (s)  Penalty (s)
         1   386.847        6.619
         2   383.877        3.649
         3   380.228        0.000

      Heat  Lane 1  Lane 2  Lane 3
         1  Dee     Cam     -
         2  Avon    Cam     -

      Crew  Total penalty (s)
      Avon              6.619  luckiest
      Cam               7.298  unluckiest
      Dee               6.619  luckiest

      Spread: 0.679 s (a simple rotation gives 2.970 s)

      """
    expect outcome == CommandResult { stdout: expected }
  })
}

test "five heats of five crews even out, in whatever order each lists them" with scenarios {
  with_tool(() => {
    write_file("heats.csv", "B,C,A,E,D\nC,E,B,D,A\nC,B,E,D,A\nA,D,B,E,C\nC,D,E,B,A\n")
    outcome =
      run_command("--length 2000 --lanes 6 --crews A,B,C,D,E --schedule heats.csv --seed 14")
    expect outcome.exit_code == 0
    expect outcome.stdout.ends_with("Spread: 0.000 s (a simple rotation gives 4.783 s)\n")
  })
}

test "two heats that alternate for six rounds give each crew each lane once" with scenarios {
  with_tool(() => {
    write_file("heats.csv", "A,B,C,D,E,F\nG,H,I,J,K,L\n".repeat(6))
    regatta = "--length 2000 --lanes 6 --crews A,B,C,D,E,F,G,H,I,J,K,L --schedule heats.csv"
    outcome = run_command("{regatta} --seed 28")
    expect outcome.exit_code == 0
    expect outcome.stdout.contains("Spread: 0.000 s")
  })
}

test "whole cycles that the search leaves uneven are drawn by taking turns" with scenarios {
  with_tool(() => {
    write_file(
      "heats.csv",
      "Fal,Avon,Cam,Dee,Exe\nCam,Exe,Dee,Fal,Avon\nCam,Fal,Dee,Avon,Exe\n"
        + "Avon,Fal,Exe,Dee,Cam\nAvon,Dee,Cam,Exe,Fal\n",
    )
    rows = "1,0,0.25\n2,0,0.44\n3,0,0.18\n4,0,0.33\n5,0,0.4\n6,0,0.14\n"
    write_file("river.csv", "lane,distance,along\n{rows}")
    expected = """
      Lane  Time (s)  Penalty (s)
         1   380.952       13.305
         2   367.647        0.000
         3   386.100       18.453
         4   375.235        7.588
         5   370.370        2.723
         6   389.105       21.458

      Heat  Lane 1  Lane 2  Lane 3  Lane 4  Lane 5  Lane 6
         1  Avon    Cam     Dee     Exe     Fal     -
         2  Fal     Avon    Cam     Dee     Exe     -
         3  Exe     Fal     Avon    Cam     Dee     -
         4  Dee     Exe     Fal     Avon    Cam     -
         5  Cam     Dee     Exe     Fal     Avon    -

      Crew  Total penalty (s)
      Avon             42.069
      Cam              42.069
      Dee              42.069
      Exe              42.069
      Fal              42.069

      Spread: 0.000 s (a simple rotation gives 11.147 s)

      """
    regatta = "--length 2000 --lanes 6 --crews Avon,Cam,Dee,Exe,Fal --schedule heats.csv"
    expect run_command("{regatta} --readings river.csv") == CommandResult { stdout: expected }
  })
}

test "other even heats that the search leaves uneven are drawn in equal shares" with scenarios {
  with_tool(() => {
    write_file("heats.csv", "A,B,C,D,E,F\nG,H,I,J,K,L\n".repeat(6))
    rows = "1,0,0.35\n2,0,0.38\n3,0,0.18\n4,0,0.33\n5,0,0.16\n6,0,0.12\n"
    write_file("river.csv", "lane,distance,along\n{rows}")
    expected = """
      Lane  Time (s)  Penalty (s)
         1   373.832        2.085
         2   371.747        0.000
         3   386.100       14.353
         4   375.235        3.488
         5   387.597       15.850
         6   390.625       18.878

      Heat  Lane 1  Lane 2  Lane 3  Lane 4  Lane 5  Lane 6
         1  C       F       A       E       D       B
         2  I       L       G       K       J       H
         3  F       D       E       B       C       A
         4  L       J       K       H       I       G
         5  B       E       D       F       A       C
         6  H       K       J       L       G       I
         7  D       A       F       C       B       E
         8  J       G       L       I       H       K
         9  E       C       B       A       F       D
        10  K       I       H       G       L       J
        11  A       B       C       D       E       F
        12  G       H       I       J       K       L

      Crew  Total penalty (s)
      A                54.654
      B                54.654
      C                54.654
      D                54.654
      E                54.654
      F                54.654
      G                54.654
      H                54.654
      I                54.654
      J                54.654
      K                54.654
      L                54.654

      Spread: 0.000 s (a simple rotation gives 19.844 s)

      """
    regatta = "--length 2000 --lanes 6 --crews A,B,C,D,E,F,G,H,I,J,K,L --schedule heats.csv"
    expect run_command("{regatta} --readings river.csv") == CommandResult { stdout: expected }
  })
}

const six_crews = "--length 2000 --lanes 4 --crews Avon,Cam,Dee,Exe,Fal,Ouse"
const first_round = "{six_crews} --schedule heats.csv --readings morning.csv"

const first_record = """
  heat,lane,crew,penalty
  1,2,Avon,3.594
  1,3,Dee,8.742
  1,4,Cam,6.519
  2,2,Exe,3.594
  2,3,Fal,8.742
  2,4,Ouse,6.519

  """

fn write_first_round() {
  write_file("heats.csv", "Avon,Cam,Dee\nExe,Fal,Ouse\n")
  write_file("morning.csv", "lane,distance,along\n1,0,0.3\n2,0,0.25\n3,0,0.18\n4,0,0.21\n")
}

test "--save writes a record of the draw, and doesn't change the report" with scenarios {
  with_tool(() => {
    write_first_round()
    expected = """
      Lane  Time (s)  Penalty (s)
         1   377.358        0.000
         2   380.952        3.594
         3   386.100        8.742
         4   383.877        6.519

      Heat  Lane 1  Lane 2  Lane 3  Lane 4
         1  -       Avon    Dee     Cam
         2  -       Exe     Fal     Ouse

      Crew  Total penalty (s)
      Avon              3.594  luckiest
      Cam               6.519
      Dee               8.742  unluckiest
      Exe               3.594  luckiest
      Fal               8.742  unluckiest
      Ouse              6.519

      Spread: 5.148 s (a simple rotation gives 8.742 s)

      """
    expect run_command(first_round) == CommandResult { stdout: expected }
    expect run_command("{first_round} --save round1.csv") == CommandResult { stdout: expected }
    expect read_file("round1.csv") == first_record
  })
}

test "--save refuses a path that exists, even on a full disk" with scenarios {
  with_tool(() => {
    write_first_round()
    contents = each("", "keep me")
    write_file("round1.csv", contents)
    if each(false, true) {
      scenarios.main_host().edit_disk(disk => { disk.free_bytes = 0 })
    }

    expect run_command("{first_round} --save round1.csv")
      == refused("round1.csv already exists, and --save never overwrites")
    expect read_file("round1.csv") == contents
  })
}

test "a refused run saves nothing" with scenarios {
  with_tool(() => {
    write_first_round()
    expect run_command("{first_round} --seed 1 --save round1.csv").exit_code == 2
    expect run_command("{two_crews} --seed 7 --speed 0.0001 --save round1.csv").exit_code == 2
    expect read_file("round1.csv") is none
  })
}

test "a disk that fails at any step leaves the whole record, or no file and no report"
    with scenarios {
  with_tool(() => {
    write_first_round()
    step = each(0..10)
    scenarios.main_host().edit_disk(disk => { disk.failing_changes = [step] })
    outcome = run_command("{first_round} --save round1.csv")
    if outcome.exit_code == 0 {
      expect step > 0 and read_file("round1.csv") == first_record
    } else {
      expect outcome.exit_code == 3 and outcome.stdout == "" and read_file("round1.csv") is none
    }
  })
}

// The next round would take part of a record for all of it, whereas it refuses an empty file.
test "a power cut never leaves part of a record, or loses one that was saved"
    with Fs, Disk, FileInfo, FileControl = FakeDisk.new() {
  Disk.power_loss_after = each(0..12)
  var is_saved = true
  save_record("round1.csv", first_record) catch _ { is_saved = false }
  Disk.restart(each(0..10))
  left = io.read_text("round1.csv") catch io.Error { reason: :missing, .. } { "" }
  expect left == first_record or (left == "" and not is_saved)
}

test "of two runs that save to one path, one is refused" with scenarios {
  with_tool(() => {
    scenarios.check_concurrent(
      "{two_crews} --seed 7 --save round1.csv",
      "{two_crews} --seed {each(7, 8)} --save round1.csv",
    )
  })
}

test "a repechage and a final each carry what the round before saved" with scenarios {
  with_tool(() => {
    write_file("round1.csv", first_record)
    write_file("repechage.csv", "Cam,Dee,Exe\n")
    write_file("noon.csv", "lane,distance,along\n1,0,0.22\n2,0,0.31\n3,0,0.27\n4,0,0.16\n")
    repechage = """
      Lane  Time (s)  Penalty (s)
         1   383.142        6.494
         2   376.648        0.000
         3   379.507        2.859
         4   387.597       10.949

      Heat  Lane 1  Lane 2  Lane 3  Lane 4
         3  Exe     Dee     Cam     -

      Crew  Carried (s)  Total penalty (s)
      Avon        3.594              3.594  not racing
      Cam         6.519              9.378
      Dee         8.742              8.742  luckiest
      Exe         3.594             10.088  unluckiest
      Fal         8.742              8.742  not racing
      Ouse        6.519              6.519  not racing

      Spread: 1.346 s (a simple rotation gives 10.313 s)

      """
    second_round = "{six_crews} --schedule repechage.csv --readings noon.csv --rowed round1.csv"
    expect run_command("{second_round} --save round2.csv") == CommandResult { stdout: repechage }

    write_file("final.csv", "Avon,Fal,Ouse,Cam\n")
    write_file("evening.csv", "lane,distance,along\n1,0,0.14\n2,0,0.2\n3,0,0.29\n4,0,0.24\n")
    last_round = "{six_crews} --schedule final.csv --readings evening.csv"
    taken = each("round1.csv", "round2.csv")
    expect run_command("{last_round} --rowed round1.csv --save {taken}")
      == refused("{taken} already exists, and --save never overwrites")
    expect read_file("round1.csv") == first_record
    expect read_file("round2.csv") == first_record + "3,1,Exe,6.494\n3,2,Dee,0.000\n3,3,Cam,2.859\n"

    final = """
      Lane  Time (s)  Penalty (s)
         1   389.105       11.033
         2   384.615        6.543
         3   378.072        0.000
         4   381.679        3.607

      Heat  Lane 1  Lane 2  Lane 3  Lane 4
         4  Avon    Ouse    Cam     Fal

      Crew  Carried (s)  Total penalty (s)
      Avon        3.594             14.627  unluckiest
      Cam         9.378              9.378  luckiest
      Dee         8.742              8.742  not racing
      Exe        10.088             10.088  not racing
      Fal         8.742             12.349
      Ouse        6.519             13.062

      Spread: 5.249 s (a simple rotation gives 12.574 s)

      """
    expect run_command("{last_round} --rowed round2.csv") == CommandResult { stdout: final }
  })
}

test "a record that was typed by hand is carried, and saved again in order" with scenarios {
  with_tool(() => {
    write_file("heats.csv", "Avon,Cam,Exe\nDee,Exe\n")
    write_file("river.csv", "lane,distance,along\n1,0,0.19\n2,0,0.35\n3,0,0.34\n")
    write_file(
      "typed.csv",
      "heat,lane,crew,penalty\n5,8,avon,2.5\n2,1,Cam,0\n,,,\n2,3, AVON ,1.25\n5,2,Fal,30\n\n5,1,Dee,6.004\n",
    )
    expected = """
      Lane  Time (s)  Penalty (s)
         1   192.678        5.762
         2   186.916        0.000
         3   187.266        0.350

      Heat  Lane 1  Lane 2  Lane 3
         6  Cam     Exe     Avon
         7  Exe     Dee     -

      Crew  Carried (s)  Total penalty (s)
      Avon        3.750              4.100  luckiest
      Cam         0.000              5.762
      Dee         6.004              6.004  unluckiest
      Exe         0.000              5.762
      Fal        30.000             30.000  not racing

      Spread: 1.904 s (a simple rotation gives 11.766 s)

      """
    regatta = "--length 1000 --lanes 3 --crews Avon,Cam,Dee,Exe,Fal --schedule heats.csv"
    expect run_command("{regatta} --readings river.csv --rowed typed.csv --save next.csv")
      == CommandResult { stdout: expected }
    expect read_file("next.csv") == """
      heat,lane,crew,penalty
      2,1,Cam,0.000
      2,3,Avon,1.250
      5,1,Dee,6.004
      5,2,Fal,30.000
      5,8,Avon,2.500
      6,1,Cam,5.762
      6,2,Exe,0.000
      6,3,Avon,0.350
      7,1,Exe,5.762
      7,2,Dee,0.000

      """
  })
}

const one_more_heat = "--length 2000 --lanes 3 --crews Avon,Cam,Dee --heats 1 --seed 2"

test "a bad record is refused, and nothing is saved" with scenarios {
  with_tool(() => {
    command = "{one_more_heat} --rowed rowed.csv --save next.csv"
    expect run_command(command) == refused("rowed.csv: no such file or folder")

    write_file(
      "rowed.csv",
      "heat,lane,crew,penalty\n1,1,Avon,0.000\n1,2,Camm,2.604\n1,3,Dee,2.348\n",
    )
    expect run_command(command) == refused(`rowed.csv: row 3: "Camm" isn't one of the crews`)

    write_file(
      "rowed.csv",
      "heat,lane,crew,penalty\n1,1,Avon,0.000\n2,2,Cam,2.604\n1,1,Dee,0.000\n",
    )
    expect run_command(command) == refused("rowed.csv: row 4: heat 1 has lane 1 twice")
    expect read_file("next.csv") is none
  })
}

test "a record with a decimal comma is refused, by a row that counts blank rows" with scenarios {
  with_tool(() => {
    write_file("river.csv", "lane,distance,along\n1,0,0.3\n2,0,0.25\n3,0,0.18\n")
    write_file("round1.csv", "heat,lane,crew,penalty\n1,1,Avon,0\n,,,\n1,2,Cam,3,594\n")
    regatta = "--length 2000 --lanes 3 --crews Avon,Cam --heats 1 --readings river.csv"
    expect run_command("{regatta} --rowed round1.csv")
      == refused(`round1.csv: row 4: "594" is in a column that has no name`)
  })
}

test "a header alone carries nothing, and the draw is as it is without a record" with scenarios {
  with_tool(() => {
    write_file("rowed.csv", "heat,lane,crew,penalty\n")
    fresh = run_command(one_more_heat).stdout
    resumed = run_command("{one_more_heat} --rowed rowed.csv").stdout
    expect table_in(resumed, 1) == table_in(fresh, 1)
    expect table_in(resumed, 2) == table_in(fresh, 2).map(row => [row[0], "0.000"] + row[1..])
  })
}

test "--through drops the later heats from the totals, the numbering and the new record"
    with scenarios {
  with_tool(() => {
    write_file("river.csv", "lane,distance,along\n1,0,0.3\n2,0,0.2\n3,0,0.25\n4,0,0.1\n")
    drawn = """
      heat,lane,crew,penalty
      1,1,Avon,0.000
      1,2,Cam,7.257
      1,3,Dee,3.594
      2,1,Dee,0.000
      2,2,Avon,7.257
      2,3,Cam,3.594
      3,1,Cam,0.000
      3,2,Dee,7.257
      3,3,Avon,3.594
      4,1,Wye,0.000
      4,2,Avon,7.257

      """
    write_file("draw.csv", drawn)
    expected = """
      Lane  Time (s)  Penalty (s)
         1   377.358        0.000
         2   384.615        7.257
         3   380.952        3.594
         4   392.157       14.799

      Heat  Lane 1  Lane 2  Lane 3  Lane 4
         2  Dee     Avon    Cam     -
         3  Cam     Dee     Avon    -

      Crew  Carried (s)  Total penalty (s)
      Avon        0.000             10.851
      Cam         7.257             10.851
      Dee         3.594             10.851

      Spread: 0.000 s (a simple rotation gives 0.000 s)

      """
    regatta = "--length 2000 --lanes 4 --crews Avon,Cam,Dee --heats 2 --readings river.csv"
    expect run_command("{regatta} --rowed draw.csv --through 1 --save next.csv")
      == CommandResult { stdout: expected }
    expect read_file("next.csv") == """
      heat,lane,crew,penalty
      1,1,Avon,0.000
      1,2,Cam,7.257
      1,3,Dee,3.594
      2,1,Dee,0.000
      2,2,Avon,7.257
      2,3,Cam,3.594
      3,1,Cam,0.000
      3,2,Dee,7.257
      3,3,Avon,3.594

      """
  })
}

test "--through is refused without --rowed, or below 0" with scenarios {
  with_tool(() => {
    write_file("rowed.csv", "heat,lane,crew,penalty\n")
    expect run_command("{one_more_heat} --through 0")
      == refused("--through needs --rowed (see --help)")
    expect run_command("{one_more_heat} --rowed rowed.csv --through 0").exit_code == 0

    outcome = run_command("{one_more_heat} --rowed rowed.csv --through -1")
    expect outcome.exit_code == 2 and outcome.stderr.contains("has to be 0 or more")
  })
}

test "a crew that's only in dropped heats has to be in a new one" with scenarios {
  with_tool(() => {
    write_file("rowed.csv", "heat,lane,crew,penalty\n1,1,A,0\n2,1,B,0\n")
    write_file("heats.csv", "C\n")
    command = "{three_crews} --seed 1 --schedule heats.csv --rowed rowed.csv"
    expect run_command("{command} --through 2").exit_code == 0
    expect run_command("{command} --through 1") == refused(`"B" isn't in any heat`)
  })
}

test "a crew with a bye joins --crews in the round that it first races, carrying 0" with scenarios {
  with_tool(() => {
    regatta = "--length 2000 --lanes 3 --seed 2 --schedule heats.csv"
    write_file("heats.csv", "Avon,Cam\n")
    expect run_command("{regatta} --crews Avon,Cam,Dee") == refused(`"Dee" isn't in any heat`)
    expect run_command("{regatta} --crews Avon,Cam --save round1.csv").exit_code == 0

    write_file("heats.csv", "Cam,Dee\n")
    final = run_command("{regatta} --crews Avon,Cam,Dee --rowed round1.csv")
    expect table_in(final.stdout, 2)[2][..2] == ["Dee", "0.000"]
  })
}

// Returns a record's lines for the heats in a report.
fn record_lines(output: Str) -> Text {
  lanes = table_in(output, 0)
  var lines = ""
  for row in table_in(output, 1) {
    for lane, crew in row[1..] {
      if crew != "-" { lines.add("{row[0]},{lane + 1},{crew},{lanes[lane][2]}\n") }
    }
  }

  lines
}

test "over any rounds, the record keeps each report's heats, and each crew carries its last total" (
  rounds: [([[Few; 4]; 2], Few, u64); 3],
) with scenarios {
  with_tool(() => {
    var totals = Map<Text, Int>(), saved = "heat,lane,crew,penalty\n", last_heat = 0
    write_file("round0.csv", saved)
    for round, (picks, lane_count, seed) in rounds {
      heats =
        picks[..].map(row => Set.of(row).keys().first_items(lane_count).map(crew => "c{crew}"))
      racing = Set.of(heats.flat_map(heat => heat))

      // The entry list grows, and changes its order.
      names = Set.of(racing.keys() + totals.keys()).keys().reversed()
      write_file("heats.csv", heats.map(heat => heat.join(",")).join("\n"))
      outcome = run_command(
        "--length 300 --lanes {lane_count} --seed {seed} --crews {names.join(",")} "
          + "--schedule heats.csv --rowed round{round}.csv --save round{round + 1}.csv"
      )
      expect outcome.exit_code == 0
      saved.add(record_lines(outcome.stdout))
      expect read_file("round{round + 1}.csv") == saved

      carried = Map.of(names, name => (name, totals.get(name) else 0))
      totals = check_round(outcome.stdout, carried, heats, last_heat)
      last_heat += heats.size
    }
  })
}

// Checks a report against what each crew should carry into it, and returns the crews' totals.
fn check_round(
  output: Str,
  carried: Map<Text, Int>,
  heats: [List<Text>],
  last_heat: Int,
) -> Map<Text, Int> {
  penalties = table_in(output, 0).map(row => milliseconds_in(row[2]))
  drawn = table_in(output, 1)
  expect drawn.map(row => row[0]) == List.filled_by(heats.size, heat => "{last_heat + heat + 1}")
  expect drawn.map(row => row[1..].filter(cell => cell != "-").sorted())
    == heats.map(crews => crews.sorted())

  var totals = copy carried
  for row in drawn {
    for lane, crew in row[1..] {
      if crew != "-" { totals.get_or_insert(crew, 0) += penalties[lane] }
    }
  }

  racing = Set.of(heats.flat_map(heat => heat))
  ordered = racing.map(name => totals[name]).sorted()
  (low, high) = (ordered[0], ordered[ordered.size - 1])
  expect table_in(output, 2).map(row => row[0]) == carried.keys()
  for row in table_in(output, 2) {
    total = totals[row[0]]
    expect milliseconds_in(row[1]) == carried[row[0]] and milliseconds_in(row[2]) == total
    mark = row[3..].join(" ")
    expect (mark == "not racing") == not racing.has(row[0])
    expect (mark == "luckiest") == (racing.has(row[0]) and total == low < high)
    expect (mark == "unluckiest") == (racing.has(row[0]) and total == high > low)
  }

  largest = heats.map(crews => crews.size).max() else panic("there's a heat")
  to_beat = min(
    spread_in(
      heats,
      penalties,
      (heat, entry) => (last_heat + heat + entry) % penalties.size,
      carried,
    ),
    spread_in(heats, penalties, (heat, entry) => (last_heat + heat + entry) % largest, carried),
  )
  last_line = table_in("\n{output.lines()[output.lines().size - 1]}", 0)[0]
  expect milliseconds_in(last_line[1]) == high - low <= to_beat
  expect milliseconds_in(last_line[7]) == to_beat
  totals
}

test "with --heats, the crews are counted after scratching" with scenarios {
  with_tool(() => {
    write_file("river.csv", "lane,distance,along\n1,0,0.3\n2,0,0.25\n3,0,0.18\n")
    expected = """
      Lane  Time (s)  Penalty (s)
         1   377.358        0.000
         2   380.952        3.594
         3   386.100        8.742

      Heat  Lane 1  Lane 2  Lane 3
         1  Avon    Dee     Exe
         2  Exe     Avon    Dee
         3  Dee     Exe     Avon

      Crew  Total penalty (s)
      Avon             12.336
      Dee              12.336
      Exe              12.336

      Spread: 0.000 s (a simple rotation gives 0.000 s)

      """
    regatta = "--length 2000 --lanes 3 --crews Avon,Cam,Dee,Exe --heats 3 --readings river.csv"
    expect run_command("{regatta} --scratch Cam") == CommandResult { stdout: expected }
  })
}

test "a heat with only scratched crews is passed over, and the same --scratch serves all day"
    with scenarios {
  with_tool(() => {
    regatta = "--length 2000 --lanes 3 --crews Avon,Cam,Dee,Exe,Fal,Ouse"
    write_file("heats.csv", "Cam,Avon,Dee,Fal\nFal,Cam\nAvon,Dee\nExe,Cam,Ouse\nExe,Ouse\n")
    write_file("morning.csv", "lane,distance,along\n1,0,0.3\n2,0,0.25\n3,0,0.18\n")
    heats = """
      Lane  Time (s)  Penalty (s)
         1   377.358        0.000
         2   380.952        3.594
         3   386.100        8.742

      Heat  Lane 1  Lane 2  Lane 3
         1  Avon    Dee     -
         2  Dee     Avon    -
         3  Exe     Ouse    -
         4  Ouse    Exe     -

      Crew  Total penalty (s)
      Avon              3.594
      Dee               3.594
      Exe               3.594
      Ouse              3.594

      Spread: 0.000 s (a simple rotation gives 0.000 s)

      """
    morning = "{regatta} --schedule heats.csv --readings morning.csv"
    expect run_command("{morning} --scratch 'fal, CAM' --save round1.csv")
      == CommandResult { stdout: heats }

    write_file("final.csv", "Ouse,Fal,Avon\nOuse,Avon\n")
    write_file("noon.csv", "lane,distance,along\n1,0,0.22\n2,0,0.31\n3,0,0.27\n")
    final = """
      Lane  Time (s)  Penalty (s)
         1   383.142        6.494
         2   376.648        0.000
         3   379.507        2.859

      Heat  Lane 1  Lane 2  Lane 3
         5  Ouse    Avon    -
         6  Avon    Ouse    -

      Crew  Carried (s)  Total penalty (s)
      Avon        3.594             10.088
      Dee         3.594              3.594  not racing
      Exe         3.594              3.594  not racing
      Ouse        3.594             10.088

      Spread: 0.000 s (a simple rotation gives 0.000 s)

      """
    noon = "{regatta} --schedule final.csv --readings noon.csv"
    expect run_command("{noon} --scratch Cam,Fal --rowed round1.csv")
      == CommandResult { stdout: final }
  })
}

test "a crew that's left alone in its heat still gets a lane" with scenarios {
  with_tool(() => {
    write_file("heats.csv", "Dee,Exe\nDee,Exe\nAvon,Cam\n")
    write_file("river.csv", "lane,distance,along\n1,0,0.2\n2,0,0.3\n")
    expected = """
      Lane  Time (s)  Penalty (s)
         1   384.615        7.257
         2   377.358        0.000

      Heat  Lane 1  Lane 2
         1  Dee     Exe
         2  Exe     Dee
         3  Avon    -

      Crew  Total penalty (s)
      Avon              7.257
      Dee               7.257
      Exe               7.257

      Spread: 0.000 s (a simple rotation gives 0.000 s)

      """
    regatta = "--length 2000 --lanes 2 --crews Avon,Cam,Dee,Exe --schedule heats.csv"
    expect run_command("{regatta} --readings river.csv --scratch Cam")
      == CommandResult { stdout: expected }
  })
}

test "a bad --scratch is refused, and nothing is saved" with scenarios {
  with_tool(() => {
    (names, reason) = each(
      ("Tyne", `--scratch has "Tyne", which isn't one of the crews`),
      ("Dee,Dee", `--scratch has "Dee" twice`),
      ("Dee,", "--scratch has a blank name"),
      ("''", "--scratch has a blank name"),
      ("Dee --scratch Cam", "--scratch was given twice (see --help)"),
      ("Avon,Cam,Dee", "there's no heat left to draw after --scratch"),
    )
    regatta = "--length 2000 --lanes 3 --crews Avon,Cam,Dee --heats 2 --seed 1"
    expect run_command("{regatta} --scratch {names} --save round1.csv") == refused(reason)
    expect read_file("round1.csv") is none
  })
}

// Returns a word as the program gets it from a terminal that sends Latin-1.
fn in_latin_1(word: Str) -> Text {
  system.decode_file_name(word.char_list().map(letter => u8(Int(letter))))
}

test "a name that isn't UTF-8 is refused, and scratches nobody" with scenarios {
  with_tool(() => {
    regatta = "--length 2000 --lanes 3 --heats 2 --seed 1 --save round1.csv"
    expect run_command("{regatta} {in_latin_1("--crews Möwe,Avon,Cam --scratch Müwe")}")
      == refused("--crews has a name that isn't UTF-8 text")
    expect run_command("{regatta} --crews M\u{fffd}we,Avon,Cam --scratch {in_latin_1("Müwe")}")
      == refused("--scratch has a name that isn't UTF-8 text")
    expect read_file("round1.csv") is none
  })
}

test "names that differ only in an accented letter are scratched apart" with scenarios {
  with_tool(() => {
    write_file("river.csv", "lane,distance,along\n1,0,0.3\n2,0,0.25\n3,0,0.18\n")
    expected = """
      Lane  Time (s)  Penalty (s)
         1   377.358        0.000
         2   380.952        3.594
         3   386.100        8.742

      Heat  Lane 1  Lane 2  Lane 3
         1  Möwe    Avon    -
         2  Avon    Möwe    -

      Crew  Total penalty (s)
      Möwe              3.594
      Avon              3.594

      Spread: 0.000 s (a simple rotation gives 0.000 s)

      """
    regatta = "--length 2000 --lanes 3 --crews Möwe,Müwe,Avon --heats 2 --readings river.csv"
    expect run_command("{regatta} --scratch Müwe") == CommandResult { stdout: expected }
  })
}

// Letters of each length, and then bytes that are stray, cut short, too long or not a character's.
const spellings: List<List<u8>> = [
  ['o'],
  [0xc3, 0xb6],
  [0xc3, 0xbc],
  [0xef, 0xbf, 0xbd],
  [0xf0, 0x9f, 0x9a, 0xa3],
  [0xf6],
  [0xfc],
  [0x80],
  [0xe2, 0x82],
  [0xc1, 0xaf],
  [0xed, 0xa0, 0x80],
  [0xf4, 0x90, 0x80, 0x80],
]

fn regatta_with(name: [u8]) -> Text {
  "--length 20 --lanes 2 --heats 1 --seed 1 --crews A,{system.decode_file_name(name)}"
}

test "whatever bytes a name has, only that name scratches its crew" with scenarios {
  with_tool(() => {
    crew = concat(["M", spellings[each(0..spellings.size)], "we"])
    for spelling in spellings {
      name = concat(["M", spelling, "we"])
      outcome = run_command("{regatta_with(crew)} --scratch {system.decode_file_name(name)}")
      expect outcome.exit_code == if name == crew and crew.utf8() is not none { 0 } else { 2 }
    }
  })
}

test "whatever bytes a name has, it's saved as it was typed or else refused" with scenarios {
  with_tool(() => {
    // This last one is UTF-8, but for a character that otherwise stands for a stray byte.
    all = spellings + [copy "\u{10fef6}".bytes]
    crew = concat(["M", all[each(0..all.size)], "we"])
    outcome = run_command("{regatta_with(crew)} --save round1.csv")
    expect outcome.exit_code == if crew.utf8() is none { 2 } else { 0 }
    if read_file("round1.csv") is some(saved) { expect saved.bytes.contains(crew) }
  })
}

test "a schedule with only scratched crews is refused" with scenarios {
  with_tool(() => {
    write_file("rowed.csv", "heat,lane,crew,penalty\n1,1,A,0\n")
    write_file("heats.csv", "B,C\nC\n")
    others = each("--scratch A,B,C", "--scratch B,C --rowed rowed.csv")
    expect run_command("{three_crews} --seed 1 --schedule heats.csv {others}")
      == refused("there's no heat left to draw after --scratch")
  })
}

test "a crew that rowed before it was scratched leaves the report, but not the record"
    with scenarios {
  with_tool(() => {
    rowed = "heat,lane,crew,penalty\n1,1,A,50.000\n1,2,B,900.000\n2,1,B,0.000\n"
    write_file("rowed.csv", rowed)
    write_file("heats.csv", "A,B,C\n")
    write_file("river.csv", "lane,distance,along\n1,0,0\n2,0,-1\n")
    expected = """
      Lane  Time (s)  Penalty (s)
         1   200.000        0.000
         2   250.000       50.000

      Heat  Lane 1  Lane 2
         3  A       C

      Crew  Carried (s)  Total penalty (s)
      A          50.000             50.000
      C           0.000             50.000

      Spread: 0.000 s (a simple rotation gives 0.000 s)

      """
    regatta = "{three_crews} {each("--heats 1", "--schedule heats.csv")} --readings river.csv"
    expect run_command("{regatta} --scratch b --rowed rowed.csv --save next.csv")
      == CommandResult { stdout: expected }
    expect read_file("next.csv") == rowed + "3,1,A,0.000\n3,2,C,50.000\n"
  })
}

test "a spreadsheet's record is carried, and a scratched crew's heat counts in the numbering"
    with scenarios {
  with_tool(() => {
    write_file("river.csv", "lane,distance,along\n1,0,0.3\n2,0,0.25\n3,0,0.18\n")
    write_file(
      "round1.csv",
      ",,\r\nCrew, Penalty ,,LANE,heat,\r\ncam,0,,1,4,\r\nAvon,0,,1,1\r\n,,,,,\r\n"
        + "\"Dee\",5.0000,,2,1,,\r\n",
    )
    expected = """
      Lane  Time (s)  Penalty (s)
         1   377.358        0.000
         2   380.952        3.594
         3   386.100        8.742

      Heat  Lane 1  Lane 2  Lane 3
         5  -       Dee     Avon

      Crew  Carried (s)  Total penalty (s)
      Avon        0.000              8.742  unluckiest
      Dee         5.000              8.594  luckiest

      Spread: 0.148 s (a simple rotation gives 8.594 s)

      """
    regatta = "--length 2000 --lanes 3 --crews Avon,Cam,Dee --heats 1 --readings river.csv"
    expect run_command("{regatta} --rowed round1.csv --scratch Cam")
      == CommandResult { stdout: expected }
  })
}

fn as_rows(heats: [List<Text>]) -> Text { heats.map(heat => heat.join(",")).join("\n") }

// Each of the crews has rowed a heat alone.
fn record_of(crews: [Text]) -> Text {
  "heat,lane,crew,penalty\n" + crews.map(crew => "{crew[1..]},1,{crew},0.{crew[1..]}00\n").join("")
}

test "--scratch, in any order, gives what striking the names out by hand does" (
  picks: [[Few; 4]; 4],
  withdrawn: [Few; 3],
  lane_count: Few,
  all_race: Bool,
  has_rowed: Bool,
  seed: u64,
) with scenarios {
  with_tool(() => {
    var scratched = Set.of(withdrawn).map(crew => "c{crew}"), rng = random.new(seed)
    heats = picks[..].map(row => Set.of(row).map(crew => "c{crew}")) + [["c7"]]
    var names = Set.of(heats.flat_map(heat => heat) + scratched).keys()
    rng.shuffle(edit names)
    left = names.filter(name => not scratched.has(name))
    heats_left = heats.map(heat => heat.filter(name => left.has(name)))
    write_file("heats.csv", as_rows(heats))
    write_file("struck-heats.csv", as_rows(heats_left))

    // The last rowed heat is c7's, which is never scratched, so the two runs number heats alike.
    rowed = record_of(if has_rowed { names.sorted() } else { [] })
    rowed_left = record_of(if has_rowed { left.sorted() } else { [] })
    write_file("rowed.csv", rowed)
    write_file("struck-rowed.csv", rowed_left)

    var given = "--crews {names.join(",")}", struck = "--crews {left.join(",")}"
    given.add(if all_race { " --heats 3" } else { " --schedule heats.csv" })
    struck.add(if all_race { " --heats 3" } else { " --schedule struck-heats.csv" })
    if has_rowed {
      given.add(" --rowed rowed.csv")
      struck.add(" --rowed struck-rowed.csv")
    }

    regatta = "--length 300 --lanes {lane_count} --seed {seed}"
    by_hand = run_command("{regatta} {struck} --save by-hand.csv")
    fits = if all_race {
      left.size <= lane_count
    } else {
      heats_left.all(heat => heat.size <= lane_count)
    }

    expect by_hand.exit_code == if fits { 0 } else { 2 }
    saved = read_file("by-hand.csv").map(text => rowed + text[rowed_left.size..])
    for run_number in 0..2 {
      expect run_command(
        "{regatta} {given} --scratch {scratched.join(",")} --save {run_number}.csv"
      ) == by_hand
      expect read_file("{run_number}.csv") == saved
      scratched.reverse()
    }
  })
}

test "right-to-left names keep their columns, and match their crews when they're copied"
    with scenarios {
  with_tool(() => {
    write_file("river.csv", "lane,distance,along\n1,0,0.3\n2,0,0.25\n3,0,0.18\n")
    (a, b, c) = ("ירדן", "ירקון", "קישון")
    expected = """
      Lane  Time (s)  Penalty (s)
         1   377.358        0.000
         2   380.952        3.594
         3   386.100        8.742

      Heat  Lane 1  Lane 2  Lane 3
         1  |{a}|    |{b}|   |{c}|

      Crew   Total penalty (s)
      |{a}|               0.000  luckiest
      |{b}|              3.594
      |{c}|              8.742  unluckiest

      Spread: 8.742 s (a simple rotation gives 8.742 s)

      """
    regatta = "--length 2000 --lanes 3 --crews {a},{b},{c} --readings river.csv"
    outcome = run_command("{regatta} --heats 1 --save round1.csv")
    expect outcome == CommandResult { stdout: expected.replace("|", "\u{200e}") }
    expect read_file("round1.csv")
      == "heat,lane,crew,penalty\n1,1,{a},0.000\n1,2,{b},3.594\n1,3,{c},8.742\n"

    copied = table_in(outcome.stdout, 2).map(row => copy row[0])
    write_file("heats.csv", copied.join(","))
    write_file("rowed.csv", "heat,lane,crew,penalty\n1,1,{copied[0]},2.5\n")
    final = run_command("{regatta} --schedule heats.csv --rowed rowed.csv --scratch {copied[1]}")
    expect table_in(final.stdout, 2).map(row => copy row[..2])
      == [[copied[0], "2.500"], [copied[2], "0.000"]]
  })
}

test "right-to-left names keep their columns in a later round too" with scenarios {
  with_tool(() => {
    write_file("river.csv", "lane,distance,along\n1,0,0.3\n2,0,0.25\n3,0,0.18\n")
    (a, b) = ("ירדן", "ירקון")
    write_file(
      "round1.csv",
      "heat,lane,crew,penalty\n1,1,Avon,0.000\n1,2,{a},3.594\n1,3,{b},8.742\n",
    )
    expected = """
      Lane  Time (s)  Penalty (s)
         1   377.358        0.000
         2   380.952        3.594
         3   386.100        8.742

      Heat  Lane 1  Lane 2  Lane 3
         2  |{b}|   |{a}|    Avon

      Crew   Carried (s)  Total penalty (s)
      |{a}|         3.594              7.188  luckiest
      |{b}|        8.742              8.742  unluckiest
      Avon         0.000              8.742  unluckiest

      Spread: 1.554 s (a simple rotation gives 17.484 s)

      """
    regatta = "--length 2000 --lanes 3 --crews {a},{b},Avon --heats 1 --readings river.csv"
    expect run_command("{regatta} --rowed round1.csv")
      == CommandResult { stdout: expected.replace("|", "\u{200e}") }
  })
}

const three_heats = "--length 2000 --lanes 3 --crews Avon,Cam,Dee --heats 3 --readings river.csv"

test "blank rows in the readings are passed over, before the header too" with scenarios {
  with_tool(() => {
    write_file(
      "river.csv",
      ",,\r\nlane,distance,along\r\n1,0,0.3\r\n,,\r\n2,0,0.25\r\n , ,\r\n3,0,0.18\r\n,,\r\n",
    )
    expected = """
      Lane  Time (s)  Penalty (s)
         1   377.358        0.000
         2   380.952        3.594
         3   386.100        8.742

      Heat  Lane 1  Lane 2  Lane 3
         1  Avon    Cam     Dee
         2  Dee     Avon    Cam
         3  Cam     Dee     Avon

      Crew  Total penalty (s)
      Avon             12.336
      Cam              12.336
      Dee              12.336

      Spread: 0.000 s (a simple rotation gives 0.000 s)

      """
    expect run_command(three_heats) == CommandResult { stdout: expected }
  })
}

test "blank cells under no column's name are passed over" with scenarios {
  with_tool(() => {
    write_file(
      "river.csv",
      ",lane,distance,,along,\n,1,0,,0.1,\n,1,2000,,0.4,\n,,,,,\n,3,0,,0.2,,\n",
    )
    expected = """
      Lane  Time (s)  Penalty (s)
         1   381.056        0.000
         2   382.801        1.745
         3   384.615        3.559

      Heat  Lane 1  Lane 2  Lane 3
         1  Avon    Cam     Dee
         2  Dee     Avon    Cam
         3  Cam     Dee     Avon

      Crew  Total penalty (s)
      Avon              5.304
      Cam               5.304
      Dee               5.304

      Spread: 0.000 s (a simple rotation gives 0.000 s)

      """
    expect run_command(three_heats) == CommandResult { stdout: expected }
  })
}

test "a reading that stops before its across cell has no cross current" with scenarios {
  with_tool(() => {
    write_file("river.csv", "lane,distance,along,across\n1,0,0.3\n2,0,0.3,0.6\n3,0,0.2,\n")
    expected = """
      Lane  Time (s)  Penalty (s)
         1   377.358        0.000
         2   379.949        2.591
         3   384.615        7.257

      Heat  Lane 1  Lane 2  Lane 3
         1  Avon    Cam     Dee
         2  Dee     Avon    Cam
         3  Cam     Dee     Avon

      Crew  Total penalty (s)
      Avon              9.848
      Cam               9.848
      Dee               9.848

      Spread: 0.000 s (a simple rotation gives 0.000 s)

      """
    expect run_command(three_heats) == CommandResult { stdout: expected }
  })
}

test "readings that lack a cell or have a stray one are refused, by a line that counts blank rows"
    with scenarios {
  with_tool(() => {
    (text, reason) = each(
      (
        "lane,distance,along\n1,0,0.3\n,,\n3,0\n",
        "along: is empty, but must be a number, on line 4",
      ),
      (
        "lane,distance,along,\n1,0,0.3,\n3,0,0,18\n",
        `"18" is in a column that has no name, on line 3`,
      ),
      ("lane,distance,along\n,,\n,,\n", "there are no readings"),
      (",,\n\nlane,distance,along,Lane\n1,0,0,1\n", "two columns have the same name, on line 3"),
      (
        ",,\nlane;distance;along\n1;0;0,3\n",
        `the column "lane;distance;along" isn't lane, distance, along or across`,
      ),
    )
    write_file("river.csv", text)
    expect run_command(three_heats) == refused("river.csv: {reason}")
  })
}

test "a later round's readings may end in a blank row" with scenarios {
  with_tool(() => {
    write_file("river.csv", "lane,distance,along\n1,0,0.3\n2,0,0.25\n3,0,0.18\n,,\n")
    write_file("final.csv", "Dee,Cam\n")
    write_file("round1.csv", "heat,lane,crew,penalty\n1,1,Avon,0.000\n1,2,Cam,3.594\n")
    expected = """
      Lane  Time (s)  Penalty (s)
         1   377.358        0.000
         2   380.952        3.594
         3   386.100        8.742

      Heat  Lane 1  Lane 2  Lane 3
         2  Cam     Dee     -

      Crew  Carried (s)  Total penalty (s)
      Avon        0.000              0.000  not racing
      Cam         3.594              3.594
      Dee         0.000              3.594

      Spread: 0.000 s (a simple rotation gives 0.000 s)

      """
    regatta = "--length 2000 --lanes 3 --crews Avon,Cam,Dee --schedule final.csv"
    expect run_command("{regatta} --readings river.csv --rowed round1.csv")
      == CommandResult { stdout: expected }
  })
}
