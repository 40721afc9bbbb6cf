// These tests run the real main on a simulated machine.
import server/scenarios { CommandResult, run_command, write_file }

fn with_tool(scene: fn()) { scenarios.run(main, autostart: false, scene) }

fn refused(message: Str) -> CommandResult {
  CommandResult { exit_code: 2, stderr: "fairlanes: {message}\n" }
}

test "a boat that's too slow for the river is refused" with scenarios {
  with_tool(() => {
    expect run_command("--length 2000 --lanes 4 --crews A,B --heats 2 --seed 7 --speed 0.0001")
      == refused("lane 1 can't be rowed: at 0 m, the current is too strong for the boat")
  })
}

test "a number that's out of range is refused" with scenarios {
  with_tool(() => {
    (option, others) = each(
      ("--length 0", "--lanes 4 --heats 2"),
      ("--lanes 0", "--length 2000 --heats 2"),
      ("--heats 0", "--length 2000 --lanes 4"),
      ("--speed 0", "--length 2000 --lanes 4 --heats 2"),
      ("--speed inf", "--length 2000 --lanes 4 --heats 2"),
      ("--speed nan", "--length 2000 --lanes 4 --heats 2"),
    )
    outcome = run_command("{option} {others} --crews A,B --seed 7")
    expect outcome.exit_code == 2 and outcome.stdout == ""
    expect outcome.stderr.contains(option.cut(' ').0)
  })
}

test "crews that can't be drawn are refused" with scenarios {
  with_tool(() => {
    regatta = "--length 500 --lanes 2 --heats 2 --seed 7"
    expect run_command("{regatta} --crews A,B,C")
      == refused("3 crews can't all race in 2 lanes, so say who races in each heat with --schedule")
    expect run_command("{regatta} --crews A,a") == refused(`two crews are called "a"`)
    expect run_command("{regatta} --crews A,") == refused("a crew's name is blank")
  })
}

// The lane table comes first in a report.
fn lane_table_for(crews: Str) -> Text {
  outcome = run_command("--length 500 --lanes 4 --heats 3 --seed 7 --crews {crews}")
  expect outcome.exit_code == 0
  outcome.stdout.cut_text("\n\n").0
}

test "a lane's penalty doesn't depend on the order of the crews" with scenarios {
  with_tool(() => {
    reordered = each("A,C,B", "B,A,C", "B,C,A", "C,A,B", "C,B,A")
    expect lane_table_for(reordered) == lane_table_for("A,B,C")
  })
}

// This is README.md's first example. If it changes, a published draw can't be made again.
test "a seed always gives the same draw" with scenarios {
  with_tool(() => {
    outcome = run_command("--length 2000 --lanes 4 --crews Avon,Cam,Dee,Exe --heats 3 --seed 2")
    expected = """
      Lane  Time (s)  Penalty (s)
         1   373.427        0.000
         2   376.031        2.604
         3   375.775        2.348
         4   375.077        1.650

      Heat  Lane 1  Lane 2  Lane 3  Lane 4
         1  Avon    Dee     Exe     Cam
         2  Exe     Avon    Dee     Cam
         3  Dee     Exe     Avon    Cam

      Crew  Total penalty (s)
      Avon              4.952  unluckiest
      Cam               4.950  luckiest
      Dee               4.952  unluckiest
      Exe               4.952  unluckiest

      Spread: 0.002 s (a simple rotation gives 2.604 s)

      """
    expect outcome == CommandResult { stdout: expected }
  })
}

const two_crews = "--length 1000 --lanes 2 --crews A,B --heats 1"

test "measured readings set the lanes' times" with scenarios {
  with_tool(() => {
    write_file("river.csv", "lane,distance,along\n1,0,-2\n2,0,1\n")
    outcome = run_command("{two_crews} --speed 4 --readings river.csv")
    expect outcome.exit_code == 0
    expect outcome.stdout.lines()[1..3]
      == ["   1   500.000      300.000", "   2   200.000        0.000"]
  })
}

test "the current comes from readings or a seed, and not both" with scenarios {
  with_tool(() => {
    source = each("", " --seed 1 --readings river.csv")
    expect run_command("{two_crews}{source}")
      == refused("give either --readings or --seed (see --help)")
  })
}

test "bad readings are refused" with scenarios {
  with_tool(() => {
    command = "{two_crews} --readings river.csv"
    expect run_command(command) == refused("river.csv: no such file or folder")

    write_file("river.csv", "lane,distance,along\n1,5,0\n1,5,1\n")
    expect run_command(command) == refused("river.csv: lane 1 has two readings at 5 m")

    write_file("river.csv", "lane,distance,along\n1,0,0\n2,0,0\n2,1000,-10\n")
    expect run_command(command)
      == refused("lane 2 can't be rowed: at 500 m, the current is too strong for the boat")
  })
}

const three_crews = "--length 1000 --lanes 2 --crews A,B,C"

test "a schedule says who races in each heat" with scenarios {
  with_tool(() => {
    write_file("river.csv", "lane,distance,along\n1,0,0\n2,0,-1\n")
    write_file("heats.csv", "A,B\nA,C\nB,C\n")
    outcome = run_command("{three_crews} --schedule heats.csv --readings river.csv")
    expect outcome.exit_code == 0
    expect outcome.stdout.ends_with("""
      Crew  Total penalty (s)
      A                50.000
      B                50.000
      C                50.000

      Spread: 0.000 s (a simple rotation gives 0.000 s)

      """)
  })
}

test "the heats come from a number or a schedule, and not both" with scenarios {
  with_tool(() => {
    source = each("", " --heats 1 --schedule heats.csv")
    expect run_command("{three_crews} --seed 1{source}")
      == refused("give either --heats or --schedule (see --help)")
  })
}

test "a bad schedule is refused" with scenarios {
  with_tool(() => {
    write_file("heats.csv", "A,B\nC,D\n")
    expect run_command("{three_crews} --seed 1 --schedule heats.csv")
      == refused(`heat 2 has "D", which isn't one of the crews`)
  })
}
