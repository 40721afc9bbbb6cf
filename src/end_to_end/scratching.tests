// Crews that withdraw, with --scratch.
import random
import server/scenarios { CommandResult, read_file, run_command, write_file }
import ../main { with_tool }
import ./fixtures {
  Few, as_rows, refused, three_in_three_lanes, three_in_two_lanes, three_lane_river,
}

// Each of the crews has rowed a heat alone.
fn record_of(crews: [Text]) -> Text {
  "heat,lane,crew,penalty\n" + crews.map(crew => "{crew[1..]},1,{crew},0.{crew[1..]}00\n").join("")
}

test "with --heats, the crews are counted after scratching" with scenarios {
  with_tool(() => {
    write_file("river.csv", three_lane_river)
    expected = """
      Lane  Time (s)  Penalty (s)
         1   377.358        0.000
         2   380.952        3.594
         3   386.100        8.742

      Heat  Lane 1  Lane 2  Lane 3
         1  Avon    Dee     Exe
         2  Exe     Avon    Dee
         3  Dee     Exe     Avon

      Crew  Total penalty (s)
      Avon             12.336
      Dee              12.336
      Exe              12.336

      Spread: 0.000 s (a simple rotation gives 0.000 s)

      """
    regatta = "--length 2000 --lanes 3 --crews Avon,Cam,Dee,Exe --heats 3 --readings river.csv"
    expect run_command("{regatta} --scratch Cam") == CommandResult { stdout: expected }
  })
}

test "a heat with only scratched crews is passed over, and the same --scratch serves all day"
    with scenarios {
  with_tool(() => {
    regatta = "--length 2000 --lanes 3 --crews Avon,Cam,Dee,Exe,Fal,Ouse"
    write_file("heats.csv", "Cam,Avon,Dee,Fal\nFal,Cam\nAvon,Dee\nExe,Cam,Ouse\nExe,Ouse\n")
    write_file("morning.csv", three_lane_river)
    heats = """
      Lane  Time (s)  Penalty (s)
         1   377.358        0.000
         2   380.952        3.594
         3   386.100        8.742

      Heat  Lane 1  Lane 2  Lane 3
         1  Avon    Dee     -
         2  Dee     Avon    -
         3  Exe     Ouse    -
         4  Ouse    Exe     -

      Crew  Total penalty (s)
      Avon              3.594
      Dee               3.594
      Exe               3.594
      Ouse              3.594

      Spread: 0.000 s (a simple rotation gives 0.000 s)

      """
    morning = "{regatta} --schedule heats.csv --readings morning.csv"
    expect run_command("{morning} --scratch 'fal, CAM' --save round1.csv")
      == CommandResult { stdout: heats }

    write_file("final.csv", "Ouse,Fal,Avon\nOuse,Avon\n")
    write_file("noon.csv", "lane,distance,along\n1,0,0.22\n2,0,0.31\n3,0,0.27\n")
    final = """
      Lane  Time (s)  Penalty (s)
         1   383.142        6.494
         2   376.648        0.000
         3   379.507        2.859

      Heat  Lane 1  Lane 2  Lane 3
         5  Ouse    Avon    -
         6  Avon    Ouse    -

      Crew  Carried (s)  Total penalty (s)
      Avon        3.594             10.088
      Dee         3.594              3.594  not racing
      Exe         3.594              3.594  not racing
      Ouse        3.594             10.088

      Spread: 0.000 s (a simple rotation gives 0.000 s)

      """
    noon = "{regatta} --schedule final.csv --readings noon.csv"
    expect run_command("{noon} --scratch Cam,Fal --rowed round1.csv")
      == CommandResult { stdout: final }
  })
}

test "a crew that's left alone in its heat still gets a lane" with scenarios {
  with_tool(() => {
    write_file("heats.csv", "Dee,Exe\nDee,Exe\nAvon,Cam\n")
    write_file("river.csv", "lane,distance,along\n1,0,0.2\n2,0,0.3\n")
    expected = """
      Lane  Time (s)  Penalty (s)
         1   384.615        7.257
         2   377.358        0.000

      Heat  Lane 1  Lane 2
         1  Dee     Exe
         2  Exe     Dee
         3  Avon    -

      Crew  Total penalty (s)
      Avon              7.257
      Dee               7.257
      Exe               7.257

      Spread: 0.000 s (a simple rotation gives 0.000 s)

      """
    regatta = "--length 2000 --lanes 2 --crews Avon,Cam,Dee,Exe --schedule heats.csv"
    expect run_command("{regatta} --readings river.csv --scratch Cam")
      == CommandResult { stdout: expected }
  })
}

test "a crew that rowed before it was scratched leaves the report, but not the record"
    with scenarios {
  with_tool(() => {
    rowed = "heat,lane,crew,penalty\n1,1,A,50.000\n1,2,B,900.000\n2,1,B,0.000\n"
    write_file("rowed.csv", rowed)
    write_file("heats.csv", "A,B,C\n")
    write_file("river.csv", "lane,distance,along\n1,0,0\n2,0,-1\n")
    expected = """
      Lane  Time (s)  Penalty (s)
         1   200.000        0.000
         2   250.000       50.000

      Heat  Lane 1  Lane 2
         3  A       C

      Crew  Carried (s)  Total penalty (s)
      A          50.000             50.000
      C           0.000             50.000

      Spread: 0.000 s (a simple rotation gives 0.000 s)

      """
    regatta =
      "{three_in_two_lanes} {each("--heats 1", "--schedule heats.csv")} --readings river.csv"
    expect run_command("{regatta} --scratch b --rowed rowed.csv --save next.csv")
      == CommandResult { stdout: expected }
    expect read_file("next.csv") == rowed + "3,1,A,0.000\n3,2,C,50.000\n"
  })
}

test "a spreadsheet's record is carried, and a scratched crew's heat counts in the numbering"
    with scenarios {
  with_tool(() => {
    write_file("river.csv", three_lane_river)
    write_file(
      "round1.csv",
      ",,\r\nCrew, Penalty ,,LANE,heat,\r\ncam,0,,1,4,\r\nAvon,0,,1,1\r\n,,,,,\r\n"
        + "\"Dee\",5.0000,,2,1,,\r\n",
    )
    expected = """
      Lane  Time (s)  Penalty (s)
         1   377.358        0.000
         2   380.952        3.594
         3   386.100        8.742

      Heat  Lane 1  Lane 2  Lane 3
         5  -       Dee     Avon

      Crew  Carried (s)  Total penalty (s)
      Avon        0.000              8.742  unluckiest
      Dee         5.000              8.594  luckiest

      Spread: 0.148 s (a simple rotation gives 8.594 s)

      """
    regatta = "{three_in_three_lanes} --heats 1 --readings river.csv"
    expect run_command("{regatta} --rowed round1.csv --scratch Cam")
      == CommandResult { stdout: expected }
  })
}

test "--scratch, in any order, gives what striking the names out by hand does" (
  picks: [[Few; 4]; 4],
  withdrawn: [Few; 3],
  lane_count: Few,
  all_race: Bool,
  has_rowed: Bool,
  seed: u64,
) with scenarios {
  with_tool(() => {
    var scratched = Set.of(withdrawn).map(crew => "c{crew}"), rng = random.new(seed)
    heats = picks[..].map(row => Set.of(row).map(crew => "c{crew}")) + [["c7"]]
    var names = Set.of(heats.flat_map(heat => heat) + scratched).keys()
    rng.shuffle(edit names)
    left = names.filter(name => not scratched.has(name))
    heats_left = heats.map(heat => heat.filter(name => left.has(name)))
    write_file("heats.csv", as_rows(heats))
    write_file("struck-heats.csv", as_rows(heats_left))

    // The last rowed heat is c7's, which is never scratched, so the two runs number heats alike.
    rowed = record_of(if has_rowed { names.sorted() } else { [] })
    rowed_left = record_of(if has_rowed { left.sorted() } else { [] })
    write_file("rowed.csv", rowed)
    write_file("struck-rowed.csv", rowed_left)

    var given = "--crews {names.join(",")}", struck = "--crews {left.join(",")}"
    given.add(if all_race { " --heats 3" } else { " --schedule heats.csv" })
    struck.add(if all_race { " --heats 3" } else { " --schedule struck-heats.csv" })
    if has_rowed {
      given.add(" --rowed rowed.csv")
      struck.add(" --rowed struck-rowed.csv")
    }

    regatta = "--length 300 --lanes {lane_count} --seed {seed}"
    by_hand = run_command("{regatta} {struck} --save by-hand.csv")
    fits = if all_race {
      left.size <= lane_count
    } else {
      heats_left.all(heat => heat.size <= lane_count)
    }

    expect by_hand.exit_code == if fits { 0 } else { 2 }
    saved = read_file("by-hand.csv").map(text => rowed + text[rowed_left.size..])
    for run_number in 0..2 {
      expect run_command(
        "{regatta} {given} --scratch {scratched.join(",")} --save {run_number}.csv"
      ) == by_hand
      expect read_file("{run_number}.csv") == saved
      scratched.reverse()
    }
  })
}

test "a bad --scratch is refused, and nothing is saved" with scenarios {
  with_tool(() => {
    (names, reason) = each(
      ("Tyne", `--scratch has "Tyne", which isn't one of the crews`),
      ("Dee,Dee", `--scratch has "Dee" twice`),
      ("Dee,", "--scratch has a blank name"),
      ("''", "--scratch has a blank name"),
      ("Dee --scratch Cam", "--scratch was given twice (see --help)"),
      ("Avon,Cam,Dee", "there's no heat left to draw after --scratch"),
    )
    regatta = "{three_in_three_lanes} --heats 2 --seed 1"
    expect run_command("{regatta} --scratch {names} --save round1.csv") == refused(reason)
    expect read_file("round1.csv") is none
  })
}

test "--crews is checked with the scratched crews in it" with scenarios {
  with_tool(() => {
    expect run_command(
      "--length 500 --lanes 3 --heats 1 --seed 1 --crews Avon,Cam,cam --scratch Cam"
    ) == refused(`two crews are called "cam"`)
  })
}

test "a schedule with only scratched crews is refused" with scenarios {
  with_tool(() => {
    write_file("rowed.csv", "heat,lane,crew,penalty\n1,1,A,0\n")
    write_file("heats.csv", "B,C\nC\n")
    others = each("--scratch A,B,C", "--scratch B,C --rowed rowed.csv")
    expect run_command("{three_in_two_lanes} --seed 1 --schedule heats.csv {others}")
      == refused("there's no heat left to draw after --scratch")
  })
}
