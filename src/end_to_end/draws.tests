// Which lanes the crews get.
import random
import server/scenarios { CommandResult, run_command, write_file }
import ../main { with_tool }
import ./fixtures { Few, as_rows, refused, three_in_three_lanes, three_in_two_lanes }
import ./organizer { check_report, table_in }

// A reading's lane, its distance in tens of meters, and its current in centimeters a second.
type Readings = [(Few, u8, i8, i8); 5]

fn readings_file(readings: Readings) -> Text {
  var text = "lane,distance,along,across\n", points = Set<(Int, u8)>()
  for (lane, tens, along, across) in readings {
    if points.add((lane, tens)) { text.add("{lane},{tens}0,{along}e-2,{across}e-2\n") }
  }

  text
}

// The lane table comes first in a report.
fn lane_table_for(crews: Str) -> Text {
  outcome = run_command("--length 500 --lanes 4 --heats 3 --seed 7 --crews {crews}")
  expect outcome.exit_code == 0
  outcome.stdout.cut_text("\n\n").0
}

// This is README.md's first example. If it changes, a published draw can't be made again.
test "a seed always gives the same draw" with scenarios {
  with_tool(() => {
    outcome = run_command("--length 2000 --lanes 4 --crews Avon,Cam,Dee,Exe --heats 3 --seed 2")
    expected = """
      Lane  Time (s)  Penalty (s)
         1   373.427        0.000
         2   376.031        2.604
         3   375.775        2.348
         4   375.077        1.650

      Heat  Lane 1  Lane 2  Lane 3  Lane 4
         1  Avon    Dee     Exe     Cam
         2  Exe     Avon    Dee     Cam
         3  Dee     Exe     Avon    Cam

      Crew  Total penalty (s)
      Avon              4.952  unluckiest
      Cam               4.950  luckiest
      Dee               4.952  unluckiest
      Exe               4.952  unluckiest

      Spread: 0.002 s (a simple rotation gives 2.604 s)

      """
    expect outcome == CommandResult { stdout: expected }
  })
}

test "a lane's penalty doesn't depend on the order of the crews" with scenarios {
  with_tool(() => {
    reordered = each("A,C,B", "B,A,C", "B,C,A", "C,A,B", "C,B,A")
    expect lane_table_for(reordered) == lane_table_for("A,B,C")
  })
}

test "any regatta's report keeps the rules, and has the same lanes with the crews in any order" (
  picks: [[Few; 4]; 3],
  lane_count: Few,
  readings: Readings?,
  seed: u64,
) with scenarios {
  with_tool(() => {
    var regatta = "--length 300 --lanes {lane_count}"
    if readings is some(measured) {
      write_file("river.csv", readings_file(measured))
      regatta.add(" --readings river.csv")
    } else {
      regatta.add(" --seed {seed}")
    }

    var heats =
      picks[..].map(row => Set.of(row).keys().first_items(lane_count).map(crew => "c{crew}"))
    var names = Set.of(heats.flat_map(heat => heat)).keys(), rng = random.new(seed)
    alone = run_command("{regatta} --crews A --heats 1")
    expect alone.exit_code == 0
    for _ in 0..2 {
      write_file("heats.csv", as_rows(heats))
      outcome = run_command("{regatta} --crews {names.join(",")} --schedule heats.csv")
      expect outcome.exit_code == 0
      expect table_in(outcome.stdout, 0) == table_in(alone.stdout, 0)
      _ = check_report(outcome.stdout, names, heats)

      rng.shuffle(edit names)
      for edit heat in heats { rng.shuffle(edit heat) }
    }
  })
}

test "a schedule says who races in each heat" with scenarios {
  with_tool(() => {
    write_file("river.csv", "lane,distance,along\n1,0,0\n2,0,-1\n")
    write_file("heats.csv", "A,B\nA,C\nB,C\n")
    outcome = run_command("{three_in_two_lanes} --schedule heats.csv --readings river.csv")
    expect outcome.exit_code == 0
    expect outcome.stdout.ends_with("""
      Crew  Total penalty (s)
      A                50.000
      B                50.000
      C                50.000

      Spread: 0.000 s (a simple rotation gives 0.000 s)

      """)
  })
}

test "a bad schedule is refused" with scenarios {
  with_tool(() => {
    write_file("heats.csv", "A,B\nC,D\n")
    expect run_command("{three_in_two_lanes} --seed 1 --schedule heats.csv")
      == refused(`heat 2 has "D", which isn't one of the crews`)
  })
}

test "five crews in five heats rotate through five of six lanes" with scenarios {
  with_tool(() => {
    outcome =
      run_command("--length 2000 --lanes 6 --crews Avon,Cam,Dee,Exe,Fal --heats 5 --seed 28")
    expected = """
      Lane  Time (s)  Penalty (s)
         1   376.365        5.232
         2   371.133        0.000
         3   373.075        1.942
         4   378.792        7.659
         5   382.994       11.861
         6   385.645       14.512

      Heat  Lane 1  Lane 2  Lane 3  Lane 4  Lane 5  Lane 6
         1  Avon    Cam     Dee     Exe     Fal     -
         2  Fal     Avon    Cam     Dee     Exe     -
         3  Exe     Fal     Avon    Cam     Dee     -
         4  Dee     Exe     Fal     Avon    Cam     -
         5  Cam     Dee     Exe     Fal     Avon    -

      Crew  Total penalty (s)
      Avon             26.694
      Cam              26.694
      Dee              26.694
      Exe              26.694
      Fal              26.694

      Spread: 0.000 s (a simple rotation gives 0.000 s)

      """
    expect outcome == CommandResult { stdout: expected }
  })
}

test "six crews in six heats rotate through six of eight lanes" with scenarios {
  with_tool(() => {
    rows = "1,0,0.21\n2,0,0.27\n3,0,0.34\n4,0,0.38\n5,0,0.37\n6,0,0.31\n7,0,0.24\n8,0,0.12\n"
    write_file("river.csv", "lane,distance,along\n{rows}")
    regatta = "--length 2000 --lanes 8 --crews Avon,Cam,Dee,Exe,Fal,Ouse --heats 6"
    outcome = run_command("{regatta} --readings river.csv")
    expected = """
      Lane  Time (s)  Penalty (s)
         1   383.877       12.130
         2   379.507        7.760
         3   374.532        2.785
         4   371.747        0.000
         5   372.439        0.692
         6   376.648        4.901
         7   381.679        9.932
         8   390.625       18.878

      Heat  Lane 1  Lane 2  Lane 3  Lane 4  Lane 5  Lane 6  Lane 7  Lane 8
         1  Avon    Cam     Dee     Exe     Fal     Ouse    -       -
         2  Ouse    Avon    Cam     Dee     Exe     Fal     -       -
         3  Fal     Ouse    Avon    Cam     Dee     Exe     -       -
         4  Exe     Fal     Ouse    Avon    Cam     Dee     -       -
         5  Dee     Exe     Fal     Ouse    Avon    Cam     -       -
         6  Cam     Dee     Exe     Fal     Ouse    Avon    -       -

      Crew  Total penalty (s)
      Avon             28.268
      Cam              28.268
      Dee              28.268
      Exe              28.268
      Fal              28.268
      Ouse             28.268

      Spread: 0.000 s (a simple rotation gives 0.000 s)

      """
    expect outcome == CommandResult { stdout: expected }
  })
}

test "a rotation through the largest heat's lanes is the draw if it has no spread" with scenarios {
  with_tool(() => {
    write_file("heats.csv", "Avon,Cam\nAvon,Dee\nCam,Dee\n")
    write_file("river.csv", "lane,distance,along\n1,0,0.3\n2,0,0.2\n3,0,0.25\n4,0,0.1\n")
    regatta = "--length 2000 --lanes 4 --crews Avon,Cam,Dee --schedule heats.csv"
    outcome = run_command("{regatta} --readings river.csv")
    expected = """
      Lane  Time (s)  Penalty (s)
         1   377.358        0.000
         2   384.615        7.257
         3   380.952        3.594
         4   392.157       14.799

      Heat  Lane 1  Lane 2  Lane 3  Lane 4
         1  Avon    Cam     -       -
         2  Dee     Avon    -       -
         3  Cam     Dee     -       -

      Crew  Total penalty (s)
      Avon              7.257
      Cam               7.257
      Dee               7.257

      Spread: 0.000 s (a simple rotation gives 0.000 s)

      """
    expect outcome == CommandResult { stdout: expected }
  })
}

test "if neither rotation has a spread, the one through all the lanes is the draw" with scenarios {
  with_tool(() => {
    write_file("river.csv", "lane,distance,along\n1,0,0.3\n2,0,0.2\n3,0,0.1\n")
    regatta = "--length 2000 --lanes 3 --crews Avon,Cam --heats 6"
    outcome = run_command("{regatta} --readings river.csv")
    expected = """
      Lane  Time (s)  Penalty (s)
         1   377.358        0.000
         2   384.615        7.257
         3   392.157       14.799

      Heat  Lane 1  Lane 2  Lane 3
         1  Avon    Cam     -
         2  -       Avon    Cam
         3  Cam     -       Avon
         4  Avon    Cam     -
         5  -       Avon    Cam
         6  Cam     -       Avon

      Crew  Total penalty (s)
      Avon             44.112
      Cam              44.112

      Spread: 0.000 s (a simple rotation gives 0.000 s)

      """
    expect outcome == CommandResult { stdout: expected }
  })
}

test "a draw uses a spare lane where that's fairer than either rotation" with scenarios {
  with_tool(() => {
    write_file("heats.csv", "Avon,Dee\nDee,Cam\n")
    write_file("river.csv", "lane,distance,along\n1,0,0.3\n2,0,0.4\n3,0,0.12\n")
    regatta = "{three_in_three_lanes} --schedule heats.csv"
    outcome = run_command("{regatta} --readings river.csv")
    expected = """
      Lane  Time (s)  Penalty (s)
         1   377.358        6.988
         2   370.370        0.000
         3   390.625       20.255

      Heat  Lane 1  Lane 2  Lane 3
         1  Dee     -       Avon
         2  Dee     -       Cam

      Crew  Total penalty (s)
      Avon             20.255  unluckiest
      Cam              20.255  unluckiest
      Dee              13.976  luckiest

      Spread: 6.279 s (a simple rotation gives 6.988 s)

      """
    expect outcome == CommandResult { stdout: expected }
  })
}

test "the last line gives the rotation through all the lanes where that's the fairer one"
    with scenarios {
  with_tool(() => {
    write_file("heats.csv", "Dee,Cam\nAvon,Cam\n")
    write_file("river.csv", "lane,distance,along\n1,0,0.17\n2,0,0.21\n3,0,0.26\n")
    regatta = "{three_in_three_lanes} --schedule heats.csv"
    outcome = run_command("{regatta} --readings river.csv")
    expected = """
      Lane  Time (s)  Penalty (s)
         1   386.847        6.619
         2   383.877        3.649
         3   380.228        0.000

      Heat  Lane 1  Lane 2  Lane 3
         1  Dee     Cam     -
         2  Avon    Cam     -

      Crew  Total penalty (s)
      Avon              6.619  luckiest
      Cam               7.298  unluckiest
      Dee               6.619  luckiest

      Spread: 0.679 s (a simple rotation gives 2.970 s)

      """
    expect outcome == CommandResult { stdout: expected }
  })
}

test "five heats of five crews even out, in whatever order each lists them" with scenarios {
  with_tool(() => {
    write_file("heats.csv", "B,C,A,E,D\nC,E,B,D,A\nC,B,E,D,A\nA,D,B,E,C\nC,D,E,B,A\n")
    outcome =
      run_command("--length 2000 --lanes 6 --crews A,B,C,D,E --schedule heats.csv --seed 14")
    expect outcome.exit_code == 0
    expect outcome.stdout.ends_with("Spread: 0.000 s (a simple rotation gives 4.783 s)\n")
  })
}

test "two heats that alternate for six rounds give each crew each lane once" with scenarios {
  with_tool(() => {
    write_file("heats.csv", "A,B,C,D,E,F\nG,H,I,J,K,L\n".repeat(6))
    regatta = "--length 2000 --lanes 6 --crews A,B,C,D,E,F,G,H,I,J,K,L --schedule heats.csv"
    outcome = run_command("{regatta} --seed 28")
    expect outcome.exit_code == 0
    expect outcome.stdout.contains("Spread: 0.000 s")
  })
}

test "whole cycles that the search leaves uneven are drawn by taking turns" with scenarios {
  with_tool(() => {
    write_file(
      "heats.csv",
      "Fal,Avon,Cam,Dee,Exe\nCam,Exe,Dee,Fal,Avon\nCam,Fal,Dee,Avon,Exe\n"
        + "Avon,Fal,Exe,Dee,Cam\nAvon,Dee,Cam,Exe,Fal\n",
    )
    rows = "1,0,0.25\n2,0,0.44\n3,0,0.18\n4,0,0.33\n5,0,0.4\n6,0,0.14\n"
    write_file("river.csv", "lane,distance,along\n{rows}")
    expected = """
      Lane  Time (s)  Penalty (s)
         1   380.952       13.305
         2   367.647        0.000
         3   386.100       18.453
         4   375.235        7.588
         5   370.370        2.723
         6   389.105       21.458

      Heat  Lane 1  Lane 2  Lane 3  Lane 4  Lane 5  Lane 6
         1  Avon    Cam     Dee     Exe     Fal     -
         2  Fal     Avon    Cam     Dee     Exe     -
         3  Exe     Fal     Avon    Cam     Dee     -
         4  Dee     Exe     Fal     Avon    Cam     -
         5  Cam     Dee     Exe     Fal     Avon    -

      Crew  Total penalty (s)
      Avon             42.069
      Cam              42.069
      Dee              42.069
      Exe              42.069
      Fal              42.069

      Spread: 0.000 s (a simple rotation gives 11.147 s)

      """
    regatta = "--length 2000 --lanes 6 --crews Avon,Cam,Dee,Exe,Fal --schedule heats.csv"
    expect run_command("{regatta} --readings river.csv") == CommandResult { stdout: expected }
  })
}

test "other even heats that the search leaves uneven are drawn in equal shares" with scenarios {
  with_tool(() => {
    write_file("heats.csv", "A,B,C,D,E,F\nG,H,I,J,K,L\n".repeat(6))
    rows = "1,0,0.35\n2,0,0.38\n3,0,0.18\n4,0,0.33\n5,0,0.16\n6,0,0.12\n"
    write_file("river.csv", "lane,distance,along\n{rows}")
    expected = """
      Lane  Time (s)  Penalty (s)
         1   373.832        2.085
         2   371.747        0.000
         3   386.100       14.353
         4   375.235        3.488
         5   387.597       15.850
         6   390.625       18.878

      Heat  Lane 1  Lane 2  Lane 3  Lane 4  Lane 5  Lane 6
         1  C       F       A       E       D       B
         2  I       L       G       K       J       H
         3  F       D       E       B       C       A
         4  L       J       K       H       I       G
         5  B       E       D       F       A       C
         6  H       K       J       L       G       I
         7  D       A       F       C       B       E
         8  J       G       L       I       H       K
         9  E       C       B       A       F       D
        10  K       I       H       G       L       J
        11  A       B       C       D       E       F
        12  G       H       I       J       K       L

      Crew  Total penalty (s)
      A                54.654
      B                54.654
      C                54.654
      D                54.654
      E                54.654
      F                54.654
      G                54.654
      H                54.654
      I                54.654
      J                54.654
      K                54.654
      L                54.654

      Spread: 0.000 s (a simple rotation gives 19.844 s)

      """
    regatta = "--length 2000 --lanes 6 --crews A,B,C,D,E,F,G,H,I,J,K,L --schedule heats.csv"
    expect run_command("{regatta} --readings river.csv") == CommandResult { stdout: expected }
  })
}
