// Carrying a record into a later round, with --rowed and --through.
import server/scenarios { CommandResult, read_file, run_command, write_file }
import ../main { with_tool }
import ./fixtures {
  Few, as_rows, first_record, refused, six_in_four_lanes, three_in_three_lanes, three_in_two_lanes,
  three_lane_river,
}
import ./organizer { Rowed, check_report, record_lines, table_in }

test "a repechage and a final each carry what the round before saved" with scenarios {
  with_tool(() => {
    write_file("round1.csv", first_record)
    write_file("repechage.csv", "Cam,Dee,Exe\n")
    write_file("noon.csv", "lane,distance,along\n1,0,0.22\n2,0,0.31\n3,0,0.27\n4,0,0.16\n")
    repechage = """
      Lane  Time (s)  Penalty (s)
         1   383.142        6.494
         2   376.648        0.000
         3   379.507        2.859
         4   387.597       10.949

      Heat  Lane 1  Lane 2  Lane 3  Lane 4
         3  Exe     Dee     Cam     -

      Crew  Carried (s)  Total penalty (s)
      Avon        3.594              3.594  not racing
      Cam         6.519              9.378
      Dee         8.742              8.742  luckiest
      Exe         3.594             10.088  unluckiest
      Fal         8.742              8.742  not racing
      Ouse        6.519              6.519  not racing

      Spread: 1.346 s (a simple rotation gives 10.313 s)

      """
    second_round =
      "{six_in_four_lanes} --schedule repechage.csv --readings noon.csv --rowed round1.csv"
    expect run_command("{second_round} --save round2.csv") == CommandResult { stdout: repechage }

    write_file("final.csv", "Avon,Fal,Ouse,Cam\n")
    write_file("evening.csv", "lane,distance,along\n1,0,0.14\n2,0,0.2\n3,0,0.29\n4,0,0.24\n")
    last_round = "{six_in_four_lanes} --schedule final.csv --readings evening.csv"
    taken = each("round1.csv", "round2.csv")
    expect run_command("{last_round} --rowed round1.csv --save {taken}")
      == refused("{taken} already exists, and --save never overwrites")
    expect read_file("round1.csv") == first_record
    expect read_file("round2.csv") == first_record + "3,1,Exe,6.494\n3,2,Dee,0.000\n3,3,Cam,2.859\n"

    final = """
      Lane  Time (s)  Penalty (s)
         1   389.105       11.033
         2   384.615        6.543
         3   378.072        0.000
         4   381.679        3.607

      Heat  Lane 1  Lane 2  Lane 3  Lane 4
         4  Avon    Ouse    Cam     Fal

      Crew  Carried (s)  Total penalty (s)
      Avon        3.594             14.627  unluckiest
      Cam         9.378              9.378  luckiest
      Dee         8.742              8.742  not racing
      Exe        10.088             10.088  not racing
      Fal         8.742             12.349
      Ouse        6.519             13.062

      Spread: 5.249 s (a simple rotation gives 12.574 s)

      """
    expect run_command("{last_round} --rowed round2.csv") == CommandResult { stdout: final }
  })
}

test "a record that was typed by hand is carried, and saved again in order" with scenarios {
  with_tool(() => {
    write_file("heats.csv", "Avon,Cam,Exe\nDee,Exe\n")
    write_file("river.csv", "lane,distance,along\n1,0,0.19\n2,0,0.35\n3,0,0.34\n")
    write_file(
      "typed.csv",
      "heat,lane,crew,penalty\n5,8,avon,2.5\n2,1,Cam,0\n,,,\n2,3, AVON ,1.25\n5,2,Fal,30\n\n5,1,Dee,6.004\n",
    )
    expected = """
      Lane  Time (s)  Penalty (s)
         1   192.678        5.762
         2   186.916        0.000
         3   187.266        0.350

      Heat  Lane 1  Lane 2  Lane 3
         6  Cam     Exe     Avon
         7  Exe     Dee     -

      Crew  Carried (s)  Total penalty (s)
      Avon        3.750              4.100  luckiest
      Cam         0.000              5.762
      Dee         6.004              6.004  unluckiest
      Exe         0.000              5.762
      Fal        30.000             30.000  not racing

      Spread: 1.904 s (a simple rotation gives 11.766 s)

      """
    regatta = "--length 1000 --lanes 3 --crews Avon,Cam,Dee,Exe,Fal --schedule heats.csv"
    expect run_command("{regatta} --readings river.csv --rowed typed.csv --save next.csv")
      == CommandResult { stdout: expected }
    expect read_file("next.csv") == """
      heat,lane,crew,penalty
      2,1,Cam,0.000
      2,3,Avon,1.250
      5,1,Dee,6.004
      5,2,Fal,30.000
      5,8,Avon,2.500
      6,1,Cam,5.762
      6,2,Exe,0.000
      6,3,Avon,0.350
      7,1,Exe,5.762
      7,2,Dee,0.000

      """
  })
}

test "a header alone carries nothing, and the draw is as it is without a record" with scenarios {
  with_tool(() => {
    write_file("rowed.csv", "heat,lane,crew,penalty\n")
    command = "{three_in_three_lanes} --heats 1 --seed 2"
    fresh = run_command(command).stdout
    resumed = run_command("{command} --rowed rowed.csv").stdout
    expect table_in(resumed, 1) == table_in(fresh, 1)
    expect table_in(resumed, 2) == table_in(fresh, 2).map(row => [row[0], "0.000"] + row[1..])
  })
}

test "a crew with a bye joins --crews in the round that it first races, carrying 0" with scenarios {
  with_tool(() => {
    regatta = "--length 2000 --lanes 3 --seed 2 --schedule heats.csv"
    write_file("heats.csv", "Avon,Cam\n")
    expect run_command("{regatta} --crews Avon,Cam,Dee") == refused(`"Dee" isn't in any heat`)
    expect run_command("{regatta} --crews Avon,Cam --save round1.csv").exit_code == 0

    write_file("heats.csv", "Cam,Dee\n")
    final = run_command("{regatta} --crews Avon,Cam,Dee --rowed round1.csv")
    expect table_in(final.stdout, 2)[2][..2] == ["Dee", "0.000"]
  })
}

test "over any rounds, the record keeps each report's heats, and each crew carries its last total" (
  rounds: [([[Few; 4]; 2], Few, u64); 3],
) with scenarios {
  with_tool(() => {
    var totals = Map<Text, Int>(), saved = "heat,lane,crew,penalty\n", last_heat = 0
    write_file("round0.csv", saved)
    for round, (picks, lane_count, seed) in rounds {
      heats =
        picks[..].map(row => Set.of(row).keys().first_items(lane_count).map(crew => "c{crew}"))
      racing = Set.of(heats.flat_map(heat => heat))

      // The entry list grows, and changes its order.
      names = Set.of(racing.keys() + totals.keys()).keys().reversed()
      write_file("heats.csv", as_rows(heats))
      outcome = run_command(
        "--length 300 --lanes {lane_count} --seed {seed} --crews {names.join(",")} "
          + "--schedule heats.csv --rowed round{round}.csv --save round{round + 1}.csv"
      )
      expect outcome.exit_code == 0
      saved.add(record_lines(outcome.stdout))
      expect read_file("round{round + 1}.csv") == saved

      totals = check_report(outcome.stdout, names, heats, Rowed { last_heat, carried: totals })
      last_heat += heats.size
    }
  })
}

test "--through drops the later heats from the totals, the numbering and the new record"
    with scenarios {
  with_tool(() => {
    write_file("river.csv", "lane,distance,along\n1,0,0.3\n2,0,0.2\n3,0,0.25\n4,0,0.1\n")
    drawn = """
      heat,lane,crew,penalty
      1,1,Avon,0.000
      1,2,Cam,7.257
      1,3,Dee,3.594
      2,1,Dee,0.000
      2,2,Avon,7.257
      2,3,Cam,3.594
      3,1,Cam,0.000
      3,2,Dee,7.257
      3,3,Avon,3.594
      4,1,Wye,0.000
      4,2,Avon,7.257

      """
    write_file("draw.csv", drawn)
    expected = """
      Lane  Time (s)  Penalty (s)
         1   377.358        0.000
         2   384.615        7.257
         3   380.952        3.594
         4   392.157       14.799

      Heat  Lane 1  Lane 2  Lane 3  Lane 4
         2  Dee     Avon    Cam     -
         3  Cam     Dee     Avon    -

      Crew  Carried (s)  Total penalty (s)
      Avon        0.000             10.851
      Cam         7.257             10.851
      Dee         3.594             10.851

      Spread: 0.000 s (a simple rotation gives 0.000 s)

      """
    regatta = "--length 2000 --lanes 4 --crews Avon,Cam,Dee --heats 2 --readings river.csv"
    expect run_command("{regatta} --rowed draw.csv --through 1 --save next.csv")
      == CommandResult { stdout: expected }
    expect read_file("next.csv") == """
      heat,lane,crew,penalty
      1,1,Avon,0.000
      1,2,Cam,7.257
      1,3,Dee,3.594
      2,1,Dee,0.000
      2,2,Avon,7.257
      2,3,Cam,3.594
      3,1,Cam,0.000
      3,2,Dee,7.257
      3,3,Avon,3.594

      """
  })
}

test "a crew that's only in dropped heats has to be in a new one" with scenarios {
  with_tool(() => {
    write_file("rowed.csv", "heat,lane,crew,penalty\n1,1,A,0\n2,1,B,0\n")
    write_file("heats.csv", "C\n")
    command = "{three_in_two_lanes} --seed 1 --schedule heats.csv --rowed rowed.csv"
    expect run_command("{command} --through 2").exit_code == 0
    expect run_command("{command} --through 1") == refused(`"B" isn't in any heat`)
  })
}

test "a bad record is refused, and nothing is saved" with scenarios {
  with_tool(() => {
    command = "{three_in_three_lanes} --heats 1 --seed 2 --rowed rowed.csv --save next.csv"
    expect run_command(command) == refused("rowed.csv: no such file or folder")

    write_file(
      "rowed.csv",
      "heat,lane,crew,penalty\n1,1,Avon,0.000\n1,2,Camm,2.604\n1,3,Dee,2.348\n",
    )
    expect run_command(command) == refused(`rowed.csv: row 3: "Camm" isn't one of the crews`)

    write_file(
      "rowed.csv",
      "heat,lane,crew,penalty\n1,1,Avon,0.000\n2,2,Cam,2.604\n1,1,Dee,0.000\n",
    )
    expect run_command(command) == refused("rowed.csv: row 4: heat 1 has lane 1 twice")
    expect read_file("next.csv") is none
  })
}

test "a record with a decimal comma is refused, by a row that counts blank rows" with scenarios {
  with_tool(() => {
    write_file("river.csv", three_lane_river)
    write_file("round1.csv", "heat,lane,crew,penalty\n1,1,Avon,0\n,,,\n1,2,Cam,3,594\n")
    regatta = "--length 2000 --lanes 3 --crews Avon,Cam --heats 1 --readings river.csv"
    expect run_command("{regatta} --rowed round1.csv")
      == refused(`round1.csv: row 4: "594" is in a column that has no name`)
  })
}
