// The current, and the files that it's read from.
import server/scenarios { CommandResult, run_command, write_file }
import ../main { with_tool }
import ./fixtures { refused, three_in_three_lanes, three_lane_river, two_in_two_lanes }

fn draw_with_readings(text: Str) -> CommandResult {
  write_file("river.csv", text)
  run_command("{three_in_three_lanes} --heats 3 --readings river.csv")
}

test "measured readings set the lanes' times" with scenarios {
  with_tool(() => {
    write_file("river.csv", "lane,distance,along\n1,0,-2\n2,0,1\n")
    outcome = run_command("{two_in_two_lanes} --heats 1 --speed 4 --readings river.csv")
    expect outcome.exit_code == 0
    expect outcome.stdout.lines()[1..3]
      == ["   1   500.000      300.000", "   2   200.000        0.000"]
  })
}

test "readings may be in any order, and lie beyond the course" with scenarios {
  with_tool(() => {
    write_file(
      "river.csv",
      "Along,Across,Lane,Distance\n-0.6,0,4,600\n-0.9,-0.5,4,0\n-0.8,0.3,1,1500\n-0.4,0,1,-100\n",
    )
    expected = """
      Lane  Time (s)  Penalty (s)
         1   339.453        0.000
         2   344.598        5.145

      Heat  Lane 1  Lane 2
         1  Avon    Cam
         2  Cam     Avon

      Crew  Total penalty (s)
      Avon              5.145
      Cam               5.145

      Spread: 0.000 s (a simple rotation gives 0.000 s)

      """
    regatta = "--length 1000 --lanes 2 --crews Avon,Cam --heats 2 --speed 3.5"
    expect run_command("{regatta} --readings river.csv") == CommandResult { stdout: expected }
  })
}

test "blank rows in the readings are passed over, before the header too" with scenarios {
  with_tool(() => {
    readings =
      ",,\r\nlane,distance,along\r\n1,0,0.3\r\n,,\r\n2,0,0.25\r\n , ,\r\n3,0,0.18\r\n,,\r\n"
    expected = """
      Lane  Time (s)  Penalty (s)
         1   377.358        0.000
         2   380.952        3.594
         3   386.100        8.742

      Heat  Lane 1  Lane 2  Lane 3
         1  Avon    Cam     Dee
         2  Dee     Avon    Cam
         3  Cam     Dee     Avon

      Crew  Total penalty (s)
      Avon             12.336
      Cam              12.336
      Dee              12.336

      Spread: 0.000 s (a simple rotation gives 0.000 s)

      """
    expect draw_with_readings(readings) == CommandResult { stdout: expected }
  })
}

test "blank cells under no column's name are passed over" with scenarios {
  with_tool(() => {
    readings = ",lane,distance,,along,\n,1,0,,0.1,\n,1,2000,,0.4,\n,,,,,\n,3,0,,0.2,,\n"
    expected = """
      Lane  Time (s)  Penalty (s)
         1   381.056        0.000
         2   382.801        1.745
         3   384.615        3.559

      Heat  Lane 1  Lane 2  Lane 3
         1  Avon    Cam     Dee
         2  Dee     Avon    Cam
         3  Cam     Dee     Avon

      Crew  Total penalty (s)
      Avon              5.304
      Cam               5.304
      Dee               5.304

      Spread: 0.000 s (a simple rotation gives 0.000 s)

      """
    expect draw_with_readings(readings) == CommandResult { stdout: expected }
  })
}

test "a reading that stops before its across cell has no cross current" with scenarios {
  with_tool(() => {
    readings = "lane,distance,along,across\n1,0,0.3\n2,0,0.3,0.6\n3,0,0.2,\n"
    expected = """
      Lane  Time (s)  Penalty (s)
         1   377.358        0.000
         2   379.949        2.591
         3   384.615        7.257

      Heat  Lane 1  Lane 2  Lane 3
         1  Avon    Cam     Dee
         2  Dee     Avon    Cam
         3  Cam     Dee     Avon

      Crew  Total penalty (s)
      Avon              9.848
      Cam               9.848
      Dee               9.848

      Spread: 0.000 s (a simple rotation gives 0.000 s)

      """
    expect draw_with_readings(readings) == CommandResult { stdout: expected }
  })
}

test "a later round's readings may end in a blank row" with scenarios {
  with_tool(() => {
    write_file("river.csv", "{three_lane_river},,\n")
    write_file("final.csv", "Dee,Cam\n")
    write_file("round1.csv", "heat,lane,crew,penalty\n1,1,Avon,0.000\n1,2,Cam,3.594\n")
    expected = """
      Lane  Time (s)  Penalty (s)
         1   377.358        0.000
         2   380.952        3.594
         3   386.100        8.742

      Heat  Lane 1  Lane 2  Lane 3
         2  Cam     Dee     -

      Crew  Carried (s)  Total penalty (s)
      Avon        0.000              0.000  not racing
      Cam         3.594              3.594
      Dee         0.000              3.594

      Spread: 0.000 s (a simple rotation gives 0.000 s)

      """
    regatta = "{three_in_three_lanes} --schedule final.csv"
    expect run_command("{regatta} --readings river.csv --rowed round1.csv")
      == CommandResult { stdout: expected }
  })
}

test "bad readings are refused" with scenarios {
  with_tool(() => {
    command = "{two_in_two_lanes} --heats 1 --readings river.csv"
    expect run_command(command) == refused("river.csv: no such file or folder")

    write_file("river.csv", "lane,distance,along\n1,5,0\n1,5,1\n")
    expect run_command(command) == refused("river.csv: lane 1 has two readings at 5 m")

    write_file("river.csv", "lane,distance,along\n1,0,0\n2,0,0\n2,1000,-10\n")
    expect run_command(command)
      == refused("lane 2 can't be rowed: at 500 m, the current is too strong for the boat")
  })
}

test "readings that lack a cell or have a stray one are refused, by a line that counts blank rows"
    with scenarios {
  with_tool(() => {
    (text, reason) = each(
      (
        "lane,distance,along\n1,0,0.3\n,,\n3,0\n",
        "along: is empty, but must be a number, on line 4",
      ),
      (
        "lane,distance,along,\n1,0,0.3,\n3,0,0,18\n",
        `"18" is in a column that has no name, on line 3`,
      ),
      ("lane,distance,along\n,,\n,,\n", "there are no readings"),
      (",,\n\nlane,distance,along,Lane\n1,0,0,1\n", "two columns have the same name, on line 3"),
      (
        ",,\nlane;distance;along\n1;0;0,3\n",
        `the column "lane;distance;along" isn't lane, distance, along or across`,
      ),
    )
    expect draw_with_readings(text) == refused("river.csv: {reason}")
  })
}

test "a boat that's too slow for the river is refused" with scenarios {
  with_tool(() => {
    expect run_command("--length 2000 --lanes 4 --crews A,B --heats 2 --seed 7 --speed 0.0001")
      == refused("lane 1 can't be rowed: at 0 m, the current is too strong for the boat")
  })
}

test "a lane that can't be rowed is refused, even if it could be left empty" with scenarios {
  with_tool(() => {
    command = "--length 1000 --lanes 3 --crews A --heats 1 --readings river.csv"
    write_file("river.csv", "lane,distance,along,across\n1,0,0,0\n2,0,0,0\n3,0,0,-5\n")
    expect run_command(command)
      == refused("lane 3 can't be rowed: at 0 m, the current is too strong for the boat")

    // The cross current is interpolated from a lane that's beyond the course.
    write_file("river.csv", "lane,distance,along,across\n1,0,0,0\n5,0,0,11\n")
    expect run_command(command)
      == refused("lane 3 can't be rowed: at 0 m, the current is too strong for the boat")

    write_file("river.csv", "lane,distance,along\n1,0,0\n2,0,-4.9999\n3,0,0\n")
    expect run_command(command)
      == refused("lane 2 takes over 49 days to row, which is too long to count")
  })
}

test "a reading that's too strong blocks its lane, even between two half meters" with scenarios {
  with_tool(() => {
    lane_2 = each("2,100,0\n2,100.25,-10\n2,100.5,0", "2,90,0\n2,100.2,-5.05\n2,110,0")
    write_file("river.csv", "lane,distance,along\n1,0,0\n{lane_2}\n")
    expect run_command("{two_in_two_lanes} --heats 1 --readings river.csv")
      == refused("lane 2 can't be rowed: at 100 m, the current is too strong for the boat")
  })
}

test "a reading that's too strong blocks a lane between two that can be rowed" with scenarios {
  with_tool(() => {
    write_file("river.csv", "lane,distance,along\n1,0,0\n2,700,0\n2,700.25,-6\n2,700.5,0\n3,0,0\n")
    expect run_command("--length 2000 --lanes 3 --crews Avon,Cam --heats 1 --readings river.csv")
      == refused("lane 2 can't be rowed: at 700 m, the current is too strong for the boat")
  })
}
