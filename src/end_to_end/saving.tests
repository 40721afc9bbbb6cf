// Writing a record with --save.
import server/scenarios { CommandResult, read_file, run_command, write_file }
import ../main { with_tool }
import ./fixtures { first_record, refused, six_in_four_lanes, three_lane_river, two_in_two_lanes }

const first_round = "{six_in_four_lanes} --schedule heats.csv --readings morning.csv"

fn write_first_round() {
  write_file("heats.csv", "Avon,Cam,Dee\nExe,Fal,Ouse\n")
  write_file("morning.csv", "{three_lane_river}4,0,0.21\n")
}

test "--save writes a record of the draw, and doesn't change the report" with scenarios {
  with_tool(() => {
    write_first_round()
    expected = """
      Lane  Time (s)  Penalty (s)
         1   377.358        0.000
         2   380.952        3.594
         3   386.100        8.742
         4   383.877        6.519

      Heat  Lane 1  Lane 2  Lane 3  Lane 4
         1  -       Avon    Dee     Cam
         2  -       Exe     Fal     Ouse

      Crew  Total penalty (s)
      Avon              3.594  luckiest
      Cam               6.519
      Dee               8.742  unluckiest
      Exe               3.594  luckiest
      Fal               8.742  unluckiest
      Ouse              6.519

      Spread: 5.148 s (a simple rotation gives 8.742 s)

      """
    expect run_command(first_round) == CommandResult { stdout: expected }
    expect run_command("{first_round} --save round1.csv") == CommandResult { stdout: expected }
    expect read_file("round1.csv") == first_record
  })
}

test "--save refuses a path that exists, even on a full disk" with scenarios {
  with_tool(() => {
    write_first_round()
    contents = each("", "keep me")
    write_file("round1.csv", contents)
    if each(false, true) {
      scenarios.main_host().edit_disk(disk => { disk.free_bytes = 0 })
    }

    expect run_command("{first_round} --save round1.csv")
      == refused("round1.csv already exists, and --save never overwrites")
    expect read_file("round1.csv") == contents
  })
}

test "a refused run saves nothing" with scenarios {
  with_tool(() => {
    write_first_round()
    expect run_command("{first_round} --seed 1 --save round1.csv").exit_code == 2
    expect run_command(
      "{two_in_two_lanes} --heats 1 --seed 7 --speed 0.0001 --save round1.csv"
    ).exit_code == 2
    expect read_file("round1.csv") is none
  })
}

test "a disk that fails at any step leaves the whole record, or no file and no report"
    with scenarios {
  with_tool(() => {
    write_first_round()
    step = each(0..10)
    scenarios.main_host().edit_disk(disk => { disk.failing_changes = [step] })
    outcome = run_command("{first_round} --save round1.csv")
    if outcome.exit_code == 0 {
      expect step > 0 and read_file("round1.csv") == first_record
    } else {
      expect outcome.exit_code == 3 and outcome.stdout == "" and read_file("round1.csv") is none
    }
  })
}

test "of two runs that save to one path, one is refused" with scenarios {
  with_tool(() => {
    scenarios.check_concurrent(
      "{two_in_two_lanes} --heats 1 --seed 7 --save round1.csv",
      "{two_in_two_lanes} --heats 1 --seed {each(7, 8)} --save round1.csv",
    )
  })
}
