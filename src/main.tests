// The options, and what a power cut does to a save. The other tests that run the real main on a
// simulated machine are in end_to_end/, by subject.
import system { FakeDisk }
import server/scenarios { run_command, write_file }
import ./end_to_end/fixtures {
  first_record, refused, three_in_three_lanes, three_in_two_lanes, two_in_two_lanes,
}

pub fn with_tool(scene: fn()) { scenarios.run(main, autostart: false, scene) }

test "a number that's out of range is refused" with scenarios {
  with_tool(() => {
    (option, others) = each(
      ("--length 0", "--lanes 4 --heats 2"),
      ("--lanes 0", "--length 2000 --heats 2"),
      ("--heats 0", "--length 2000 --lanes 4"),
      ("--speed 0", "--length 2000 --lanes 4 --heats 2"),
      ("--speed inf", "--length 2000 --lanes 4 --heats 2"),
      ("--speed nan", "--length 2000 --lanes 4 --heats 2"),
    )
    outcome = run_command("{option} {others} --crews A,B --seed 7")
    expect outcome.exit_code == 2 and outcome.stdout == ""
    expect outcome.stderr.contains(option.cut(' ').0)
  })
}

test "the current comes from readings or a seed, and not both" with scenarios {
  with_tool(() => {
    source = each("", " --seed 1 --readings river.csv")
    expect run_command("{two_in_two_lanes} --heats 1{source}")
      == refused("give either --readings or --seed (see --help)")
  })
}

test "the heats come from a number or a schedule, and not both" with scenarios {
  with_tool(() => {
    source = each("", " --heats 1 --schedule heats.csv")
    expect run_command("{three_in_two_lanes} --seed 1{source}")
      == refused("give either --heats or --schedule (see --help)")
  })
}

test "an option that's given twice is refused, and not half ignored" with scenarios {
  with_tool(() => {
    write_file("upper.csv", "lane,distance,along\n1,0,0\n2,0,-1\n")
    write_file("lower.csv", "lane,distance,along\n1,1000,0\n2,1000,0\n")
    (option, value) = each(("--readings", "lower.csv"), ("--crews", "C"), ("--heats", "2"))
    expect run_command("{two_in_two_lanes} --heats 1 --readings upper.csv {option} {value}")
      == refused("{option} was given twice (see --help)")
  })
}

test "--through is refused without --rowed, or below 0" with scenarios {
  with_tool(() => {
    write_file("rowed.csv", "heat,lane,crew,penalty\n")
    regatta = "{three_in_three_lanes} --heats 1 --seed 2"
    expect run_command("{regatta} --through 0") == refused("--through needs --rowed (see --help)")
    expect run_command("{regatta} --rowed rowed.csv --through 0").exit_code == 0

    outcome = run_command("{regatta} --rowed rowed.csv --through -1")
    expect outcome.exit_code == 2 and outcome.stderr.contains("has to be 0 or more")
  })
}

test "of several mistakes, the same one is always reported" with scenarios {
  with_tool(() => {
    write_file("bad.csv", "\"")
    same_name = `two crews are called "a"`
    (options, reason) = each(
      ("--crews A,a --schedule lost.csv", "lost.csv: no such file or folder"),
      ("--crews A,a --schedule bad.csv", same_name),
      ("--crews A,a --schedule lost.csv --scratch C", same_name),
      ("--crews A,a --schedule lost.csv --rowed bad.csv", same_name),
      ("--crews A,B --schedule lost.csv --rowed bad.csv --scratch ,", "--scratch has a blank name"),
      ("--crews A,B --schedule lost.csv --rowed gone.csv", "gone.csv: no such file or folder"),
      ("--crews A,B --schedule bad.csv", "bad.csv: a quote isn't closed, on line 1"),
    )
    expect run_command("--length 500 --lanes 2 --readings none.csv {options}") == refused(reason)
  })
}

// The next round would take part of a record for all of it, whereas it refuses an empty file.
test "a power cut never leaves part of a record, or loses one that was saved"
    with Fs, Disk, FileInfo, FileControl = FakeDisk.new() {
  Disk.power_loss_after = each(0..12)
  var is_saved = true
  save_record("round1.csv", first_record) catch _ { is_saved = false }
  Disk.restart(each(0..10))
  left = io.read_text("round1.csv") catch io.Error { reason: :missing, .. } { "" }
  expect left == first_record or (left == "" and not is_saved)
}
