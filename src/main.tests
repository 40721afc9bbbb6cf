// These tests run the real main on a simulated machine.
import server/scenarios { CommandResult, run_command }

fn with_tool(scene: fn()) { scenarios.run(main, autostart: false, scene) }

fn refused(message: Str) -> CommandResult {
  CommandResult { exit_code: 2, stderr: "fairlanes: {message}\n" }
}

test "a boat that's too slow for the river is refused" with scenarios {
  with_tool(() => {
    expect run_command("--length 2000 --lanes 4 --seed 7 --speed 0.0001")
      == refused("lane 1 can't be rowed: at 0 m, the current is too strong for the boat")
  })
}

test "a number that's out of range is refused" with scenarios {
  with_tool(() => {
    (option, others) = each(
      ("--length 0", "--lanes 4"),
      ("--lanes 0", "--length 2000"),
      ("--speed 0", "--length 2000 --lanes 4"),
      ("--speed inf", "--length 2000 --lanes 4"),
      ("--speed nan", "--length 2000 --lanes 4"),
    )
    outcome = run_command("{option} {others} --seed 7")
    expect outcome.exit_code == 2 and outcome.stdout == ""
    expect outcome.stderr.contains(option.cut(' ').0)
  })
}
