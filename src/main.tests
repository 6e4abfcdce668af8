// These tests run the real main, and the real Go module, on a simulated machine.
import server/scenarios { CommandResult, run_command }

const superseded = """
  # The developer snoozes so that a build can finish.
  build 2h
  install A due 4h
  snooze
  work 30m
  install B due 1d replaces A
  """

const superseded_report: [u8] = embed "golden/superseded.txt"
const dropped_report: [u8] = embed "golden/dropped.txt"

fn with_tool(scene: fn()) {
  scenarios.run(main, autostart: false, files: [("superseded", superseded)], scene)
}

fn refusal(message: Str) -> CommandResult {
  CommandResult { exit_code: 2, stderr: "restarts: {message}\n" }
}

fn differing(report: [u8]) -> CommandResult {
  CommandResult { exit_code: 1, stdout: report.utf8_lossy() }
}

test "replay shows both schedulers side by side" with scenarios {
  dropped = "install A due 1h; snooze; snooze; download B due 1d replaces A; restart\n"
    + "freeze 1h; install B; work 1m; download C due 1d replaces B"
  with_tool(() => {
    expect run_command("replay superseded") == differing(superseded_report)
    expect run_command("replay", input: dropped) == differing(dropped_report)
  })
}

test "the policy's options reach both schedulers" with scenarios {
  input = "install A due 1d; snooze; work 1h; snooze"
  with_tool(() => {
    result = run_command("--warning 5m --snooze 1h --max-snoozes 1 replay", input: input)
    expect result.exit_code == 0
    expect result.stdout.ends_with(
      "The restart times agree.\n  older        restarts at 1h5m\n  replacement  restarts at 1h5m\n"
    )
  })
}

test "bad input exits with 2" with scenarios {
  with_tool(() => {
    expect run_command("replay missing") == refusal(`"missing": no such file or folder`)
    expect run_command("replay", input: "snooze\ninstall A")
      == refusal(`line 2: "install A": no earlier update has that name`)
    expect run_command("--warning 0m replay superseded").exit_code == 2
    expect run_command("--max-snoozes -1 replay superseded").exit_code == 2
    expect run_command("").exit_code == 2
  })
}
