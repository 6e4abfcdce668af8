// These tests run the real main, and the real Go module, on a simulated machine.
import server/scenarios { CommandResult, run_command, start_command }
import ./legacy { Legacy }

const superseded = """
  # The developer snoozes so that a build can finish.
  build 2h
  install A due 4h
  snooze
  work 30m
  install B due 1d replaces A
  """

const reports = embed "golden/"

// The contents of golden/NAME.txt.
fn golden(name: Str) -> Text {
  file = reports.first_where(entry => entry.0 == "{name}.txt") else panic("{name} isn't in golden/")
  file.1.utf8_lossy()
}

// A result for each exit code.

fn agreeing(stdout: Str) -> CommandResult { CommandResult { exit_code: 0, stdout } }

fn differing(stdout: Str) -> CommandResult { CommandResult { exit_code: 1, stdout } }

fn refusal(message: Str) -> CommandResult {
  CommandResult { exit_code: 2, stderr: "restarts: {message}\n" }
}

fn trouble(message: Str) -> CommandResult { CommandResult { ..refusal(message), exit_code: 3 } }

fn with_tool(scene: fn()) {
  scenarios.run(main, autostart: false, files: [("superseded", superseded)], scene)
}

fn expect_command(command: Str, expected: CommandResult, input: Str = "") {
  with_tool(() => { expect run_command(command, input: input) == expected })
}

fn expect_replay(input: Str, expected: CommandResult, options: Str = "") {
  expect_command("{options} replay", expected, input)
}

test "replay shows both schedulers side by side" with scenarios {
  dropped = "install A due 1h; snooze; snooze; download B due 1d replaces A; restart\n"
    + "freeze 1h; install B; work 1m; download C due 1d replaces B"
  expect_command("replay superseded", differing(golden("superseded")))
  expect_replay(dropped, differing(golden("dropped")))
}

test "replay says how short the warning was, and how little work was lost" with scenarios {
  slept = "restart; install A due 1d; work 4m; build 1h; work 1m; sleep 1h"
  expect_replay(slept, differing(golden("slept")))
}

test "every sleep ends with the desktop waking, if only for an instant" with scenarios {
  woken = "install A due 1d; build 2h; work 5m; sleep 4h; download B due 7d; sleep 4h"
  expect_replay(woken, differing(golden("woken")))
}

test "a verdict shows the work that each restart lost, forced or not" with scenarios {
  input = "build 20m; install A due 7d; work 1h; build 2h; work 30m; restart"
  expect_replay(input, agreeing(golden("losses")))
}

test "a successor gets its snoozes back under the older scheduler" with scenarios {
  monday = "# One snooze is allowed.\ninstall A due 1d\nsnooze\nwork 1h\n"
    + "install B due 2d replaces A\nsnooze\n"
  scenarios.run(main, autostart: false, files: [("days/monday.txt", monday)], () => {
    expect run_command("--warning 10m --snooze 1h --max-snoozes 1 replay days/monday.txt")
      == differing(golden("extra_snooze"))
  })
}

test "the older scheduler forgets a superseded update's restart, and its deadline" with scenarios {
  forgotten = "install A due 1h; work 5m; download B due 1d replaces A\n"
  inherited = "download A due 1h; download B due 1d replaces A; install C due 1d; work 20m; "
    + "install B; snooze\n"
  expect_replay(forgotten, differing(golden("never_restarts")))
  expect_replay(inherited, differing(golden("inherited_deadline")))
}

test "restart times that agree exit with 0, even if a harm is charged" with scenarios {
  input = "install A due 1d; build 1h; work 10m; install B due 5m replaces A\n"
  expect_replay(input, agreeing(golden("agreed_with_harm")))
}

test "a later deadline doesn't excuse a warning that went up in a snooze" with scenarios {
  warned = "install A due 1d; build 20m; snooze; install B due 1d replaces A; work 10m"
  expect_replay("{warned}; install C due 5m", differing(golden("snooze_broken")))
  expect_replay("{warned}; install C due 4m", differing(golden("snooze_broken_short")))
}

test "a deadline that's near as a warning goes up excuses it, even in a snooze" with scenarios {
  overtaken = "install A due 1d; build 20m; snooze; install B due 1d replaces A; install C due 15m"
  expect_replay(overtaken, agreeing(golden("snooze_overtaken")))
  expect_replay(
    "install A due 1h; snooze; work 50m; install C due 5m",
    differing(golden("snooze_to_deadline")),
  )
}

test "a hold lets a build finish, unless the allowance or the deadline comes first" with scenarios {
  expect_replay("build 20m; install A due 7d", differing(golden("held_build")), "--hold 4h")
  expect_replay(
    "install A due 1d; work 10m; build 3h",
    differing(golden("held_too_long")),
    "--hold 1h",
  )
  expect_replay("build 1h; install A due 1h", differing(golden("held_to_deadline")), "--hold 4h")
}

test "the allowance lasts through waits and successors, until a restart" with scenarios {
  in_pieces = "install A due 2d; snooze; build 4h10m; work 2h20m; snooze; sleep 8h; freeze 1h30m"
  twice = "build 40m; install A due 1d; work 45m; install B due 2d replaces A; build 30m\n"
    + "work 1h; build 50m; install C due 1d"
  expect_replay(in_pieces, differing(golden("held_in_pieces")), "--hold 1h")
  expect_replay(twice, differing(golden("held_twice")), "--hold 1h")
}

test "a hold is shown with its latest end, and again only when that changes" with scenarios {
  input = "build 20m; install A due 2h; work 10m; build 1d; snooze; sleep 50m; sleep 5m"
  with_tool(() => {
    timeline = run_command("--hold 1h replay", input: input).stdout
    expect timeline.lines().filter_map(line => line.cut_text("holds until ").1)
      == ["1h at most", "1h45m at most"]
  })
}

test "a thaw ends the wait for a freeze, but not for a snooze or a build" with scenarios {
  expect_replay("freeze 2d; install A due 1d; work 1h; thaw", differing(golden("thawed_wait")))
  expect_replay(
    "install A due 2d; snooze; freeze 1d; work 30m; thaw",
    agreeing(golden("thawed_snooze")),
  )
  expect_replay(
    "freeze 1d; install A due 2d; build 50m; work 30m; thaw",
    differing(golden("thawed_build")),
    "--hold 1h",
  )
}

test "after a thaw, a stretched warning ends at its usual time, or at once" with scenarios {
  expect_replay(
    "install A due 1d; work 10m; freeze 10m; work 2m; thaw",
    agreeing(golden("thawed_warning")),
  )
  expect_replay(
    "install A due 16m; work 10m; freeze 10m; work 7m; thaw",
    differing(golden("thawed_late")),
  )
}

test "a thaw after the deadline is still followed by a full warning" with scenarios {
  input = "freeze 2d; install A due 1h; work 2h; thaw\n"
  expect_replay(input, differing(golden("thawed_after_deadline")))
}

test "a thaw ends every freeze that's in force, and no later one" with scenarios {
  overlapping = "freeze 2h; freeze 3d; work 10m; thaw; install A due 1d"
  frozen_again = "thaw; install A due 1d; freeze 1h; work 15m; thaw; freeze 30m"
  expect_replay(overlapping, agreeing(golden("thawed_overlapping")))
  expect_replay(frozen_again, differing(golden("thawed_and_frozen")))
}

test "a thaw takes no other words" with scenarios {
  expect_replay(
    "freeze 2h; thaw 1h",
    refusal(
      `line 1: "thaw 1h": expected download, install, snooze, restart, work, sleep, freeze, thaw `
        + "or build, with the words that it takes"
    ),
  )
}

test "a lone carriage return ends a line, and its comment" with scenarios {
  overnight = "# overnight\rinstall A due 1d\rbuild 2h\rwork 5m\rsleep 8h\r"
  mixed = "# a day\r\ninstall A due 1d # first\rbuild 1h\n\rwrok 5m\r"
  expect_replay(overnight, differing(golden("overnight")))
  with_tool(() => {
    refused = run_command("replay", input: mixed)
    expect refused.exit_code == 2 and refused.stdout == ""
    expect refused.stderr.starts_with(`restarts: line 5: "wrok 5m": `)
  })
}

test "the policy's options reach both schedulers" with scenarios {
  input = "install A due 1d; snooze; work 1h; snooze"
  with_tool(() => {
    result = run_command("--warning 5m --snooze 1h --max-snoozes 1 replay", input: input)
    expect result.exit_code == 0
    expect result.stdout.ends_with(
      "The restart times agree.\n  older        restarts at 1h5m\n  replacement  restarts at 1h5m\n"
    )
  })
}

test "explore prints the shortest history of each kind, with lost work first" with scenarios {
  expect_command("explore --events 2", differing(golden("two_events")))
  expect_command(
    "--warning 1m explore --events 1",
    agreeing("Explored 6 histories of up to 1 event. The restart times differ in 0.\n"),
  )
}

test "explore shows the builds that only the replacement loses" with scenarios {
  expect_command("explore --events 3 --updates 1", differing(golden("three_events")))
}

test "explore finds work that's lost in a freeze, when the snooze is short" with scenarios {
  with_tool(() => {
    expect run_command("--snooze 5m explore --events 3").stdout
      .contains("LOSES WORK UNEXPECTEDLY, restarts in a freeze")
  })
}

test "--updates limits the updates in a history" with scenarios {
  with_tool(() => {
    // One of 6 arrivals, alone or followed by one of 6 events.
    one = run_command("explore --events 2 --updates 1")
    expect one.stdout.ends_with(
      "Explored 42 histories of up to 2 events. The restart times differ in 12.\n"
    )
    expect one.exit_code == 1

    two = run_command("explore --events 3 --all").stdout
    three = run_command("explore --events 3 --updates 3 --all").stdout
    expect two.contains("KB2") and not two.contains("KB3")
    expect three.contains("KB3")
  })
}

test "the policy's options reach explore" with scenarios {
  with_tool(() => {
    result = run_command("--warning 6m --snooze 20m --max-snoozes 3 explore --events 2")
    expect result.stdout.starts_with("install KB1 due 2m; build 20m\n")
    expect result.stdout.contains(
      "\ninstall KB1 due 1h6m; sleep 6m\n"
        + "  older        restarts at 6m   cuts the warning short\n"
        + "  replacement  restarts at 12m\n"
    )
  })
}

test "the hold reaches explore" with scenarios {
  report = "install KB1 due 5m\n"
    + "  older        restarts at 5m   cuts the warning short\n"
    + "  replacement  restarts at 15m  misses a deadline\n"
    + "  1 history of this kind\n\n"
    + "Explored 8 histories of up to 1 event. The restart times differ in 1.\n"
  expect_command("--hold 1h explore --events 1", differing(report))
}

test "--all prints the differences as they're found, without kinds" with scenarios {
  expect_command("explore --events 2 --updates 1 --all", differing(golden("every_difference")))
}

test "--all prints every difference, and each one replays the same way" with scenarios {
  with_tool(() => {
    blocks = run_command("--snooze 1h explore --events 2 --all").stdout
      .split_text("\n\n")
      .map(block => "{block}")
    printed = blocks[..blocks.size - 1]
    expect blocks[printed.size].ends_with("The restart times differ in {printed.size}.\n")

    // An install that leaves room for a warning differs if it's followed by either sleep, the
    // freeze or a superseding download. Any arrival differs if one of the 2 installs that leave
    // none follows. That install differs alone, and before any of 16 other events but a restart or
    // 2 successors.
    expect printed.size == 2 * (2 + 1 + 3) + 6 * 2 + 1 + (16 - 1 - 2)
    for block in printed {
      (events, some(verdicts)) = block.cut('\n') else panic("a block has three lines")
      replayed = run_command("--snooze 1h replay", input: events)
      expect replayed.exit_code == 1 and replayed.stdout.ends_with("{verdicts}\n")
    }
  })
}

test "bad input exits with 2" with scenarios {
  with_tool(() => {
    expect run_command("replay missing") == refusal(`"missing": no such file or folder`)
    expect run_command("replay", input: "snooze\ninstall A")
      == refusal(`line 2: "install A": no earlier update has that name`)
    expect run_command("replay tuesday.txt", input: "install A due 1d\n")
      == refusal(`"tuesday.txt": no such file or folder`)

    withdrawn = "download A due 1h\ndownload B due 1d replaces A\ninstall A\n"
    expect run_command("replay", input: withdrawn)
      == refusal(`line 3: "install A": that update has already been superseded`)

    expect run_command("--warning 0m replay superseded").exit_code == 2
    for length in ["0m", "36500d1m", "5"] {
      refused = run_command("--hold {length} replay", input: "install A due 1d")
      expect refused.exit_code == 2 and refused.stdout == "" and refused.stderr.contains("--hold")
    }

    expect run_command("--max-snoozes -1 replay superseded").exit_code == 2
    expect run_command("--snooze 36500d explore")
      == refusal("the snoozes and the warning come to more than 36500d")
    expect run_command("--hold 36500d explore")
      == refusal("the snoozes, the hold and the warning come to more than 36500d")
    expect run_command("explore --events 0").exit_code == 2
    expect run_command("").exit_code == 2
  })
}

// `answer_next` stands in for a Go module that has gone wrong.
test "a Go register that fails a check exits with 3, and gives no verdict" with scenarios {
  command = each("replay superseded", "explore --events 2", "explore --events 2 --all")
  with_tool(() => {
    Legacy.download.answer_next([])
    expect run_command(command) == trouble("the Go register didn't record a download properly")

    Legacy.install.answer_next([])
    expect run_command(command) == trouble("the Go register didn't record an install properly")
  })
}

test "a Go register that gets a snooze or a restart wrong exits with 3" with scenarios {
  with_tool(() => {
    Legacy.record_snooze.answer_next([])
    expect run_command("replay superseded")
      == trouble("the Go register didn't record a snooze properly")

    Legacy.record_restart.answer_next([])
    expect run_command("replay", input: "download A due 1h; restart")
      == trouble("the Go register didn't clear exactly the installed updates")
  })
}

test "a Go scheduler that would stop the clock exits with 3" with scenarios {
  with_tool(() => {
    Legacy.decide.answer_next(:wait(0))
    expect run_command(each("replay superseded", "explore --events 2"))
      == trouble("a scheduler's answer would stop the clock")
  })
}

test "output that's lost exits with 3" with scenarios {
  with_tool(() => {
    tool = start_command("replay")
    tool.close_output()
    tool.close_input()
    expect tool.wait_for_exit(1s) == 3
    expect tool.stderr().starts_with("restarts: the output is incomplete")
  })
}
