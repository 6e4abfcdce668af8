import ./history
import ./samples { SmallPolicy, Step, events_for }

// The harms of the older scheduler, and of the replacement.
fn both(text: Str) -> (List<Harm>, List<Harm>) {
  events = history.read(text)
  older = desktop.play(Policy {}, :older, events)
  replacement = desktop.play(Policy {}, :replacement, events)
  (harms_in(Policy {}, older), harms_in(Policy {}, replacement))
}

test "a fair restart is no harm, even if it kills a build" {
  expect both("build 1d; install A due 15m") == ([], [])
  expect both("build 1d; install A due 1d; snooze; work 2h; snooze") == ([], [])
  expect both("build 1d; install A due 1d; snooze; install B due 1h") == ([], [])
  expect both("build 1d; freeze 15m; install A due 1d") == ([], [])
}

test "the developer's own restart is no surprise" {
  expect both("build 1d; freeze 1d; install A due 1d; snooze; work 5m; restart") == ([], [])
}

test "each surprise loses the work of a running build" {
  expect both("build 1d; install A due 1d; work 5m; sleep 1h") == ([:lost_work, :short_warning], [])
  expect both("build 1d; install A due 1d; freeze 16m") == ([:lost_work, :in_freeze], [])
  expect both("build 2h; install A due 1d; snooze; install B due 1d replaces A")
    == ([:lost_work, :broken_snooze], [])
}

test "a surprise after the build has finished loses nothing" {
  expect both("build 5m; install A due 1d; work 5m; sleep 1h") == ([:short_warning], [])
}

test "the replacement misses a deadline sooner than surprise the developer" {
  expect both("install A due 14m") == ([:short_warning], [:missed_deadline])
  expect both("download A due 14m; install B due 1d replaces A")
    == ([:missed_deadline], [:missed_deadline])
  expect both("install A due 1h; freeze 61m") == ([:in_freeze], [:missed_deadline])
}

test "superseding lets the older scheduler cheat the bank" {
  expect both("download A due 1h; install B due 1d replaces A; snooze") == ([:missed_deadline], [])
  expect both("install A due 1h; download B due 1d replaces A") == ([:missed_deadline], [])

  three = "install A due 1d; snooze; work 2h; snooze; install B due 1d replaces A; snooze"
  expect both(three) == ([:extra_snooze], [])
  expect both("{three}; download C due 1d replaces B") == ([:extra_snooze, :missed_deadline], [])
}

test "the replacement's only harm is a missed deadline" (small: SmallPolicy, steps: List<Step>) {
  run = desktop.play(small.policy(), :replacement, events_for(steps))
  expect harms_in(small.policy(), run).all(harm => harm is :missed_deadline)
}

test "and only after sleep, a freeze or a late install" (small: SmallPolicy, steps: List<Step>) {
  events = events_for(steps.filter(step => match step {
    :arrive(due_in, is_installed) | :supersede(_, due_in, is_installed) =>
      is_installed and due_in >= small.warning
    :sleep(_) | :freeze(_) | :install(_) => false
    :snooze | :restart | :work(_) | :build(_) => true
  }))

  expect harms_in(small.policy(), desktop.play(small.policy(), :replacement, events)).is_empty()
}
