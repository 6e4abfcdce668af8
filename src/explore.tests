import ./desktop
import ./harms { Harm, harms_in }
import ./samples { Short, SmallPolicy, each_explored }

fn histories(rules: Policy, max_events: Positive, max_updates: Positive) -> List<Text> {
  var shown = List<Text>()
  each_explored(
    rules,
    Scope { max_events, max_updates },
    events => shown.push(history.show(events)),
  )
  shown
}

test "a history begins with an arrival" {
  expect histories(Policy {}, 1, 2) == [
    "install KB1 due 4h15m",
    "download KB1 due 4h15m",
    "install KB1 due 1h15m",
    "download KB1 due 1h15m",
    "install KB1 due 5m",
    "download KB1 due 5m",
  ]
}

test "everything that can follow a download" {
  start = "download KB1 due 1h15m; "
  expect histories(Policy {}, 2, 1).filter_map(text => text.strip_prefix(start))
    == ["build 2h", "sleep 15m", "sleep 4h15m", "snooze", "freeze 2h", "restart"]
}

test "a hold adds two builds and a deadline, but none that's tried already" {
  start = "download KB1 due 1h15m; build "
  builds_for: List<(Minutes, List<Str>)> = [
    (60, ["2h", "1h15m", "1h16m"]),
    (104, ["2h", "1h59m"]),
    (105, ["2h", "2h1m"]),
  ]
  for (hold, builds) in builds_for {
    expect histories(Policy { hold }, 2, 1).filter_map(text => text.strip_prefix(start)) == builds
  }

  expect histories(Policy { hold: 60 }, 1, 2)
    == histories(Policy {}, 1, 2) + ["install KB1 due 5h15m", "download KB1 due 5h15m"]
}

test "work, overlapping and superseding are all tried" {
  all = histories(Policy {}, 3, 3)
  expect all.has("install KB1 due 4h15m; work 5m; snooze")
  expect all.has("install KB1 due 4h15m; work 2h; install KB2 due 1h15m")
  expect all.has("install KB1 due 1h15m; install KB2 due 4h15m replaces KB1")
  expect all.has("download KB1 due 1h15m; work 2h; install KB1")
  expect all.has(
    "download KB1 due 1h15m; download KB2 due 4h15m; install KB3 due 4h15m replaces KB1"
  )
  expect histories(Policy {}, 3, 2).all(text => not text.contains("KB3"))
}

test "histories are valid, distinct and shortest first" (small: SmallPolicy) {
  all = histories(small.policy(), 3, 3)
  expect Set.of(all).size == all.size

  var sizes = List<Int>()
  for text in all {
    expect history.show(history.read(text)) == text
    sizes.push(text.split(';').count())
  }

  expect sizes.is_sorted()
}

test "histories are distinct with any hold" (small: SmallPolicy, hold: Short) {
  all = histories(small.policy(hold), 3, 2)
  expect Set.of(all).size == all.size
}

// Every event that NOTES.md lets a history have under the default policy, with or without an hour's
// hold, whether or not it fits.
fn every_event(names: [Text], has_hold: Bool) -> List<Text> {
  var events: List<Text> = [
    "snooze", "restart", "work 5m", "work 2h", "sleep 15m", "sleep 4h15m", "freeze 2h", "build 2h",
  ]
  var deadlines: List<Text> = ["5m", "1h15m", "4h15m"]
  if has_hold {
    events += ["build 1h15m", "build 1h16m"]
    deadlines.push("5h15m")
  }

  for index, name in names {
    events.push("install {name}")
    for verb in ["download", "install"] {
      for due in deadlines {
        events.push("{verb} {name} due {due}")
        for original in names[..index] {
          events.push("{verb} {name} due {due} replaces {original}")
        }
      }
    }
  }

  events
}

// Such a pair is written as one event.
fn is_download_and_install(first: Str, second: Str) -> Bool {
  second.strip_prefix("install ") is some(name) and first.starts_with("download {name} due")
}

// The updates are numbered as they arrive. The rest is from NOTES.md.
fn could_begin_a_history(events: [Text]) -> Bool {
  _ = history.read(events.join("; ")) catch _ { return false }
  arrivals = events.filter(event => event.contains(" due "))
  events[0].contains(" due ")
    and (every i, arrival in arrivals { arrival.contains("KB{i + 1} due") })
    and (every i in 1..events.size { not is_download_and_install(events[i - 1], events[i]) })
    and events.count(event => event.starts_with("build")) <= 1
    and every i in 1..events.size {
      events[i] != events[i - 1] or not ["snooze", "freeze 2h", "restart"].has(events[i])
    }
}

test "the histories are just those that a search of every list of events finds" {
  set_time_limit(120s)
  (max_events, max_updates, has_hold) = each((4, 2, false), (3, 3, false), (4, 2, true))
  choices = every_event(List.filled_by(max_updates, i => "KB{i + 1}"), has_hold)

  var expected = List<Text>(), shorter: List<List<Text>> = [[]]
  for _ in 0..max_events {
    shorter = shorter
      .flat_map(events => choices.map(event => events + [event]))
      .filter(events => could_begin_a_history(events))
    for events in shorter {
      if not events[events.size - 1].starts_with("work") { expected.push(events.join("; ")) }
    }
  }

  rules = Policy { hold: if has_hold { 60 } else { 0 } }
  expect histories(rules, max_events, max_updates).sorted() == expected.sorted()
}

// The ways in which README.md says that the older scheduler surprises a developer.
type Cause = sleep | deadline | freeze | superseding

fn cause_in(event: Event) -> Cause? {
  match event {
    :sleep(_) => :sleep
    :freeze(_) => :freeze
    :download(arrival) if arrival.replaces is not none => :superseding
    else => none
  }
}

// The history has this cause and no other. A deadline is what's left when there's none.
fn loses_work_to(cause: Cause, rules: Policy, events: [Event]) -> Bool {
  if not events.any(event => event is :build(_)) { return false }
  if Set.of(events.filter_map(cause_in)).keys() != (if cause is :deadline { [] } else { [cause] }) {
    return false
  }

  surprise: Harm = match cause {
    :sleep | :deadline => :short_warning
    :freeze => :in_freeze
    :superseding => :broken_snooze
  }

  done = harms_in(rules, desktop.play(rules, :older, events))
  done == [:lost_work, surprise]
}

data Found {}

fn is_found(cause: Cause, rules: Policy) -> Bool {
  // A one-minute warning can only be slept through if the build began before the install.
  max_events: Positive = if cause is :sleep and rules.warning == 1 { 5 } else { 4 }
  each_explored(rules, Scope { max_events, max_updates: 2 }, events => {
    if loses_work_to(cause, rules, events) { fail Found {} }
  }) catch Found(_) {
    return true
  }

  false
}

fn missed_causes(rules: Policy) -> List<Cause> {
  Cause.all
    .filter(cause => cause is not :superseding or rules.max_snoozes > 0)
    .filter(cause => not is_found(cause, rules))
}

test "whatever the policy, each way to lose work is found" (small: SmallPolicy) {
  expect missed_causes(small.policy()) == []
}

test "each way to lose work is found when the policy's lengths are far apart" {
  set_time_limit(120s)
  expect missed_causes(Policy { warning: each(1, 15, 600), snooze: each(1, 15, 120) }) == []
}

test "whatever the hold, a held build is killed, and a build is ignored if there's time" (
  small: SmallPolicy,
  hold: Short,
) {
  rules = small.policy(hold)
  var done = Set<Harm>()
  for text in histories(rules, 2, 1) {
    for scheduler in desktop.Scheduler.all {
      done.extend(harms_in(rules, desktop.play(rules, scheduler, history.read(text))))
    }
  }

  expect done.has(:killed_held_build)

  // This is what's left of the longest deadline when the older scheduler's first warning ends.
  time_left = rules.snooze * max(rules.max_snoozes, 1) + hold
  expect done.has(:ignored_build) == (time_left > rules.warning)
}

test "a hold is refused if it takes the longest deadline too far" {
  expect Lengths.of(Policy { hold: policy.max_minutes - 255 }) is not none
  expect Lengths.of(Policy { hold: policy.max_minutes - 254 }) is none
}

test "a policy whose snoozes outlast the longest deadline is refused" {
  expect Lengths.of(Policy { max_snoozes: Int.max_value() }) is none
  expect Lengths.of(Policy { warning: policy.max_minutes }) is none
  expect Lengths.of(Policy { max_snoozes: 0 }) is not none
}
