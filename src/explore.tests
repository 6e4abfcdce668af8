import ./samples { SmallPolicy }

fn histories(rules: Policy, max_events: Positive, max_updates: Positive) -> List<Text> {
  lengths = Lengths.of(rules) else panic("the policy is short")
  var shown = List<Text>()
  each_history(
    lengths,
    Scope { max_events, max_updates },
    events => shown.push(history.show(events)),
  )
  shown
}

test "a history begins with an arrival" {
  expect histories(Policy {}, 1, 2) == [
    "install KB1 due 4h15m",
    "download KB1 due 4h15m",
    "install KB1 due 1h15m",
    "download KB1 due 1h15m",
  ]
}

test "everything that can follow a download" {
  start = "download KB1 due 1h15m; "
  expect histories(Policy {}, 2, 1).filter_map(text => text.strip_prefix(start))
    == ["build 2h", "sleep 15m", "sleep 4h15m", "snooze", "freeze 2h", "restart"]
}

test "work, overlapping and superseding are all tried" {
  all = histories(Policy {}, 3, 3)
  expect all.has("install KB1 due 4h15m; work 5m; snooze")
  expect all.has("install KB1 due 4h15m; work 2h; install KB2 due 1h15m")
  expect all.has("install KB1 due 1h15m; install KB2 due 4h15m replaces KB1")
  expect all.has("download KB1 due 1h15m; work 2h; install KB1")
  expect all.has(
    "download KB1 due 1h15m; download KB2 due 4h15m; install KB3 due 4h15m replaces KB1"
  )
  expect histories(Policy {}, 3, 2).all(text => not text.contains("KB3"))
}

test "histories are valid, distinct and shortest first" (small: SmallPolicy) {
  all = histories(small.policy(), 3, 3)
  expect Set.of(all).size == all.size

  var sizes = List<Int>()
  for text in all {
    expect history.show(history.read(text)) == text
    sizes.push(text.split(';').count())
  }

  expect sizes.is_sorted()
}

// Every event that NOTES.md lets a history have under the default policy, whether or not it fits.
fn every_event(names: [Text]) -> List<Text> {
  var events: List<Text> = [
    "snooze", "restart", "work 5m", "work 2h", "sleep 15m", "sleep 4h15m", "freeze 2h", "build 2h",
  ]
  for index, name in names {
    events.push("install {name}")
    for verb in ["download", "install"] {
      for due in ["1h15m", "4h15m"] {
        events.push("{verb} {name} due {due}")
        for original in names[..index] {
          events.push("{verb} {name} due {due} replaces {original}")
        }
      }
    }
  }

  events
}

// Such a pair is written as one event.
fn is_download_and_install(first: Str, second: Str) -> Bool {
  second.strip_prefix("install ") is some(name) and first.starts_with("download {name} due")
}

// The updates are numbered as they arrive. The rest is from NOTES.md.
fn could_begin_a_history(events: [Text]) -> Bool {
  _ = history.read(events.join("; ")) catch _ { return false }
  arrivals = events.filter(event => event.contains(" due "))
  events[0].contains(" due ")
    and (every i, arrival in arrivals { arrival.contains("KB{i + 1} due") })
    and (every i in 1..events.size { not is_download_and_install(events[i - 1], events[i]) })
    and events.count(event => event.starts_with("build")) <= 1
    and every i in 1..events.size {
      events[i] != events[i - 1] or not ["snooze", "freeze 2h", "restart"].has(events[i])
    }
}

test "the histories are just those that a search of every list of events finds" {
  set_time_limit(120s)
  (max_events, max_updates) = each((4, 2), (3, 3))
  choices = every_event(List.filled_by(max_updates, i => "KB{i + 1}"))

  var expected = List<Text>(), shorter: List<List<Text>> = [[]]
  for _ in 0..max_events {
    shorter = shorter
      .flat_map(events => choices.map(event => events + [event]))
      .filter(events => could_begin_a_history(events))
    for events in shorter {
      if not events[events.size - 1].starts_with("work") { expected.push(events.join("; ")) }
    }
  }

  expect histories(Policy {}, max_events, max_updates).sorted() == expected.sorted()
}

test "a policy whose snoozes outlast the longest deadline is refused" {
  expect Lengths.of(Policy { max_snoozes: Int.max_value() }) is none
  expect Lengths.of(Policy { warning: policy.max_minutes }) is none
  expect Lengths.of(Policy { max_snoozes: 0 }) is not none
}
