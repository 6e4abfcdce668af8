import ./samples { SmallPolicy }

fn histories(rules: Policy, max_events: Positive, max_updates: Positive) -> List<Text> {
  lengths = Lengths.of(rules) else panic("the policy is short")
  var shown = List<Text>()
  each_history(
    lengths,
    Scope { max_events, max_updates },
    events => shown.push(history.show(events)),
  )
  shown
}

test "a history begins with an arrival" {
  expect histories(Policy {}, 1, 2) == [
    "install KB1 due 4h15m",
    "download KB1 due 4h15m",
    "install KB1 due 1h15m",
    "download KB1 due 1h15m",
  ]
}

test "everything that can follow a download" {
  start = "download KB1 due 1h15m; "
  expect histories(Policy {}, 2, 1).filter_map(text => text.strip_prefix(start))
    == ["install KB1", "build 2h", "sleep 15m", "sleep 4h15m", "snooze", "freeze 2h", "restart"]
}

test "work, overlapping and superseding are all tried" {
  all = histories(Policy {}, 3, 3)
  expect all.has("install KB1 due 4h15m; work 5m; snooze")
  expect all.has("install KB1 due 4h15m; work 2h; install KB2 due 1h15m")
  expect all.has("install KB1 due 1h15m; download KB2 due 4h15m replaces KB1; install KB2")
  expect all.has(
    "download KB1 due 1h15m; download KB2 due 4h15m; install KB3 due 4h15m replaces KB1"
  )
  expect histories(Policy {}, 3, 2).all(text => not text.contains("KB3"))
}

test "histories are valid, distinct and shortest first" (small: SmallPolicy) {
  all = histories(small.policy(), 3, 3)
  expect Set.of(all).size == all.size

  var sizes = List<Int>()
  for text in all { sizes.push(history.read(text).size) }
  expect sizes.is_sorted()
}

test "a policy whose snoozes outlast the longest deadline is refused" {
  expect Lengths.of(Policy { max_snoozes: Int.max_value() }) is none
  expect Lengths.of(Policy { warning: policy.max_minutes }) is none
  expect Lengths.of(Policy { max_snoozes: 0 }) is not none
}
