// Lists every short history that can be made from a few events, whose lengths are chosen to fall on
// either side of the policy's thresholds.

import ./history { Arrival, Event, Stages }
import ./policy { Minutes, Policy }

pub type Positive = Int where it >= 1

pub data Scope { max_events: Positive, max_updates: Positive }

pub data Lengths {
  glance: Minutes,  // part of a warning
  warning: Minutes,
  snooze: Minutes,
  tight: Minutes,  // a deadline that cuts the first snooze short
  roomy: Minutes,  // a deadline that just fits every snooze, and the last warning
}

// Returns none if the policy is so long that a history couldn't express its deadline.
pub fn Lengths.of(rules: Policy) -> Lengths? {
  all_snoozes = try Minutes.of(try rules.snooze.checked_mul(max(rules.max_snoozes, 1)))
  Lengths {
    glance: rules.warning.ceil_div(3),
    warning: rules.warning,
    snooze: rules.snooze,
    tight: try Minutes.of(rules.snooze / 2 + rules.warning),
    roomy: try Minutes.of(all_snoozes + rules.warning),
  }
}

// Visits the shortest first, and each just once.
pub fn each_history<E>(lengths: Lengths, scope: Scope, visit: fn([Event]) fails E) {
  var events = List<Event>()
  for size in 1..=scope.max_events {
    each_extension(lengths, scope.max_updates, size, edit events, visit)
  }
}

fn each_extension<E>(
  lengths: Lengths,
  max_updates: Int,
  size: Int,
  edit events: List<Event>,
  visit: fn([Event]) fails E,
) {
  if events.size == size { return visit(events) }
  for event in next_events(lengths, max_updates, events) {
    // The desktop stays awake after the last event anyway, so this would repeat a shorter history.
    if event is :work(_) and events.size == size - 1 { continue }

    events.push(event)
    each_extension(lengths, max_updates, size, edit events, visit)
    _ = events.pop()
  }
}

fn next_events(lengths: Lengths, max_updates: Int, events: [Event]) -> List<Event> {
  var stages = Stages()
  for event in events {
    stages.add(event) catch _ { panic("only valid events are offered") }
  }

  var next = if stages.by_name.size < max_updates { arrivals(lengths, stages) } else { [] }

  // Nothing matters to a scheduler until an update has arrived.
  if events.is_empty() { return next }

  for name, stage in stages.by_name {
    if stage is :downloaded { next.push(:install(name)) }
  }

  if not events.any(event => event is :build(_)) { next.push(:build(lengths.snooze)) }

  timed: List<Event> = [
    :work(lengths.glance),
    :work(lengths.snooze),
    :sleep(lengths.warning),
    :sleep(lengths.roomy),
  ]
  for event in timed { next.push_unique(event) }

  // Doing one of these twice in the same minute adds nothing.
  instant: List<Event> = [:snooze, :freeze(lengths.snooze), :restart]
  for event in instant {
    if events.last() != event { next.push(event) }
  }

  next
}

fn arrivals(lengths: Lengths, stages: Stages) -> List<Event> {
  var originals: List<Text?> = [none]
  for name, stage in stages.by_name {
    if stage is not :replaced { originals.push(name) }
  }

  var events = List<Event>()
  for replaces in originals {
    for due_in in [lengths.roomy, lengths.tight] {
      arrival = Arrival { name: "KB{stages.by_name.size + 1}", due_in, replaces }
      events.push(:download_and_install(arrival))
      events.push(:download(arrival))
    }
  }

  events
}
