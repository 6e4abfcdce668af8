// Lists every short history that can be made from a few events, whose lengths are chosen to fall on
// either side of the policy's thresholds.

import ./history { Arrival, Event, Stages, download_and_install }
import ./policy { Minutes, Policy }

pub type Positive = Int where it >= 1

// An update that's installed as it arrives counts as one event, since that's how it's written.
pub data Scope { max_events: Positive, max_updates: Positive }

// One event, or a download and its install.
type Step = List<Event>

pub data Lengths {
  glance: Minutes,  // part of a warning, and a deadline that leaves no room for a whole one
  warning: Minutes,
  snooze: Minutes,
  long: Minutes,   // a build or a freeze that outlasts a warning
  tight: Minutes,  // a deadline that cuts the first snooze short
  roomy: Minutes,  // a deadline that just fits every snooze, and the last warning
  held: HeldLengths? = none,
}

// These are only tried if builds may hold a restart.
pub data HeldLengths {
  saved: Minutes,  // a build that a whole hold and a warning just let finish
  lost: Minutes,   // one that needs a minute more
  roomy: Minutes,  // a deadline that just fits the hold too
}

// Returns none if the policy is so long that a history couldn't express its deadline.
pub fn Lengths.of(rules: Policy) -> Lengths? {
  all_snoozes = try Minutes.of(try rules.snooze.checked_mul(max(rules.max_snoozes, 1)))
  var lengths = Lengths {
    glance: rules.warning.ceil_div(3),
    warning: rules.warning,
    snooze: rules.snooze,
    long: if rules.snooze > rules.warning {
      rules.snooze
    } else {
      try Minutes.of(rules.snooze + rules.warning)
    },
    tight: try Minutes.of(rules.snooze / 2 + rules.warning),
    roomy: try Minutes.of(all_snoozes + rules.warning),
  }

  if rules.hold > 0 {
    lengths.held = HeldLengths {
      saved: try Minutes.of(rules.hold + rules.warning),
      lost: try Minutes.of(rules.hold + rules.warning + 1),
      roomy: try Minutes.of(lengths.roomy + rules.hold),
    }
  }

  lengths
}

// Visits the shortest first, and each just once.
pub fn each_history<E>(lengths: Lengths, scope: Scope, visit: fn([Event]) fails E) {
  var events = List<Event>()
  for size in 1..=scope.max_events {
    each_extension(lengths, scope.max_updates, size, edit events, visit)
  }
}

fn each_extension<E>(
  lengths: Lengths,
  max_updates: Int,
  steps_left: Int,
  edit events: List<Event>,
  visit: fn([Event]) fails E,
) {
  if steps_left == 0 { return visit(events) }

  size = events.size
  for step in next_steps(lengths, max_updates, events) {
    // The desktop stays awake after the last event anyway, so this would repeat a shorter history.
    if step is [:work(_)] and steps_left == 1 { continue }

    events.extend(step)
    each_extension(lengths, max_updates, steps_left - 1, edit events, visit)
    events.truncate(size)
  }
}

fn next_steps(lengths: Lengths, max_updates: Int, events: [Event]) -> List<Step> {
  var stages = Stages()
  for event in events {
    stages.add(event) catch _ { panic("only valid events are offered") }
  }

  var next = if stages.by_name.size < max_updates { arrivals(lengths, stages) } else { [] }

  // Nothing matters to a scheduler until an update has arrived.
  if events.is_empty() { return next }

  // Installing what has just arrived would repeat a shorter history.
  for name, stage in stages.by_name {
    has_just_arrived = events.last() is some(:download(arrival)) and arrival.name == name
    if stage is :downloaded and not has_just_arrived { next.push([:install(name)]) }
  }

  if not events.any(event => event is :build(_)) {
    next.push([:build(lengths.long)])
    if lengths.held is some(held) {
      next.push_unique([:build(held.saved)])
      next.push_unique([:build(held.lost)])
    }
  }

  timed: List<Event> = [
    :work(lengths.glance),
    :work(lengths.snooze),
    :sleep(lengths.warning),
    :sleep(lengths.roomy),
  ]
  for event in timed { next.push_unique([event]) }

  // Doing one of these twice in the same minute adds nothing.
  instant: List<Event> = [:snooze, :freeze(lengths.long), :restart]
  for event in instant {
    if events.last() != event { next.push([event]) }
  }

  next
}

fn arrivals(lengths: Lengths, stages: Stages) -> List<Step> {
  var originals: List<Text?> = [none]
  for name, stage in stages.by_name {
    if stage is not :replaced { originals.push(name) }
  }

  var deadlines: List<Minutes> = [lengths.roomy, lengths.tight, lengths.glance]
  if lengths.held is some(held) { deadlines.push(held.roomy) }

  var steps = List<Step>()
  for replaces in originals {
    for due_in in deadlines {
      arrival = Arrival { name: "KB{stages.by_name.size + 1}", due_in, replaces }
      steps.push_unique(download_and_install(arrival))
      steps.push_unique([:download(arrival)])
    }
  }

  steps
}
