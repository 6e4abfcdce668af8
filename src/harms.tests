import ./explore { Scope }
import ./history { Event }
import ./samples { Short, SmallPolicy, Step, each_explored, each_late_deadline, events_for }

// The harms of the older scheduler, and of the replacement.
fn both(text: Str, rules: Policy = Policy {}) -> (List<Harm>, List<Harm>) {
  events = history.read(text)
  older = desktop.play(rules, :older, events)
  replacement = desktop.play(rules, :replacement, events)
  (harms_in(rules, older), harms_in(rules, replacement))
}

test "a restart with no surprise is no harm, even if it kills a build" {
  expect both("build 1d; install A due 15m") == ([], [])
  expect both("build 1d; install A due 1d; snooze; work 2h; snooze") == ([], [])
  expect both("build 1d; install A due 1d; snooze; install B due 1h") == ([], [])
  expect both("build 1d; freeze 15m; install A due 1d") == ([], [])
}

test "the developer's own restart is no surprise" {
  expect both("build 1d; freeze 1d; install A due 1d; snooze; work 5m; restart") == ([], [])
}

test "each surprise loses the work of a running build" {
  expect both("build 1d; install A due 1d; work 5m; sleep 1h") == ([:lost_work, :short_warning], [])
  expect both("build 1d; install A due 1d; freeze 16m") == ([:lost_work, :in_freeze], [])
  expect both("build 2h; install A due 1d; snooze; install B due 1d replaces A")
    == ([:lost_work, :broken_snooze], [])
}

test "a surprise after the build has finished loses nothing" {
  expect both("build 5m; install A due 1d; work 5m; sleep 1h") == ([:short_warning], [])
}

fn older_harms(text: Str) -> List<Harm> { both(text).0 }

// Each pair falls a minute to either side of a threshold.
test "one minute of work is enough to lose" {
  expect older_harms("install A due 1d; build 1h; work 1m; sleep 1h")
    == [:lost_work, :short_warning]
  expect older_harms("install A due 1d; work 1m; build 1h; sleep 1h") == [:short_warning]

  expect older_harms("build 16m; install A due 1d; freeze 1h") == [:lost_work, :in_freeze]
  expect older_harms("build 15m; install A due 1d; freeze 1h") == [:in_freeze]
}

test "a snooze is broken up to its last minute, unless a deadline has come" {
  snoozed = "install A due 1d; snooze"
  expect older_harms("{snoozed}; work 119m; install B due 1d replaces A") == [:broken_snooze]
  expect older_harms("{snoozed}; work 120m; install B due 1d replaces A") == []

  expect older_harms("install A due 46m; snooze; work 30m; install B due 1d replaces A")
    == [:broken_snooze]
  expect older_harms("install A due 46m; snooze; work 31m; install B due 1d replaces A") == []

  due_in_warning = "install A due 130m; snooze"
  expect older_harms("{due_in_warning}; work 114m; install B due 1d replaces A") == [:broken_snooze]
  expect older_harms("{due_in_warning}; work 115m; install B due 1d replaces A") == []
}

test "a warning that begins during a snooze breaks it, even if the restart comes after" {
  expect older_harms(
    "install A due 1d; build 2h10m; snooze; work 105m; install B due 1d replaces A"
  ) == [:lost_work, :broken_snooze]

  // A snooze that's no longer than the warning has always ended by the restart.
  brief = Policy { snooze: 15 }
  events = history.read("install A due 1d; build 20m; snooze; install B due 1d replaces A")
  expect harms_in(brief, desktop.play(brief, :older, events)) == [:lost_work, :broken_snooze]
}

test "a deadline only excuses a warning if it was within a warning when that went up" {
  warned = "install A due 1d; snooze; install B due 1d replaces A"
  expect older_harms("{warned}; install C due 15m") == []
  expect older_harms("{warned}; download C due 15m; work 1m; install C") == [:broken_snooze]

  expect older_harms("{warned}; install C due 15m; work 1m; install D due 14m") == []
  expect older_harms("{warned}; install C due 16m; work 1m; install D due 14m") == [:broken_snooze]
}

test "no snooze is broken once it and a full warning have run, however soon the warning went up" {
  warned = "install A due 1h; snooze; install B due 1d replaces A"
  expect older_harms("{warned}; sleep 134m") == [:short_warning, :broken_snooze, :missed_deadline]
  expect older_harms("{warned}; sleep 135m") == [:short_warning, :missed_deadline]
}

test "a restart with no warning at all cuts it short" {
  expect older_harms("download A due 1h; work 1h; install A") == [:short_warning]
  expect older_harms("download A due 1h; work 61m; install A") == [:short_warning, :missed_deadline]
}

test "lost work and the surprise have to come from the same restart" {
  expect older_harms("build 1d; install A due 1d; work 1h; install B due 1d; sleep 1h")
    == [:short_warning]
}

test "the replacement misses a deadline sooner than surprise the developer" {
  expect both("install A due 14m") == ([:short_warning], [:missed_deadline])
  expect both("download A due 14m; install B due 1d replaces A")
    == ([:missed_deadline], [:missed_deadline])
  expect both("install A due 1h; freeze 61m") == ([:in_freeze], [:missed_deadline])
}

test "a restart is in a freeze until the thaw, even in the same minute" {
  frozen = "build 1d; freeze 1h; install A due 1d"
  expect both("{frozen}; work 14m; thaw") == ([], [])
  expect both("{frozen}; work 15m; thaw") == ([:lost_work, :in_freeze], [])

  due_now = "download A due 1h; freeze 1d; work 1h"
  expect older_harms("{due_now}; thaw; install A") == [:short_warning]
  expect older_harms("{due_now}; install A; thaw") == [:short_warning, :in_freeze]
}

test "a thaw after the deadline misses it, and surprises nobody" {
  expect both("build 1d; freeze 2d; install A due 1h; work 2h; thaw").1 == [:missed_deadline]
}

test "a thaw that ends a stretched warning early can kill a build, and that's no harm" {
  stretched = "install A due 1d; work 14m; freeze 15m; build 10m; work 5m"
  for (text, at, lost_work) in [(stretched, 29, 0), ("{stretched}; thaw", 19, 5)] {
    run = desktop.play(Policy {}, :replacement, history.read(text))
    expect run.restarts.map(restart => (restart.at, restart.lost_work)) == [(at, lost_work)]
    expect harms_in(Policy {}, run) == []
  }
}

test "superseding lets the older scheduler cheat the bank" {
  expect both("download A due 1h; install B due 1d replaces A; snooze") == ([:missed_deadline], [])
  expect both("install A due 1h; download B due 1d replaces A") == ([:missed_deadline], [])

  three = "install A due 1d; snooze; work 2h; snooze; install B due 1d replaces A; snooze"
  expect both(three) == ([:extra_snooze], [])
  expect both("{three}; download C due 1d replaces B") == ([:extra_snooze, :missed_deadline], [])
}

fn with_hold(text: Str) -> (List<Harm>, List<Harm>) { both(text, Policy { hold: 60 }) }

test "a build is ignored if it's running, and the deadline is more than a warning away" {
  expect with_hold("build 16m; install A due 31m") == ([:lost_work, :ignored_build], [])
  expect with_hold("build 15m; install A due 31m") == ([], [])
  expect with_hold("build 16m; install A due 30m") == ([], [])
  expect with_hold("download A due 30m; build 16m; install B due 1d replaces A") == ([], [])
  expect with_hold("build 1d; install A due 1d; work 5m; restart") == ([], [])
}

test "ignoring a build that hasn't run for a minute loses no work" {
  expect with_hold("install A due 1d; build 1h; sleep 1h") == ([:short_warning, :ignored_build], [])
}

test "a killed build was held if it ran during a minute of holding" {
  expect with_hold("build 76m; install A due 1d").1 == [:killed_held_build]
  expect with_hold("build 75m; install A due 1d").1 == []
  expect with_hold("build 1d; install A due 16m").1 == [:killed_held_build]
  expect with_hold("build 1d; install A due 15m").1 == []
  expect with_hold("build 1h; install A due 1d; work 59m; build 1d").1 == [:killed_held_build]
  expect with_hold("build 1h; install A due 1d; work 60m; build 1d").1 == []

  // These holds end before a minute is spent awake.
  expect with_hold("build 1d; install A due 1d; install B due 15m").1 == []
  expect with_hold("build 1d; install A due 1h; sleep 45m").1 == []

  // A build that was held for an earlier restart is gone.
  expect with_hold("build 1d; install A due 1d; work 5m; restart; build 1d; install B due 15m").1
    == []
}

// Whether each snooze was granted.
fn snooze_answers(run: Run, until: Int) -> List<Bool> {
  run.responses
    .filter(timed => timed.at <= until and timed.response is :snooze_granted | :snooze_refused)
    .map(timed => timed.response is :snooze_granted)
}

// Whether a thaw ended a freeze early, strictly between these times.
fn lifts_freeze_between(run: Run, start: Int, end: Int) -> Bool {
  var planned_end = 0
  for timed in run.events {
    if timed.event is :freeze(minutes) { planned_end = max(planned_end, timed.at + minutes) }
    if timed.event is :thaw {
      if start < timed.at < min(end, planned_end) { return true }
      planned_end = 0
    }
  }

  false
}

// The replacement waits no longer than it has promised to. So if the older scheduler made the same
// promises and restarts sooner, it has broken one, however the harms are defined.
fn expect_early_restart_explained(rules: Policy, events: [Event]) {
  older = desktop.play(rules, :older, events)
  replacement = desktop.play(rules, :replacement, events)
  first = older.restarts.first() else return
  now = first.at
  if replacement.restart_times().any(time => time <= now) { return }
  if snooze_answers(older, now) != snooze_answers(replacement, now) { return }

  // The replacement had to wait for that freeze, but the older restart didn't fall in it.
  if lifts_freeze_between(older, now - rules.warning, now) { return }

  done = harms_in(rules, Run { ..older, restarts: [first] })
  if not done.any(harm => harm is :short_warning | :in_freeze | :broken_snooze) {
    panic("no surprise is reported for {history.show(events)}")
  }
}

test "a restart that comes sooner than promised is always a surprise" (
  small: SmallPolicy,
  steps: List<Step>,
) {
  snoozed: List<Step> = [:arrive(12, true), :snooze]
  expect_early_restart_explained(small.policy(), events_for(steps))
  expect_early_restart_explained(small.policy(), events_for(snoozed + steps))
}

test "an early restart is a surprise in every explored history of up to four events" {
  set_time_limit(120s)
  rules = Policy { warning: 3, snooze: each(3, 4) }
  each_explored(
    rules,
    Scope { max_events: 4, max_updates: 2 },
    events => expect_early_restart_explained(rules, events),
  )
}

test "an early restart is a surprise wherever a deadline falls, around a warning in a snooze" {
  set_time_limit(120s)
  each_late_deadline((rules, events) => expect_early_restart_explained(rules, events))
}

test "an early restart is a surprise, unless a freeze was lifted during its warning" {
  text = "freeze {each(1..8)}m; install A due 1d; work {each(1..8)}m; thaw"
  expect_early_restart_explained(Policy { warning: 3 }, history.read(text))
}

test "without a hold, the replacement's only harm is a missed deadline" (
  small: SmallPolicy,
  steps: List<Step>,
) {
  run = desktop.play(small.policy(), :replacement, events_for(steps))
  expect harms_in(small.policy(), run).all(harm => harm is :missed_deadline)
}

test "with a hold, the replacement's only harms are a missed deadline and a killed held build" (
  small: SmallPolicy,
  hold: Short,
  steps: List<Step>,
) {
  run = desktop.play(small.policy(hold), :replacement, events_for(steps))
  expect harms_in(small.policy(hold), run)
    .all(harm => harm is :missed_deadline | :killed_held_build)
}

test "the replacement is only late after sleep, a freeze or a late install" (
  small: SmallPolicy,
  hold: Short,
  steps: List<Step>,
) {
  events = events_for(steps.filter(step => match step {
    :arrive(due_in, is_installed) | :supersede(_, due_in, is_installed) =>
      is_installed and due_in >= small.warning
    :sleep(_) | :freeze(_) | :install(_) => false
    :snooze | :restart | :work(_) | :thaw | :build(_) => true
  }))

  expect harms_in(small.policy(), desktop.play(small.policy(), :replacement, events)).is_empty()

  holding = small.policy(hold)
  expect not harms_in(holding, desktop.play(holding, :replacement, events)).has(:missed_deadline)
}
