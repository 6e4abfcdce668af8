import ./legacy { Legacy }
import ./samples { Few, SmallPolicy, Step, events_for }

fn run(scheduler: Scheduler, text: Str) -> Run { play(Policy {}, scheduler, history.read(text)) }

// When the older scheduler restarts, and when the replacement does.
fn times(text: Str) -> (List<Int>, List<Int>) {
  (run(:older, text).restart_times(), run(:replacement, text).restart_times())
}

test "the schedulers agree on an ordinary day" {
  expect times("") == ([], [])
  expect times("download A due 1h; work 1d") == ([], [])
  expect times("install A due 1d") == ([15], [15])
  expect times("install A due 1d; snooze; work 2h; snooze; work 2h; snooze") == ([255], [255])
  expect times("install A due 1d; snooze; install B due 1h") == ([60], [60])
  expect times("install A due 1d; work 5m; restart; install B due 1d") == ([5, 20], [5, 20])
}

test "overlapping updates share the snoozes, and only a restart renews them" {
  used_up = "install A due 1d; snooze; install B due 1d; work 2h; snooze; work 2h"
  expect times("{used_up}; snooze") == ([255], [255])
  expect times("{used_up}; restart; install C due 1d; snooze") == ([240, 375], [240, 375])
}

test "a snooze in the minute that the warning ends is too late" {
  expect times("install A due 1d; work 14m; snooze") == ([149], [149])
  expect times("install A due 1d; work 15m; snooze") == ([15], [15])
}

test "sleep starts the replacement's warning again, but counts toward the older scheduler's" {
  expect times("install A due 1d; work 14m; sleep 1m") == ([15], [30])
  expect times("install A due 1h; snooze; sleep 8h") == ([480], [495])
  expect times("install A due 1d; snooze; sleep 8h") == ([495], [495])
  expect times("install A due 1d; sleep 1h; work 14m; sleep 1h") == ([60], [149])
  expect times("install A due 1d; sleep 1h; sleep 1h") == ([60], [135])
}

test "only the replacement waits for freezes, which may overlap" {
  expect times("install A due 1h; freeze 3h") == ([15], [180])
  expect times("freeze 3h; freeze 1h; install A due 1h") == ([15], [180])
  expect times("freeze 3h; install A due 1h; work 5m; restart") == ([5], [5])
}

test "a thaw after the deadline restarts at once if a full warning has run" {
  stretched = "install A due 5m; work 10m; freeze 10m"
  expect times("{stretched}; work 5m; thaw").1 == [15]
  expect times("{stretched}; work 6m; thaw").1 == [16]
  expect times("{stretched}; work 6m; thaw; freeze 1h").1 == [16]
}

test "a thaw after the deadline waits for a full warning if none has run" {
  expect times("freeze 2d; install A due 1h; work 2h; thaw").1 == [135]
  expect times("freeze 2h; install A due 1h; work 110m; thaw").1 == [120]

  stretched = "install A due 5m; work 10m; freeze 10m"
  expect times("{stretched}; work 4m; thaw").1 == [15]
  expect times("{stretched}; work 6m; sleep 1m; thaw").1 == [32]
}

test "the replacement doesn't know of a thaw until it comes" {
  expect times("freeze 1h; install A due 1d; work 14m; thaw") == ([15], [29])
}

test "a warning that a freeze took down starts again at the thaw" {
  expect times("install A due 1d; work 10m; freeze 1h; thaw") == ([15], [25])
}

// What the scheduler did and when, leaving out what a restart's record says of the freeze.
fn conduct(rules: Policy, scheduler: Scheduler, events: [Event]) -> List<(Int, Response)> {
  play(rules, scheduler, events).responses.map(timed => {
    var response = timed.response
    if edit response is :restarted(restart) { restart.frozen_until = 0 }
    (timed.at, response)
  })
}

fn without_thaws(events: [Event]) -> List<Event> { events.filter(event => event is not :thaw) }

test "the older scheduler ignores a thaw" (small: SmallPolicy, steps: List<Step>) {
  events = events_for(steps)
  expect conduct(small.policy(), :older, events)
    == conduct(small.policy(), :older, without_thaws(events))
}

test "a lifted freeze puts nothing off, and more thaws change nothing" (
  small: SmallPolicy,
  hold: Few,
  planned: Minutes,
  steps: List<Step>,
) {
  lifted: List<Event> = [:freeze(planned), :thaw]
  events = events_for(steps.filter(step => step is not :freeze(_)))
  expect conduct(small.policy(hold), :replacement, lifted + events)
    == conduct(small.policy(hold), :replacement, without_thaws(events))
}

test "only the replacement keeps a superseded update's snooze, deadline and restart" {
  expect times("install A due 1d; snooze; install B due 1d replaces A") == ([15], [135])
  expect times("download A due 1h; install B due 1d replaces A; snooze") == ([135], [60])
  expect times("install A due 1h; download B due 1d replaces A") == ([], [15])
}

test "the older scheduler starts its warning again for a successor, however that's written" {
  successor = each("install B due 1d replaces A", "download B due 1d replaces A; install B")
  expect times("install A due 20m; work 10m; {successor}") == ([25], [15])
}

test "even the last snooze that's allowed outlives its update" {
  expect times("install A due 1d; snooze; work 2h; snooze; install B due 1d replaces A")
    == ([135], [255])
}

test "an update that's installed after its deadline still gets a warning" {
  expect times("download A due 1h; work 2h; install A") == ([120], [135])
}

test "a restart clears what was installed before it, even during its warning" {
  played = run(:replacement, "install A due 1d; download B due 1d; work 14m; install C due 1d")
  expect played.restarts.map(restart => restart.cleared.map(update => update.name)) == [["A", "C"]]
  expect played.left_pending.map(update => update.name) == ["B"]
}

fn lost_work(text: Str) -> List<Int> {
  run(:replacement, text).restarts.map(restart => restart.lost_work)
}

test "a build only runs while the desktop is awake" {
  expect lost_work("build 15m; install A due 1d") == [0]
  expect lost_work("build 16m; install A due 1d; work 1h; install B due 1d") == [15, 0]
  expect lost_work("build 1h; work 5m; build 1h; sleep 8h; install A due 1d") == [20 + 15]
}

// When the replacement restarts, if builds may hold it for an hour.
fn held(text: Str) -> List<Int> {
  play(Policy { hold: 60 }, :replacement, history.read(text)).restart_times()
}

test "a hold lasts until the builds end, the allowance runs out or the deadline is near" {
  expect held("build 20m; install A due 7d") == [35]
  expect held("build 40m; build 20m; install A due 7d") == [55]
  expect held("build 1d; build 1d; install A due 7d") == [75]
  expect held("build 1d; install A due 16m") == [16]
  expect held("build 1d; install A due 7d; work 5m; install B due 30m") == [35]
  expect held("build 1d; install A due 7d; work 5m; install B due 1m") == [20]
  expect held("download A due 30m; build 1d; install B due 7d replaces A") == [30]
  expect held("download A due 30m; build 1d; install B due 7d") == [75]
}

test "a hold takes the warning down, and the next runs in full and can be snoozed" {
  expect held("install A due 1d; work 14m; build 1m") == [30]
  expect held("install A due 1d; work 15m; build 1m") == [15]
  expect held("build 20m; install A due 1d; work 19m; snooze") == [35]
  expect held("build 20m; install A due 1d; work 20m; snooze") == [155]
}

test "sleep, a snooze and a freeze use none of the allowance" {
  expect held("build 1d; install A due 7d; work 10m; sleep 8h") == [480 + 75]
  expect held("install A due 7d; snooze; build 1d") == [120 + 75]
  expect held("build 1d; install A due 7d; work 10m; freeze 2h") == [105 + 75]
}

test "only a restart renews the allowance" {
  half_used = "build 1d; install A due 7d; work 30m"
  expect held("{half_used}; {each("install B due 7d", "install B due 7d replaces A")}") == [75]
  expect held("{half_used}; download B due 7d replaces A; build 1d") == [75]
  expect held("{half_used}; restart; build 1d; install B due 7d") == [30, 105]
  expect held("{half_used}; work 45m; build 1d; install B due 7d") == [75, 150]
}

test "the older scheduler never holds" {
  events = history.read("build 1h; install A due 1d")
  expect play(Policy { hold: 60 }, :older, events) == play(Policy {}, :older, events)
}

test "a Go scheduler that would stop the clock is a failure" {
  Legacy.decide.answer_next(each(:warn(0), :wait(-1), :hold(0)))
  expect run(:older, "install A due 1h") fails StuckScheduler {}
}

test "a Go scheduler that keeps restarting is a failure" {
  Legacy.decide.answer_next(:restart)
  Legacy.decide.answer_next(:restart)
  expect run(:older, "install A due 1h") fails StuckScheduler {}
}
