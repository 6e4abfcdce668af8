// Compares both schedulers, the Go register under them and the harms that they're charged with,
// with a slow model of NOTES.md and README.md. The model steps a minute at a time, counts down with
// timers, and calls none of the program's code.

import ./desktop { Scheduler }
import ./explore { Scope }
import ./harms { Harm, harms_in }
import ./history { Arrival, Event }
import ./policy { Policy }
import ./samples {
  Few, Short, SmallPolicy, Step, each_explored, each_late_deadline, each_three_of, events_for,
}

data Pending {
  name: Text,
  deadline: Int,
  own_deadline: Int,  // leaving out any that it inherited
  is_installed: Bool = false,
  installed_at: Int? = none,
  is_superseded: Bool = false,
  snoozes: Int = 0,
}

data Outcome { at: Int, is_forced: Bool, cleared: List<Text>, lost_work: Int, held_for: Int }
data RunningBuild { done: Int, needed: Int, was_held: Bool = false }

data Model {
  policy: Policy,
  scheduler: Scheduler,
  now: Int = 0,
  pending: List<Pending> = [],
  snoozes: Int = 0,
  snooze_left: Int = 0,
  promise_left: Int = 0,  // the snooze, and the warning that follows it
  freeze_left: Int = 0,
  warned_for: Int = 0,
  held_for: Int = 0,
  countdown: Int? = none,  // how long the older scheduler has been warning, asleep or not
  builds: List<RunningBuild> = [],
  restarts: List<Outcome> = [],
  harms: Set<Harm> = Set(),
}

// The updates that the scheduler takes notice of.
fn Model.heeds(self, update: Pending) -> Bool {
  update.is_installed and (@scheduler is :replacement or not update.is_superseded)
}

fn Model.needs_restart(self) -> Bool { @pending.any(update => @heeds(update)) }

fn Model.is_due_within(self, minutes: Int) -> Bool {
  @pending.any(update => {
    deadline = if @scheduler is :older { update.own_deadline } else { update.deadline }
    @heeds(update) and deadline - @now <= minutes
  })
}

fn Model.is_last_chance(self) -> Bool { @is_due_within(@policy.warning) }

fn Model.snoozes_remembered(self) -> Int {
  if @scheduler is :replacement { return @snoozes }
  @pending.filter(update => @heeds(update)).map(update => update.snoozes).max() else 0
}

fn Model.would_warn(self) -> Bool {
  @needs_restart() and @freeze_left <= @policy.warning and (@snooze_left == 0 or @is_last_chance())
}

fn Model.is_holding(self) -> Bool {
  @scheduler is :replacement
    and @would_warn()
    and not @builds.is_empty()
    and @held_for < @policy.hold
    and not @is_last_chance()
}

fn Model.is_warning(self) -> Bool {
  if @scheduler is :older { return @countdown is not none }
  @would_warn() and not @is_holding()
}

// The older scheduler looks at the clock whenever the desktop is awake.
fn Model.run_older(edit self) {
  is_snoozed = @snoozes_remembered() > 0 and @snooze_left > 0 and not @is_last_chance()
  @countdown = if @needs_restart() and not is_snoozed { some(@countdown else 0) } else { none }
  if @countdown is some(minutes) and (minutes >= @policy.warning or @is_due_within(0)) {
    @restart(is_forced: true)
  }
}

// The warning went up while the snooze had time left, and no update that had been installed by then
// called for it.
fn Model.warned_too_soon(self) -> Bool {
  minutes_ago = @countdown else @warned_for
  went_up = @now - minutes_ago
  @promise_left + minutes_ago > @policy.warning and not @pending.any(update => {
    update.installed_at is some(at)
      and at <= went_up
      and update.deadline - went_up <= @policy.warning
  })
}

fn Model.judge_restart(edit self, is_forced: Bool) {
  nearest = @pending.filter(update => update.is_installed).map(update => update.deadline).min()
  if nearest is some(deadline) and deadline < @now { @harms.add(:missed_deadline) }
  if not is_forced { return }

  var surprises = List<Harm>()
  if @warned_for < @policy.warning { surprises.push(:short_warning) }
  if @freeze_left > 0 { surprises.push(:in_freeze) }
  if @promise_left > 0 and nearest is some(deadline) and (deadline > @now or @warned_too_soon()) {
    surprises.push(:broken_snooze)
  }

  if not @builds.is_empty()
      and @held_for < @policy.hold
      and nearest is some(deadline)
      and deadline - @now > @policy.warning {
    surprises.push(:ignored_build)
  }

  if @builds.any(build => build.was_held) { @harms.add(:killed_held_build) }
  @harms.extend(surprises)
  if surprises.size > 0 and @builds.any(build => build.done > 0) { @harms.add(:lost_work) }
}

fn Model.restart(edit self, is_forced: Bool) {
  @judge_restart(is_forced)
  cleared = @pending.filter(update => update.is_installed).map(update => update.name)
  lost_work = @builds.sum(build => build.done)
  @restarts.push(Outcome { at: @now, is_forced, cleared, lost_work, held_for: @held_for })
  @pending.retain(update => not update.is_installed)
  @builds.clear()
  @snoozes = 0
  @snooze_left = 0
  @promise_left = 0
  @warned_for = 0
  @held_for = 0
  @countdown = none
}

fn Model.pass_minute(edit self, is_awake: Bool) {
  @warned_for = if is_awake and @is_warning() { @warned_for + 1 } else { 0 }
  if is_awake and @is_holding() {
    @held_for += 1
    for edit build in @builds { build.was_held = true }
  }

  @now += 1
  if @snooze_left > 0 { @snooze_left -= 1 }
  if @promise_left > 0 { @promise_left -= 1 }
  if @freeze_left > 0 { @freeze_left -= 1 }
  @countdown = @countdown.map(minutes => minutes + 1)
  if is_awake {
    for edit build in @builds { build.done += 1 }
    @builds.retain(build => build.done < build.needed)
  }

  if is_awake { @run_scheduler() }
}

fn Model.run_scheduler(edit self) {
  match @scheduler {
    :older => @run_older()
    :replacement => if @warned_for >= @policy.warning and @freeze_left == 0 {
      @restart(is_forced: true)
    }
  }
}

fn Model.download(edit self, arrival: Arrival) {
  var deadline = @now + arrival.due_in
  for edit update in @pending {
    if arrival.replaces == update.name {
      deadline = min(deadline, update.deadline)
      update.is_superseded = true
    }
  }

  @pending.retain(update => update.is_installed or not update.is_superseded)
  @pending.push(Pending { name: arrival.name, deadline, own_deadline: @now + arrival.due_in })
}

fn Model.install(edit self, name: Str) {
  for edit update in @pending {
    if update.name == name {
      update.is_installed = true
      update.installed_at = @now
    }
  }
}

fn Model.snooze(edit self) {
  if not @is_warning() or @snoozes_remembered() >= @policy.max_snoozes or @is_last_chance() {
    return
  }

  @snoozes += 1
  @snooze_left = @policy.snooze
  @promise_left = @policy.snooze + @policy.warning
  for edit update in @pending {
    if update.is_installed { update.snoozes += 1 }
  }

  if @snoozes > @policy.max_snoozes { @harms.add(:extra_snooze) }
}

fn Model.apply(edit self, event: Event) {
  match event {
    :download(arrival) => @download(arrival)
    :install(name) => @install(name)
    :snooze => @snooze()
    :restart => @restart(is_forced: false)
    :work(minutes) => for _ in 0..minutes { @pass_minute(is_awake: true) }
    :sleep(minutes) => for _ in 0..minutes { @pass_minute(is_awake: false) }
    :freeze(minutes) => @freeze_left = max(@freeze_left, minutes)
    :thaw => @freeze_left = 0
    :build(minutes) => @builds.push(RunningBuild { done: 0, needed: minutes })
  }

  @run_scheduler()
  if not @is_warning() { @warned_for = 0 }
}

fn expect_as_modeled(rules: Policy, events: [Event]) {
  for scheduler in Scheduler.all { expect_one_as_modeled(rules, scheduler, events) }
}

fn expect_one_as_modeled(rules: Policy, scheduler: Scheduler, events: [Event]) {
  var model = Model { policy: rules, scheduler }
  for event in events { model.apply(event) }
  while model.needs_restart() { model.pass_minute(is_awake: true) }
  if model.pending.any(update => update.is_installed) { model.harms.add(:missed_deadline) }

  run = desktop.play(rules, scheduler, events)
  outcomes = run.restarts.map(restart => Outcome {
    at: restart.at,
    is_forced: restart.is_forced,
    cleared: restart.cleared.map(update => update.name),
    lost_work: restart.lost_work,
    held_for: restart.minutes_held,
  })

  expect outcomes == model.restarts
  expect run.left_pending.map(update => (update.name, update.due()))
    == model.pending.map(update => (update.name, update.deadline))
  expect harms_in(rules, run) == Harm.all.filter(harm => model.harms.has(harm))
}

test "each scheduler restarts when the model does, with the same harms" (
  small: SmallPolicy,
  steps: List<Step>,
) {
  expect_as_modeled(small.policy(), events_for(steps))
}

// Generated histories seldom use up the snoozes and then supersede. These do.
test "the model agrees in every explored history of up to four events" {
  set_time_limit(120s)
  rules = Policy { warning: 3, snooze: 6, max_snoozes: 1 }
  each_explored(
    rules,
    Scope { max_events: 4, max_updates: 2 },
    events => expect_as_modeled(rules, events),
  )
}

// An update's snoozes only run out in a longer history, so these begin by taking some.
fn snoozing(times: Few, policy: SmallPolicy) -> List<Step> {
  var steps: List<Step> = [:arrive(12, true), :build(12)]
  for taken in 0..times {
    if taken > 0 { steps.push(:work(policy.snooze)) }
    steps.push(:snooze)
  }

  steps
}

test "the model agrees after any number of snoozes" (
  small: SmallPolicy,
  times: Few,
  steps: List<Step>,
) {
  expect_as_modeled(small.policy(), events_for(snoozing(times, small) + steps))
}

test "the model agrees in any three steps that follow the last snooze" {
  set_time_limit(120s)
  small = SmallPolicy { warning: 2, snooze: 5, max_snoozes: 2 }
  choices: List<Step> = [
    :arrive(2, true),
    :arrive(12, false),
    :supersede(0, 12, true),
    :supersede(0, 12, false),
    :supersede(1, 2, true),
    :install(0),
    :snooze,
    :restart,
    :work(1),
    :work(2),
    :work(5),
    :sleep(5),
    :freeze(6),
  ]

  each_three_of(choices, (first, second, third) => {
    expect_as_modeled(small.policy(), events_for(snoozing(2, small) + [first, second, third]))
  })
}

test "the model agrees wherever a deadline falls, around a warning that went up in a snooze" {
  set_time_limit(120s)
  each_late_deadline((rules, events) => expect_as_modeled(rules, events))
}

test "the model agrees when builds may hold" (small: SmallPolicy, hold: Short, steps: List<Step>) {
  holding: List<Step> = [:build(12), :arrive(12, true)]
  expect_as_modeled(small.policy(hold), events_for(steps))
  expect_as_modeled(small.policy(hold), events_for(holding + steps))
}

test "the model agrees in every explored history of up to three events, with a hold" {
  set_time_limit(120s)
  rules = Policy { warning: 3, snooze: 6, max_snoozes: 1, hold: each(1, 4, 7) }
  each_explored(
    rules,
    Scope { max_events: 3, max_updates: 2 },
    events => expect_as_modeled(rules, events),
  )
}

test "the model agrees in any three steps that follow a minute of holding" {
  set_time_limit(120s)
  rules = Policy { warning: 2, snooze: 5, max_snoozes: 1, hold: 4 }
  holding: List<Step> = [:build(3), :arrive(5, true), :work(1)]
  choices: List<Step> = [
    :arrive(2, true),
    :supersede(0, 12, true),
    :supersede(0, 1, false),
    :snooze,
    :restart,
    :work(1),
    :work(2),
    :work(3),
    :sleep(6),
    :freeze(2),
    :freeze(4),
    :build(1),
    :build(12),
  ]

  each_three_of(choices, (first, second, third) => {
    expect_as_modeled(rules, events_for(holding + [first, second, third]))
  })
}

test "the model agrees in any two steps between a freeze and its thaw, and one after" {
  set_time_limit(120s)
  rules = Policy { warning: 3, snooze: 5, max_snoozes: 1, hold: 4 }

  // The deadline has passed or is far off, and the freeze stretches the warning or takes it down.
  frozen: List<Step> = [:arrive(each(1, 12), true), :work(2), :freeze(each(3, 8))]
  choices: List<Step> = [
    :supersede(0, 2, true),
    :snooze,
    :restart,
    :work(1),
    :work(5),
    :sleep(1),
    :freeze(3),
    :thaw,
    :build(12),
  ]

  each_three_of(choices, (first, second, third) => {
    expect_as_modeled(rules, events_for(frozen + [first, second, :thaw, third]))
  })
}

// So every difference that's reported comes from one of the things that the replacement is for.
test "the schedulers agree without sleep, freezes, superseding or tight deadlines" (
  small: SmallPolicy,
  steps: List<Step>,
) {
  events = events_for(steps.filter(step => match step {
    :arrive(due_in, is_installed) => is_installed and due_in >= small.warning
    :supersede(_, _, _) | :sleep(_) | :freeze(_) => false
    :install(_) | :snooze | :restart | :work(_) | :thaw | :build(_) => true
  }))

  expect desktop.play(small.policy(), :older, events)
    == desktop.play(small.policy(), :replacement, events)
}
