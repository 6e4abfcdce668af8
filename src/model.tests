// Compares the replacement, and the Go register under it, with a slow model of NOTES.md. The model
// steps a minute at a time, counts down with timers, and calls none of the program's code.

import ./desktop
import ./explore { Lengths, Scope, each_history }
import ./history { Arrival, Event }
import ./policy { Policy }
import ./samples { SmallPolicy, Step, events_for }

data Pending { name: Text, deadline: Int, is_installed: Bool = false }
data Outcome { at: Int, is_forced: Bool, cleared: List<Text>, lost_work: Int }
data RunningBuild { done: Int, needed: Int }

data Model {
  policy: Policy,
  now: Int = 0,
  pending: List<Pending> = [],
  snoozes: Int = 0,
  snooze_left: Int = 0,
  freeze_left: Int = 0,
  warned_for: Int = 0,
  builds: List<RunningBuild> = [],
  restarts: List<Outcome> = [],
}

fn Model.needs_restart(self) -> Bool { @pending.any(update => update.is_installed) }

fn Model.is_last_chance(self) -> Bool {
  @pending.any(update => update.is_installed and update.deadline - @now <= @policy.warning)
}

fn Model.is_warning(self) -> Bool {
  @needs_restart() and @freeze_left <= @policy.warning and (@snooze_left == 0 or @is_last_chance())
}

fn Model.restart(edit self, is_forced: Bool) {
  cleared = @pending.filter(update => update.is_installed).map(update => update.name)
  @restarts.push(Outcome { at: @now, is_forced, cleared, lost_work: @builds.sum(b => b.done) })
  @pending.retain(update => not update.is_installed)
  @builds.clear()
  @snoozes = 0
  @snooze_left = 0
  @warned_for = 0
}

fn Model.pass_minute(edit self, is_awake: Bool) {
  @warned_for = if is_awake and @is_warning() { @warned_for + 1 } else { 0 }
  @now += 1
  if @snooze_left > 0 { @snooze_left -= 1 }
  if @freeze_left > 0 { @freeze_left -= 1 }
  if is_awake {
    for edit build in @builds { build.done += 1 }
    @builds.retain(build => build.done < build.needed)
  }

  if @warned_for >= @policy.warning and @freeze_left == 0 { @restart(is_forced: true) }
}

fn Model.download(edit self, arrival: Arrival) {
  var deadline = @now + arrival.due_in
  for update in @pending {
    if arrival.replaces == update.name { deadline = min(deadline, update.deadline) }
  }

  @pending.retain(update => update.is_installed or arrival.replaces != update.name)
  @pending.push(Pending { name: arrival.name, deadline })
}

fn Model.install(edit self, name: Str) {
  for edit update in @pending {
    if update.name == name { update.is_installed = true }
  }
}

fn Model.apply(edit self, event: Event) {
  match event {
    :download(arrival) => @download(arrival)
    :install(name) => @install(name)
    :download_and_install(arrival) => {
      @download(arrival)
      @install(arrival.name)
    }
    :snooze => if @is_warning() and @snoozes < @policy.max_snoozes and not @is_last_chance() {
      @snoozes += 1
      @snooze_left = @policy.snooze
    }
    :restart => @restart(is_forced: false)
    :work(minutes) => for _ in 0..minutes { @pass_minute(is_awake: true) }
    :sleep(minutes) => for _ in 0..minutes { @pass_minute(is_awake: false) }
    :freeze(minutes) => @freeze_left = max(@freeze_left, minutes)
    :build(minutes) => @builds.push(RunningBuild { done: 0, needed: minutes })
  }

  if not @is_warning() { @warned_for = 0 }
}

fn expect_as_modeled(rules: Policy, events: [Event]) {
  var model = Model { policy: rules }
  for event in events { model.apply(event) }
  while model.needs_restart() { model.pass_minute(is_awake: true) }

  run = desktop.play(rules, :replacement, events)
  outcomes = run.restarts.map(restart => Outcome {
    at: restart.situation.now,
    is_forced: restart.is_forced,
    cleared: restart.cleared.map(update => update.name),
    lost_work: restart.lost_work,
  })

  expect outcomes == model.restarts
  expect run.left_pending.map(update => (update.name, update.due()))
    == model.pending.map(update => (update.name, update.deadline))
}

test "the replacement restarts when the model does" (small: SmallPolicy, steps: List<Step>) {
  expect_as_modeled(small.policy(), events_for(steps))
}

// Generated histories seldom use up the snoozes and then supersede. These do.
test "and in every history of up to four events" {
  set_time_limit(120s)
  rules = Policy { warning: 3, snooze: 6, max_snoozes: 1 }
  lengths = Lengths.of(rules) else panic("the policy is short")
  each_history(
    lengths,
    Scope { max_events: 4, max_updates: 2 },
    events => expect_as_modeled(rules, events),
  )
}

// So every difference that's reported comes from one of the things that the replacement is for.
test "the schedulers agree without sleep, freezes, superseding or tight deadlines" (
  small: SmallPolicy,
  steps: List<Step>,
) {
  events = events_for(steps.filter(step => match step {
    :arrive(due_in, is_installed) => is_installed and due_in >= small.warning
    :supersede(_, _, _) | :sleep(_) | :freeze(_) => false
    :install(_) | :snooze | :restart | :work(_) | :build(_) => true
  }))

  expect desktop.play(small.policy(), :older, events)
    == desktop.play(small.policy(), :replacement, events)
}

test "a generated history reads back as it's shown" (steps: List<Step>) {
  events = events_for(steps)
  expect history.read(history.show(events)) == events
}
