// Plays a history on a simulated desktop, under one scheduler or the other. The clock jumps from
// one decision to the next, so a long wait costs no more than a short one.

part proofs/desktop

import ./audit { Books, ComingRestart, audit }
import ./builds { Builds }
import ./decision { Situation }
import ./harms { was_snooze_broken }
import ./history { Event }
import ./legacy
import ./policy { Action, Minutes, Policy }
import ./register { Register }
import ./updates { Update, due_of, restart_deadline }

pub type Scheduler = older | replacement

pub data TimedEvent { at: Int, event: Event }

// A warning that's on the screen. Its deadline is the earliest that binds an update which was
// installed in or before its first minute, and shows whether it had to go up when it did.
pub data Warning { since: Int, deadline: Int? }

// All that a restart is judged by, as it stood just beforehand.
pub data Restart {
  at: Int,
  is_forced: Bool,
  warning: Warning?,
  awake_since: Int,
  frozen_until: Int,
  minutes_held: Int,
  cleared: List<Update>,
  kills_build: Bool,
  kills_held_build: Bool,  // one that had run during a minute of holding
  lost_work: Int,          // the minutes that the killed builds had run for
}

pub type Response = decided(Action) | snooze_granted | snooze_refused | restarted(Restart)

// `events_begun` places a response among the events, since several may share a minute.
pub data TimedResponse { at: Int, events_begun: Size, response: Response }

pub data Run {
  events: List<TimedEvent>,
  responses: List<TimedResponse>,
  restarts: List<Restart>,
  left_pending: List<Update>,
}

pub fn Run.restart_times(self) -> List<Int> { @restarts.map(restart => restart.at) }

pub fn Run.loses_work(self) -> Bool { @restarts.any(restart => restart.lost_work > 0) }

// The scheduler's answer would keep the clock from moving on.
pub data StuckScheduler {}

// **Rules 1 and 4,** of a restart at `at`. The warning was up for a full period, none of which was
// asleep, and no freeze was in force.
//
// The audit has these rules too, but it sums up the sleeps and freezes in two running times, just
// as the desktop does. This goes back to every sleep and freeze in the history, so it would catch
// a mistake that those two shared.
spec fn is_warned_and_unfrozen(
  at: Int,
  warning: Warning?,
  period: Int,
  events: [TimedEvent],
) -> Bool {
  warning is some(shown) and shown.since + period <= at and every index, timed in events {
    timed.at >= at
      or is_over_by(timed, at - period, at)
      or timed.event is :freeze(_) and is_lifted_by(events, index, at)
  }
}

// If the event is a sleep it has ended by `awake`, and if it's a freeze it has run out by `clear`.
spec fn is_over_by(timed: TimedEvent, awake: Int, clear: Int) -> Bool {
  match timed.event {
    :sleep(minutes) => timed.at + minutes <= awake
    :freeze(minutes) => timed.at + minutes <= clear
    else => true
  }
}

// A thaw follows the event at `index`, no later than `time`.
spec fn is_lifted_by(events: [TimedEvent], index: Int, time: Int) -> Bool {
  any later, timed in events { later > index and timed.event is :thaw and timed.at <= time }
}

// After the last event, the desktop stays awake until the scheduler has nothing left to do.
pub fn play(policy: Policy, scheduler: Scheduler, events: [Event]) -> Run {
  // **The replacement only forces a restart after a full warning awake, and outside a freeze,**
  // judged against the history itself.
  claim if succeeds { result.events.map(timed => timed.event) == events }
  claim if succeeds and scheduler is :replacement {
    every restart in result.restarts {
      if restart.is_forced {
        is_warned_and_unfrozen(restart.at, restart.warning, policy.warning, result.events)
      }
    }
  }

  // **The replacement never breaks a snooze,** by the rule that a verdict goes by.
  claim if succeeds and scheduler is :replacement {
    not result.restarts.any(restart => restart.is_forced and was_snooze_broken(policy, restart))
  }

  // **The timeline is a true record under either scheduler,** and the replacement's keeps the
  // rules.
  claim if succeeds {
    books = audit(policy, result.events, result.responses)
    books.is_true
      and (books.keeps_promises or scheduler is :older)
      and books.request is none
      and books.restarts == result.restarts
      and books.match_register(result.left_pending)
  }

  // The replacement restarts for every update that's installed.
  claim if succeeds and scheduler is :replacement {
    result.left_pending.all(update => not update.is_installed)
  }

  var desktop = Desktop(policy, scheduler)
  for event in events {
    invariant desktop.policy == policy and (desktop.older is none) == (scheduler is :replacement)
    invariant desktop.is_settled() and desktop.books().next_event_at == desktop.now

    desktop.apply(event)
  }

  while desktop.next_decision_at() is some(until) {
    invariant desktop.policy == policy and (desktop.older is none) == (scheduler is :replacement)
    invariant desktop.is_settled()

    desktop.work_until(until)
  }

  Run {
    events: desktop.events,
    responses: desktop.responses,
    restarts: desktop.restarts,
    left_pending: desktop.register.pending,
  }
}

type Desktop {
  policy: Policy,
  register: Register,
  older: legacy.Scheduler?,  // none if the replacement decides
  now: Int = 0,
  awake_since: Int = 0,
  frozen_until: Int = 0,
  action: Action = :idle,
  warning: Warning? = none,
  minutes_held: Int = 0,
  builds: Builds = Builds(),
  events: List<TimedEvent> = [],
  responses: List<TimedResponse> = [],
  restarts: List<Restart> = [],
}
  claim every method {
    @policy == old @policy and (@older is none) == old (@older is none)
  }
  claim @awake_since <= @now
  claim every index, timed in @events {
    is_over_by(timed, @awake_since, @frozen_until)
      or timed.event is :freeze(_) and is_lifted_by(@events, index, @frozen_until)
  }
  claim every restart in @restarts { restart.at <= @now }
  claim every restart in @restarts {
    if restart.is_forced and @older is none {
      is_warned_and_unfrozen(restart.at, restart.warning, @policy.warning, @events)
    }
  }
  claim every restart in @restarts {
    if restart.is_forced and @older is none { not was_snooze_broken(@policy, restart) }
  }

fn Desktop.new(policy: Policy, scheduler: Scheduler) -> Desktop {
  updates = Register()
  older = if scheduler is :older {
    some(legacy.Scheduler.attach(updates.handle, policy))
  } else {
    none
  }

  Desktop { policy, register: updates, older }
}

fn Desktop.apply(edit self, event: Event) {
  proved require @is_settled() and @books().next_event_at == @now
  claim if succeeds { @is_settled() and @books().next_event_at == @now }
  claim if succeeds {
    @events == old @events + [TimedEvent { at: old @now, event }]
  }

  // The Go scheduler keeps state, so it has to see each change to the register before the next.
  claim Register.download.calls.size
      + Register.install.calls.size
      + Register.record_snooze.calls.size
    <= 1
  claim if succeeds {
    (after Register.download returned _ { Desktop.consult called })
      and (after Register.install returned _ { Desktop.consult called })
      and (after Register.record_snooze returned _ { Desktop.consult called })
  }

  // A thaw is acted on before the next event, even one in the same minute.
  claim if succeeds and event is :thaw { Desktop.consult called }

  now = @now
  @begin(event)
  match event {
    :download(arrival) => {
      @register.download(arrival.name, now + arrival.due_in, arrival.replaces)
      prove @books().match_coming_restart(@register.pending)
      prove every name: Text { due_of(@register.pending, name) == @books().due.get(name) }
      prove @is_ready()
    }
    :install(name) => {
      @register.install(name, now)
      if @warning?.since == now { @put_up_warning() }

      prove @books().match_coming_restart(@register.pending)
      prove @books().match_register(@register.pending)
      prove @is_ready()
    }
    :snooze => @snooze()
    :restart => @restart(is_forced: false)
    :sleep(_) | :freeze(_) | :thaw => {}

    // The older scheduler never hears of a build.
    :build(minutes) => {
      @builds.start(minutes)
      if @older is not none { return }
    }

    // This tells a scheduler nothing new.
    :work(minutes) => return @work_until(now + minutes)
  }

  @consult()
}

// Records the event. A sleep, a freeze or a thaw takes effect in the same step, so that the record
// and the state always agree.
fn Desktop.begin(edit self, event: Event) {
  proved require @is_ready()
  claim @books() == (old self).books().after_event(@policy, TimedEvent { at: old @now, event })

  now = @now
  @events.push(TimedEvent { at: now, event })
  if event is :freeze(minutes) { @frozen_until = max(@frozen_until, now + minutes) }

  if event is :thaw { @frozen_until = min(@frozen_until, now) }

  if event is :sleep(minutes) {
    @now += minutes
    @awake_since = @now
  }
}

// Whatever falls due at `end` itself happens before the next event.
fn Desktop.work_until(edit self, end: Int) {
  proved require @is_settled()
  claim if succeeds { @is_settled() and @now == end }
  claim @is_same_event(old self)

  while @next_decision_at() is some(until) and until <= end {
    invariant @is_settled()

    @advance_to(until)
    @consult()
  }

  @advance_to(end)
}

// When the scheduler has to be asked again, if no event comes first.
fn Desktop.next_decision_at(self) -> Int? {
  match @action {
    :wait(until) | :warn(until) => until
    :hold(until) => min(until, @now + @builds.minutes_left())
    :idle | :restart => none
  }
}

// The desktop is awake until `time`, and the scheduler's answer stands.
fn Desktop.advance_to(edit self, time: Int) {
  require time >= @now

  is_holding = @action is :hold(_)
  if is_holding { @minutes_held += time - @now }
  @builds.run_for(time - @now, is_holding)
  @now = time
}

// Asks the scheduler what to do, and does it.
fn Desktop.consult(edit self) {
  proved require @is_ready()
  claim if succeeds { @is_settled() and @now == old @now }
  claim @is_same_event(old self)
  claim if succeeds { Desktop.decide called }
  claim if succeeds {
    after Register.record_restart returned _ { Desktop.decide called }
  }

  var action = @decide()
  if action is :restart {
    @restart(is_forced: true)
    action = @decide()
  }

  match action {
    :idle => {}
    :wait(until) | :hold(until) | :warn(until) => if until <= @now { fail StuckScheduler {} }
    :restart => fail StuckScheduler {}
  }

  if action is not :warn(_) { @warning = none } else if @warning is none { @put_up_warning() }

  if action != @action { @respond(:decided(action)) }
  @action = action
}

// An install in the warning's first minute puts it up again, so that its deadline counts too.
fn Desktop.put_up_warning(edit self) {
  @warning = Warning { since: @now, deadline: restart_deadline(@register.pending) }
}

// What the replacement is told.
fn Desktop.situation(self) -> Situation {
  Situation {
    now: @now,
    awake_since: @awake_since,
    frozen_until: @frozen_until,
    warned_since: @warning?.since,
    is_building: @builds.is_running(),
    minutes_held: @minutes_held,
  }
}

fn Desktop.decide(edit self) -> Action {
  if edit @older is some(older) { return older.decide(@now) }
  decision.decide(@policy, @register.pending, @situation())
}

fn Desktop.may_snooze(edit self) -> Bool {
  if edit @older is some(older) { return older.may_snooze(@now) }
  decision.may_snooze(@policy, @register.pending, @situation())
}

fn Desktop.snooze(edit self) {
  proved require @agrees_with(@books()) and @books().request is some(:snooze)
  claim if succeeds { @is_ready() }
  claim @is_same_event(old self)
    and @situation() == (old self).situation()
    and @warning == old @warning

  if not @may_snooze() { return @respond(:snooze_refused) }
  @register.record_snooze(@now)
  @respond(:snooze_granted)
}

fn Desktop.restart(edit self, is_forced: Bool) {
  proved require if is_forced and @older is none {
    is_warned_and_unfrozen(@now, @warning, @policy.warning, @events)
  }

  proved require @agrees_with(@books())
  proved require if is_forced {
    @books().request is none
  } else {
    @books().request is some(:restart)
  }

  proved require if is_forced and @older is none {
    @books().allows_forced_restart(@policy, @now)
      and not @books().awake_until(@now).protects_build(@policy)
  }

  claim if succeeds { @is_ready() }
  claim @is_same_event(old self) and @now == old @now

  cleared = @register.record_restart()
  restart = Restart {
    at: @now,
    is_forced,
    warning: @warning,
    awake_since: @awake_since,
    frozen_until: @frozen_until,
    minutes_held: @minutes_held,
    cleared,
    kills_build: @builds.is_running(),
    kills_held_build: @builds.held_minutes_left() > 0,
    lost_work: @builds.unfinished_work(),
  }

  @restarts.push(restart)
  @respond(:restarted(restart))

  @builds = Builds()
  @minutes_held = 0
  @warning = none
  @action = :idle
}

fn Desktop.respond(edit self, take response: Response) {
  claim @books() == (old self).books().after_response(@policy, TimedResponse {
    at: @now,
    events_begun: @events.size,
    response: old response,
  })

  @responses.push(TimedResponse { at: @now, events_begun: @events.size, response })
}
