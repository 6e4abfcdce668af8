// The rules in NOTES.md, stated of a whole history. An auditor reads the timeline that replay
// prints, a line at a time, and keeps books of their own. They never see the register, the decision
// or the desktop's state. `desktop.play` claims that every run passes, and none of this is ever
// run.

import ./desktop { Response, Restart, TimedEvent, TimedResponse }
import ./history { Arrival, Event }
import ./policy { Action, Policy }
import ./updates { Update, due_of, has_installed, last_snooze, restart_deadline, snoozes_used }

pub type Request = snooze | restart

// What the lines so far add up to.
pub spec data Books {
  is_true: Bool = true,         // every line has fitted the ones before it
  keeps_promises: Bool = true,  // no line has broken a rule of the replacement's

  events_begun: Int = 0,
  now: Int = 0,              // the time that the lines have reached
  next_event_at: Int = 0,    // the total of the work and the sleep
  request: Request? = none,  // what the developer has just asked for, until it's answered
  awake_since: Int = 0,
  frozen_until: Int = 0,
  thaw_warning_ends: Int = 0,  // the usual end of the warning when a freeze was last lifted
  restarts: List<Restart> = [],
  due: SpecMap<Text, Int> = SpecMap(),  // the deadline that binds each pending update
  coming: ComingRestart = ComingRestart {},
}

// The part of the books that starts again after each restart.
pub spec data ComingRestart {
  installed: List<Text> = [],
  deadline: Int? = none,    // the earliest that binds an installed update
  restart_by: Int? = none,  // the same, but leaving room for a warning after a late install
  snoozes: Int = 0,         // how many were granted
  snoozed_at: Int? = none,  // the latest of them
  warning: NotedWarning? = none,
  is_holding: Bool = false,
  minutes_held: Int = 0,
  build_left: Int = 0,       // the minutes awake that the last build to finish still needs
  held_build_left: Int = 0,  // the same, of those that have run during a minute of holding
}

// When the warning went up, and the coming restart's deadline at the end of that minute.
pub spec data NotedWarning { since: Int, deadline: Int? }

// A response is read after the events that had begun by then, and before the rest.
pub spec fn audit(policy: Policy, events: [TimedEvent], responses: [TimedResponse]) -> Books {
  opaque

  decreases events.size + responses.size

  if responses.last() is some(timed) and timed.events_begun >= events.size {
    return audit(policy, events, responses[..responses.size - 1]).after_response(policy, timed)
  }

  timed = events.last() else return Books {}
  audit(policy, events[..events.size - 1], responses).after_event(policy, timed)
}

// The desktop is awake from one line to the next, since a sleep's own line moves the time on. This
// checks those minutes, and counts them.
pub spec fn Books.after_minutes_until(self, policy: Policy, at: Int) -> Books {
  Books {
    ..@awake_until(at),
    is_true: @is_true and at >= @now,
    keeps_promises: @keeps_promises and @allows_minutes_until(policy, at),
  }
}

pub spec fn Books.awake_until(self, at: Int) -> Books {
  Books { ..self, now: at, coming: @coming.after_minutes(at - @now) }
}

pub spec fn ComingRestart.after_minutes(self, minutes: Int) -> ComingRestart {
  held_build_left = if @is_holding and minutes > 0 { @build_left } else { @held_build_left }
  ComingRestart {
    ..self,
    minutes_held: @minutes_held + if @is_holding { minutes } else { 0 },
    build_left: max(@build_left - minutes, 0),
    held_build_left: max(held_build_left - minutes, 0),
  }
}

pub spec fn Books.after_event(self, policy: Policy, timed: TimedEvent) -> Books {
  @after_minutes_until(policy, timed.at).check_event().enter_event(policy, timed.event)
}

// An event begins when the work and the sleep before it are over, and any request is answered.
pub spec fn Books.check_event(self) -> Books {
  Books { ..self, is_true: @is_true and @now == @next_event_at and @request is none }
}

pub spec fn Books.enter_event(self, policy: Policy, event: Event) -> Books {
  next = Books { ..self, events_begun: @events_begun + 1 }
  match event {
    :build(minutes) => Books { ..next, coming: @coming.after_build(minutes) }
    :download(arrival) => next.after_arrival(arrival)
    :install(name) => next.after_install(policy, name)
    :snooze => Books { ..next, request: :snooze }
    :restart => Books { ..next, request: :restart }
    :work(minutes) => Books { ..next, next_event_at: @now + minutes }
    :sleep(minutes) => Books {
      ..next,
      now: @now + minutes,
      next_event_at: @now + minutes,
      awake_since: @now + minutes,
    }
    :freeze(minutes) => Books { ..next, frozen_until: max(@frozen_until, @now + minutes) }
    :thaw => next.after_thaw(policy)
  }
}

pub spec fn ComingRestart.after_build(self, minutes: Int) -> ComingRestart {
  ComingRestart { ..self, build_left: max(@build_left, minutes) }
}

// **Rule 9.** A freeze that's in force ends now, and only the rest of a warning may follow it.
pub spec fn Books.after_thaw(self, policy: Policy) -> Books {
  if @frozen_until <= @now { return self }
  Books {
    ..self,
    frozen_until: @now,
    thaw_warning_ends: (@coming.warning?.since else @now) + policy.warning,
  }
}

// **Rule 2.** An update is due no later than a pending one that it supersedes, and its arrival
// leaves the coming restart alone.
pub spec fn Books.after_arrival(self, arrival: Arrival) -> Books {
  // The map only holds 64 bits, as does the register.
  own = @now + arrival.due_in
  if not (Int.min_value() <= own <= Int.max_value()) { return Books { ..self, is_true: false } }

  original = arrival.replaces else return Books { ..self, due: @due.with_entry(arrival.name, own) }
  kept = if @coming.installed.has(original) { @due } else { @due.without(original) }
  Books { ..self, due: kept.with_entry(arrival.name, min(own, @due.get(original) else own)) }
}

// An install can only bring the coming restart's deadline forward.
pub spec fn Books.after_install(self, policy: Policy, name: Text) -> Books {
  due = @due.get(name) else return Books { ..self, is_true: false }
  deadline = min(due, @coming.deadline else due)
  restart_by = max(due, @now + policy.warning)
  is_first_minute = @coming.warning?.since == @now
  coming = ComingRestart {
    ..@coming,
    installed: @coming.installed + [name],
    deadline,
    restart_by: min(restart_by, @coming.restart_by else restart_by),
    warning: if is_first_minute {
      some(NotedWarning { since: @now, deadline })
    } else {
      @coming.warning
    },
  }

  Books { ..self, coming }
}

pub spec fn Books.after_response(self, policy: Policy, timed: TimedResponse) -> Books {
  @after_minutes_until(policy, timed.at)
    .check_response(policy, timed)
    .enter_response(timed.response)
}

pub spec fn Books.check_response(self, policy: Policy, timed: TimedResponse) -> Books {
  Books {
    ..self,
    is_true: @is_true and timed.events_begun == @events_begun and @fits(timed.response),
    keeps_promises: @keeps_promises and @allows(policy, timed.response),
  }
}

pub spec fn Books.enter_response(self, response: Response) -> Books {
  next = Books { ..self, request: none }
  match response {
    :decided(action) => Books { ..next, coming: @coming.after_decision(action, @now) }
    :snooze_granted => Books { ..next, coming: @coming.after_snooze(@now) }
    :snooze_refused => next
    :restarted(restart) => next.after_restart(restart)
  }
}

// A warning that's already up goes on, and any other decision takes it down.
pub spec fn ComingRestart.after_decision(self, action: Action, now: Int) -> ComingRestart {
  warning = @warning else NotedWarning { since: now, deadline: @deadline }
  ComingRestart {
    ..self,
    warning: if action is :warn(_) { some(warning) } else { none },
    is_holding: action is :hold(_),
  }
}

pub spec fn ComingRestart.after_snooze(self, now: Int) -> ComingRestart {
  ComingRestart { ..self, snoozes: @snoozes + 1, snoozed_at: now }
}

pub spec fn Books.after_restart(self, restart: Restart) -> Books {
  Books {
    ..self,
    restarts: @restarts + [restart],
    due: @due.filter((name, _) => not @coming.installed.has(name)),
    coming: ComingRestart {},
  }
}

// What's true under either scheduler. The harms are judged from a restart's record, so that has to
// agree with the books.
spec fn Books.fits(self, response: Response) -> Bool {
  match response {
    :decided(_) => @request is none
    :snooze_granted | :snooze_refused => @request is some(:snooze)
    :restarted(restart) => @fits_restart(restart)
  }
}

spec fn Books.fits_restart(self, restart: Restart) -> Bool {
  was_asked_for = @request is some(:restart)
  restart.is_forced == not was_asked_for
    and @request is not some(:snooze)
    and restart.at == @now
    and restart.awake_since == @awake_since
    and restart.frozen_until == @frozen_until
    and restart.warning?.since == @coming.warning?.since
    and restart.warning?.deadline == @coming.warning?.deadline
    and restart.minutes_held == @coming.minutes_held
    and restart.kills_build == (@coming.build_left > 0)
    and restart.kills_held_build == (@coming.held_build_left > 0)
    and restart.cleared.all(update => update.is_installed)
    and @match_coming_restart(restart.cleared)
}

// **Rule 3.** The installed ones among these updates are exactly those that the history has
// installed since the last restart, and they have the deadline and the snoozes that it gave them.
pub spec fn Books.match_coming_restart(self, updates: [Update]) -> Bool {
  restart_deadline(updates) == @coming.deadline
    and snoozes_used(updates) == @coming.snoozes
    and last_snooze(updates) == @coming.snoozed_at
    and every name: Text { has_installed(updates, name) == @coming.installed.has(name) }
}

// No other update has been lost either.
pub spec fn Books.match_register(self, updates: [Update]) -> Bool {
  @match_coming_restart(updates) and every name: Text { due_of(updates, name) == @due.get(name) }
}

// What the replacement promises.
spec fn Books.allows(self, policy: Policy, response: Response) -> Bool {
  match response {
    :decided(:idle) => @coming.deadline is none
    :decided(:wait(until)) => @allows_wait(policy, until)
    :decided(:hold(until)) => @allows_hold(policy, until)
    :decided(:warn(_)) => not @is_snoozed(policy, @now) and not @protects_build(policy)
    :decided(:restart) => false
    :snooze_granted => @allows_snooze(policy, @now)
    :snooze_refused => not @allows_snooze(policy, @now)
    :restarted(restart) =>
      not restart.is_forced or @allows_forced_restart(policy, @now) and not @protects_build(policy)
  }
}

// **Rules 1 and 4.** The warning has been up for a full period, awake, and there's no freeze. No
// snooze covered any of it.
pub spec fn Books.allows_forced_restart(self, policy: Policy, at: Int) -> Bool {
  @coming.warning?.since is some(since)
    and max(since, @awake_since) + policy.warning <= at
    and @frozen_until <= at
    and not @is_snoozed(policy, since)
    and not @has_warned_too_soon(policy)
}

// **Rule 2.** Only a restart gives the snoozes back, and a snooze has to leave room for a warning
// before the deadline.
spec fn Books.allows_snooze(self, policy: Policy, at: Int) -> Bool {
  @coming.warning is not none
    and @coming.snoozes < policy.max_snoozes
    and @coming.deadline is some(deadline)
    and at + policy.warning < deadline
}

// **Rule 5.** A snooze lasts in full, unless the warning has to begin so as to end by the deadline.
pub spec fn Books.is_snoozed(self, policy: Policy, at: Int) -> Bool {
  @coming.snoozed_at is some(snoozed_at)
    and at < snoozed_at + policy.snooze
    and @coming.deadline is some(deadline)
    and at + policy.warning < deadline
}

// **Rule 5.** An update that's installed later is no excuse for a warning that went up in a snooze.
pub spec fn Books.has_warned_too_soon(self, policy: Policy) -> Bool {
  warning = @coming.warning else return false
  when_warned = Books { ..self, coming: ComingRestart { ..@coming, deadline: warning.deadline } }
  when_warned.is_snoozed(policy, warning.since)
}

// **Rule 5.** No snooze runs past a deadline. Only a freeze can put the warning off that long.
spec fn Books.allows_wait(self, policy: Policy, until: Int) -> Bool {
  @coming.deadline is some(deadline) and until + policy.warning <= max(deadline, @frozen_until)
}

// **Rule 6.** A build is running, some allowance is left, and the deadline is more than a warning
// away.
pub spec fn Books.protects_build(self, policy: Policy) -> Bool {
  @coming.build_left > 0
    and @coming.minutes_held < policy.hold
    and @coming.deadline is some(deadline)
    and @now + policy.warning < deadline
}

// A hold takes the place of a warning, and shows the latest that it can end.
pub spec fn Books.allows_hold(self, policy: Policy, until: Int) -> Bool {
  @protects_build(policy)
    and not @is_snoozed(policy, @now)
    and @frozen_until <= @now + policy.warning
    and @coming.deadline is some(deadline)
    and until == min(@now + policy.hold - @coming.minutes_held, deadline - policy.warning)
}

// What the replacement promises of the minutes between two lines.
pub spec fn Books.allows_minutes_until(self, policy: Policy, at: Int) -> Bool {
  @respects_builds_until(policy, at) and @allows_delay_until(policy, at) and @is_in_time(policy, at)
}

// **Rules 6 and 7,** of the minutes between two lines. No warning is up while a build is protected.
// Every minute of a hold has a build running, is within the allowance, and ends at least a warning
// before the deadline. None is a minute that a snooze or a freeze would have it wait.
pub spec fn Books.respects_builds_until(self, policy: Policy, at: Int) -> Bool {
  if at == @now { return true }
  if not @coming.is_holding {
    return @coming.warning is none or not @protects_build(policy)
  }

  at - @now <= @coming.build_left
    and @coming.minutes_held + (at - @now) <= policy.hold
    and @coming.deadline is some(deadline)
    and at + policy.warning <= deadline
    and not @is_snoozed(policy, @now)
    and @frozen_until <= @now + policy.warning
}

// **Rule 9,** of the minutes between two lines. Apart from a hold, only a snooze or a freeze that's
// still in force puts a warning off, and only such a freeze stretches one.
pub spec fn Books.allows_delay_until(self, policy: Policy, at: Int) -> Bool {
  if at == @now or @coming.deadline is none or @coming.is_holding { return true }
  if @coming.warning?.since is some(since) {
    return at <= max(since, @awake_since) + policy.warning or at <= @frozen_until
  }

  at + policy.warning <= @frozen_until
    or @coming.snoozed_at is some(snoozed_at) and at <= snoozed_at + policy.snooze
}

// **What the bank relies on.** An installed update only waits past its deadline for a freeze to
// end, for the rest of a warning after one is lifted, or for one warning after the update was
// installed or the desktop woke.
pub spec fn Books.is_in_time(self, policy: Policy, at: Int) -> Bool {
  if @coming.restart_by is some(time) {
    at <= max(time, max(@frozen_until, @awake_since + policy.warning)) or at <= @thaw_warning_ends
  }
}
