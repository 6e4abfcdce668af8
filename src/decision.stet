// The replacement for the Go scheduler's decision to wait, warn or restart. It reads the same
// register, but counts superseded updates too, and knows about sleep, change freezes and builds.

import ./policy { Action, Policy }
import ./updates { Update, last_snooze, restart_deadline, snoozes_used }

// What the desktop knows, at a moment when it's awake.
pub data Situation {
  now: Int,
  awake_since: Int = 0,
  frozen_until: Int = 0,      // when the latest change freeze ended, or is planned to
  warned_since: Int? = none,  // when the warning that's on the screen appeared
  is_building: Bool = false,  // a build is running, though not how long it needs
  minutes_held: Int = 0,      // how much of the coming restart's hold allowance has been used
}

pub fn decide(policy: Policy, pending: [Update], situation: Situation) -> Action {
  // **A full warning, awake, and no restart in a freeze.**
  claim if result is :restart {
    situation.warned_since is some(since)
      and since + policy.warning <= situation.now
      and situation.awake_since + policy.warning <= situation.now
      and situation.frozen_until <= situation.now
  }

  // **No warning or restart while a build is running,** unless the allowance is used up or an
  // installed update is due within a warning.
  claim if result is :warn(_) | :restart and situation.is_building {
    situation.minutes_held >= policy.hold or pending.any(update => {
      update.is_installed and update.due() - situation.now <= policy.warning
    })
  }

  // **A hold stays within the allowance, and leaves a warning before every deadline.**
  claim if result is :hold(until) {
    situation.minutes_held + (until - situation.now) <= policy.hold and every update in pending {
      if update.is_installed { until + policy.warning <= update.due() }
    }
  }

  // Only a build is held for, and not while a freeze would put the warning off anyway.
  claim if result is :hold(until) {
    situation.is_building
      and situation.now < until
      and situation.frozen_until <= situation.now + policy.warning
  }

  // A hold is offered for as long as it can be.
  claim if result is :hold(until) {
    situation.minutes_held + (until - situation.now) == policy.hold
      or restart_deadline(pending) is some(deadline) and until + policy.warning == deadline
  }

  // An installed update is never ignored, even if it has been superseded.
  claim (result is :idle) == not pending.any(update => update.is_installed)

  // A snooze is only cut short to leave room for a warning before the deadline.
  claim if result is :hold(_) | :warn(_) | :restart and last_snooze(pending) is some(snoozed_at) {
    situation.now >= snoozed_at + policy.snooze
      or restart_deadline(pending) is some(deadline) and situation.now + policy.warning >= deadline
  }

  // Only a freeze can put the warning off until it's too late for an installed update.
  claim if result is :wait(until) {
    situation.now < until and every update in pending {
      if update.is_installed {
        until + policy.warning <= max(update.due(), situation.frozen_until)
      }
    }
  }

  // It only waits for a snooze, or for a freeze that would outlast it.
  claim if result is :wait(until) {
    until + policy.warning <= situation.frozen_until
      or last_snooze(pending) is some(snoozed_at) and until <= snoozed_at + policy.snooze
  }

  // A warning lasts no longer than it has to.
  claim if result is :warn(until) {
    situation.now < until
      and (until == (situation.warned_since else situation.now) + policy.warning
        or until == situation.awake_since + policy.warning
        or until == situation.frozen_until)
  }

  // Nor does it show an earlier time than the restart's.
  claim if result is :warn(until) {
    until >= (situation.warned_since else situation.now) + policy.warning
      and until >= situation.awake_since + policy.warning
      and until >= situation.frozen_until
  }

  deadline = restart_deadline(pending) else return :idle

  // The warning may run during the end of a freeze, so that the restart can follow at once.
  var warn_from = situation.frozen_until - policy.warning
  if last_snooze(pending) is some(snoozed_at) {
    warn_from = max(warn_from, min(snoozed_at + policy.snooze, deadline - policy.warning))
  }

  if situation.now < warn_from { return :wait(warn_from) }

  hold_until = min(situation.now + policy.hold - situation.minutes_held, deadline - policy.warning)
  if situation.is_building and situation.now < hold_until { return :hold(hold_until) }

  restart_at = max(warning_start(situation) + policy.warning, situation.frozen_until)
  if situation.now < restart_at { :warn(restart_at) } else { :restart }
}

// A warning that sleep interrupted starts again when the desktop wakes.
fn warning_start(situation: Situation) -> Int {
  max(situation.warned_since else situation.now, situation.awake_since)
}

// Whether the warning has a snooze button.
pub fn may_snooze(policy: Policy, pending: [Update], situation: Situation) -> Bool {
  // Snoozes that were charged to a superseded update still count, and so does its deadline.
  claim if result {
    every update in pending {
      update.snoozes < policy.max_snoozes
        and (not update.is_installed or situation.now + policy.warning < update.due())
    }
  }

  // Nothing else is a reason to refuse.
  claim if not result
      and situation.warned_since is not none
      and restart_deadline(pending) is some(deadline) {
    snoozes_used(pending) >= policy.max_snoozes or situation.now + policy.warning >= deadline
  }

  deadline = restart_deadline(pending) else return false
  situation.warned_since is not none
    and snoozes_used(pending) < policy.max_snoozes
    and situation.now + policy.warning < deadline
}
