// Judges what a scheduler did in a run. Both are held to the same standard.

import ./desktop { Restart, Run }
import ./policy { Policy }
import ./updates { last_snooze, restart_deadline, snoozes_used }

pub type Sufferer = developer | bank

// The worst comes first.
pub table Harm      | sufferer: Sufferer | words: Str {
  lost_work         | :developer         | "LOSES WORK UNEXPECTEDLY"
  short_warning     | :developer         | "cuts the warning short"
  in_freeze         | :developer         | "restarts in a freeze"
  broken_snooze     | :developer         | "breaks a snooze"
  ignored_build     | :developer         | "ignores a build"
  killed_held_build | :developer         | "kills a held build"
  extra_snooze      | :bank              | "grants too many snoozes"
  missed_deadline   | :bank              | "misses a deadline"
}

// These spec functions say what README.md means by a surprise, of a restart that was forced.
// They're kept apart from the code below, so that one slip can't change both.

spec fn was_surprise(policy: Policy, restart: Restart) -> Bool {
  not was_warned_in_full(policy, restart)
    or was_frozen(restart)
    or was_snooze_broken(policy, restart)
    or could_have_held(policy, restart)
}

spec fn was_warned_in_full(policy: Policy, restart: Restart) -> Bool {
  start = restart.at - policy.warning
  restart.warning?.since is some(since) and since <= start and restart.awake_since <= start
}

spec fn was_frozen(restart: Restart) -> Bool { restart.frozen_until > restart.at }

// A snooze had time left when a full warning would have had to begin, and no deadline excuses that.
pub spec fn was_snooze_broken(policy: Policy, restart: Restart) -> Bool {
  had_snooze_left(policy, restart, restart.at - policy.warning)
    and restart.cleared.any(update => update.is_installed)
    and (was_before_every_deadline(restart) or was_warned_needlessly(policy, restart))
}

spec fn had_snooze_left(policy: Policy, restart: Restart, time: Int) -> Bool {
  restart.cleared.any(update => update.snoozed_at is some(at) and time - at < policy.snooze)
}

// The first way to break a snooze: no deadline called for the restart.
spec fn was_before_every_deadline(restart: Restart) -> Bool {
  restart.cleared.all(update => not update.is_installed or restart.at < update.due())
}

// The second: the warning went up in the snooze, and no deadline called for that at the time.
spec fn was_warned_needlessly(policy: Policy, restart: Restart) -> Bool {
  restart.warning is some(warning)
    and had_snooze_left(policy, restart, warning.since)
    and warning.deadline is some(deadline)
    and deadline - warning.since > policy.warning
}

// A build was running, there was allowance left, and no deadline was within a warning.
spec fn could_have_held(policy: Policy, restart: Restart) -> Bool {
  restart.kills_build
    and policy.hold - restart.minutes_held >= 1
    and restart.cleared.any(update => update.is_installed)
    and every update in restart.cleared {
      if update.is_installed { update.due() - restart.at > policy.warning }
    }
}

pub fn harms_in(policy: Policy, run: Run) -> List<Harm> {
  // **Each harm is reported exactly when the run's record shows it.**
  claim result.has(:lost_work) == any restart in run.restarts {
    restart.is_forced and restart.lost_work >= 1 and was_surprise(policy, restart)
  }

  claim result.has(:short_warning)
    == run.restarts.any(restart => restart.is_forced and not was_warned_in_full(policy, restart))
  claim result.has(:in_freeze)
    == run.restarts.any(restart => restart.is_forced and was_frozen(restart))
  claim result.has(:broken_snooze)
    == run.restarts.any(restart => restart.is_forced and was_snooze_broken(policy, restart))
  claim result.has(:ignored_build)
    == run.restarts.any(restart => restart.is_forced and could_have_held(policy, restart))
  claim result.has(:killed_held_build)
    == run.restarts.any(restart => restart.is_forced and restart.kills_held_build)

  claim result.has(:extra_snooze)
    == (run.left_pending.any(update => update.snoozes > policy.max_snoozes)
      or any restart in run.restarts, update in restart.cleared {
        update.snoozes > policy.max_snoozes
      })

  claim result.has(:missed_deadline)
    == (run.left_pending.any(update => update.is_installed)
      or any restart in run.restarts, update in restart.cleared {
        update.is_installed and restart.at > update.due()
      })

  Harm.all.filter(harm => {
    run.restarts.any(restart => restart_does(policy, restart, harm))
      or ending_does(policy, run, harm)
  })
}

fn restart_does(policy: Policy, restart: Restart, harm: Harm) -> Bool {
  // A restart that the developer chose can only harm the bank.
  if harm.sufferer is :developer and not restart.is_forced { return false }

  match harm {
    // A build that's killed with no surprise is a loss, but not an unexpected one.
    :lost_work => restart.lost_work > 0 and is_surprise(policy, restart)
    :short_warning => is_short_warning(policy, restart)
    :in_freeze => is_in_freeze(restart)
    :broken_snooze => breaks_snooze(policy, restart)
    :ignored_build => ignores_build(policy, restart)
    :killed_held_build => restart.kills_held_build
    :extra_snooze => snoozes_used(restart.cleared) > policy.max_snoozes
    :missed_deadline =>
      restart_deadline(restart.cleared) is some(deadline) and restart.at > deadline
  }
}

// A scheduler may stop with an installed update that it will never restart for.
fn ending_does(policy: Policy, run: Run, harm: Harm) -> Bool {
  match harm {
    :lost_work | :short_warning | :in_freeze | :broken_snooze => false
    :ignored_build | :killed_held_build => false
    :extra_snooze => snoozes_used(run.left_pending) > policy.max_snoozes
    :missed_deadline => run.left_pending.any(update => update.is_installed)
  }
}

// How long the warning had been on the screen, with no sleep, when the desktop restarted.
pub fn minutes_warned(restart: Restart) -> Int {
  since = restart.warning?.since else return 0
  restart.at - max(since, restart.awake_since)
}

fn is_surprise(policy: Policy, restart: Restart) -> Bool {
  is_short_warning(policy, restart)
    or is_in_freeze(restart)
    or breaks_snooze(policy, restart)
    or ignores_build(policy, restart)
}

fn is_short_warning(policy: Policy, restart: Restart) -> Bool {
  minutes_warned(restart) < policy.warning
}

fn is_in_freeze(restart: Restart) -> Bool { restart.at < restart.frozen_until }

// A snooze puts off the warning, so it promises its own length and then a full warning. The restart
// came sooner than that, and no deadline called for it, or none had called for its warning.
fn breaks_snooze(policy: Policy, restart: Restart) -> Bool {
  last_snooze(restart.cleared) is some(snoozed_at)
    and restart_deadline(restart.cleared) is some(deadline)
    and restart.at < snoozed_at + policy.snooze + policy.warning
    and (restart.at < deadline or is_warned_too_soon(policy, restart, snoozed_at))
}

fn is_warned_too_soon(policy: Policy, restart: Restart, snoozed_at: Int) -> Bool {
  restart.warning is some(warning)
    and warning.deadline is some(deadline)
    and warning.since < min(snoozed_at + policy.snooze, deadline - policy.warning)
}

// The policy called for a hold instead.
fn ignores_build(policy: Policy, restart: Restart) -> Bool {
  restart.kills_build
    and restart.minutes_held < policy.hold
    and restart_deadline(restart.cleared) is some(deadline)
    and restart.at + policy.warning < deadline
}
