// One history, played under both schedulers.

import ./audit { audit }
import ./desktop { Run }
import ./history { Event }
import ./policy { Policy }

pub data Comparison { policy: Policy, older: Run, replacement: Run }

pub fn compare(policy: Policy, events: [Event]) -> Comparison {
  // Both are given this history and this policy, and the run that's called the replacement's keeps
  // its promises.
  claim if succeeds {
    result.policy == policy
      and result.older.events.map(timed => timed.event) == events
      and result.replacement.events.map(timed => timed.event) == events
      and audit(policy, result.older.events, result.older.responses).is_true
      and audit(policy, result.replacement.events, result.replacement.responses).keeps_promises
  }

  Comparison {
    policy,
    older: desktop.play(policy, :older, events),
    replacement: desktop.play(policy, :replacement, events),
  }
}

pub fn Comparison.differs(self) -> Bool {
  // They agree if they restart equally often, and each time in the same minute.
  claim result
    == not (@older.restarts.size == @replacement.restarts.size
      and every i, restart in @older.restarts { restart.at == @replacement.restarts[i].at })

  @older.restart_times() != @replacement.restart_times()
}
