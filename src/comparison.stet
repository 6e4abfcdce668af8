// One history, played under both schedulers.

import ./desktop { Run }
import ./history { Event }
import ./policy { Policy }

pub data Comparison { policy: Policy, older: Run, replacement: Run }

pub fn compare(policy: Policy, events: [Event]) -> Comparison {
  Comparison {
    policy,
    older: desktop.play(policy, :older, events),
    replacement: desktop.play(policy, :replacement, events),
  }
}

pub fn Comparison.differs(self) -> Bool {
  // They agree if they restart equally often, and each time in the same minute.
  claim result
    == not (@older.restarts.size == @replacement.restarts.size
      and every i, restart in @older.restarts {
        restart.situation.now == @replacement.restarts[i].situation.now
      })

  @older.restart_times() != @replacement.restart_times()
}
