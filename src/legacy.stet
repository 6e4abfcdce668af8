// The older Go module, in legacy/. legacy.go answers this port, and sets the module's clock to
// each call's `now`. Every time is a number of minutes since the history began.

import glue
import ./policy { Action, Policy }
import ./updates { Update }

pub foreign type Register
pub foreign type Scheduler

pub port Legacy {
  Register.open() -> Register

  // Each change returns the pending updates, in the order that they arrived.
  Register.download(edit self, name: Str, deadline: Int, replaces: Str?) -> List<Update>
    fails glue.LibraryError

  Register.install(edit self, name: Str, now: Int) -> List<Update> fails glue.LibraryError
  Register.record_snooze(edit self, now: Int) -> List<Update>
  Register.record_restart(edit self) -> List<Update>

  // The scheduler goes on reading this register, and sees each change to it.
  Scheduler.attach(register: Register, policy: Policy) -> Scheduler
  Scheduler.decide(edit self, now: Int) -> Action
  Scheduler.may_snooze(edit self, now: Int) -> Bool
}
