// The Go module's update register, which both schedulers read. Nothing can be proved about Go, so
// each of its answers is checked here against the rules before it's believed.

import ./legacy
import ./updates { Update, restart_deadline, snoozes_used }

pub table BrokenRegister | message: Str {
  refused                | "the Go register refused an update"
  bad_download           | "a download changed a snooze count or a deadline in the Go register"
  bad_install            | "an install changed a snooze count or a deadline in the Go register"
  bad_snooze             | "the Go register didn't record a snooze properly"
  bad_restart            | "the Go register didn't clear exactly the installed updates"
}

pub type Register { pub readonly handle: legacy.Register, pub readonly pending: List<Update> }

pub fn Register.new() -> Register { Register { handle: legacy.Register.open(), pending: [] } }

pub fn Register.download(edit self, name: Str, deadline: Int, replaces: Str?) {
  // **Superseding gives nothing back.** The count and the deadline of the coming restart stay as
  // they were, and the new update is due no later than the one that it supersedes.
  claim snoozes_used(@pending) == snoozes_used(old @pending)
  claim restart_deadline(@pending) == restart_deadline(old @pending)
  claim if succeeds {
    @pending.last() is some(added)
      and added.name == name
      and added.due() <= deadline
      and every original in old @pending {
        if replaces == original.name { added.due() <= original.due() }
      }
  }

  after = @handle.download(name, deadline, replaces) catch _ { fail BrokenRegister.refused }
  added = after.last() else fail BrokenRegister.bad_download
  is_right = added.name == name
    and added.due() <= deadline
    and @pending.all(original => replaces != original.name or added.due() <= original.due())
    and snoozes_used(after) == snoozes_used(@pending)
    and restart_deadline(after) == restart_deadline(@pending)
  if not is_right { fail BrokenRegister.bad_download }

  @pending = after
}

pub fn Register.install(edit self, name: Str, now: Int) {
  // Installing marks that update, and leaves every count and deadline alone.
  claim if succeeds { is_installed_version(old @pending, @pending, name) }

  after = @handle.install(name, now) catch _ { fail BrokenRegister.refused }
  if not is_installed_version(@pending, after, name) { fail BrokenRegister.bad_install }

  @pending = after
}

fn is_installed_version(before: [Update], after: [Update], name: Str) -> Bool {
  after.size == before.size and every i in 0..before.size {
    after[i]
      == Update { ..copy before[i], is_installed: before[i].is_installed or before[i].name == name }
  }
}

pub fn Register.record_snooze(edit self, now: Int) {
  claim if succeeds { snoozes_used(@pending) == snoozes_used(old @pending) + 1 }
  claim if succeeds { updates.last_snooze(@pending) == now }
  claim restart_deadline(@pending) == restart_deadline(old @pending)

  after = @handle.record_snooze(now)
  is_right = snoozes_used(after) == snoozes_used(@pending) + 1
    and updates.last_snooze(after) == now
    and restart_deadline(after) == restart_deadline(@pending)
  if not is_right { fail BrokenRegister.bad_snooze }

  @pending = after
}

// Returns the updates that the restart cleared.
pub fn Register.record_restart(edit self) -> List<Update> {
  // **A restart clears exactly the installed updates,** and leaves the others as they were.
  claim if succeeds {
    result == (old @pending).filter(update => update.is_installed)
  }

  claim if succeeds {
    @pending == (old @pending).filter(update => not update.is_installed)
  }

  after = @handle.record_restart()
  if after != @pending.filter(update => not update.is_installed) { fail BrokenRegister.bad_restart }

  replace(edit @pending, after).filter(update => update.is_installed)
}
