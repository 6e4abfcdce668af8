// The Go module's update register, which both schedulers read. Nothing can be proved about Go, so
// each of its answers is checked here before it's believed. For each change, a `with_` function
// works out the one right list, and Go's has to equal it. The claims say what follows from that for
// the rules.

import ./legacy
import ./updates { Update, due_of, has_installed, last_snooze, restart_deadline, snoozes_used }

pub table BrokenRegister | message: Str {
  refused                | "the Go register refused an update"
  bad_download           | "the Go register didn't record a download properly"
  bad_install            | "the Go register didn't record an install properly"
  bad_snooze             | "the Go register didn't record a snooze properly"
  bad_restart            | "the Go register didn't clear exactly the installed updates"
}

pub type Register { pub readonly handle: legacy.Register, pub readonly pending: List<Update> }
  claim every one in @pending, other in @pending {
    if one.name == other.name { one == other }
  }

  // So withdrawing an update that was never installed can't lose a snooze.
  claim every update in @pending {
    update.is_installed or update.snoozes == 0 and update.snoozed_at is none
  }

pub fn Register.new() -> Register { Register { handle: legacy.Register.open(), pending: [] } }

pub fn Register.download(edit self, name: Str, deadline: Int, replaces: Str?) {
  // **Superseding gives nothing back.** The snoozes and the deadline of the coming restart stay as
  // they were, and the new update is due no later than the one that it supersedes.
  claim snoozes_used(@pending) == snoozes_used(old @pending)
  claim last_snooze(@pending) == last_snooze(old @pending)
  claim restart_deadline(@pending) == restart_deadline(old @pending)
  claim if succeeds {
    @pending.last() is some(added)
      and added.name == name
      and added.due() <= deadline
      and every original in old @pending {
        if replaces == original.name { added.due() <= original.due() }
      }
  }

  claim every other: Text {
    has_installed(@pending, other) == has_installed(old @pending, other)
  }

  // The new update inherits its original's deadline, and withdraws it unless it's installed.
  claim if succeeds {
    every other: Text {
      due_of(@pending, other)
        == if other == name {
          some(
            if replaces is some(original) and due_of(old @pending, original) is some(due) {
              min(deadline, due)
            } else {
              deadline
            }
          )
        } else if replaces == other and not has_installed(old @pending, other) {
          none
        } else {
          due_of(old @pending, other)
        }
    }
  }

  after = @handle.download(name, deadline, replaces) catch _ { fail BrokenRegister.refused }
  if @has(name) or after != with_download(@pending, name, deadline, replaces) {
    fail BrokenRegister.bad_download
  }

  // The same deadlines bind the installed updates as before.
  prove every kept in after {
    if kept.is_installed {
      @pending.any(update => update.is_installed and update.due() == kept.due())
    }
  }

  prove every update in @pending {
    if update.is_installed {
      after.any(kept => kept.is_installed and kept.due() == update.due())
    }
  }

  @pending = after
}

fn Register.has(self, name: Str) -> Bool { @pending.any(update => update.name == name) }

// The new update inherits its original's deadlines. That's marked if it's installed, and else
// withdrawn.
fn with_download(before: [Update], name: Str, deadline: Int, replaces: Str?) -> List<Update> {
  var added = Update { name, deadline }
  if before.first_where(update => replaces == update.name) is some(original) {
    added.earlier_deadlines = original.earlier_deadlines + [original.deadline]
  }

  var after = before
    .filter(update => update.is_installed or replaces != update.name)
    .map(update => Update {
      ..copy update,
      is_superseded: update.is_superseded or replaces == update.name,
    })

  after.push(added)
  after
}

pub fn Register.install(edit self, name: Str, now: Int) {
  // Installing marks that update, and leaves every count and deadline alone.
  claim if succeeds { @pending == with_install(old @pending, name) }
  claim snoozes_used(@pending) == snoozes_used(old @pending)
  claim last_snooze(@pending) == last_snooze(old @pending)
  claim if succeeds {
    every other: Text {
      has_installed(@pending, other) == (other == name or has_installed(old @pending, other))
    }
  }

  claim every other: Text { due_of(@pending, other) == due_of(old @pending, other) }
  claim if succeeds {
    due_of(@pending, name) is some(due)
      and restart_deadline(@pending) == min(due, restart_deadline(old @pending) else due)
  }

  after = @handle.install(name, now) catch _ { fail BrokenRegister.refused }
  was_waiting = @pending.any(update => update.name == name and not update.is_installed)
  if not was_waiting or after != with_install(@pending, name) { fail BrokenRegister.bad_install }

  @pending = after
}

// The update with that name is marked, and no other.
fn with_install(before: [Update], name: Str) -> List<Update> {
  var after = copy before
  for edit update in after {
    if update.name == name { update.is_installed = true }
  }

  after
}

pub fn Register.record_snooze(edit self, now: Int) {
  claim if succeeds { snoozes_used(@pending) == snoozes_used(old @pending) + 1 }
  claim if succeeds { last_snooze(@pending) == now }
  claim restart_deadline(@pending) == restart_deadline(old @pending)
  claim every other: Text {
    has_installed(@pending, other) == has_installed(old @pending, other)
  }

  claim every other: Text { due_of(@pending, other) == due_of(old @pending, other) }

  after = @handle.record_snooze(now)
  needs_restart = @pending.any(update => update.is_installed)
  if not needs_restart or after != with_snooze(@pending, now) { fail BrokenRegister.bad_snooze }

  @pending = after
}

// Every installed update is charged, and no other.
fn with_snooze(before: [Update], now: Int) -> List<Update> {
  var after = copy before
  for edit update in after {
    if update.is_installed {
      update.snoozes += 1
      update.snoozed_at = now
    }
  }

  after
}

// Returns the updates that the restart cleared.
pub fn Register.record_restart(edit self) -> List<Update> {
  // **A restart clears exactly the installed updates,** and leaves the others as they were.
  claim if succeeds {
    result == (old @pending).filter(update => update.is_installed)
  }

  claim if succeeds {
    @pending == (old @pending).filter(update => not update.is_installed)
  }

  // The coming restart goes with them.
  claim if succeeds {
    snoozes_used(result) == snoozes_used(old @pending) and snoozes_used(@pending) == 0
  }

  claim if succeeds {
    last_snooze(result) == last_snooze(old @pending) and last_snooze(@pending) is none
  }

  claim if succeeds {
    restart_deadline(result) == restart_deadline(old @pending)
      and restart_deadline(@pending) is none
  }

  claim if succeeds {
    every name: Text {
      has_installed(result, name) == has_installed(old @pending, name)
        and due_of(@pending, name)
          == if has_installed(result, name) { none } else { due_of(old @pending, name) }
    }
  }

  after = @handle.record_restart()
  if after != with_restart(@pending) { fail BrokenRegister.bad_restart }

  replace(edit @pending, after).filter(update => update.is_installed)
}

// The installed updates go, and no others.
fn with_restart(before: [Update]) -> List<Update> {
  before.filter(update => not update.is_installed)
}
