import ./legacy { Legacy }

const snoozed_a = Update { name: "A", deadline: 60, is_installed: true, snoozes: 1, snoozed_at: 5 }
const superseded_a = Update { ..snoozed_a, is_superseded: true }
const plain_b = Update { name: "B", deadline: 600 }
const b_after_a = Update { ..plain_b, earlier_deadlines: [60] }

fn with_snoozed_a() -> Register {
  var register = Register()
  register.download("A", 60, none)
  register.install("A", 0)
  register.record_snooze(5)
  register
}

test "a chain of superseding updates keeps the snooze count and the first deadline" {
  var register = with_snoozed_a()
  register.download("B", 600, "A")
  register.download("C", 900, "B")
  register.install("C", 10)
  expect register.pending.map(update => (update.name, update.due())) == [("A", 60), ("C", 60)]
  expect snoozes_used(register.pending) == 1 and restart_deadline(register.pending) == 60
}

test "a superseding update may bring the deadline forward, once it's installed" {
  var register = with_snoozed_a()
  register.download("B", 30, "A")
  expect restart_deadline(register.pending) == 60
  register.install("B", 10)
  expect restart_deadline(register.pending) == 30
}

test "a restart leaves an update that's only downloaded" {
  var register = with_snoozed_a()
  register.download("B", 600, "A")
  expect register.record_restart() == [superseded_a] and register.pending == [b_after_a]
  expect snoozes_used(register.pending) == 0 and restart_deadline(register.pending) is none
}

test "the Go register's refusals are passed on" {
  var register = with_snoozed_a()
  expect register.download("A", 600, none) fails :refused
  expect register.install("B", 10) fails :refused
}

// In the rest, `answer_next` stands in for a Go register that has gone wrong.

test "a download that resets the count or extends a deadline is caught" {
  var register = with_snoozed_a()
  Legacy.download.answer_next(
    each(
      [Update { ..superseded_a, snoozes: 0 }, b_after_a],
      [Update { ..superseded_a, deadline: 600 }, b_after_a],
      [superseded_a, plain_b],
      [superseded_a],
      [],
    )
  )
  expect register.download("B", 600, "A") fails :bad_download
  expect register.pending == [snoozed_a]
}

test "an install that forgets the original is caught" {
  var register = with_snoozed_a()
  register.download("B", 600, "A")
  Legacy.install.answer_next(
    each(
      [Update { ..b_after_a, is_installed: true }],
      [superseded_a, Update { ..plain_b, is_installed: true }],
      [superseded_a, b_after_a],
    )
  )
  expect register.install("B", 10) fails :bad_install
}

test "a snooze that isn't counted is caught" {
  var register = with_snoozed_a()
  Legacy.record_snooze.answer_next([Update { ..snoozed_a, snoozed_at: 10 }])
  expect register.record_snooze(10) fails :bad_snooze
}

test "a restart that clears too much or too little is caught" {
  var register = with_snoozed_a()
  register.download("B", 600, none)
  Legacy.record_restart.answer_next(each([], [snoozed_a, plain_b], [snoozed_a]))
  expect register.record_restart() fails :bad_restart
}

// An answer can have the right totals and still be wrong about one entry, which would show later.

// A has two snoozes and B has one. C has inherited a deadline, and it and D aren't installed.
fn with_four_updates() -> Register {
  var register = with_snoozed_a()
  register.download("B", 600, none)
  register.install("B", 6)
  register.record_snooze(7)
  register.download("C", 900, "B")
  register.download("D", 700, none)
  register
}

type Change = download | supersede_installed | supersede_waiting | install | snooze | restart

fn make(edit register: Register, change: Change) {
  match change {
    :download => register.download("E", 800, none)
    :supersede_installed => register.download("E", 800, "A")
    :supersede_waiting => register.download("E", 800, "C")
    :install => register.install("C", 10)
    :snooze => register.record_snooze(10)
    :restart => _ = register.record_restart()
  }
}

// Has Go give this answer to the change, and returns the fault that should be reported.
fn answer_next(change: Change, answer: [Update]) -> BrokenRegister {
  match change {
    :download | :supersede_installed | :supersede_waiting => {
      Legacy.download.answer_next(copy answer)
      :bad_download
    }
    :install => {
      Legacy.install.answer_next(copy answer)
      :bad_install
    }
    :snooze => {
      Legacy.record_snooze.answer_next(copy answer)
      :bad_snooze
    }
    :restart => {
      Legacy.record_restart.answer_next(copy answer)
      :bad_restart
    }
  }
}

type Slip =
  | dropped
  | repeated
  | moved
  | renamed
  | later_deadline
  | earlier_deadline
  | wrong_inheritance
  | wrong_stage
  | wrong_mark
  | wrong_count
  | wrong_snooze_time

fn with_slip(right: [Update], at: Int, slip: Slip) -> List<Update> {
  var wrong = copy right
  entry = right[at]
  match slip {
    :dropped => _ = wrong.remove(at)
    :repeated => wrong.insert(at, entry)
    :moved => wrong.swap(at, (at + 1) % right.size)
    :renamed => wrong[at].name = "Z"
    :later_deadline => wrong[at].deadline += 1
    :earlier_deadline => wrong[at].deadline -= 1
    :wrong_inheritance => wrong[at].earlier_deadlines = if entry.earlier_deadlines.is_empty() {
      [500]
    } else {
      []
    }
    :wrong_stage => wrong[at].is_installed = not entry.is_installed
    :wrong_mark => wrong[at].is_superseded = not entry.is_superseded
    :wrong_count => wrong[at].snoozes = if entry.snoozes == 0 { 1 } else { 0 }
    :wrong_snooze_time => wrong[at].snoozed_at = if entry.snoozed_at is none { 1 } else { none }
  }

  wrong
}

test "any one slip in any entry is caught, whatever the change" {
  change = each(Change.all)
  slip = each(Slip.all)
  var sound = with_four_updates()
  make(edit sound, change)

  for at in 0..sound.pending.size {
    var register = with_four_updates()
    fault = answer_next(change, with_slip(sound.pending, at, slip))
    expect fault_in(edit register, change) == fault
    expect register.pending == with_four_updates().pending
  }
}

fn fault_in(edit register: Register, change: Change) -> BrokenRegister? {
  make(edit register, change) catch fault { return fault }
  none
}

test "a change that Go should have refused is caught" {
  var register = with_snoozed_a()
  Legacy.download.answer_next([snoozed_a, Update { name: "A", deadline: 600 }])
  expect register.download("A", 600, none) fails :bad_download

  Legacy.install.answer_next([snoozed_a])
  expect register.install(each("A", "B"), 10) fails :bad_install
}

test "a snooze with nothing to charge it to is caught" {
  var register = Register()
  register.download("B", 600, none)
  expect register.record_snooze(10) fails :bad_snooze
}
