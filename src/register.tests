import ./legacy { Legacy }

const snoozed_a = Update { name: "A", deadline: 60, is_installed: true, snoozes: 1, snoozed_at: 5 }
const plain_b = Update { name: "B", deadline: 600 }
const b_after_a = Update { ..plain_b, earlier_deadlines: [60] }

fn with_snoozed_a() -> Register {
  var register = Register()
  register.download("A", 60, none)
  register.install("A", 0)
  register.record_snooze(5)
  register
}

test "a chain of superseding updates keeps the snooze count and the first deadline" {
  var register = with_snoozed_a()
  register.download("B", 600, "A")
  register.download("C", 900, "B")
  register.install("C", 10)
  expect register.pending.map(update => (update.name, update.due())) == [("A", 60), ("C", 60)]
  expect snoozes_used(register.pending) == 1 and restart_deadline(register.pending) == 60
}

test "a superseding update may bring the deadline forward, once it's installed" {
  var register = with_snoozed_a()
  register.download("B", 30, "A")
  expect restart_deadline(register.pending) == 60
  register.install("B", 10)
  expect restart_deadline(register.pending) == 30
}

test "a restart leaves an update that's only downloaded" {
  var register = with_snoozed_a()
  register.download("B", 600, "A")
  expect register.record_restart() == [snoozed_a] and register.pending == [b_after_a]
  expect snoozes_used(register.pending) == 0 and restart_deadline(register.pending) is none
}

test "the Go register's refusals are passed on" {
  var register = with_snoozed_a()
  expect register.download("A", 600, none) fails :refused
  expect register.install("B", 10) fails :refused
}

// In the rest, `answer_next` stands in for a Go register that has gone wrong.

test "a download that resets the count or extends a deadline is caught" {
  var register = with_snoozed_a()
  Legacy.download.answer_next(
    each(
      [Update { ..snoozed_a, snoozes: 0 }, b_after_a],
      [Update { ..snoozed_a, deadline: 600 }, b_after_a],
      [snoozed_a, plain_b],
      [snoozed_a],
      [],
    )
  )
  expect register.download("B", 600, "A") fails :bad_download
  expect register.pending == [snoozed_a]
}

test "an install that forgets the original is caught" {
  var register = with_snoozed_a()
  register.download("B", 600, "A")
  Legacy.install.answer_next(
    each(
      [Update { ..b_after_a, is_installed: true }],
      [snoozed_a, Update { ..plain_b, is_installed: true }],
      [snoozed_a, b_after_a],
    )
  )
  expect register.install("B", 10) fails :bad_install
}

test "a snooze that isn't counted is caught" {
  var register = with_snoozed_a()
  Legacy.record_snooze.answer_next([Update { ..snoozed_a, snoozed_at: 10 }])
  expect register.record_snooze(10) fails :bad_snooze
}

test "a restart that clears too much or too little is caught" {
  var register = with_snoozed_a()
  register.download("B", 600, none)
  Legacy.record_restart.answer_next(each([], [snoozed_a, plain_b], [snoozed_a]))
  expect register.record_restart() fails :bad_restart
}
