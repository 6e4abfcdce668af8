// These tests call the real Go module, to check what the glue carries each way.

test "the register's entries cross with every field" {
  var register = Register.open()
  _ = register.download("A", 60, none)
  _ = register.install("A", 0)
  _ = register.record_snooze(0)
  b = Update { name: "B", deadline: 90, earlier_deadlines: [60] }
  expect register.download("B", 90, "A") == [
    Update {
      name: "A",
      deadline: 60,
      is_installed: true,
      is_superseded: true,
      snoozes: 1,
      snoozed_at: 0,
    },
    b,
  ]
  expect register.record_restart() == [b]
}

test "the register's refusals are failures" {
  var register = Register.open()
  expect register.install("A", 0) fails glue.LibraryError { .. }
  expect register.download("", 60, none) fails glue.LibraryError { .. }
}

test "the scheduler follows the register and the supplied clock" {
  var register = Register.open()
  var scheduler = Scheduler.attach(register, Policy { warning: 10, snooze: 30, max_snoozes: 1 })
  expect scheduler.decide(0) == :idle

  _ = register.download("A", 600, none)
  _ = register.install("A", 5)
  expect scheduler.decide(5) == :warn(15) and scheduler.may_snooze(7)

  _ = register.record_snooze(7)
  expect scheduler.decide(7) == :wait(37)
  expect scheduler.decide(37) == :warn(47) and not scheduler.may_snooze(37)
  expect scheduler.decide(47) == :restart
}
