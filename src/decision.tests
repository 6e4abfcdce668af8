// The default policy has a 15-minute warning, and two snoozes of two hours.
const installed = Update { name: "A", deadline: 600, is_installed: true }
const snoozed = Update { ..installed, snoozes: 1, snoozed_at: 10 }
const successor = Update { name: "B", deadline: 900, earlier_deadlines: [600], is_installed: true }

fn action(pending: [Update], situation: Situation) -> Action {
  decide(Policy {}, pending, situation)
}

test "only an installed update starts a warning" {
  expect action([], Situation { now: 0 }) == :idle
  expect action([Update { name: "A", deadline: 0 }], Situation { now: 0 }) == :idle
  expect action([installed], Situation { now: 0 }) == :warn(15)
  expect action([installed], Situation { now: 14, warned_since: 0 }) == :warn(15)
  expect action([installed], Situation { now: 15, warned_since: 0 }) == :restart
}

test "sleep starts the warning again, even past the deadline" {
  expect action([installed], Situation { now: 700, awake_since: 700, warned_since: 0 })
    == :warn(715)
  expect action([installed], Situation { now: 715, awake_since: 700, warned_since: 0 }) == :restart
}

test "the warning ends as a freeze does" {
  expect action([installed], Situation { now: 15, frozen_until: 700, warned_since: 0 })
    == :wait(685)
  expect action([installed], Situation { now: 685, frozen_until: 700 }) == :warn(700)
  expect action([installed], Situation { now: 15, frozen_until: 20, warned_since: 0 }) == :warn(20)
}

test "a snooze outlives its update, but not the original deadline" {
  expect action([snoozed, successor], Situation { now: 20 }) == :wait(130)
  expect action([Update { ..successor, snoozes: 1, snoozed_at: 500 }], Situation { now: 500 })
    == :wait(585)
}

test "a snooze needs a warning, an unused snooze and time before the deadline" {
  warned = Situation { now: 584, warned_since: 580 }
  expect may_snooze(Policy {}, [snoozed, successor], warned)
  expect not may_snooze(Policy {}, [snoozed], Situation { now: 20 })
  expect not may_snooze(Policy { max_snoozes: 1 }, [snoozed, successor], warned)
  expect not may_snooze(Policy {}, [successor], Situation { ..warned, now: 585 })
}

test "a hold needs a build, some allowance and time before the deadline" {
  rules = Policy { hold: 60 }
  building = Situation { now: 15, warned_since: 0, is_building: true }
  expect decide(rules, [installed], building) == :hold(75)
  expect decide(rules, [installed], Situation { ..building, minutes_held: 59 }) == :hold(16)
  expect decide(rules, [installed], Situation { ..building, minutes_held: 60 }) == :restart
  expect decide(rules, [installed], Situation { ..building, is_building: false }) == :restart
  expect decide(rules, [successor], Situation { now: 584, is_building: true }) == :hold(585)
  expect decide(rules, [successor], Situation { now: 585, is_building: true }) == :warn(600)
  expect action([installed], building) == :restart
}

test "a snooze or a freeze comes before a hold" {
  rules = Policy { hold: 60 }
  building = Situation { now: 20, is_building: true }
  expect decide(rules, [snoozed], building) == :wait(130)
  expect decide(rules, [installed], Situation { ..building, frozen_until: 36 }) == :wait(21)
  expect decide(rules, [installed], Situation { ..building, frozen_until: 35 }) == :hold(80)
}
