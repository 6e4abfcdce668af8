// The builds that have begun since the last restart. They have a clock of their own, which only
// runs while the desktop is awake.

import ./policy { Count, Minutes }

data Build { started: Int, ends: Int }

// Every decision asks whether a build is running, and a history may have any number of them. So
// the two latest ends are kept, and only a restart has to read the list.
pub type Builds {
  clock: Count = 0,
  begun: List<Build> = [],
  last_end: Count = 0,
  last_held_end: Count = 0,  // of those that have run during a minute of holding
}
  claim every build in @begun { build.ends <= @last_end }
  claim @last_end == 0 or @begun.any(build => build.ends == @last_end)

pub fn Builds.new() -> Builds { Builds {} }

pub fn Builds.start(edit self, minutes: Minutes) {
  ends = @clock + minutes
  @begun.push(Build { started: @clock, ends })
  @last_end = max(@last_end, ends)
}

pub fn Builds.run_for(edit self, minutes: Count, is_holding: Bool) {
  if is_holding and minutes > 0 { @last_held_end = @last_end }
  @clock += minutes
}

// The minutes awake until they've all finished.
pub fn Builds.minutes_left(self) -> Int { max(@last_end - @clock, 0) }

// The same, for those that have run during a minute of holding.
pub fn Builds.held_minutes_left(self) -> Int { max(@last_held_end - @clock, 0) }

pub fn Builds.is_running(self) -> Bool { @minutes_left() > 0 }

// The minutes that the unfinished ones have run for, which a restart would lose.
pub fn Builds.unfinished_work(self) -> Int {
  @begun.filter(build => @clock < build.ends).sum(build => @clock - build.started)
}

test "only a build that has run during a minute of holding counts as held" {
  var builds = Builds()
  builds.start(10)
  builds.run_for(4, is_holding: true)
  builds.start(20)
  builds.run_for(0, is_holding: true)
  expect (builds.minutes_left(), builds.held_minutes_left(), builds.unfinished_work()) == (20, 6, 4)

  builds.run_for(6, is_holding: false)
  expect (builds.minutes_left(), builds.held_minutes_left(), builds.unfinished_work()) == (14, 0, 6)
}
