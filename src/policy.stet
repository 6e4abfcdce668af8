// What both schedulers are told, and what they answer. Times are in minutes.

// A hundred years. Go's time.Duration holds less than three hundred.
pub const max_minutes = 36_500 * 24 * 60

pub type Minutes = Int where 1 <= it <= max_minutes
pub type Allowance = Int where 0 <= it <= max_minutes
pub type Count = Int where it >= 0

pub data Policy {
  warning: Minutes = 15,
  snooze: Minutes = 120,
  max_snoozes: Count = 2,
  hold: Allowance = 0,  // how long builds may hold back one restart
}

// An action stands until the next event, or until its time. A hold also ends when the builds do.
pub type Action =
  | idle              // nothing needs a restart
  | wait(until: Int)  // a restart is needed, but it isn't time to warn
  | hold(until: Int)  // it would be time to warn, but a build is running
  | warn(until: Int)  // show the warning
  | restart
