// What both schedulers are told, and what they answer. Times are in minutes.

// A hundred years. Go's time.Duration holds less than three hundred.
pub const max_minutes = 36_500 * 24 * 60

pub type Minutes = Int where 1 <= it <= max_minutes
pub type Count = Int where it >= 0

pub data Policy { warning: Minutes = 15, snooze: Minutes = 120, max_snoozes: Count = 2 }

// An action stands until the next event, or until the time that it holds.
pub type Action =
  | idle              // nothing needs a restart
  | wait(until: Int)  // a restart is needed, but it isn't time to warn
  | warn(until: Int)  // show the warning
  | restart
