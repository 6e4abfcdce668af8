// The entries of the update register, and what they add up to.

pub data Update {
  name: Text,
  deadline: Int,
  earlier_deadlines: List<Int> = [],  // those of the updates that it superseded
  is_installed: Bool = false,
  snoozes: Size = 0,
  snoozed_at: Int? = none,  // the latest snooze
}
