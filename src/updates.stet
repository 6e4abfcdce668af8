// The entries of the update register, and what they add up to.

pub data Update {
  name: Text,
  deadline: Int,
  earlier_deadlines: List<Int> = [],  // those of the updates that it superseded
  is_installed: Bool = false,
  is_superseded: Bool = false,  // only the older scheduler reads this
  snoozes: Size = 0,
  snoozed_at: Int? = none,  // the latest snooze
}

// The deadline that binds, which is the earliest in the update's line of succession.
pub fn Update.due(self) -> Int {
  claim result <= @deadline and every earlier in @earlier_deadlines { result <= earlier }
  claim result == @deadline or @earlier_deadlines.has(result)

  min(@deadline, @earlier_deadlines.min() else @deadline)
}

pub spec fn has_installed(updates: [Update], name: Str) -> Bool {
  updates.any(update => update.is_installed and update.name == name)
}

// None if no update has that name.
pub spec fn due_of(updates: [Update], name: Str) -> Int? {
  updates.first_where(update => update.name == name).map(update => update.due())
}

// When the next restart has to have happened, or none if no update needs one.
pub fn restart_deadline(updates: [Update]) -> Int? {
  claim (result is not none) == updates.any(update => update.is_installed)
  claim if result is some(deadline) {
    every update in updates {
      if update.is_installed { deadline <= update.due() }
    }
  }

  claim if result is some(deadline) {
    updates.any(update => update.is_installed and deadline == update.due())
  }

  // Every decision asks this, and `filter` would copy the updates.
  updates.filter_map(update => if update.is_installed { some(update.due()) } else { none }).min()
}

// The snoozes since the last restart. The update that has waited longest was charged for them all,
// and it's still listed even if it has been superseded.
pub fn snoozes_used(updates: [Update]) -> Size {
  claim every update in updates { update.snoozes <= result }
  claim result == 0 or updates.any(update => update.snoozes == result)

  updates.map(update => update.snoozes).max() else 0
}

// When the developer last snoozed, if they have since the last restart.
pub fn last_snooze(updates: [Update]) -> Int? {
  claim every update in updates {
    if update.snoozed_at is some(at) { result is some(latest) and at <= latest }
  }

  claim result is none or updates.any(update => update.snoozed_at == result)

  updates.filter_map(update => update.snoozed_at).max()
}
