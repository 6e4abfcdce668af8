package legacy

import "time"

// A Policy is what the bank allows a developer.
type Policy struct {
	Warning    time.Duration // the countdown before a forced restart
	Snooze     time.Duration // how long a snooze hides the countdown
	MaxSnoozes int
}

// An Action is what the desktop should be doing.
type Action int

const (
	Idle    Action = iota // nothing needs a restart
	Wait                  // a restart is needed, but it's snoozed
	Warn                  // show the countdown
	Restart               // restart now
)

// A Decision stands until the register changes or, for Wait and Warn, the clock reaches Until.
type Decision struct {
	Action Action
	Until  time.Time
}

// A Scheduler starts a countdown as soon as an update is installed, and restarts when it ends or
// the deadline arrives.
//
// It was written for desktops that never slept, before the bank had change freezes, and it takes a
// superseded update to be of no more interest. Leave it that way: it's the behavior being shadowed.
type Scheduler struct {
	clock    Clock
	register *Register
	policy   Policy
	warnedAt time.Time // when the countdown began, or zero if there's none
}

// NewScheduler returns a scheduler that reads register and never changes it.
func NewScheduler(clock Clock, register *Register, policy Policy) *Scheduler {
	return &Scheduler{clock: clock, register: register, policy: policy}
}

// Decide says what to do now. Call it after each change to the register, and when Until passes.
func (s *Scheduler) Decide() Decision {
	now := s.clock.Now()
	due, found := s.due()
	if !found {
		s.warnedAt = time.Time{}
		return Decision{Action: Idle}
	}

	if due.snoozes > 0 {
		resume := earlier(due.snoozedAt.Add(s.policy.Snooze), s.lastWarning(due))
		if now.Before(resume) {
			s.warnedAt = time.Time{}
			return Decision{Action: Wait, Until: resume}
		}
	}

	if s.warnedAt.IsZero() {
		s.warnedAt = now
	}
	end := earlier(s.warnedAt.Add(s.policy.Warning), due.deadline)
	if now.Before(end) {
		return Decision{Action: Warn, Until: end}
	}
	return Decision{Action: Restart}
}

// MaySnooze reports whether the countdown has a snooze button. If the developer presses it, call
// the register's RecordSnooze.
func (s *Scheduler) MaySnooze() bool {
	due, found := s.due()
	return found && !s.warnedAt.IsZero() && due.snoozes < s.policy.MaxSnoozes &&
		s.clock.Now().Before(s.lastWarning(due))
}

// dueRestart sums up the updates that are waiting for a restart.
type dueRestart struct {
	deadline  time.Time
	snoozes   int
	snoozedAt time.Time
}

func (s *Scheduler) due() (due dueRestart, found bool) {
	for _, update := range s.register.updates {
		if !update.Installed() || update.Superseded {
			continue
		}
		if !found || update.Deadline.Before(due.deadline) {
			due.deadline = update.Deadline
		}
		if update.Snoozes > due.snoozes {
			due.snoozes, due.snoozedAt = update.Snoozes, update.SnoozedAt
		}
		found = true
	}
	return due, found
}

// lastWarning is the latest that a countdown can begin and still end by the deadline.
func (s *Scheduler) lastWarning(due dueRestart) time.Time {
	return due.deadline.Add(-s.policy.Warning)
}

func earlier(a, b time.Time) time.Time {
	if a.Before(b) {
		return a
	}
	return b
}
