// The Go side of legacy.stet. It converts values and sets the clock, and decides nothing.
package main

import (
	"time"

	"restarts/legacy"
)

func toTime(minutes Int) time.Time         { return time.Unix(int64(minutes)*60, 0) }
func toMinutes(moment time.Time) Int       { return Int(moment.Unix() / 60) }
func toDuration(minutes Int) time.Duration { return time.Duration(minutes) * time.Minute }

type suppliedClock struct{ now Int }

func (c *suppliedClock) Now() time.Time { return toTime(c.now) }

// A Register and its Scheduler belong to one simulated desktop, which makes one call at a time.
type Register struct {
	clock *suppliedClock
	inner *legacy.Register
}

type Scheduler struct {
	clock *suppliedClock
	inner *legacy.Scheduler
}

func RegisterOpen() *Register {
	clock := &suppliedClock{}
	return &Register{clock, legacy.NewRegister(clock)}
}

func (r *Register) Download(name string, deadline Int, replaces *string) ([]Update, error) {
	original := ""
	if replaces != nil {
		original = *replaces
	}
	err := r.inner.Download(name, toTime(deadline), original)
	return r.pending(), err
}

func (r *Register) Install(name string, now Int) ([]Update, error) {
	r.clock.now = now
	err := r.inner.Install(name)
	return r.pending(), err
}

func (r *Register) RecordSnooze(now Int) []Update {
	r.clock.now = now
	r.inner.RecordSnooze()
	return r.pending()
}

func (r *Register) RecordRestart() []Update {
	r.inner.RecordRestart()
	return r.pending()
}

func (r *Register) pending() []Update {
	entries := r.inner.Pending()
	updates := make([]Update, len(entries))
	for i, entry := range entries {
		update := Update{
			Name:         entry.Name,
			Deadline:     toMinutes(entry.Deadline),
			IsInstalled:  entry.Installed(),
			IsSuperseded: entry.Superseded,
			Snoozes:      entry.Snoozes,
		}
		for _, deadline := range entry.EarlierDeadlines {
			update.EarlierDeadlines = append(update.EarlierDeadlines, toMinutes(deadline))
		}
		if !entry.SnoozedAt.IsZero() {
			snoozedAt := toMinutes(entry.SnoozedAt)
			update.SnoozedAt = &snoozedAt
		}
		updates[i] = update
	}
	return updates
}

func SchedulerAttach(register *Register, policy Policy) *Scheduler {
	inner := legacy.NewScheduler(register.clock, register.inner, legacy.Policy{
		Warning:    toDuration(policy.Warning),
		Snooze:     toDuration(policy.Snooze),
		MaxSnoozes: policy.MaxSnoozes,
	})
	return &Scheduler{register.clock, inner}
}

func (s *Scheduler) Decide(now Int) Action {
	s.clock.now = now
	switch decision := s.inner.Decide(); decision.Action {
	case legacy.Idle:
		return ActionIdle{}
	case legacy.Wait:
		return ActionWait{Until: toMinutes(decision.Until)}
	case legacy.Warn:
		return ActionWarn{Until: toMinutes(decision.Until)}
	case legacy.Restart:
		return ActionRestart{}
	default:
		panic("the scheduler has an action that the glue doesn't know")
	}
}

func (s *Scheduler) MaySnooze(now Int) bool {
	s.clock.now = now
	return s.inner.MaySnooze()
}
