// Package legacy is the bank's older restart scheduler. It has two halves: the Register, which
// records what happened to each update, and the Scheduler, which decides when to restart.
//
// Neither is safe for concurrent use.
package legacy

import (
	"fmt"
	"slices"
	"time"
)

// A Clock supplies the wall-clock time, which keeps running while the desktop sleeps.
type Clock interface {
	Now() time.Time
}

// An Update has been downloaded, and no restart has cleared it yet.
type Update struct {
	Name     string
	Deadline time.Time

	// EarlierDeadlines are those of the updates that this one superseded, directly or not. They
	// were recorded for the auditors.
	EarlierDeadlines []time.Time

	InstalledAt time.Time // zero until it's installed
	Snoozes     int
	SnoozedAt   time.Time // the latest snooze, or zero
	Superseded  bool
}

// Installed reports whether the update only needs a restart to take effect.
func (u Update) Installed() bool { return !u.InstalledAt.IsZero() }

// A Register lists a desktop's pending updates, in the order that they arrived.
type Register struct {
	clock   Clock
	updates []Update
}

// NewRegister returns an empty register that dates its records by clock.
func NewRegister(clock Clock) *Register { return &Register{clock: clock} }

// Pending returns a copy of the list.
func (r *Register) Pending() []Update { return slices.Clone(r.updates) }

// Download adds an update, which supersedes the one named by replaces if that's still pending.
// A superseded update that's installed stays listed until a restart. Any other is withdrawn.
func (r *Register) Download(name string, deadline time.Time, replaces string) error {
	if name == "" {
		return fmt.Errorf("an update needs a name")
	}
	if r.find(name) >= 0 {
		return fmt.Errorf("%s is already pending", name)
	}

	update := Update{Name: name, Deadline: deadline}
	if i := r.find(replaces); i >= 0 {
		original := &r.updates[i]
		update.EarlierDeadlines = append(slices.Clone(original.EarlierDeadlines), original.Deadline)
		if original.Installed() {
			original.Superseded = true
		} else {
			r.updates = slices.Delete(r.updates, i, i+1)
		}
	}

	r.updates = append(r.updates, update)
	return nil
}

// Install records that a downloaded update has been installed.
func (r *Register) Install(name string) error {
	i := r.find(name)
	if i < 0 || r.updates[i].Installed() {
		return fmt.Errorf("%s isn't waiting to be installed", name)
	}

	r.updates[i].InstalledAt = r.clock.Now()
	return nil
}

// RecordSnooze charges a snooze to every installed update, since they all wait for one restart.
func (r *Register) RecordSnooze() {
	for i := range r.updates {
		if update := &r.updates[i]; update.Installed() {
			update.Snoozes++
			update.SnoozedAt = r.clock.Now()
		}
	}
}

// RecordRestart clears the installed updates.
func (r *Register) RecordRestart() {
	r.updates = slices.DeleteFunc(r.updates, Update.Installed)
}

func (r *Register) find(name string) int {
	return slices.IndexFunc(r.updates, func(u Update) bool { return u.Name == name })
}
