package legacy

import (
	"testing"
	"time"
)

type desktop struct {
	*testing.T
	clock     *testClock
	register  *Register
	scheduler *Scheduler
}

// newDesktop has update A installed at minute 0.
func newDesktop(t *testing.T, deadline int) desktop {
	clock := &testClock{}
	register := NewRegister(clock)
	install(t, register, "A", deadline, "")
	policy := Policy{Warning: 15 * time.Minute, Snooze: 2 * time.Hour, MaxSnoozes: 2}
	return desktop{t, clock, register, NewScheduler(clock, register, policy)}
}

func warn(until int) Decision { return Decision{Action: Warn, Until: minute(until)} }
func wait(until int) Decision { return Decision{Action: Wait, Until: minute(until)} }

var restart = Decision{Action: Restart}

func (d desktop) expect(now int, want Decision, maySnooze bool) {
	d.Helper()
	d.clock.minutes = now
	if got := d.scheduler.Decide(); got != want {
		d.Fatalf("minute %d: got %+v, want %+v", now, got, want)
	}
	if got := d.scheduler.MaySnooze(); got != maySnooze {
		d.Fatalf("minute %d: MaySnooze is %v", now, got)
	}
}

func TestCountdownEndsInARestart(t *testing.T) {
	d := newDesktop(t, 600)
	d.expect(0, warn(15), true)
	d.expect(14, warn(15), true)
	d.expect(15, restart, true)
	d.register.RecordRestart()
	d.expect(15, Decision{Action: Idle}, false)
	install(t, d.register, "B", 600, "")
	d.expect(15, warn(30), true)
}

func TestSnoozesRunOut(t *testing.T) {
	d := newDesktop(t, 600)
	d.expect(0, warn(15), true)
	d.register.RecordSnooze()
	d.expect(0, wait(120), false)
	d.expect(120, warn(135), true)
	d.register.RecordSnooze()
	d.expect(120, wait(240), false)
	d.expect(240, warn(255), false)
}

func TestTheNearestDeadlineCutsASnoozeShort(t *testing.T) {
	d := newDesktop(t, 600)
	d.register.RecordSnooze()
	install(t, d.register, "B", 60, "")
	d.expect(0, wait(45), false)
	d.expect(45, warn(60), false)
}

// The rest pin down the flaws that the replacement exists to mend.

func TestTheDeadlineSkipsTheWarning(t *testing.T) {
	d := newDesktop(t, 60)
	d.register.RecordSnooze()
	d.expect(0, wait(45), false)
	d.expect(480, restart, false)
}

func TestASupersedingUpdateStartsAfresh(t *testing.T) {
	d := newDesktop(t, 60)
	d.register.RecordSnooze()
	d.expect(0, wait(45), false)
	install(t, d.register, "B", 600, "A")
	d.expect(0, warn(15), true)
	d.register.RecordSnooze()
	d.expect(0, wait(120), false)
}
