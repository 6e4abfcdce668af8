package legacy

import (
	"reflect"
	"testing"
	"time"
)

func minute(n int) time.Time { return time.Unix(int64(n)*60, 0) }

type testClock struct{ minutes int }

func (c *testClock) Now() time.Time { return minute(c.minutes) }

func must(t *testing.T, err error) {
	t.Helper()
	if err != nil {
		t.Fatal(err)
	}
}

func install(t *testing.T, r *Register, name string, deadline int, replaces string) {
	t.Helper()
	must(t, r.Download(name, minute(deadline), replaces))
	must(t, r.Install(name))
}

func expectPending(t *testing.T, r *Register, want ...Update) {
	t.Helper()
	if got := r.Pending(); !reflect.DeepEqual(got, want) {
		t.Fatalf("got %+v, want %+v", got, want)
	}
}

func TestRestartClearsOnlyInstalledUpdates(t *testing.T) {
	r := NewRegister(&testClock{})
	install(t, r, "A", 60, "")
	must(t, r.Download("B", minute(90), ""))
	install(t, r, "C", 120, "A")
	r.RecordSnooze()
	r.RecordRestart()
	expectPending(t, r, Update{Name: "B", Deadline: minute(90)})
}

func TestSupersedingKeepsTheRecord(t *testing.T) {
	clock := &testClock{}
	r := NewRegister(clock)
	install(t, r, "A", 60, "")
	clock.minutes = 5
	r.RecordSnooze()
	must(t, r.Download("B", minute(90), "A"))
	must(t, r.Download("C", minute(120), "B"))
	expectPending(t, r,
		Update{
			Name: "A", Deadline: minute(60), InstalledAt: minute(0),
			Snoozes: 1, SnoozedAt: minute(5), Superseded: true,
		},
		Update{Name: "C", Deadline: minute(120), EarlierDeadlines: []time.Time{minute(60), minute(90)}},
	)
}

func TestAClearedUpdatePassesNothingOn(t *testing.T) {
	r := NewRegister(&testClock{})
	install(t, r, "A", 60, "")
	r.RecordRestart()
	must(t, r.Download("B", minute(90), "A"))
	expectPending(t, r, Update{Name: "B", Deadline: minute(90)})
}

func TestMistakesAreRefused(t *testing.T) {
	r := NewRegister(&testClock{})
	install(t, r, "A", 60, "")
	for mistake, err := range map[string]error{
		"no name":          r.Download("", minute(90), ""),
		"downloaded twice": r.Download("A", minute(90), ""),
		"installed twice":  r.Install("A"),
		"never downloaded": r.Install("B"),
	} {
		if err == nil {
			t.Errorf("%s: it was accepted", mistake)
		}
	}
	expectPending(t, r, Update{Name: "A", Deadline: minute(60), InstalledAt: minute(0)})
}
