# Notes

## Open questions
SPEC.md leaves these open. Each has the answer that the program gives today.

- **Does a deadline outrank sleep or a change freeze?** No. The replacement restarts late rather
  than cut a warning short or restart in a freeze, and the report shows the missed deadline.
- **Does a warning resume after sleep, or start again?** It starts again, since a minute left over
  from yesterday is no warning. So a developer who keeps closing the lid can keep putting a restart
  off: `work 14m; sleep 1m`, repeated, does so for as long as it goes on. The bank may want a limit
  on that, or the minutes awake to add up across sleeps.
- **Whose register does the command keep?** The Go module's. Both schedulers read it, and only the
  decision is replaced.
- **Does the original deadline still bind once a restart has cleared the original?** Yes, if its
  successor had already arrived. So one that's installed after that deadline can't be snoozed, and
  is reported as missing it. A successor that arrives after that restart has only its own.
- **Should a running build hold a restart back?** No. Neither scheduler sees builds. A developer
  protects one by snoozing, and the report says what a restart cost.

## Rules that must always hold
The first five are promises of the replacement. The older scheduler breaks some of them, and
finding where is the command's job.

1. My desktop is never forced to restart until I've had a full warning, awake from start to end.
2. An update that supersedes another never gives me my snoozes back, or moves the deadline later.
3. One restart clears every update that was installed before it, and no other.
4. My desktop is never forced to restart during a change freeze.
5. A snooze that I was granted is honored unless a deadline comes first, and no snooze runs past one.
6. A history is reported only if the two schedulers restart at different times in it, and no such
   history that was explored goes uncounted.

## Other rules that a user would notice
- Whatever falls due in a minute happens before that minute's events, so a snooze in the minute that
  the warning ends is too late. A build that ends in the minute of a restart has finished.
- After the last event, the desktop stays awake until the scheduler has nothing left to do.
- The snooze allowance belongs to the coming restart, and overlapping updates share it. Only a
  restart renews it.
- An update that's only downloaded never causes a restart, even past its deadline.
- A superseded update that was installed stays in the register until a restart. One that wasn't is
  withdrawn and can't be installed. An update can be superseded once, and a name used once.
- The replacement warns during the last minutes of a freeze, so that it can restart as that ends.
- The developer may restart during a freeze. That restart is listed with the forced ones.
- Work is lost *unexpectedly* if a forced restart kills a build that has run for a minute or more,
  and it cuts the warning short, falls in a freeze, or breaks a snooze.
- A snooze is broken if a forced restart comes before the snooze and a full warning after it have
  run, with no deadline to meet.
- Two differences are of one kind if each scheduler does the same harms in both.
- An explored history begins with an update's arrival, has at most one build, doesn't end in `work`,
  and never snoozes, freezes or restarts twice in a row. Its lengths come from the policy.
  Its builds and freezes outlast a warning, and its deadlines leave room for every snooze, for part
  of one, or for only part of a warning.
- A length of time is from 1m to 36500d, which keeps the policy within Go's `time.Duration`.
