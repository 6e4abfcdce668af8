# Notes

## Rules that must always hold
The first seven are promises of the replacement. The older scheduler breaks some of them, and
finding where is the command's job.

1. My desktop is never forced to restart until I've had a full warning, awake from start to end.
   That goes after a hold too.
2. An update that supersedes another never gives me my snoozes back, or moves the deadline later.
3. One restart clears every update that was installed before it, and no other.
4. My desktop is never forced to restart during a change freeze.
5. A snooze that I was granted is honored unless a deadline comes first, and no snooze runs past one.
6. My desktop is never forced to restart while my build is running, unless the hold allowance is
   used up or the deadline is no more than a warning away.
7. Builds never hold one restart for longer than the allowance in all, whatever updates arrive, and
   no hold runs later than a warning before the deadline.
8. A history is reported only if the two schedulers restart at different times in it, and no such
   history that was explored goes uncounted.
9. A freeze that has been lifted puts nothing off, and no later restart is charged with falling in
   it, under either scheduler.
10. Without a hold or a lifted freeze, a first restart that the older scheduler forces sooner than
    the replacement, after the same answers to snoozes, is always charged with a surprise. The
    replacement never breaks a snooze.
11. If only the replacement loses work in any explored difference, an example in the summary shows
    that.
12. A history gets the same answer however its lines end.

## Other rules that a user would notice
- A full warning and a freeze outrank a deadline. The replacement restarts late rather than cut a
  warning short or restart in a freeze, and that's reported as a missed deadline.
- A warning starts again after every sleep, with no limit. So `work 14m; sleep 1m`, repeated, puts a
  restart off for as long as it goes on, and any lateness is reported as a missed deadline.
- Both schedulers read the older module's register.
- A successor that arrived while its original was pending keeps that deadline, even after a restart.
  One that arrives after the restart that cleared its original has only its own.
- Whatever falls due in a minute happens before that minute's events, so a snooze in the minute that
  the warning ends is too late. A build that ends in the minute of a restart has finished.
- After the last event, the desktop stays awake until the scheduler has nothing left to do.
- The snooze allowance belongs to the coming restart, and overlapping updates share it. Only a
  restart renews it.
- `--hold` is how long builds may hold back one restart. Without it there's no allowance. The older
  scheduler never holds.
- Whenever the replacement would warn or restart, it holds instead if a build is running, some
  allowance is left, and the earliest deadline that binds an installed update is more than a warning
  away. It knows that a build is running, but never how long that needs.
- No warning is up during a hold, so a snooze is refused. A hold takes down a warning that's up, and
  the next one runs in full and can be snoozed as usual.
- Each minute of holding uses a minute of the allowance, however many builds are running. Sleep uses
  none, nor does waiting for a snooze or a freeze.
- The hold allowance belongs to the coming restart too, and overlapping and superseding updates
  share it. Any restart renews it, and nothing else does.
- The timeline says when a hold ends at the latest: when the allowance would run out, or a warning
  before the deadline if that's sooner. It's said again only when it changes.
- An update that's only downloaded never causes a restart, even past its deadline.
- A superseded update that was installed stays in the register until a restart. One that wasn't is
  withdrawn and can't be installed. An update can be superseded once, and a name used once.
- The replacement warns during the last minutes of a freeze, so that it can restart as that ends.
  A build holds in those minutes as in any warning, and uses the allowance.
- A thaw ends every freeze that's in force, in that minute, and none that begins after it. With none
  in force, it changes nothing. The older scheduler ignores it.
- The replacement doesn't know of a thaw until it comes, and then carries on at once. If it was
  waiting only for the freeze, it holds for a build or begins a full warning, even if the freeze took
  an earlier one down. A warning that the freeze had stretched ends at its usual time, or at once if
  that has passed. A snooze keeps the time that it had left.
- If a thaw lifts a freeze after the deadline, the replacement restarts in that minute if a warning
  is up and has run in full, and otherwise as soon as one has. Either way it misses the deadline.
- A restart that's forced in the minute of a thaw, but before it, was in the freeze.
- The developer may restart during a freeze. That restart is listed with the forced ones.
- Work is lost *unexpectedly* if a forced restart kills a build that has run for a minute or more,
  and it cuts the warning short, falls in a freeze, breaks a snooze or ignores a build.
- A forced restart that comes before the latest snooze and a full warning after it have run *breaks
  that snooze* if no deadline has arrived. It also does if its warning went up before the snooze's
  full length had run, and every update installed in or before that minute was then more than a
  warning from the deadline that binds it.
- A forced restart *ignores a build* if one is running, the deadline is more than a warning away,
  and that scheduler has allowance left. The older never uses any.
- A forced restart *kills a held build* if it kills one that ran during a minute of holding. That
  isn't a surprise.
- A verdict shows the work that each restart lost, forced or not, unless it lost none.
- Two differences are of one kind if each scheduler does the same harms in both, and only the
  replacement loses work in both or in neither. Work that's lost at any restart counts, forced or not.
- An explored history begins with an update's arrival, has no thaw and at most one build, doesn't end
  in `work`, and never snoozes, freezes or restarts twice in a row. Its lengths come from the policy.
  Its builds and freezes outlast a warning, and its deadlines leave room for every snooze, for part
  of one, or for only part of a warning.
- With `--hold`, `explore` also tries a build of the hold plus a warning, one a minute longer, and a
  deadline of its longest plus the hold. It tries no history twice, and refuses a policy that would
  take a length past 36500d.
- A line feed, a carriage return, or a carriage return followed by a line feed ends one line, and any
  comment on it. They may be mixed, and the line numbers in messages count all three.
- A length of time is from 1m to 36500d, which keeps the policy within Go's `time.Duration`.
