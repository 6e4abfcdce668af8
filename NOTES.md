# Notes

## Rules that must always hold
The first seven are promises of the replacement. The older scheduler breaks some of them, and
finding where is the command's job. Comments in src/ cite these numbers.

1. My desktop is never forced to restart until I've had a full warning, awake from start to end.
   That goes after a hold too.
2. An update that supersedes another never gives me my snoozes back, or moves the deadline later.
3. One restart clears every update that was installed before it, and no other.
4. My desktop is never forced to restart during a change freeze.
5. A snooze that I was granted is never broken. It's honored unless a deadline comes first, and no
   snooze runs past one.
6. My desktop is never forced to restart while my build is running, unless the hold allowance is
   used up or the deadline is no more than a warning away.
7. Builds never hold one restart for longer than the allowance in all, whatever updates arrive, and
   no hold runs later than a warning before the deadline.
8. A history is reported only if the two schedulers restart at different times in it, and no such
   history that was explored goes uncounted.
9. A freeze that has been lifted puts nothing off, and no later restart is charged with falling in
   it, under either scheduler.
10. Without a hold or a lifted freeze, a first restart that the older scheduler forces sooner than
    the replacement, after the same answers to snoozes, is always charged with a surprise.
11. If only the replacement loses work in any explored difference, an example in the summary shows
    that. Work that's lost at any restart counts, forced or not, here and in telling kinds apart.
12. A history gets the same answer, and the same line numbers in messages, however its lines end,
    even if the endings are mixed.

## Other rules that a user would notice

### Time
- Whatever falls due in a minute happens before that minute's events, so a snooze in the minute that
  the warning ends is too late. A build that ends in the minute of a restart has finished.
- After the last event, the desktop stays awake until the scheduler has nothing left to do.
- A length of time is from 1m to 36500d, which keeps the policy within Go's `time.Duration`.

### Updates
- An update that's only downloaded never causes a restart, even past its deadline.
- A successor that arrived while its original was pending keeps that deadline, even after a restart.
  One that arrives after the restart that cleared its original has only its own.
- A superseded update that was installed stays in the register until a restart. One that wasn't is
  withdrawn and can't be installed. An update can be superseded once, and a name used once.

### Snoozes and holds
- The snoozes and the hold allowance belong to the coming restart, and overlapping and superseding
  updates share them. Any restart renews both, and nothing else does.
- A warning goes up during a snooze if the snooze's full length hasn't run. Only the deadline of an
  update that was installed in or before that minute can excuse it.
- A hold takes the place of the replacement's warning or restart, so a snooze is refused during one.
  It takes down a warning that's up, and the next one can be snoozed as usual.
- Each minute of holding uses a minute of the allowance, however many builds are running, and
  nothing else uses any.
- The replacement never knows how long a build needs. So the timeline gives a hold's latest end, and
  says it again only when it changes.

### Freezes and thaws
- A freeze outranks a deadline, so the replacement restarts late and is charged with missing it. The
  developer may still restart during a freeze.
- The replacement warns during the last minutes of a freeze, so that it can restart as that ends.
  A build holds in those minutes as in any warning, and uses the allowance.
- The replacement doesn't know of a thaw until it comes. If it was waiting only for the freeze, it
  then holds for a build or begins a full warning. A warning that the freeze had stretched ends at
  its usual time, or at once if that has passed. A snooze keeps the time that it had left.

### Explored histories
- An explored history begins with an update's arrival, has at most one build, doesn't end in `work`,
  and never snoozes, freezes or restarts twice in a row. None is tried twice.
- Its lengths come from the policy, which is refused if one would pass 36500d. Its builds and
  freezes outlast a warning, and its deadlines leave room for every snooze, for part of one, or for
  only part of a warning. `--hold` adds a build of the hold plus a warning, one a minute longer, and
  a deadline of the longest plus the hold.
