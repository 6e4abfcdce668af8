# Reviews

## 2027-01-07, of d3e7d99
One small bug, in a verdict. No wrong restart time, panic or lost history was found.

### Bug: an early restart in a snooze kills a build, and is charged with nothing

    echo 'install A due 1d; build 20m; snooze; install B due 1d replaces A; work 10m; install C due 5m' | tmp/main replay

**The right answer** charges the older scheduler with a surprise, and so with `LOSES WORK
UNEXPECTEDLY`. README.md says that without `--hold`, a first restart that it forces sooner than the
replacement, after the same answers to snoozes, "is always charged with a surprise", unless a freeze
was lifted. Here both grant a snooze until 2h. The older warns at 0m all the same, ten minutes
before C exists, and kills a build that finishes under the replacement.

**The program** charges it with nothing:

      older        restarts at 15m (loses 15m)
      replacement  restarts at 25m              misses a deadline

With `C due 4m` or `C due 6m` it does say `LOSES WORK UNEXPECTEDLY`. NOTES.md's words for a broken
snooze ("with no deadline to meet") allow this verdict, so the two documents disagree here.

### For the owner to decide
Each of these is as NOTES.md or README.md describes, but could hurt a user. All use the default
policy.
- **A thaw after the deadline doesn't always restart in that minute,** as the ticket asks.
  `freeze 2d; install A due 1h; work 2h; thaw` restarts at 2h15m, so as to give the full warning in
  SPEC.md. This is the open question in NOTES.md.
- **A freeze that's lifted at once can still cost a deadline.** `install A due 20m; work 14m`
  restarts at 15m. Add `freeze 1h; thaw`, and the warning starts again, so the replacement restarts
  at 29m, which is late. The ticket says that a lifted freeze "puts nothing off", though one of its
  cases also starts a warning again.
- **Short sleeps put a restart off without limit.** After `install A due 20m`, three rounds of
  `work 14m; sleep 1m` move it to 1h, and each further round adds 15m.
- **An update that's never installed misses no deadline.** `download A due 1h; work 30d` gives
  "never restarts" for both, with no harm and exit code 0.
- **A successor can be overdue as it's installed, and then no build is held.** With `--hold 2h`,
  `install A due 1h; download B due 7d replaces A; work 1d; build 1h; install B` kills the build and
  misses A's deadline, though the replacement restarted for A in time and B has six days left.

### What was tried
- A separate minute-by-minute model, written for this review, gave the same restart times, lost
  work, harms and exit codes on 12,000 random replays of up to 40 steps, with thaws and holds. It
  also gave the same verdicts for all 69,357 differences that `explore --all` printed under six
  policies. None of those was printed twice.
- README.md's promises of what `explore` finds held under 92 policies. Its promise about early
  restarts was tried on 600,000 histories in the model, and failed on 10. All of those have a snooze
  and a superseding update, as above.
- Odd text: an empty history, a byte order mark, CRLF, names such as `due` and `replaces`, control
  characters, a name of 5 MB, a name used twice, bad lengths, and the program's own output. A lone CR
  doesn't end a line, so a file with only those that begins with a comment is read as empty.
- Odd files and options: a folder, a pipe, closed input and output, a link to the program, and the
  largest counts. Without `main.foreign` it says so, and exits with 2.
- Size: 10,000 working days replay in under a second, and 3,000 updates pending at once in 5 s. A
  chain of 1,000 superseding updates with no restart takes 22 s, as README.md warns.
  `explore --events 6` takes 140 s and 13 MB.
