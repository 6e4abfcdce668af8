# Reviews

## 2027-01-07, of d3e7d99
One small bug, in a verdict. No wrong restart time, panic or lost history was found.

### Bug: an early restart in a snooze kills a build, and is charged with nothing

    echo 'install A due 1d; build 20m; snooze; install B due 1d replaces A; work 10m; install C due 5m' | tmp/main replay

**The right answer** charges the older scheduler with a surprise, and so with `LOSES WORK
UNEXPECTEDLY`. README.md says that without `--hold`, a first restart that it forces sooner than the
replacement, after the same answers to snoozes, "is always charged with a surprise", unless a freeze
was lifted. Here both grant a snooze until 2h. The older warns at 0m all the same, ten minutes
before C exists, and kills a build that finishes under the replacement.

**The program** charges it with nothing:

      older        restarts at 15m (loses 15m)
      replacement  restarts at 25m              misses a deadline

With `C due 4m` or `C due 6m` it does say `LOSES WORK UNEXPECTEDLY`. NOTES.md's words for a broken
snooze ("with no deadline to meet") allow this verdict, so the two documents disagree here.

### For the owner to decide
Each of these is as NOTES.md or README.md describes, but could hurt a user. All use the default
policy.
- **A thaw after the deadline doesn't always restart in that minute,** as the ticket asks.
  `freeze 2d; install A due 1h; work 2h; thaw` restarts at 2h15m, so as to give the full warning in
  SPEC.md. This is the open question in NOTES.md.
- **A freeze that's lifted at once can still cost a deadline.** `install A due 20m; work 14m`
  restarts at 15m. Add `freeze 1h; thaw`, and the warning starts again, so the replacement restarts
  at 29m, which is late. The ticket says that a lifted freeze "puts nothing off", though one of its
  cases also starts a warning again.
- **Short sleeps put a restart off without limit.** After `install A due 20m`, three rounds of
  `work 14m; sleep 1m` move it to 1h, and each further round adds 15m.
- **An update that's never installed misses no deadline.** `download A due 1h; work 30d` gives
  "never restarts" for both, with no harm and exit code 0.
- **A successor can be overdue as it's installed, and then no build is held.** With `--hold 2h`,
  `install A due 1h; download B due 7d replaces A; work 1d; build 1h; install B` kills the build and
  misses A's deadline, though the replacement restarted for A in time and B has six days left.

### What was tried
- A separate minute-by-minute model, written for this review, gave the same restart times, lost
  work, harms and exit codes on 12,000 random replays of up to 40 steps, with thaws and holds. It
  also gave the same verdicts for all 69,357 differences that `explore --all` printed under six
  policies. None of those was printed twice.
- README.md's promises of what `explore` finds held under 92 policies. Its promise about early
  restarts was tried on 600,000 histories in the model, and failed on 10. All of those have a snooze
  and a superseding update, as above.
- Odd text: an empty history, a byte order mark, CRLF, names such as `due` and `replaces`, control
  characters, a name of 5 MB, a name used twice, bad lengths, and the program's own output. A lone CR
  doesn't end a line, so a file with only those that begins with a comment is read as empty.
- Odd files and options: a folder, a pipe, closed input and output, a link to the program, and the
  largest counts. Without `main.foreign` it says so, and exits with 2.
- Size: 10,000 working days replay in under a second, and 3,000 updates pending at once in 5 s. A
  chain of 1,000 superseding updates with no restart takes 22 s, as README.md warns.
  `explore --events 6` takes 140 s and 13 MB.

## 2027-01-07, a second review, of 47dafef
No new bug was found. The code hasn't changed, so the one above is still there.

### For the owner to decide
No document rules these out, but each could hurt or mislead a user. All use the default policy.
- **`explore`'s summary hides the builds that only the replacement loses.** In 740 of the 7,579
  differences, the replacement loses work and the older scheduler loses none, but none of the 24
  examples shows that. It takes `--all`. An everyday case is
  `install A due 1d; work 5m; sleep 8h; build 2h`. The older restarts on waking and the build
  finishes, while the replacement kills it after 15m and is charged with nothing.
- **A thaw can restart the desktop at once, while the warning still shows a later time.** After
  `install A due 1d; work 14m; freeze 15m; build 10m; work 5m`, the replacement "warns until 29m",
  and the build fits. Add `thaw`, and it's killed at 19m, with the deadline nearly a day away and no
  harm charged. The ticket asks for that time, but the developer would call the loss unexpected.
- **Nothing can happen during a sleep.** A download, a freeze or a thaw in the night has to be
  written between two sleeps, and that wakes the desktop. After
  `install A due 1d; build 2h; work 5m`, the older restarts at 8h5m with `sleep 8h`, but at 4h5m
  with `sleep 4h; download B due 7d; sleep 4h`. Neither README.md nor NOTES.md warns of this.
- **Exit code 0 doesn't mean that no harm was charged.** In
  `install A due 1d; build 1h; work 10m; install B due 5m replaces A`, both restart at 15m, so
  `replay` exits with 0, and `explore` leaves out such a history even with `--all`. Yet the older
  gets `LOSES WORK UNEXPECTEDLY`. That charge is harsh, too: its warning said "until 15m" in all
  15 minutes, but counts as 5m, since it was dropped and put back within one minute.
- **If the Go module's process is killed during a run, the command panics,** with exit code 101,
  which README.md doesn't list. It does say that the process was lost, and prints no totals.

### What was tried
- The words of the timeline, on 8,000 random histories under small policies. The rows were in order,
  no "until" was overrun or said twice, and every snooze was answered. Each restart's minutes
  warned, updates cleared and work lost fitted the rows above it, and the verdicts fitted the rows.
- Changes to those histories that shouldn't matter, and didn't: starting up to 400 years later,
  splitting `work` around a download and a thaw with nothing to lift, and doubling a snooze, a
  freeze or a thaw. Taking out every build, freeze and thaw never moved the older's restarts.
- `explore`'s summary against `--all`, in 16 searches with one to four updates and three to six
  events. All 480 kinds had the right count and order, and a shortest example that `replay` agreed
  with. Six events do find too many snoozes, as README.md says. So do four with `--max-snoozes 1`,
  though adding `--snooze 1m` makes that five.
- The Go process: an interrupt, a kill, a pause of 40 s, and moving `main.foreign` during a run,
  then a library cut short, other time zones and an empty environment. None gave a wrong answer or
  left a process behind.
- Options after the command or given twice, names in Chinese, with combining accents or with emoji,
  a no-break space, and an escape code after `replaces`. A `#` begins a comment even inside a name.
- Size: 50,000 snoozes, holds or thaws before one restart, 100,000 builds, and a chain of 5,000
  downloads each replay in under a second. So does a chain of 3,000 installs with restarts between.
  If each successor arrives before the restart, though, the older keeps dropping it, and that chain
  takes three minutes, in line with README.md's warning.
