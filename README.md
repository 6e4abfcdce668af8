# When the Desktop Restarts

A bank's desktops have to restart for updates by fixed deadlines, and its developers need long
builds to finish. An older scheduler, written in Go, decides when a desktop waits, warns or
restarts. This command shows what would change if a replacement made that decision.

It plays a *history*, which is a short list of updates, snoozes, builds, sleeps and change freezes,
through both schedulers. Then it says when each one restarts, and what harm that does. Both read the
Go module's register of updates. The desktop is simulated, so nothing really restarts.

## Running it
You need Stet, Go 1.23 or later and a C compiler to build it. If you move the program, keep
`tmp/main.foreign` beside it.

    stet build

### Replaying one history
`replay` reads a history from a file, or from standard input. In this one, a change freeze begins
while the warning is up and a build is running:

    $ echo 'install A due 1d; build 1h; work 5m; freeze 2h' | tmp/main replay
     time  event              older                                               replacement
       0m  download A due 1d
       0m  install A          warns until 15m                                     warns until 15m
       0m  build 1h
       0m  work 5m
       5m  freeze 2h                                                              waits until 1h50m
      15m                     RESTARTS (warned 15m), clears A, loses 15m of work
    1h50m                                                                         warns until 2h5m
     2h5m                                                                         RESTARTS (warned 15m), clears A

    The restart times differ.
      older        restarts at 15m (loses 15m)  LOSES WORK UNEXPECTEDLY, restarts in a freeze
      replacement  restarts at 2h5m

The timeline shows each event beside what each scheduler did, and its times count from the start of
the history. The last two lines are the *verdicts*. Here the older scheduler restarts in the freeze
and kills the build, while the replacement waits for the freeze to end.

### Searching for differences
`explore` tries every short history, and reports those in which the restart times differ. This is a
small search:

    $ tmp/main explore --events 2 --updates 1
    install KB1 due 5m; build 2h
      older        restarts at 5m (loses 5m)    LOSES WORK UNEXPECTEDLY, cuts the warning short
      replacement  restarts at 15m (loses 15m)  misses a deadline
      1 history of this kind

    install KB1 due 5m
      older        restarts at 5m   cuts the warning short
      replacement  restarts at 15m  misses a deadline
      3 histories of this kind

    install KB1 due 4h15m; sleep 15m
      older        restarts at 15m  cuts the warning short
      replacement  restarts at 30m
      2 histories of this kind

    install KB1 due 1h15m; sleep 4h15m
      older        restarts at 4h15m  cuts the warning short, misses a deadline
      replacement  restarts at 4h30m  misses a deadline
      3 histories of this kind

    install KB1 due 5m; freeze 2h
      older        restarts at 5m  cuts the warning short, restarts in a freeze
      replacement  restarts at 2h  misses a deadline
      1 history of this kind

    install KB1 due 4h15m; freeze 2h
      older        restarts at 15m  restarts in a freeze
      replacement  restarts at 2h
      1 history of this kind

    install KB1 due 1h15m; freeze 2h
      older        restarts at 15m  restarts in a freeze
      replacement  restarts at 2h   misses a deadline
      1 history of this kind

    Explored 42 histories of up to 2 events. The restart times differ in 12.

It prints the shortest history of each *kind*, in the form that `replay` reads, starting with those
in which a developer loses work unexpectedly. Kinds go by the harms that each scheduler does, and by
whether only the replacement loses work. `--all` prints every difference instead.

Without those options, `explore` tries 15,552 histories of up to four events and two updates. Each
extra event takes about ten times as long, so six take a minute or two. A history in which the older
scheduler grants too many snoozes needs six events, or four with `--max-snoozes 1`.

### Choosing the policy
Both commands take these options, as in `tmp/main --max-snoozes 1 explore --all`.

| Option | Default | What it sets |
|-|-|-|
| `--warning TIME` | 15m | The length of a full warning before a forced restart. |
| `--snooze TIME` | 2h | How long a snooze puts the warning off. |
| `--max-snoozes N` | 2 | The snoozes that are allowed for one restart. |
| `--hold TIME` | None | How long running builds may hold back one of the replacement's restarts, in all. This is the *hold allowance*. |

Without `--hold`, neither scheduler waits for a build. With it, a build that needs more than the
hold is still killed, and loses more work than it would have.

`--hold 1h explore` tries 39,412 histories, since it adds two builds and a deadline. It only has one
that ignores a build if that deadline is more than two warnings long.

## Reading a verdict
A verdict lists the times at which a scheduler restarts, or says that it `never restarts`. A restart
is *forced* unless the developer chose it, and both sorts are listed. `(loses 15m)` means that the
builds which that restart killed had run for 15 minutes in all. Then come the *harms* that the
scheduler is charged with, worst first.

| Harm | What it means |
|-|-|
| `LOSES WORK UNEXPECTEDLY` | A forced restart killed a build that had run for a minute or more, and that restart was a *surprise*, which is any of the next four. |
| `cuts the warning short` | A restart was forced before the warning had been up for its full length, with no sleep or break. |
| `restarts in a freeze` | A restart was forced while a change freeze was in force. |
| `breaks a snooze` | A restart was forced before the latest snooze and a full warning after it had run. Either no deadline had arrived, or the warning went up during the snooze while every installed update was more than a warning from its deadline. |
| `ignores a build` | A restart was forced while a build was running, though some hold allowance was left and the deadline was more than a warning away. The older scheduler never uses any allowance. |
| `kills a held build` | A forced restart killed a build that had run during a minute of holding. This isn't a surprise. |
| `grants too many snoozes` | More than `--max-snoozes` were granted for one restart. |
| `misses a deadline` | An installed update got its restart after its deadline, or never got one. |

The exit code says whether the schedulers differ.

| Exit code | What it means |
|-|-|
| 0 | The restart times agree, or the help was printed. |
| 1 | Some restart times differ. |
| 2 | The input is bad, or the Go module couldn't start. |
| 3 | A report or the help can't be written, the Go module fails a check, or the comparison doesn't finish, as when the Go module's process is killed. |
| 101 | Stet's runtime ended the command, and there's no verdict. That can happen if you kill the helper that starts the Go module's process, which is a child with the command's own name. |

A Go process that's killed while neither scheduler is playing a history is replaced, and the command
carries on to its usual answer.

## Writing a history
Separate events with lines or semicolons. A line may end in LF, CR or CR LF, and `#` begins a
comment that runs to the end of its line. A length looks like `15m`, `2h15m` or `3d`.

| Event | What happens |
|-|-|
| `download KB2 due 4h` | An update arrives, with a deadline in 4h. Add `replaces KB1` if it supersedes one. |
| `install KB2` | It's installed, and now needs a restart. |
| `install KB2 due 4h` | This is short for those two, and counts as one in `explore`. It can take `replaces` too. |
| `work 30m`, `sleep 8h` | Time passes, awake or asleep. No other event takes time. |
| `snooze` | The developer snoozes the warning, if there is one and it allows that. |
| `restart` | The developer chooses to restart. |
| `freeze 2h` | A change freeze begins. |
| `thaw` | The bank lifts every freeze that's in force, if any. `explore` doesn't try this. |
| `build 2h` | A build begins, and needs that long awake. Any restart kills it. |

## The two schedulers
Each warns as soon as an update is installed, and restarts when the warning ends. A snooze puts the
warning off, but never so far that it couldn't end by the deadline.

| | Older (`legacy/scheduler.go`) | Replacement (`src/decision.stet`) |
|-|-|-|
| Sleep | Counts toward the warning | Starts the warning again |
| The deadline arrives | Restarts, warned or not | Gives a full warning first |
| A change freeze | Is ignored, and so is a thaw | Puts the restart off until it ends or is lifted |
| A superseded update | Is forgotten, with its snoozes and its deadline | Still counts |
| A running build | Is ignored | With `--hold`, holds the restart while the allowance and the deadline permit, and then gives a full warning |

After a thaw the replacement carries on at once, but it never skips the warning. Even past the
deadline, it only restarts in the minute of the thaw if a warning is up and has run in full. So in
`freeze 2d; install A due 1h; work 2h; thaw`, it warns at 2h, restarts at 2h15m and is reported as
missing the deadline.

## Limits
- **Exit code 0 only means that the restart times agree.** A harm may still be charged, and
  `explore` leaves such a history out, even with `--all`. In
  `install A due 1d; build 1h; work 10m; install B due 5m replaces A`, both restart at 15m, yet the
  older scheduler's verdict says `LOSES WORK UNEXPECTEDLY`.
- **A thaw can end a stretched warning sooner than the time that it showed,** and so kill a build
  with no harm charged. In `install A due 1d; work 14m; freeze 15m; build 10m; work 5m`, the freeze
  stretches the replacement's warning until 29m, and the build finishes. Add `thaw`, and the build
  is killed at 19m.
- **The replacement can miss a deadline.** Each sleep starts its warning again, so repeated sleeps
  can make it late without limit. A warning that a freeze took down starts again after the thaw, so
  even a freeze that's lifted at once can cost a deadline.
- **Nothing can happen during a sleep.** Every sleep ends with the desktop waking, if only for an
  instant. So an event between two sleeps wakes the desktop, and so do two sleeps in a row. After
  `install A due 1d; build 2h; work 5m`, the older scheduler restarts at 8h5m with `sleep 8h`, but
  at 4h5m with `sleep 4h; download B due 7d; sleep 4h`.
- **Histories are meant to be short.** The time to replay a chain of superseding updates with no
  restart grows as the cube of its length.

## What's proved
`stet prove` proves these for any policy and any history, in every run that finishes. Most are
stated in `src/audit.stet`, which works out the time, the deadlines, the snoozes, the builds and the
minutes held from the timeline alone. `desktop.play` is proved to pass that audit.

### The replacement
**It warns in full.** The warning is up for its full length before a forced restart. No sleep or
hold overlaps that period, and no freeze is in force at the restart.

**It honors snoozes.**
- A snooze is granted exactly when the warning is up, fewer than `--max-snoozes` have been granted
  since the last restart, and the deadline is more than a warning away. Superseding gives none back.
- During a snooze, no warning begins and no restart is forced, unless the deadline is no more than a
  warning away. A snooze ends in time for a full warning before the deadline, though sleep or a
  freeze can still make the restart late.
- It's never charged with breaking a snooze. So a forced restart only follows a warning that went up
  during a snooze if an update that was installed by that minute called for it.

**It holds for builds, within the allowance.**
- With `--hold`, no warning is up and no restart is forced while a build is running, unless the hold
  allowance is used up or the deadline is no more than a warning away.
- The minutes held between two restarts never come to more than the allowance. In each of them a
  build is running, the desktop is awake, and no snooze or freeze is being waited for. None ends
  later than a warning before the deadline.
- The latest end that's recorded for a hold is when the allowance would run out, or a warning before
  the deadline if that's sooner.

**It only delays for a reason.**
- Every installed update gets its restart. It waits past its deadline only until a freeze ends, or
  for up to one warning after a freeze is lifted, the update is installed or the desktop wakes.
- It never waits for a freeze that has been lifted. In every minute awake with an update installed,
  it holds, warns, or waits for a snooze or for a freeze that's still in force. Only such a freeze
  keeps a warning up once it has run in full.
- Each single decision only puts a warning off for a snooze, a freeze or a build, and no longer than
  that calls for.

### Both schedulers
- An update that supersedes a pending one is due by the earlier of their deadlines, however long the
  chain. That's the deadline meant on this page, and the one that both schedulers are judged by.
- A restart clears exactly the updates that the history has installed since the last one. An update
  that's only downloaded stays pending until it's installed or superseded.
- The scheduler is asked to decide after each download, install, granted snooze and thaw, before the
  next event.
- Events are recorded at their right times, and a restart counts as forced unless the developer
  asked for it.
- A restart's record has the history's own warning, sleep, freeze, snoozes and deadline. It also
  says truly what the deadline was in the warning's first minute, how long the restart was held,
  whether it killed a build, and whether such a build had run during a minute of holding.
- A run is charged with each harm exactly when its record shows that harm.
- No restart that follows a thaw is charged with falling in a freeze that it lifted. One that's
  forced in the freeze before the thaw is charged, even in the same minute.

### The search
- `explore` counts a history as differing exactly when its restart times do. Each example that it
  keeps does differ, and the counts of its kinds add up to its total.
- If any difference's record shows that only the replacement lost work, so does an example that it
  keeps.

## What's checked on every call
Nothing is proved about Go. After a download, an install, a snooze or a restart, every entry in the
Go register has to have exactly the name, deadlines, stage, snoozes and `Superseded` mark that the
change calls for. Otherwise the command stops and exits with 3. What's proved above about deadlines,
snoozes and clearing rests on these checks.

## What's only tested
`stet test --scripts` tests these, and none of them is proved.
- A run finishes.
- A restart's record says rightly whether it lost any work, and how much. `LOSES WORK UNEXPECTEDLY`
  depends on that.
- The older scheduler restarts when this page says, never holds, and ignores a thaw.
- The options, the exit codes, and reading and printing work as described.
- `explore` tries every history, sorts each difference into the right kind, and prints the shortest
  of each. Its histories are compared with a search of every list of events, for up to four events
  with two updates, with and without a hold, and for three with three.
- Under any policy without a hold, `explore` has a history that loses work to each of sleep, a near
  deadline, a freeze and, if snoozes are allowed, a superseded snooze. Each is within four events,
  except that sleep needs five if the warning is 1m. With any hold, it has one that kills a held
  build.
- Without `--hold`, a first restart that the older scheduler forces sooner than the replacement,
  after the same answers to snoozes, is always charged with a surprise. With it, that needn't be so:
  the replacement may have held for a build that was over by then, or have a deadline that's near.
  Nor need it be if a freeze was lifted during the older scheduler's warning.

The tests also compare both schedulers' restarts, lost work, minutes held and harms with a
minute-by-minute model, in `src/model.tests`. They do that on these histories:
- generated ones, which have thaws, with and without a hold
- every explored one under a small policy, of up to four events, or three with a hold
- every three steps, from a list of 13, that follow the last snooze
- every three steps, from another 13, that follow a minute of holding
- every two steps before a thaw and one after it, from a list of 9
- 720 timings of an install and its deadline, around a warning in a snooze
