# When the Desktop Restarts

A bank's desktops have to restart for updates by fixed deadlines, and its developers need long
builds to finish. This command plays short histories of updates, snoozes, sleep and change freezes
through the older Go scheduler and through its replacement, and prints those with different restart
times, starting with the ones in which a developer loses work unexpectedly.

Both read the Go module's update register. Only the decision to wait, warn or restart is replaced.

## Running it
It needs Go 1.23 or later and a C compiler to build. Keep `tmp/main.foreign` beside the program.

    stet build
    tmp/main explore

That tries 15,552 histories of up to four events, and prints the shortest difference of each kind:

    install KB1 due 4h15m; build 2h; snooze; install KB2 due 4h15m replaces KB1
      older        restarts at 15m (loses 15m)  LOSES WORK UNEXPECTEDLY, breaks a snooze
      replacement  restarts at 2h15m
      12 histories of this kind

Kinds go by the harms that each scheduler does, and by whether only the replacement loses work:

    install KB1 due 4h15m; build 2h; sleep 15m
      older        restarts at 15m              cuts the warning short
      replacement  restarts at 30m (loses 15m)

`--all` prints every difference. `--events N` and `--updates N` widen the search from four events
and two updates. Each extra event takes about ten times as long, so six take a minute or two.
A history in which the older scheduler grants too many snoozes needs six events, or four with
`--max-snoozes 1`.

`replay` shows one history step by step, from a file or standard input:

    echo 'install KB1 due 4h; build 2h; work 5m; sleep 8h' | tmp/main replay

Both commands take the policy, which is `--warning 15m --snooze 2h --max-snoozes 2` by default:

    tmp/main --max-snoozes 1 explore --all

`--hold TIME` lets running builds hold back each of the replacement's restarts, for that long in
all. Without it, neither scheduler waits for a build.

    echo 'install A due 1d; work 10m; build 3h' | tmp/main --hold 1h replay

The verdicts show what waiting cost. This build needed more than the hold, so it lost more work:

      older        restarts at 15m (loses 5m)       LOSES WORK UNEXPECTEDLY, ignores a build
      replacement  restarts at 1h25m (loses 1h15m)  kills a held build

`--hold 1h explore` tries 39,412 histories, since it adds two builds and a deadline. It only has one
that ignores a build if that deadline is more than two warnings long.

| Exit code | What it means |
|-|-|
| 0 | The restart times agree, or the help was printed. |
| 1 | Some restart times differ. |
| 2 | The input is bad, or the Go module couldn't start. |
| 3 | A report or the help can't be written, the Go module fails a check, or the comparison doesn't finish, as when the Go module's process is killed. |
| 101 | Stet's runtime ended the command, and there's no verdict. That can happen if you kill the helper that starts the Go module's process, which is a child with the command's own name. |

A Go process that's killed while neither scheduler is playing a history is replaced, and the command
carries on to its usual answer.

## Histories
Separate events with lines or semicolons. A line may end in LF, CR or CR LF, and `#` begins a
comment. A length looks like `15m`, `2h15m` or `3d`, and printed times count from the start of the
history. Histories are meant to be short: the time to replay a chain of superseding updates with no
restart grows as the cube of its length.

| Event | What happens |
|-|-|
| `download KB2 due 4h` | An update arrives, with a deadline in 4h. Add `replaces KB1` if it supersedes one. |
| `install KB2` | It's installed, and now needs a restart. |
| `install KB2 due 4h` | Short for those two, and counts as one in `explore`. This can take `replaces` too. |
| `work 30m`, `sleep 8h` | Time passes, awake or asleep. No other event takes time. |
| `snooze` | The developer snoozes the warning, if there is one and it allows that. |
| `restart` | The developer chooses to restart. |
| `freeze 2h` | A change freeze begins. |
| `thaw` | The bank lifts every freeze that's in force, if any. `explore` doesn't try this. |
| `build 2h` | A build begins, and needs that long awake. Any restart kills it. |

Every sleep ends with the desktop waking, if only for an instant. So a history can't have anything
happen during a sleep: an event between two sleeps wakes the desktop, and so do two sleeps in a row.
After `install A due 1d; build 2h; work 5m`, the older scheduler restarts at 8h5m with `sleep 8h`,
but at 4h5m with `sleep 4h; download B due 7d; sleep 4h`.

## The two schedulers
Each warns as soon as an update is installed, and restarts when the warning ends. A snooze puts the
warning off, but never so far that it couldn't end by the deadline.

| | Older (`legacy/scheduler.go`) | Replacement (`src/decision.stet`) |
|-|-|-|
| Sleep | Counts toward the warning | Starts the warning again |
| The deadline arrives | Restarts, warned or not | Gives a full warning first |
| A change freeze | Is ignored | Puts the restart off until it ends or is lifted |
| A superseded update | Is forgotten, with its snoozes and its deadline | Still counts |
| A running build | Is ignored | With `--hold`, holds the restart while the allowance and the deadline permit, and then gives a full warning |

After a thaw the replacement carries on at once, but it never skips the warning. Even past the
deadline, it only restarts in the minute of the thaw if a warning is up and has run in full. Here it
warns at 2h, restarts at 2h15m and is reported as missing the deadline:

    echo 'freeze 2d; install A due 1h; work 2h; thaw' | tmp/main replay

## What's proved, checked and tested
`src/audit.stet` states the rules over a whole history. It works out the time, the deadlines, the
snoozes, the builds and the minutes held from the events and the responses alone, and `desktop.play`
is proved to pass it.

**Proved** of the replacement, for any policy and any history, in every run that finishes:
- The warning is up for the full warning period before a forced restart. No sleep overlaps that
  period, nor any hold, and no freeze is in force at the restart.
- With `--hold`, no warning is up and no restart is forced while a build is running, unless the hold
  allowance is used up or the deadline is no more than a warning away.
- The minutes held between two restarts never come to more than the allowance. In each of them a
  build is running, the desktop is awake, and no snooze or freeze is being waited for. None ends
  later than a warning before the deadline.
- The latest end that's recorded for a hold is when the allowance would run out, or a warning before
  the deadline if that's sooner.
- A snooze is granted exactly when the warning is up, fewer than `--max-snoozes` have been granted
  since the last restart, and the deadline is more than a warning away. Superseding gives none back.
- During a snooze, no warning begins and no restart is forced, unless the deadline is no more than a
  warning away. A snooze ends in time for a full warning before the deadline, though sleep or a
  freeze can still make the restart late.
- It never breaks a snooze, as NOTES.md defines that. So a forced restart only follows a warning
  that went up during a snooze if an update that was installed by that minute called for it.
- Every installed update gets its restart. It waits past its deadline only until a freeze ends, or
  for up to one warning after a freeze is lifted, the update is installed or the desktop wakes. Each
  sleep starts the warning again, so repeated sleeps can make it late without limit.
- The replacement never waits for a freeze that has been lifted. In every minute awake with an
  update installed, it holds, warns, or waits for a snooze or for a freeze that's still in force.
  Only such a freeze keeps a warning up once it has run in full. But a warning that a freeze took
  down starts again after the thaw, so even a freeze that's lifted at once can cost a deadline.

It's also proved of each single decision that the replacement only puts a warning off for a snooze,
a freeze or a build, and no longer than that calls for.

**Proved** under either scheduler, in the same runs:
- An update that supersedes a pending one is due by the earlier of their deadlines, however long the
  chain. That's the deadline meant above, and the one that both schedulers are judged by.
- A restart clears exactly the updates that the history has installed since the last one. An update
  that's only downloaded stays pending until it's installed or superseded.
- Events are recorded at their right times. A restart counts as forced unless the developer asked
  for it, and its record has the history's own warning, sleep, freeze, snoozes and deadline. It
  also says truly what the deadline was in the warning's first minute, how long the restart was
  held, whether a build was running, and whether one that it killed had run during a minute of
  holding.
- No restart that follows a thaw is charged with falling in a freeze that it lifted. One that's
  forced in the freeze before the thaw is charged, even in the same minute.
- The scheduler is asked to decide after each download, install, granted snooze and thaw, before the
  next event.
- A run is charged with each harm exactly when its record shows that harm. Whether a restart lost
  any work, and how much, is only tested, and `LOSES WORK UNEXPECTEDLY` depends on that.

It's also proved that `explore` counts a history as differing exactly when its restart times do,
that each example which it keeps does differ, and that the counts of its kinds add up to its total.
If any difference's record shows that only the replacement lost work, so does an example that it
keeps. It's only tested that `explore` tries every history, sorts each difference into the right
kind, and prints the shortest of each.

**Checked on every call** to the Go register, since nothing is proved about Go. After a download, an
install, a snooze or a restart, every entry's name, deadlines, stage, snoozes and `Superseded` mark
have to be exactly what that change calls for. Otherwise the command stops and exits with 3. So
what's proved above about deadlines, snoozes and clearing rests on these checks, and that a run
finishes is only tested.

**Only tested,** besides those: when the older scheduler restarts, that it never holds and
ignores a thaw, the options, the exit codes, and reading and printing.
- Without `--hold`, a first restart that the older scheduler forces sooner than the replacement,
  after the same answers to snoozes, is always charged with a surprise. With it, that needn't be so:
  the replacement may have held for a build that was over by then, or have a deadline that's near.
  Nor need it be if a freeze was lifted during the older scheduler's warning.
- Under any policy without a hold, `explore` has a history that loses work to each of sleep, a near
  deadline, a freeze and, if snoozes are allowed, a superseded snooze. Each is within four events,
  except that sleep needs five if the warning is 1m. With any hold, it has one that kills a held
  build.
- Both schedulers' restarts, lost work and harms are compared with a minute-by-minute model. That's
  done on generated histories, on every explored one of up to four events under a small policy, on
  every three steps, from a list of 13, that follow the last snooze, and on 720 timings of an
  install and its deadline around a warning in a snooze. With a hold, the minutes held are compared
  too: on generated histories, on every explored one of up to three events, and on every three
  steps, from another 13, that follow a minute of holding. The generated histories have thaws, and
  so does a search of every two steps before a thaw and one after it, from a list of 9.
- The explored histories are compared with a search of every list of events, for up to four events
  with two updates, with and without a hold, and three with three.
