# When the Desktop Restarts

A bank's desktops have to restart for updates by fixed deadlines, and its developers need long
builds to finish. This command plays short histories of updates, snoozes, sleep and change freezes
through the older Go scheduler and through its replacement, and prints those with different restart
times, starting with the ones in which a developer loses work unexpectedly.

Both read the Go module's update register. Only the decision to wait, warn or restart is replaced.

## Running it
It needs Go 1.23 or later and a C compiler to build. Keep `tmp/main.foreign` beside the program.

    stet build
    tmp/main explore

That tries 8,084 histories of up to four events, and prints the shortest difference of each kind:

    install KB1 due 4h15m; build 2h; snooze; install KB2 due 4h15m replaces KB1
      older        restarts at 15m    LOSES WORK UNEXPECTEDLY, breaks a snooze
      replacement  restarts at 2h15m
      12 histories of this kind

`--all` prints every difference. `--events N` and `--updates N` widen the search from four events
and two updates. Each extra event takes about ten times as long, so six take about a minute.

`replay` shows one history step by step, from a file or standard input:

    echo 'install KB1 due 4h; build 2h; work 5m; sleep 8h' | tmp/main replay

Both commands take the policy, which is `--warning 15m --snooze 2h --max-snoozes 2` by default:

    tmp/main --max-snoozes 1 explore --all

The exit code is 0 if the restart times agree, 1 if any differ, 2 for bad input, and 3 if the Go
module fails a check or output is lost.

## Histories
Separate events with lines or semicolons. `#` begins a comment. A length looks like `15m`, `2h15m`
or `3d`, and printed times count from the start of the history.

| Event | What happens |
|-|-|
| `download KB2 due 4h` | An update arrives, with a deadline in 4h. Add `replaces KB1` if it supersedes one. |
| `install KB2` | It's installed, and now needs a restart. |
| `install KB2 due 4h` | Both at once. This can take `replaces` too. |
| `work 30m`, `sleep 8h` | Time passes, awake or asleep. No other event takes time. |
| `snooze` | The developer snoozes the warning, if there is one and it allows that. |
| `restart` | The developer chooses to restart. |
| `freeze 2h` | A change freeze begins. |
| `build 2h` | A build begins, and needs that long awake. Any restart kills it. |

## The two schedulers
Each warns as soon as an update is installed, and restarts when the warning ends. A snooze puts the
warning off, but never so far that it couldn't end by the deadline.

| | Older (`legacy/scheduler.go`) | Replacement (`src/decision.stet`) |
|-|-|-|
| Sleep | Counts toward the warning | Starts the warning again |
| The deadline arrives | Restarts, warned or not | Gives a full warning first |
| A change freeze | Is ignored | Holds the restart until it ends |
| A superseded update | Is forgotten, with its snoozes and its deadline | Still counts |

## What's proved, checked and tested
**Proved** of the replacement, for every run that finishes:
- In any history, the warning is up for the full warning period before a forced restart. No sleep
  overlaps that period, and no freeze is in force at the restart. Recording when each event began
  and when the warning appeared is only tested.
- Given the register's entries, it never ignores an installed update, and grants no snooze beyond
  the allowance. Only a freeze makes it wait too long to warn before a deadline. All of that counts
  the snoozes and deadlines of superseded updates.
- It doesn't warn or restart during a snooze, unless a deadline is no more than a warning away.

It's also proved that `explore` counts a history as differing exactly when its restart times do, and
that each example which it keeps does differ.

**Checked on every call** to the Go register, since nothing is proved about Go:
- A superseding update leaves the snooze count alone, and is due no later than a pending original.
- A restart clears exactly the updates that the register lists as installed, and changes no other.

**Only tested:** the Go module, that the replacement grants the snoozes that it should, which
histories are explored, lost work and the other harms, and reading and printing. The replacement's
restarts are compared with a minute-by-minute model, on generated histories and on every explored
one of up to four events under a small policy.
