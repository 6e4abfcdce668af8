#!/bin/sh
# Tests the output and exit codes of the built program, $PROGRAM. It runs in an empty folder.
set -e

# Runs a command, saves what it prints in the files out and err, and checks its exit code.
expect_exit() {
  expected_code=$1
  shift
  code=0
  "$@" > out 2> err || code=$?
  if [ "$code" != "$expected_code" ]; then
    echo "$*: expected exit code $expected_code, but got $code: $(cat err)"
    exit 1
  fi
}

expect_text() {
  grep -qF -- "$2" "$1" || { echo "expected '$2' in $1, but got: $(cat "$1")"; exit 1; }
}

echo 'build 2h; install A due 4h; work 5m; sleep 8h' > overnight
expect_exit 1 "$PROGRAM" replay overnight
expect_text out 'older        restarts at 8h5m (loses 5m)    LOSES WORK UNEXPECTEDLY'
expect_text out 'replacement  restarts at 8h20m (loses 20m)'

echo 'install A due 4h; snooze' > ordinary
expect_exit 0 "$PROGRAM" replay < ordinary
expect_text out 'The restart times agree.'

expect_exit 1 "$PROGRAM" explore
expect_text out 'LOSES WORK UNEXPECTEDLY, cuts the warning short'
expect_text out 'LOSES WORK UNEXPECTEDLY, restarts in a freeze'
expect_text out 'LOSES WORK UNEXPECTEDLY, breaks a snooze'
expect_text out 'Explored 15,552 histories of up to 4 events. The restart times differ in 7,579.'
grep -qx 'install KB1 due 4h15m; build 2h; sleep 15m' out || { echo 'a loss is hidden'; exit 1; }
kinds=$(grep -c 'of this kind$' out)
[ "$kinds" = 32 ] || { echo "expected 32 kinds, but got $kinds"; exit 1; }

# In no history that differs does the replacement do any harm but miss a deadline.
expect_exit 1 "$PROGRAM" --max-snoozes 1 explore --all
expect_text out 'grants too many snoozes'
if grep '^  replacement' out | grep -E 'LOSES|warning|freeze|snooze|never'; then exit 1; fi

# With a hold, the replacement may kill a held build too, but it never ignores one.
expect_exit 1 "$PROGRAM" --hold 1h explore
expect_text out 'LOSES WORK UNEXPECTEDLY, ignores a build'
expect_text out 'kills a held build'
expect_text out 'Explored 39,412 histories of up to 4 events. The restart times differ in 20,587.'
if grep '^  replacement' out | grep -E 'LOSES|warning|freeze|snooze|ignores|never'; then exit 1; fi

# The longest lengths that are accepted don't overflow on their way through Go.
echo 'sleep 36500d; sleep 36500d; sleep 36500d; install A due 36500d; snooze' > longest
expect_exit 0 "$PROGRAM" --snooze 36500d --warning 1m replay longest
expect_text out 'older        restarts at 146000d'
expect_exit 0 "$PROGRAM" --warning 36500d replay longest
expect_text out 'older        restarts at 146000d'
echo 'sleep 36500d; build 36500d; install A due 36500d' > longest_build
expect_exit 1 "$PROGRAM" --hold 36500d --warning 1m replay longest_build
expect_text out 'holds until 72999d23h59m at most'
expect_text out 'replacement  restarts at 73000d'
echo 'freeze 36500d; install A due 1m; work 36499d; thaw' > longest_freeze
expect_exit 1 "$PROGRAM" replay longest_freeze
expect_text out 'replacement  restarts at 36499d15m  misses a deadline'

# A verdict that couldn't be written isn't reported as one.
to_full_disk() { "$@" > /dev/full; }
expect_exit 3 to_full_disk "$PROGRAM" replay ordinary
expect_exit 3 to_full_disk "$PROGRAM" explore --events 1
expect_exit 3 to_full_disk "$PROGRAM" explore --events 2 --all
expect_text err 'the output is incomplete'

printf '\377' > binary
expect_exit 2 "$PROGRAM" replay binary
expect_text err "isn't UTF-8"

expect_exit 0 "$PROGRAM" --help
expect_text out usage

expect_exit 3 to_full_disk "$PROGRAM" --help
expect_text err 'the output is incomplete'
expect_exit 3 to_full_disk "$PROGRAM" replay --help
expect_text err 'the output is incomplete'

# Kills the Go module's process, which a helper of the runtime's starts, once the search has printed
# something. One that's killed between two histories is replaced, so this goes on until none is left.
explore_and_kill() {
  "$PROGRAM" explore --events 5 --all &
  tool=$!
  until [ -s out ] || [ -s err ]; do sleep 0.05; done
  while helper=$(pgrep -P "$tool"); do
    for module in $(pgrep -P "$helper"); do kill -KILL "$module"; done
    sleep 0.05
  done
  wait "$tool"
}
expect_exit 3 explore_and_kill
expect_text err "the comparison didn't finish"
if grep '^Explored' out; then exit 1; fi
