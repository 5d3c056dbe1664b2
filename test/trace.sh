#!/bin/sh
# Checks that what's declared but idle doesn't slow a trace by the built program, $PROGRAM.
set -eu

# Runs the program, and prints the milliseconds of processor time that it took.
cost() {
  ("$PROGRAM" "$@" > report && times) | awk -F '[ms ]+' '
    NR == 2 { printf "%d\n", 1000 * (60 * ($1 + $3) + $2 + $4) }
    END { exit NR != 2 }'
}

# Tracing a crowded script should cost about as much as tracing just its busy part, and running
# all of it with no trace. The margin is for a noisy machine.
expect_quick_trace() {
  cat "$1" idle > crowded
  untraced=$(cost crowded events)
  alone=$(cost "$1" events --trace)
  grep '^[0-9]*\.[0-9]*s ' report > expected
  traced=$(cost crowded events --trace)
  grep '^[0-9]*\.[0-9]*s ' report | cmp - expected
  echo "$1: ${traced}ms, against ${alone}ms alone and ${untraced}ms with no trace"
  [ "$traced" -le $((3 * (alone + untraced))) ]
}

awk 'BEGIN { for (i = 1; i < 100000; i++) print "interrupt i" i " ordinary 1us" }' > idle
awk 'BEGIN { for (n = 0; n < 200000; n++) print n "ms go" }' > events

# One task only masks and unmasks, and nothing is ever replayed.
printf 'interrupt go ordinary 1us\ntask blink ordinary on go\n mask\n unmask\nend\n' > blink
expect_quick_trace blink
