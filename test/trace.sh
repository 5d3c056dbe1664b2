#!/bin/sh
# Checks that what's declared but idle doesn't slow a trace by the built program, $PROGRAM.
set -eu

# Runs the program, and prints the milliseconds of processor time that it took. It may miss
# deadlines, but not fail.
cost() {
  ("$PROGRAM" "$@" > report || [ $? = 1 ] && times) | awk -F '[ms ]+' '
    NR == 2 { printf "%d\n", 1000 * (60 * ($1 + $3) + $2 + $4) }
    END { exit NR != 2 }'
}

timeline() { grep '^[0-9]*\.[0-9]*s ' report | cut -d '(' -f 1; }

# Tracing `crowded` should cost about as much as tracing just its busy part, $1, and running all of
# it with no trace. The margin is for a noisy machine.
expect_quick_trace() {
  untraced=$(cost crowded events)
  alone=$(cost "$1" events --trace)
  timeline > expected
  traced=$(cost crowded events --trace)
  timeline | cmp - expected
  echo "$1: ${traced}ms, against ${alone}ms alone and ${untraced}ms with no trace"
  [ "$traced" -le $((3 * (alone + untraced))) ]
}

awk 'BEGIN { for (i = 1; i < 100000; i++) print "interrupt i" i " ordinary 1us" }' > idle
awk 'BEGIN { for (n = 0; n < 200000; n++) print n "ms go" }' > events

# One task only masks and unmasks, and nothing is ever replayed.
printf 'interrupt go ordinary 1us\ntask blink ordinary on go\n mask\n unmask\nend\n' > blink
cat blink idle > crowded
expect_quick_trace blink

# This prints every kind of line, and replays under both kinds of mask. It comes after idle queues
# and tasks as well as interrupts.
cat > busy <<'END'
interrupt go urgent 1us ordinary 1us
interrupt disk ordinary 1us every 1ms from 50us
interrupt tape ordinary 1us every 1ms from 150us
queue kept holds 1
queue latest holds 1 overwrite
task rogue urgent on go deadline 1us
  mask
  compute 100us
  unmask
  mask tape
  send kept
  send kept
  send latest
  send latest
  compute 100us
  unmask
end
task logger ordinary on kept
end
task display ordinary on latest
end
END
awk 'BEGIN {
  for (i = 0; i < 10000; i++) print "queue q" i " holds 1\ntask t" i " ordinary on q" i "\nend"
}' >> idle
awk 'BEGIN { for (n = 0; n < 50000; n++) print n "ms go" }' > events
cat idle busy > crowded
expect_quick_trace busy
