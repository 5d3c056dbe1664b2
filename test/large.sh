#!/bin/sh
# Runs the built program, $PROGRAM, on inputs that are far larger than the other tests'.
set -eu

# 5,000 interrupts, each with an urgent task, get 400 events each under one long mask.
awk 'BEGIN {
  print "interrupt start ordinary 0ns"
  print "task hog ordinary on start\n mask\n compute 100s\n unmask\nend"
  for (i = 0; i < 5000; i++) {
    print "interrupt i" i " urgent 1us ordinary 2us"
    print "task t" i " urgent on i" i " deadline 4us\n compute 3us\nend"
  }
}' > storm
storm_events() {
  awk 'BEGIN {
    print "0s start"
    for (n = 1; n <= 2000000; n++) printf "%dus i%d\n", 10 * n, (n * 7) % 5000
  }'
}
storm_events | "$PROGRAM" storm - > report

count() { grep -Ec "$1" report; }
[ "$(count '^i[0-9]+ +urgent +400 +400 +0 +1 +0ns +0ns +0ns$')" = 5000 ]
[ "$(count '^i[0-9]+ +ordinary +400 +400 +400 +400 ')" = 5000 ]
[ "$(count '^t[0-9]+ +urgent +400 +0 +0 +4us +4us +4us +4us$')" = 5000 ]

# If the mask names one of them, only that one's ordinary handler waits.
{
  echo 'interrupt i0 urgent 1us ordinary 2us'
  sed -e '/^interrupt i0 /d' -e 's/^ mask$/ mask i0/' storm
} > named
storm_events | "$PROGRAM" named - > report
[ "$(count '^i[0-9]+ +urgent +400 +400 +0 +1 +0ns +0ns +0ns$')" = 5000 ]
[ "$(count '^i0 +ordinary +400 +400 +400 +400 ')" = 1 ]
[ "$(count '^i[0-9]+ +ordinary +400 +400 +0 +1 +4us +4us +4us$')" = 4999 ]
[ "$(count '^t[0-9]+ +urgent +400 +0 +0 +4us +4us +4us +4us$')" = 5000 ]

# One task strays and returns 100,000 times in a single job.
awk 'BEGIN {
  print "interrupt go urgent 0ns\nservice log ordinary 1us\nservice grip urgent 1us"
  print "task long urgent on go"
  for (i = 0; i < 100000; i++) print "call log\ncall grip"
  print "end"
}' > long
echo '0s go' | "$PROGRAM" long - > report
[ "$(count 'strayed into the ordinary kernel: call log')" = 100000 ]
[ "$(count 'returned to the urgent kernel: call grip')" = 100000 ]
[ "$(count '^long +urgent +1 +100000 +0 +200ms ')" = 1 ]

# A message passes down a chain of 100,000 queues, and its response counts from the event.
chain() {
  awk -v last_step="$1" 'BEGIN {
    print "interrupt go urgent 1us"
    for (i = 0; i < 100000; i++) print "queue q" i " holds 1"
    print "task first urgent on go\n send q0\nend"
    for (i = 0; i < 100000; i++) {
      print "task t" i " ordinary on q" i "\n compute 1us"
      print (i < 99999 ? "send q" (i + 1) : last_step) "\nend"
    }
  }'
}
chain '' > chain
echo '0s go' | "$PROGRAM" chain - > report
[ "$(count '^q[0-9]+ +t[0-9]+ +1 +1 +1 +0 +0 +1 +0ns +0ns +0ns$')" = 100000 ]
[ "$(count '^t99999 +ordinary +1 +0 +0 +100.001ms ')" = 1 ]

# The same chain is refused if it's closed into a loop.
chain 'send q0' > loop
code=0
echo '0s go' | "$PROGRAM" loop - > report 2> errors || code=$?
[ "$code" = 2 ]
grep -q "queues can't form a loop" errors

# Two million messages wait under one mask in the largest queue, and overwrite a small one.
cat > backlog <<'END'
interrupt start ordinary 0ns
interrupt wheel urgent 1us every 10us from 10us
queue all holds 9223372036854775807
queue latest holds 1000 overwrite
task hog ordinary on start
  mask
  compute 100s
  unmask
end
task brake urgent on wheel deadline 1us
  send all
  send latest
end
task logger ordinary on all
end
task display ordinary on latest
end
END
echo '0s start' | "$PROGRAM" backlog - --until 20s > report
[ "$(count '^all +logger +9223372036854775807 +2000000 +2000000 +0 +0 +2000000 ')" = 1 ]
[ "$(count '^latest +display +1000 +2000000 +1000 +0 +1999000 +1000 ')" = 1 ]

# Two timers get 1,000,000 ticks between them after the last event, or after the ticks at 0.
ticking() {
  printf 'interrupt a urgent 0ns every 2us\ninterrupt b urgent 0ns every 2us\n'
  printf 'interrupt go urgent 0ns every 9s\ninterrupt c urgent 0ns every 9s from %s\n' "$1"
  printf 'service log ordinary 1000001us\ntask long urgent on go\n call log\nend\n'
}
for events in '' '0s a'; do
  ticking 1000001us > ticking
  echo "$events" | "$PROGRAM" ticking - > report
  [ "$(count '^b +urgent +500001 +500001 ')" = 1 ]
  [ "$(count '^c +urgent +0 +0 ')" = 1 ]

  # With one more, only the incidents so far are printed.
  ticking 1s > ticking
  code=0
  echo "$events" | "$PROGRAM" ticking - > report 2> errors || code=$?
  [ "$code" = 2 ]
  grep -q 'give --until$' errors
  [ "$(cat report)" = '0.000000000s  long strayed into the ordinary kernel: call log (line 7)' ]
done
