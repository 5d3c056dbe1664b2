#!/bin/sh
# Runs the built program, $PROGRAM, on inputs that are far larger than the other tests'.
set -eu

# 5,000 interrupts, each with an urgent task, get 400 events each under one long mask.
awk 'BEGIN {
  print "interrupt start ordinary 0ns"
  print "task hog ordinary on start\n mask\n compute 100s\n unmask\nend"
  for (i = 0; i < 5000; i++) {
    print "interrupt i" i " urgent 1us ordinary 2us"
    print "task t" i " urgent on i" i " deadline 4us\n compute 3us\nend"
  }
}' > storm
awk 'BEGIN {
  print "0s start"
  for (n = 1; n <= 2000000; n++) printf "%dus i%d\n", 10 * n, (n * 7) % 5000
}' | "$PROGRAM" storm - > report

count() { grep -Ec "$1" report; }
[ "$(count '^i[0-9]+ +urgent +400 +400 +0 +1 +0ns +0ns +0ns$')" = 5000 ]
[ "$(count '^i[0-9]+ +ordinary +400 +400 +400 +400 ')" = 5000 ]
[ "$(count '^t[0-9]+ +urgent +400 +0 +0 +4us +4us +4us +4us$')" = 5000 ]

# One task strays and returns 100,000 times in a single job.
awk 'BEGIN {
  print "interrupt go urgent 0ns\nservice log ordinary 1us\nservice grip urgent 1us"
  print "task long urgent on go"
  for (i = 0; i < 100000; i++) print "call log\ncall grip"
  print "end"
}' > long
echo '0s go' | "$PROGRAM" long - > report
[ "$(count 'strayed into the ordinary kernel: call log')" = 100000 ]
[ "$(count 'returned to the urgent kernel: call grip')" = 100000 ]
[ "$(count '^long +urgent +1 +100000 +0 +200ms ')" = 1 ]
