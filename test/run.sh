#!/bin/sh
# Runs the built program, $PROGRAM, on the example.
set -eu
examples=$(dirname "$0")/../examples

# The example misses a deadline on purpose.
code=0
"$PROGRAM" "$examples/yard.script" "$examples/yard.events" > report || code=$?
[ "$code" = 1 ]
diff "$examples/yard.report" report

# It stops reading a pipe that never ends, at the first event after --until.
yes '2s wheel' | "$PROGRAM" "$examples/yard.script" - --until 1s > report
grep -Eq '^clock +ordinary +251 +251 ' report

# A report that can't be written doesn't look like a missed deadline.
if [ -e /dev/full ]; then
  code=0
  "$PROGRAM" "$examples/yard.script" "$examples/yard.events" > /dev/full 2> errors || code=$?
  [ "$code" = 3 ]
  grep -q 'the report is incomplete' errors
fi
