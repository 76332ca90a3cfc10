#!/bin/sh
# Runs the built program, $PROGRAM, in an empty folder.
set -eu

# Reads a timeline, and checks that from pulse 8 on its frames are equal and advance by one.
expect_counting() {
  awk -F '|' -v frames="$1" -v pulses="$2" '
    $1 + 0 >= 8 && NF > 1 {
      count = split($2, row, " ")
      for (i = 1; i <= count; i++) if (row[i] != row[1]) bad = $0
      if (seen++ && row[1] != (last + 1) % frames) bad = $0
      last = row[1]
    }
    END {
      if (bad) { print "out of step: " bad; exit 1 }
      if (seen != pulses - 7) { print "the timeline is cut short"; exit 1 }
    }'
}

# The longest count wraps twice.
"$PROGRAM" --frames 65536 --pulses 140000 --faulty 1 > timeline
expect_counting 65536 140000 < timeline
grep -q '^ 99999 |' timeline
grep -q '^100000 |' timeline

"$PROGRAM" --computers 200 --pulses 20 --faulty 200 --fault lie > timeline
expect_counting 10 20 < timeline

code=0
"$PROGRAM" --computers 3 2> error || code=$?
[ "$code" = 2 ]
grep -q 'at least 4' error

# A timeline that can't be written is a failure.
if [ -w /dev/full ]; then
  code=0
  "$PROGRAM" > /dev/full 2> error || code=$?
  [ "$code" = 1 ]
  grep -q 'the timeline is incomplete' error
fi
