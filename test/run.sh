#!/bin/sh
# Runs the built program, $PROGRAM, in an empty folder.
set -eu

# Reads a timeline, and checks that from pulse 8 on its frames are equal and advance by one.
expect_counting() {
  awk -F '|' -v frames="$1" -v pulses="$2" '
    $1 + 0 >= 8 && NF > 1 {
      count = split($2, row, " ")
      for (i = 1; i <= count; i++) if (row[i] != row[1]) bad = $0
      if (seen++ && row[1] != (last + 1) % frames) bad = $0
      last = row[1]
    }
    END {
      if (bad) { print "out of step: " bad; exit 1 }
      if (seen != pulses - 7) { print "the timeline is cut short"; exit 1 }
    }'
}

# Reads a timeline, and checks that each computer has a heading of its own, and that every cell
# before the status ends where a heading does.
expect_aligned() {
  awk -v computers="$1" '
    /\|/ {
      rest = $0
      sub(/[^|]*$/, "", rest)
      for (end = 0; match(rest, /^ *[^ ]+/); rest = substr(rest, RLENGTH + 1)) {
        end += RLENGTH
        if (!rows) headed[end] = 1
        if (!headed[end]) { print "out of line at pulse " $1; exit 1 }
      }
      # Each healthy computer has two headings, beside three others and four bars.
      if (!rows++ && NF != 2 * (computers - 1) + 7) { print "headings run together"; exit 1 }
    }
    END { if (!rows) exit 1 }'
}

# The longest count wraps twice.
"$PROGRAM" --frames 65536 --pulses 140000 --faulty 1 > timeline
expect_counting 65536 140000 < timeline

# Its pulse column has room for the last pulse from the start.
grep -q '^ 99999 |' timeline
grep -q '^100000 |' timeline

"$PROGRAM" --computers 3 --frames 65536 --pulses 140000 > timeline
expect_counting 65536 140000 < timeline

"$PROGRAM" --computers 200 --pulses 20 --faulty 200 --fault lie > timeline
expect_counting 10 20 < timeline

# Columns line up on both sides of a size that needs a wider one.
for computers in 4 99 100 999 1000; do
  "$PROGRAM" --computers "$computers" --faulty 1 --corrupt 0:all=65535 --pulses 0 > timeline
  expect_aligned "$computers" < timeline
done

for pulses in 9 99999 100000; do
  "$PROGRAM" --faulty 1 --corrupt "$pulses:all" --pulses "$pulses" > timeline
  expect_aligned 4 < timeline
done

# A script may cover all of a long flight, and by default the flight outlasts it.
"$PROGRAM" --frames 65536 --faulty 1 --send 1-139988:all=65535 --send 1-139988:2=lost > timeline
expect_counting 65536 140000 < timeline

# An explanation's cells stay apart and six wide, with the widest names and numbers.
"$PROGRAM" --computers 1000 --faulty 1 --corrupt 0:all=65535 --send 1:all.echo1000=none \
  --explain 1:1000 --pulses 1 > timeline
grep -q '^        #1000 had frame 65535 and verdict 65535\.$' timeline
grep -q '^            #1 65535 .* 65535  none$' timeline
[ "$(awk '/^        / && length == 8 + 6 * 1002 && NF >= 1001' timeline | wc -l)" -eq 1002 ]

for computers in 2 1001; do
  code=0
  "$PROGRAM" --computers "$computers" --pulses 0 > timeline 2> error || code=$?
  [ "$code" = 2 ]
  [ ! -s timeline ]
  grep -q -e '--computers must be 3 to 1000' error
done

# A timeline that can't be written is a failure.
if [ -w /dev/full ]; then
  code=0
  "$PROGRAM" > /dev/full 2> error || code=$?
  [ "$code" = 1 ]
  grep -q 'the timeline is incomplete' error
fi
