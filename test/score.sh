#!/bin/sh
# Scores 2,000 crowded peaks with the built program, and checks what happens if output is lost.
set -eu

fail() { echo "$1"; exit 1; }

# Every apex is within 2 s of every other, so any true peak could go with any found one.
awk 'BEGIN {
  print "name,retention,width,tailing,amount"
  for (i = 0; i < 2000; i++) print "c" i "," 50 + (i * 37 % 500) / 250 ",1,0," 100 + i
}' > crowd.csv
"$PROGRAM" crowd.csv --out bed --length 100 --rate 10

awk -F, 'BEGIN { print "apex_time,area" } NR > 1 { print $3 "," $5 }' bed/truth.csv > exact.csv
started=$(date +%s)
"$PROGRAM" score bed exact.csv > report 2> counts
[ $(($(date +%s) - started)) -lt 10 ] || fail "the exact peaks took ten seconds"
[ "$(cat counts)" = '2000 ok, 0 off, 0 merged, 0 missed, 0 extra, 0 absent' ] || fail "$(cat counts)"
[ "$(grep -c ',0.00,ok$' report)" -eq 2000 ] || fail "an error isn't 0.00"

# Here nearly every pairing ties, and one found peak is left over.
awk 'BEGIN {
  print "apex_time,area,start,end"
  for (i = 0; i < 1999; i++) print "51,-" i ",0,1e30"
  print "-1e30,1,0,0"
}' > tied.csv
started=$(date +%s)
code=0
"$PROGRAM" score --window 1e6 bed tied.csv > report 2> counts || code=$?
[ $(($(date +%s) - started)) -lt 10 ] || fail "the tied peaks took ten seconds"
[ "$code" -eq 3 ] || fail "the tied peaks gave exit code $code"
[ "$(cat counts)" = '0 ok, 1999 off, 1 merged, 0 missed, 1 extra, 0 absent' ] || fail "$(cat counts)"

# With a shorter run, half of those peaks are late, and each still gets its own found peak.
"$PROGRAM" crowd.csv --out short --length 51.1 --rate 10 --no-plot
started=$(date +%s)
"$PROGRAM" score short exact.csv > report 2> counts
[ $(($(date +%s) - started)) -lt 10 ] || fail "the late peaks took ten seconds"
[ "$(grep -c ',0.00,ok$' report)" -eq 2000 ] || fail "a late peak's error isn't 0.00"

# The report is larger than a pipe holds, so a reader that takes none of it is always noticed.
{
  code=0
  "$PROGRAM" score bed exact.csv 2> reason || code=$?
  echo "$code" > code
} | true
[ "$(cat code)" -eq 1 ] && [ -s reason ] || fail "a closed pipe gave exit code $(cat code)"

if [ -w /dev/full ]; then
  code=0
  "$PROGRAM" score bed exact.csv > /dev/full 2> reason || code=$?
  [ "$code" -eq 1 ] && [ -s reason ] || fail "a full disk gave exit code $code"
fi
