#!/bin/sh
# Scores 2,000 crowded peaks with the built program, and tries lost output and a real link.
set -eu
. "$(dirname "$0")/helpers.sh"

# Takes an exit code and a score's arguments. The score has to take less than ten seconds.
expect_quick_score() {
  score_code=$1
  shift
  started=$(date +%s)
  expect_exit "$score_code" "$PROGRAM" score "$@"
  [ $(($(date +%s) - started)) -lt 10 ] || fail "score $*: it took ten seconds"
}

expect_exact_score() {
  expect_quick_score 0 "$1" exact.csv
  expect_err '2000 ok, 0 off, 0 merged, 0 missed, 0 extra, 0 absent'
  [ "$(grep -c ',0.00,ok$' out)" -eq 2000 ] || fail "an error in $1 isn't 0.00"
}

# Every apex is within 2 s of every other, so any true peak could go with any found one.
awk 'BEGIN {
  print "name,retention,width,tailing,amount"
  for (i = 0; i < 2000; i++) print "c" i "," 50 + (i * 37 % 500) / 250 ",1,0," 100 + i
}' > crowd.csv
"$PROGRAM" crowd.csv --out bed --length 100 --rate 10

awk -F, 'BEGIN { print "apex_time,area" } NR > 1 { print $3 "," $5 }' bed/truth.csv > exact.csv
expect_exact_score bed

# Here nearly every pairing ties, and one found peak is left over.
awk 'BEGIN {
  print "apex_time,area,start,end"
  for (i = 0; i < 1999; i++) print "51,-" i ",0,1e30"
  print "-1e30,1,0,0"
}' > tied.csv
expect_quick_score 3 --window 1e6 bed tied.csv
expect_err '0 ok, 1999 off, 1 merged, 0 missed, 1 extra, 0 absent'

# With a shorter run, half of those peaks are late, and each still gets its own found peak.
"$PROGRAM" crowd.csv --out short --length 51.1 --rate 10 --no-plot
expect_exact_score short

# The report is larger than a pipe holds, so a reader that takes none of it is always noticed.
score_into_closed_pipe() {
  { "$PROGRAM" score bed exact.csv && echo 0 > code || echo $? > code; } | true
  return "$(cat code)"
}

expect_exit 1 score_into_closed_pipe
[ -s err ] || fail "a closed pipe got no reason"

score_onto_full_disk() { "$PROGRAM" score bed exact.csv > /dev/full; }

if [ -w /dev/full ]; then
  expect_exit 1 score_onto_full_disk
  [ -s err ] || fail "a full disk got no reason"
fi

# A file that's a link out of the bed is refused, with no advice on the program's own limits.
ln -sf ../short/truth.csv bed/truth.csv
expect_exit 2 "$PROGRAM" score bed exact.csv
expect_err 'chromatogram: bed/truth.csv is a symbolic link, and a real copy is needed'
