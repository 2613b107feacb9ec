#!/bin/sh
# Runs a million samples with 100 compounds, and checks the signal against the truth table.
set -eu

# The last few peaks are cut off by the end of the recording, or come after it.
awk 'BEGIN {
  print "name,retention,width,tailing,amount"
  for (i = 0; i < 100; i++) {
    print "c" i "," (i * 37 % 100) * 20.5 "," 1 + i % 4 "," (i % 7) * 5 "," 100 + i
  }
}' > mix.csv
"$PROGRAM" mix.csv --out bed --length 2000 --rate 500 --drift 10 --seed 1

awk -F, '
  function check(holds, what) { if (!holds && !failed++) print what }
  FNR == 1 { next }
  FILENAME ~ /truth/ {
    check($1 == ++rows, "row " rows " has the wrong id")
    check($3 + 0 >= apex, "row " rows " is out of order")
    check($5 == 100 + substr($2, 2), "row " rows " has the wrong true area")
    check($5 + 0 >= $7 + 0, "row " rows " has more area inside than in all")
    apex = $3 + 0; inside += $7; after += $8
    next
  }
  {
    check($1 == samples / 500, "sample " samples " is at the wrong time")
    level = $2 - $3
    if (samples++) area += (level + previous) / 2 / 500
    previous = level
  }
  END {
    check(rows == 100, "there are " rows " truth rows")
    check(samples == 1000000, "there are " samples " samples")
    check(after > 100, "no peak is cut off")
    check((area - inside) ^ 2 < 1e-10, "the areas differ by " area - inside)
    exit failed > 0
  }
' bed/truth.csv bed/signal.csv

# The plot doesn't grow with the number of samples.
[ "$(wc -c < bed/plot.svg)" -lt 500000 ]

# Without the plot, the other two files are the same.
"$PROGRAM" mix.csv --out quick --length 2000 --rate 500 --drift 10 --seed 1 --no-plot
cmp bed/signal.csv quick/signal.csv
cmp bed/truth.csv quick/truth.csv
[ ! -e quick/plot.svg ]

# A score finds the last of those samples, so just the peaks after it are absent.
awk -F, 'NR == 1 { print "apex_time,area" } NR > 1 && $3 <= 1999.998 { print $3 "," $7 }' \
  bed/truth.csv > found.csv
"$PROGRAM" score bed found.csv --against inside > report 2> counts
[ "$(cat counts)" = '98 ok, 0 off, 0 merged, 0 missed, 0 extra, 2 absent' ]
