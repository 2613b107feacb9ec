#!/bin/sh
# Renames a run's folder while it's saving, and makes another test bed in its place.
set -eu

header=name,retention,width,tailing,amount
printf '%s\n' $header a,100,2,1,50 b,300,3,5,80 > two.csv
printf '%s\n' $header c,100,2,0,50 > one.csv
"$PROGRAM" two.csv --out long --length 600 --rate 1000
"$PROGRAM" one.csv --out short --length 600 --rate 10

"$PROGRAM" two.csv --out bed --length 600 --rate 1000 &
first=$!
while [ -z "$(ls -A bed 2> /dev/null)" ]; do kill -0 $first; done
mv bed old
"$PROGRAM" one.csv --out bed --length 600 --rate 10
wait $first
diff -rq bed short
diff -rq old long
