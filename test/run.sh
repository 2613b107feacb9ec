#!/bin/sh
# Makes test beds with the built program, $PROGRAM, and checks their bytes and its exit codes.
set -eu
. "$(dirname "$0")/helpers.sh"

cat > mix.csv <<'END'
name,retention,width,tailing,amount
trailing,52,1,6,30
first,20,1,2,100
second,24,1.5,0,40
END

expect_exit 0 "$PROGRAM" mix.csv --out a/bed --length 60 --rate 10 --seed 7
expect_exit 0 "$PROGRAM" mix.csv --out b --length 60 --rate 10 --seed 7
diff -r a/bed b
[ "$(wc -l < b/signal.csv)" -eq 601 ]
expect_text b/truth.csv '3,trailing,'
expect_text b/plot.svg '>trailing<'

# Users keep options in place of files, so the bytes mustn't vary with the machine or the build.
cat b/signal.csv b/truth.csv | cksum > sum
expect_text sum '4257064073 26739'
cksum < b/plot.svg > sum
expect_text sum '1468225300 65344'

# The limits still let it read the list when --no-plot comes first, and remove the earlier plot.
expect_exit 0 "$PROGRAM" --no-plot mix.csv --out b --length 60 --rate 10 --seed 7
rm a/bed/plot.svg
diff -r a/bed b

expect_exit 2 "$PROGRAM" missing.csv --out c --length 60 --rate 10
expect_text err 'no such file or folder'

expect_exit 1 "$PROGRAM" mix.csv --out mix.csv --length 60 --rate 10

expect_exit 0 "$PROGRAM" --help
expect_text out usage
