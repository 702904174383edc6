#!/bin/sh
# Runs README.md's examples through the built program.
set -eu
examples=$(dirname "$0")/../examples

# Runs the program with its output in the file out, and checks its exit code.
expect_exit() {
  expected=$1
  shift
  code=0
  "$PROGRAM" "$@" > out || code=$?
  [ "$code" = "$expected" ] || { echo "$*: expected exit code $expected, not $code"; exit 1; }
}

expect_exit 0 plan "$examples/mina.json" --save times.csv
printf 'group,release\nAmal,11:50\nBadr,11:55\nHuda,11:57\nNoor,12:15\n' | diff - times.csv

# README.md shows that whole report, indented by four spaces.
sed -n '/^    Release times/,/^    ACCEPTABLE$/p' "$examples/../README.md" | sed 's/^    //' | diff - out

expect_exit 1 check "$examples/mina.json" "$examples/no-delays.csv" --close North
grep -q 'Hill road is over the limit' out
grep -qx 'NOT ACCEPTABLE' out

expect_exit 0 compare "$examples/mina.json" times.csv "$examples/no-delays.csv"
grep -q '^times.csv .*[0-9]  *ACCEPTABLE$' out
grep -q 'no-delays.csv .* NOT ACCEPTABLE$' out

expect_exit 0 plan "$examples/paces.json" --save paced.csv
printf 'group,release,pace\nA,08:00,200\nB,08:03,\n' | diff - paced.csv
expect_exit 0 check "$examples/paces.json" paced.csv

expect_exit 0 plan "$examples/shade.json" --save held.csv
printf 'group,release\nA,12:40\n' | diff - held.csv

expect_exit 2 plan missing.json
