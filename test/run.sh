#!/bin/sh
# Tests the output and exit codes of the built program, $PROGRAM. It runs in an empty folder.
set -eu

# Runs a command, saves what it prints in the files out and err, and checks its exit code.
expect_exit() {
  expected_code=$1
  shift
  code=0
  "$@" > out 2> err || code=$?
  if [ "$code" != "$expected_code" ]; then
    echo "$*: expected exit code $expected_code, but got $code: $(cat err)"
    exit 1
  fi
}

expect_text() {
  grep -qF -- "$2" "$1" || { echo "expected '$2' in $1, but got: $(cat "$1")"; exit 1; }
}

printf 'clutch 2\nlaying 2 to 4\nincubation 30 to 35\nleaving 50 to 60\n' > ranges
printf 'nest,date,eggs,chicks,view\n1,2026-11-01,1,0,clear\n' > notes
expect_exit 0 "$PROGRAM" notes --ranges ranges
expect_text out 'nothing is suspect'

printf '1,2026-11-04,5,0,clear\n' >> notes
expect_exit 1 "$PROGRAM" notes --ranges ranges
expect_text out 'Nest 1, 2026-11-04, line 3'

expect_exit 2 "$PROGRAM" missing --ranges ranges
expect_text err 'no such file or folder'

if [ -w /dev/full ]; then
  expect_exit 3 sh -c '"$PROGRAM" notes --ranges ranges > /dev/full'
  expect_text err 'the report is incomplete'
fi

# A whole season that's pasted twice, with a list of neighbors for a far larger colony.
awk 'BEGIN {
  print "nest,date,eggs,chicks,view"
  for (row = 0; row < 100000; row++) print row % 50000 ",2026-11-01,0,0,clear"
}' > pasted
awk 'BEGIN { print "nest,neighbor"; for (nest = 1; nest < 100000; nest++) print nest ",0" }' > pairs
expect_exit 0 "$PROGRAM" pasted --ranges ranges --neighbors pairs
expect_text out 'Checked 100,000 entries for 50,000 nests'
awk 'BEGIN {
  for (line = 50002; line <= 100001; line++) {
    print "nestcheck: warning: line " line " repeats line " line - 50000 ", and both are counted"
  }
  printf "nestcheck: warning: listed as neighbors, but with no notes: 50000"
  for (nest = 50001; nest < 100000; nest++) printf ", %d", nest
  print ""
}' | cmp - err

# Warnings that can't be written change nothing.
if [ -w /dev/full ]; then
  mv out report
  expect_exit 0 sh -c '"$PROGRAM" pasted --ranges ranges --neighbors pairs 2> /dev/full'
  cmp report out
fi

expect_exit 0 "$PROGRAM" --help
expect_text out usage
