#!/bin/sh
# Tests the output and exit codes of the built program, $PROGRAM. It runs in an empty folder.
set -eu

# Runs a command, saves what it prints in the files out and err, and checks its exit code.
expect_exit() {
  expected_code=$1
  shift
  code=0
  "$@" > out 2> err || code=$?
  if [ "$code" != "$expected_code" ]; then
    echo "$*: expected exit code $expected_code, but got $code: $(cat err)"
    exit 1
  fi
}

expect_text() {
  grep -qF -- "$2" "$1" || { echo "expected '$2' in $1, but got: $(cat "$1")"; exit 1; }
}

printf 'clutch 2\nlaying 2 to 4\nincubation 30 to 35\nleaving 50 to 60\n' > ranges
printf 'nest,date,eggs,chicks,view\n1,2026-11-01,1,0,clear\n' > notes
expect_exit 0 "$PROGRAM" notes --ranges ranges
expect_text out 'nothing is suspect'

printf '1,2026-11-04,5,0,clear\n' >> notes
expect_exit 1 "$PROGRAM" notes --ranges ranges
expect_text out 'Nest 1, 2026-11-04, line 3'

expect_exit 2 "$PROGRAM" missing --ranges ranges
expect_text err 'no such file or folder'

if [ -w /dev/full ]; then
  expect_exit 3 sh -c '"$PROGRAM" notes --ranges ranges > /dev/full'
  expect_text err 'the report is incomplete'
fi

expect_exit 0 "$PROGRAM" --help
expect_text out usage
