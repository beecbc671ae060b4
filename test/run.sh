#!/bin/sh
# Tests the output and exit codes of the built program, $PROGRAM. It runs in an empty folder.
set -eu

# Runs a command, saves what it prints in the files out and err, and checks its exit code.
expect_exit() {
  expected_code=$1
  shift
  code=0
  "$@" > out 2> err || code=$?
  if [ "$code" != "$expected_code" ]; then
    echo "$*: expected exit code $expected_code, but got $code: $(cat err)"
    exit 1
  fi
}

expect_text() {
  grep -qF -- "$2" "$1" || { echo "expected '$2' in $1, but got: $(cat "$1")"; exit 1; }
}

printf 'part T: Tenor, treble8vb\nmeasure 1\nT: [G5 C4]:4\n' > score
printf 'name,section,lowest,highest,available\nHal,Tenor,C3,A4,yes\nIan,Tenor,C3,F4,yes\n' > roster

expect_exit 0 "$PROGRAM" score roster
expect_text out 'PASS'

expect_exit 1 "$PROGRAM" score roster --min-voices 2
expect_text out 'Measure 1  beat 1  T  G4 (written G5)  0 of 2'

mkdir lists
printf 'section;name;lowest;highest;available\nTenor;Jon;C3;A4;yes\n' > 'lists/St Anne.csv'
printf 'name,section,lowest,highest,available\nKit,Tenor,C3,F4,yes\n' > youth
expect_exit 0 "$PROGRAM" --guests 'lists/St Anne.csv' score roster -m 2 --guests=./youth
expect_text out 'Guests from lists/St Anne.csv: 1 of 1 available.'
expect_text out 'Guests from ./youth: 1 of 1 available.'

expect_exit 2 "$PROGRAM" missing roster
expect_text err 'no such file or folder'

expect_exit 0 "$PROGRAM" --help
expect_text out usage
expect_text out '--guests FILE'
