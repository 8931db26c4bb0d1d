#!/bin/sh
# Tests the output and exit codes of the built program, $PROGRAM. It runs in an empty folder.
set -eu

# Runs a command, saves what it prints in the files out and err, and checks its exit code.
expect_exit() {
  expected_code=$1
  shift
  code=0
  "$@" > out 2> err || code=$?
  if [ "$code" != "$expected_code" ]; then
    echo "$*: expected exit code $expected_code, but got $code: $(cat err)"
    exit 1
  fi
}

expect_text() {
  grep -qF -- "$2" "$1" || { echo "expected '$2' in $1, but got: $(cat "$1")"; exit 1; }
}

printf 'title: Permit\nquestion car: Do you have a car?\nanswer: yes or no\n' > permit
expect_exit 0 "$PROGRAM" outline permit
expect_text out '1  Do you have a car?'

expect_exit 2 "$PROGRAM" outline missing
expect_text err 'no such file or folder'

expect_exit 0 "$PROGRAM" --help
expect_text out usage

# Output that can't be written is reported like any other file.
into_full_disk() { "$@" > /dev/full; }
if [ -c /dev/full ]; then
  expect_exit 2 into_full_disk "$PROGRAM" outline permit
  expect_exit 2 into_full_disk "$PROGRAM" build permit --out built
  expect_text err 'the disk is full'
fi
