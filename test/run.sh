#!/bin/sh
# Tests the output and exit codes of the built program, $PROGRAM. It runs in an empty folder.
set -eu

# Runs a command, saves what it prints in the files out and err, and checks its exit code.
expect_exit() {
  expected_code=$1
  shift
  code=0
  "$@" > out 2> err || code=$?
  if [ "$code" != "$expected_code" ]; then
    echo "$*: expected exit code $expected_code, but got $code: $(cat err)"
    exit 1
  fi
}

expect_text() {
  grep -qF -- "$2" "$1" || { echo "expected '$2' in $1, but got: $(cat "$1")"; exit 1; }
}

expect_exit 0 "$PROGRAM" grid.json new
expect_exit 0 "$PROGRAM" grid.json spot cell D3 -120.5 80.25
expect_exit 0 "$PROGRAM" grid.json list
expect_text out '-120.500  80.250'

# A command whose output is lost has still done its work.
if [ -w /dev/full ]; then
  expect_exit 3 sh -c '"$PROGRAM" grid.json spot unheard D4 1 2 > /dev/full'
  expect_exit 0 "$PROGRAM" grid.json locate unheard
fi

expect_exit 2 "$PROGRAM" missing list
expect_text err 'no such file or folder'

# The warning comes after the message, whichever part of the command line is bad.
for arguments in 'grid.json reload a=0' 'grid.json reload --unmoved' '. reload' '- reload'; do
  expect_exit 2 "$PROGRAM" $arguments
  tail -n +2 err > warning
  expect_text warning 'revisit: no reload was made: note nothing until a reload is accepted'
done

expect_exit 0 "$PROGRAM" --help
expect_text out usage
expect_text out undo
