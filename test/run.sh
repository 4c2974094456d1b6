#!/bin/sh
# Tests the output and exit codes of the built program, $PROGRAM. It runs in an empty folder.
set -eu

# Runs a command, saves what it prints in the files out and err, and checks its exit code.
expect_exit() {
  expected_code=$1
  shift
  code=0
  "$@" > out 2> err || code=$?
  if [ "$code" != "$expected_code" ]; then
    echo "$*: expected exit code $expected_code, but got $code: $(cat err)"
    exit 1
  fi
}

expect_text() {
  grep -qF -- "$2" "$1" || { echo "expected '$2' in $1, but got: $(cat "$1")"; exit 1; }
}

examples=$(dirname "$0")/../examples

expect_exit 0 "$PROGRAM" "$examples/alcove.json"
expect_text out 'Every work is within its limit, and nothing is underlit.'

expect_exit 1 "$PROGRAM" "$examples/gallery.json"
expect_text out 'label "3" gets'

# The same room always gets the same report, from a file or a pipe.
mv out first
expect_exit 1 "$PROGRAM" - < "$examples/gallery.json"
diff first out

expect_exit 1 "$PROGRAM" "$examples/priorities.json"
expect_text out 'label "1" gets 82.1 of 100.0 lux: held back by the limit on "Heron"'

expect_exit 2 "$PROGRAM" missing
expect_text err 'no such file or folder'
