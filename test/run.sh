#!/bin/sh
# Tests the output and exit codes of the built program, $PROGRAM. It runs in an empty folder.
set -eu

# Runs a command, saves what it prints in the files out and err, and checks its exit code.
expect_exit() {
  expected_code=$1
  shift
  code=0
  "$@" > out 2> err || code=$?
  if [ "$code" != "$expected_code" ]; then
    echo "$*: expected exit code $expected_code, but got $code: $(cat err)"
    exit 1
  fi
}

expect_text() {
  grep -qF -- "$2" "$1" || { echo "expected '$2' in $1, but got: $(cat "$1")"; exit 1; }
}

printf 'start 0 0 0\nseam 3 0 0  1 0 0\n' > job
expect_exit 0 "$PROGRAM" tune job
expect_text out '66.7% shorter'
expect_text out 'flipped    1 0 0  3 0 0'

echo 'seam 1 2 3' > bad
expect_exit 1 "$PROGRAM" tune bad
expect_text err 'line 1: a seam needs six coordinates'

expect_exit 2 "$PROGRAM" tune missing
expect_text err 'no such file or folder'

expect_exit 2 timeout 5 "$PROGRAM" sample 2147483649
expect_text err SEAMS

# The largest sample wouldn't fit in memory, so it has to be printed as it's made.
timeout 5 "$PROGRAM" sample 2147483648 | head -n 4 > begun
"$PROGRAM" sample 3 | cmp - begun

expect_exit 0 "$PROGRAM" --help
expect_text out usage
