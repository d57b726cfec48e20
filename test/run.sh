#!/bin/sh
# Tests the output and exit codes of the built program, $PROGRAM. It runs in an empty folder.
set -eu

# Runs a command, saves what it prints in the files out and err, and checks its exit code.
expect_exit() {
  expected_code=$1
  shift
  code=0
  "$@" > out 2> err || code=$?
  if [ "$code" != "$expected_code" ]; then
    echo "$*: expected exit code $expected_code, but got $code: $(cat err)"
    exit 1
  fi
}

expect_text() {
  grep -qF -- "$2" "$1" || { echo "expected '$2' in $1, but got: $(cat "$1")"; exit 1; }
}

pad=030000005e0400008e02000014010000
echo "$pad, Pad, a:b0" > in
echo "$pad,Pad,a:b0," > expected
expect_exit 0 "$PROGRAM" build in -o built
diff expected built

# A list can come from a pipe.
cat in | expect_exit 0 "$PROGRAM" build /dev/stdin
diff expected out

# So can one that's cut short, which leaves the last list alone.
head -c 41 expected | expect_exit 2 "$PROGRAM" build /dev/stdin -o built
expect_text err 'line break'
diff expected built

expect_exit 2 "$PROGRAM" build missing
expect_text err 'no such file or folder'

expect_exit 0 "$PROGRAM" --help
expect_text out usage
