#!/bin/sh
# Tests the output and exit codes of the built program, $PROGRAM. It runs in an empty folder.
set -e

# Runs a command, saves what it prints in the files out and err, and checks its exit code.
expect_exit() {
  expected_code=$1
  shift
  code=0
  "$@" > out 2> err || code=$?
  if [ "$code" != "$expected_code" ]; then
    echo "$*: expected exit code $expected_code, but got $code: $(cat err)"
    exit 1
  fi
}

expect_text() {
  grep -qF -- "$2" "$1" || { echo "expected '$2' in $1, but got: $(cat "$1")"; exit 1; }
}

cat > plan <<END
grid 1 0 10 0 9
noise -90
loss-at-1m 40
loss-per-decade 20
transmitter 0 0 20 1
wall 5 -1 5 1 7
END
printf 'y/x,1,10\n0,70.00,43.00\n' > expected
expect_exit 0 "$PROGRAM" plan
diff expected out

expect_exit 1 "$PROGRAM" /dev/null
expect_text err 'the plan needs a line'

expect_exit 2 "$PROGRAM" missing
expect_text err 'no such file or folder'

if [ -w /dev/full ]; then
  expect_exit 3 sh -c '"$PROGRAM" plan > /dev/full'
  expect_text err 'the map is incomplete'
  expect_exit 3 sh -c '"$PROGRAM" --report plan > /dev/full'
  expect_text err 'the report is incomplete'
  expect_exit 3 sh -c '"$PROGRAM" --channels 6 plan > /dev/full'
  expect_text err 'the plan is incomplete'
fi

expect_exit 0 "$PROGRAM" --help
expect_text out usage
