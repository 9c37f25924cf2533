#!/bin/sh
# Tests the output and exit codes of the built program, $PROGRAM. It runs in an empty folder.
set -eu

# Runs a command, saves what it prints in the files out and err, and checks its exit code.
expect_exit() {
  expected_code=$1
  shift
  code=0
  "$@" > out 2> err || code=$?
  if [ "$code" != "$expected_code" ]; then
    echo "$*: expected exit code $expected_code, but got $code: $(cat err)"
    exit 1
  fi
}

expect_text() {
  grep -qF -- "$2" "$1" || { echo "expected '$2' in $1, but got: $(cat "$1")"; exit 1; }
}

cat > in <<END
zone Europe/Zurich
sweep new 2027-01-04T16:00
read new 2027-01-05T06:00 120 5
lifts 2027-01-04T09:00 2027-01-04T16:00
overnight 2027-01-05T06:00
END
expect_exit 0 "$PROGRAM" in
expect_text out '2027-01-04T16:00  2027-01-05T06:00     115 mm  115 to 125 mm'

echo 'read new 2027-01-04T20:00 200 5' >> in
expect_exit 1 "$PROGRAM" in
expect_text out 'line 6: board new, 200 ± 5 mm'

# Not every system has a device that's always full.
if [ -c /dev/full ]; then
  expect_exit 3 sh -c '"$PROGRAM" in > /dev/full'
  expect_text err 'the output is incomplete'
fi

expect_exit 2 "$PROGRAM" missing
expect_text err 'no such file or folder'

expect_exit 0 "$PROGRAM" --help
expect_text out usage
