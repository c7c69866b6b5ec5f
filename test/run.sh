#!/bin/sh
# Tests the output and exit codes of the built program, $PROGRAM. It runs in an empty folder.
set -eu

# Runs a command, saves what it prints in the files out and err, and checks its exit code.
expect_exit() {
  expected_code=$1
  shift
  code=0
  "$@" > out 2> err || code=$?
  if [ "$code" != "$expected_code" ]; then
    echo "$*: expected exit code $expected_code, but got $code: $(cat err)"
    exit 1
  fi
}

expect_text() {
  grep -qF -- "$2" "$1" || { echo "expected '$2' in $1, but got: $(cat "$1")"; exit 1; }
}

example=$(dirname "$0")/../example

expect_exit 0 "$PROGRAM" compile "$example/reports.sql"
expect_text out 'depot_volume.cartons[depot] += cartons'

expect_exit 0 "$PROGRAM" replay "$example/reports.sql" "$example/day.csv" --opening "$example/opening.csv"
expect_text out 'North West  1,786,500'

# Without the opening rows, the old price isn't there to be removed.
expect_exit 1 "$PROGRAM" replay "$example/reports.sql" "$example/day.csv"
expect_text err "day.csv:10: products has no row ('noodles', 9800) to remove"

expect_exit 2 "$PROGRAM" compile missing
expect_text err 'no such file or folder'

expect_exit 0 "$PROGRAM" --help
expect_text out usage
