#!/bin/sh
# Tests the output and exit codes of the built program, $PROGRAM. It runs in an empty folder.
set -eu

# Runs a command, saves what it prints in the files out and err, and checks its exit code.
expect_exit() {
  expected_code=$1
  shift
  code=0
  "$@" > out 2> err || code=$?
  if [ "$code" != "$expected_code" ]; then
    echo "$*: expected exit code $expected_code, but got $code: $(cat err)"
    exit 1
  fi
}

expect_text() {
  grep -qF -- "$2" "$1" || { echo "expected '$2' in $1, but got: $(cat "$1")"; exit 1; }
}

expect_exit 0 "$PROGRAM" db init
expect_exit 0 "$PROGRAM" db add bolt A-1 5 --priority high
expect_exit 0 "$PROGRAM" db add nut B-2 40
expect_exit 0 "$PROGRAM" db set-status picked 2
expect_exit 0 "$PROGRAM" db query 'status = open'
printf '1\tbolt\tA-1\t5\thigh\topen\n# 1 matched, scanned everything\n' | diff - out

expect_exit 1 "$PROGRAM" missing query
expect_text err 'no store'

expect_exit 0 "$PROGRAM" --help
expect_text out usage
