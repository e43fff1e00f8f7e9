#!/bin/sh
# Tests the output and exit codes of the built program, $PROGRAM. It runs in an empty folder.
set -eu

# Runs a command, saves what it prints in the files out and err, and checks its exit code.
expect_exit() {
  expected_code=$1
  shift
  code=0
  "$@" > out 2> err || code=$?
  if [ "$code" != "$expected_code" ]; then
    echo "$*: expected exit code $expected_code, but got $code: $(cat err)"
    exit 1
  fi
}

expect_text() {
  grep -qF -- "$2" "$1" || { echo "expected '$2' in $1, but got: $(cat "$1")"; exit 1; }
}

printf 'time,show,token\n2026-10-05T20:15:00Z,jazz,ann\n' > log.csv
expect_exit 1 "$PROGRAM" import log.csv
expect_exit 0 "$PROGRAM" init
expect_exit 0 "$PROGRAM" import log.csv
expect_text out 'changed 6 sketches'
expect_exit 0 "$PROGRAM" --store "$PWD/audience" import - < log.csv
expect_text out 'changed 0 sketches'
rm log.csv
expect_exit 0 "$PROGRAM" count jazz
expect_text out '1 listener (exact)'
expect_exit 2 "$PROGRAM" count polka
expect_exit 0 "$PROGRAM" ranking
expect_text out 'jazz          1'

expect_exit 0 "$PROGRAM" --help
expect_text out usage
expect_text out ranking
