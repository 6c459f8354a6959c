#!/bin/sh
# Tests the output and exit codes of the built program, $PROGRAM. It runs in an empty folder.
set -eu

# Runs a command, saves what it prints in the files out and err, and checks its exit code.
expect_exit() {
  expected_code=$1
  shift
  code=0
  "$@" > out 2> err || code=$?
  if [ "$code" != "$expected_code" ]; then
    echo "$*: expected exit code $expected_code, but got $code: $(cat err)"
    exit 1
  fi
}

expect_text() {
  grep -qF -- "$2" "$1" || { echo "expected '$2' in $1, but got: $(cat "$1")"; exit 1; }
}

printf 'image,channel,date,gain\na,GFP,2026-03-02,1\nb,GFP,2026-03-02,1\n' > records.csv
printf 'image,group\na,control\nb,treated\n' > groups.csv
printf 'date,event\n' > log.csv
expect_exit 0 "$PROGRAM" records.csv --groups groups.csv --log log.csv
expect_text out 'GFP: no warnings'

expect_exit 2 "$PROGRAM" missing.csv --groups groups.csv --log log.csv
expect_text err 'no such file or folder'

expect_exit 0 "$PROGRAM" --help
expect_text out usage
