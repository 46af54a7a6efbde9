#!/bin/sh
# Tests the output and exit codes of the built program, $PROGRAM. It runs in an empty folder.
set -eu

# Runs a command, saves what it prints in the files out and err, and checks its exit code.
expect_exit() {
  expected_code=$1
  shift
  code=0
  "$@" > out 2> err || code=$?
  if [ "$code" != "$expected_code" ]; then
    echo "$*: expected exit code $expected_code, but got $code: $(cat err)"
    exit 1
  fi
}

expect_text() {
  grep -qF -- "$2" "$1" || { echo "expected '$2' in $1, but got: $(cat "$1")"; exit 1; }
}

printf 'title,venue,city,date\nMuse,Mohawk,Austin,2027-03-05\n' > venue.csv
expect_exit 0 "$PROGRAM" venue.csv
expect_text out '1 show in 1 city'

ln -s venue.csv latest.csv
expect_exit 2 "$PROGRAM" venue.csv latest.csv
expect_text err 'latest.csv is given twice'

expect_exit 2 "$PROGRAM" missing
expect_text err 'no such file or folder'

expect_exit 0 "$PROGRAM" --help
expect_text out usage
