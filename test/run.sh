#!/bin/sh
# Tests the output and exit codes of the built program, $PROGRAM. It runs in an empty folder.
set -eu

# Runs a command, saves what it prints in the files out and err, and checks its exit code.
expect_exit() {
  expected_code=$1
  shift
  code=0
  "$@" > out 2> err || code=$?
  if [ "$code" != "$expected_code" ]; then
    echo "$*: expected exit code $expected_code, but got $code: $(cat err)"
    exit 1
  fi
}

expect_text() {
  grep -qF -- "$2" "$1" || { echo "expected '$2' in $1, but got: $(cat "$1")"; exit 1; }
}

books=$(dirname "$0")/../examples/books.json
expect_exit 0 "$PROGRAM" "$books"
expect_text out '4,270.00'

expect_exit 0 "$PROGRAM" --json < "$books"
expect_text out '"adjustment":4270.00'

sed 's/"E2"/"E1"/' "$books" > repeated.json
expect_exit 1 "$PROGRAM" repeated.json
expect_text err 'expense E1 is listed twice'

expect_exit 2 "$PROGRAM" missing
expect_text err 'no such file or folder'

expect_exit 2 "$PROGRAM" --jsn "$books"
expect_text err jsn

invoiced=$(dirname "$0")/../examples/first-year.json
sed 's/"fiscal_year": 2025/"fiscal_year": 2026/' "$invoiced" > advance.json
expect_exit 0 "$PROGRAM" advance.json --to-send --json
expect_text err '2026  -150,000.00  advance'

if [ -c /dev/full ]; then
  expect_exit 3 sh -c '"$PROGRAM" "$1" > /dev/full' sh "$books"
  expect_text err 'the output is incomplete'
  expect_exit 3 sh -c '"$PROGRAM" --help > /dev/full'
  expect_text err 'the output is incomplete'
  expect_exit 3 sh -c '"$PROGRAM" advance.json --to-send --json 2> /dev/full'
  expect_exit 0 sh -c '"$PROGRAM" "$1" --to-send --json 2> /dev/full' sh "$invoiced"
fi

expect_exit 0 "$PROGRAM" --help
expect_text out usage
