#!/bin/sh
# Tests the output and exit codes of the built program, $PROGRAM. It runs in an empty folder.
set -eu

# Runs a command, saves what it prints in the files out and err, and checks its exit code.
expect_exit() {
  expected_code=$1
  shift
  code=0
  "$@" > out 2> err || code=$?
  if [ "$code" != "$expected_code" ]; then
    echo "$*: expected exit code $expected_code, but got $code: $(cat err)"
    exit 1
  fi
}

expect_text() {
  grep -qF -- "$2" "$1" || { echo "expected '$2' in $1, but got: $(cat "$1")"; exit 1; }
}

example=$(dirname "$0")/../example
cp "$example/policy.json" "$example/records.json" .
expect_exit 0 "$PROGRAM" policy.json records.json
diff "$example/statement.txt" out

expect_exit 1 "$PROGRAM" records.json policy.json
expect_text err records.json

expect_exit 2 "$PROGRAM" policy.json missing
expect_text err 'no such file or folder'

if [ -e /dev/full ]; then
  expect_exit 3 sh -c '"$PROGRAM" policy.json records.json > /dev/full'
  expect_text err 'the output is incomplete'
fi

expect_exit 0 "$PROGRAM" --help
expect_text out usage
