#!/bin/sh
# Tests the output and exit codes of the built program, $PROGRAM. It runs in an empty folder.
set -eu

# Runs a command, saves what it prints in the files out and err, and checks its exit code.
expect_exit() {
  expected_code=$1
  shift
  code=0
  "$@" > out 2> err || code=$?
  if [ "$code" != "$expected_code" ]; then
    echo "$*: expected exit code $expected_code, but got $code: $(cat err)"
    exit 1
  fi
}

expect_text() {
  grep -qF -- "$2" "$1" || { echo "expected '$2' in $1, but got: $(cat "$1")"; exit 1; }
}

printf 'account,exit,duration,cpu,memory_kb\nann,600,300,150,1024\n' > one.csv
expect_exit 0 "$PROGRAM" running one.csv --at 400
expect_text out '1 process running'

expect_exit 2 "$PROGRAM" running missing --at 400
expect_text err 'no such file or folder'

expect_exit 2 "$PROGRAM" running one.csv one.csv --at 400
expect_text err 'one.csv is named twice'

printf 'account,exit,duration,cpu,memory_kb,command\nann,600,300,150,1024,r\303\n' > cut.csv
expect_exit 0 "$PROGRAM" running --at 400 < cut.csv
expect_text out "$(printf 'r\357\277\275')"

expect_exit 0 "$PROGRAM" --help
expect_text out usage

# Every write to /dev/full fails.
if [ -w /dev/full ]; then
  expect_exit 3 sh -c '"$PROGRAM" timeline one.csv > /dev/full'
  expect_text err 'the output is incomplete'
fi
