#!/bin/sh
# Tests the output and exit codes of the built program, $PROGRAM. It runs in an empty folder.
set -eu

# Runs a command, saves what it prints in the files out and err, and checks its exit code.
expect_exit() {
  expected_code=$1
  shift
  code=0
  "$@" > out 2> err || code=$?
  if [ "$code" != "$expected_code" ]; then
    echo "$*: expected exit code $expected_code, but got $code: $(cat err)"
    exit 1
  fi
}

expect_text() {
  grep -qF -- "$2" "$1" || { echo "expected '$2' in $1, but got: $(cat "$1")"; exit 1; }
}

printf 'section sport\nserver fan follows sport\nat 1s comment sport ann Goal!\n' > in
expect_exit 0 "$PROGRAM" run in
expect_text out 'round 10  sport  ann: Goal!'

expect_exit 0 "$PROGRAM" page in
expect_text out 'ann #1 in sport: Goal!'

expect_exit 2 "$PROGRAM" page in --at '1m 30s'
expect_text err 'expected a time'

expect_exit 2 "$PROGRAM" run missing
expect_text err 'no such file or folder'

printf 'section \377\n' > bytes
expect_exit 2 "$PROGRAM" run bytes
expect_text err "isn't UTF-8"

expect_exit 3 sh -c '"$PROGRAM" run in > /dev/full'
expect_text err 'the output is incomplete'

expect_exit 3 sh -c '"$PROGRAM" page in > /dev/full'
expect_text err 'the output is incomplete'

expect_exit 0 "$PROGRAM" --help
expect_text out usage
