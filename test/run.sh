#!/bin/sh
# Tests the output and exit codes of the built program, $PROGRAM. It runs in an empty folder.
set -eu
examples=$(dirname "$0")/../examples

# Runs a command, saves what it prints in the files out and err, and checks its exit code.
expect_exit() {
  expected_code=$1
  shift
  code=0
  "$@" > out 2> err || code=$?
  if [ "$code" != "$expected_code" ]; then
    echo "$*: expected exit code $expected_code, but got $code: $(cat err)"
    exit 1
  fi
}

expect_text() {
  grep -qF -- "$2" "$1" || { echo "expected '$2' in $1, but got: $(cat "$1")"; exit 1; }
}

# README.md's first two races.
expect_exit 0 "$PROGRAM" "$examples/club.rovers" --seed 5 -o race.svg
expect_exit 0 "$PROGRAM" "$examples/club.rovers" --ground "$examples/yard.ground" -o race.svg
sed -n 's/^    //; /^place .* result$/,/^Every/p' "$examples/../README.md" | diff - out
expect_text race.svg '1. Twin bogies'
expect_text out 'joint limit: bogie at 30° nose up'

expect_exit 2 "$PROGRAM" missing --ground "$examples/yard.ground"
expect_text err 'no such file or folder'

expect_exit 0 "$PROGRAM" --help
expect_text out usage

# README.md's example of choosing an arm's length.
expect_exit 0 "$PROGRAM" "$examples/reach.rovers" --trials 20 --rocks 220 -o race.svg
sed -n 's/^    //; /^place .* worst seed/,/^Skipped/p' "$examples/../README.md" | diff - out
expect_text race.svg '1. Long bogie (middle 240)'
expect_text race.svg 'on seed 12,'
