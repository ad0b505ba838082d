#!/bin/sh
# Tests the output and exit codes of the built program, $PROGRAM. It runs in an empty folder.
set -eu
tests=$(dirname "$0")

# Runs a command, saves what it prints in the files out and err, and checks its exit code.
expect_exit() {
  expected_code=$1
  shift
  code=0
  "$@" > out 2> err || code=$?
  if [ "$code" != "$expected_code" ]; then
    echo "$*: expected exit code $expected_code, but got $code: $(cat err)"
    exit 1
  fi
}

expect_text() {
  grep -qF -- "$2" "$1" || { echo "expected '$2' in $1, but got: $(cat "$1")"; exit 1; }
}

# Each NAME.out is what NAME.txt prints.
for expected in "$tests"/../examples/*.out "$tests"/*/*.out; do
  plan=${expected%.out}.txt
  expect_exit 0 "$PROGRAM" "$plan"
  diff "$expected" out
  expect_exit 0 "$PROGRAM" < "$plan"
  diff "$expected" out
  expect_exit 0 "$PROGRAM" - < "$plan"
  diff "$expected" out
done

# Each NAME.short is what it prints with --short.
for expected in "$tests"/*/*.short; do
  plan=${expected%.short}.txt
  expect_exit 0 "$PROGRAM" --short "$plan"
  diff "$expected" out
  expect_exit 0 "$PROGRAM" "$plan" --short
  diff "$expected" out
  expect_exit 0 "$PROGRAM" --short < "$plan"
  diff "$expected" out
done

# README.md's first example shows the whole of a plan and its layout.
readme=$(sed 's/^    //' "$tests"/../README.md)
for shown in "$tests"/../examples/closet.*; do
  case $readme in
    *"$(cat "$shown")"*) ;;
    *) echo "README.md doesn't show $shown as it is"; exit 1 ;;
  esac
done

echo 'tile 300' > short
expect_exit 1 "$PROGRAM" short
expect_text err 'line 1: expected'

expect_exit 2 "$PROGRAM" missing
expect_text err 'no such file or folder'

expect_exit 0 "$PROGRAM" --help
expect_text out 'corner X Y'
expect_text out 'stagger SHIFT ...'
expect_text out 'With --short'
