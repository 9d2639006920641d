#!/bin/sh
# Tests the output and exit codes of the built program, $PROGRAM. It runs in an empty folder.
set -eu

# Runs a command, saves what it prints in the files out and err, and checks its exit code.
expect_exit() {
  expected_code=$1
  shift
  code=0
  "$@" > out 2> err || code=$?
  if [ "$code" != "$expected_code" ]; then
    echo "$*: expected exit code $expected_code, but got $code: $(cat err)"
    exit 1
  fi
}

expect_text() {
  grep -qF -- "$2" "$1" || { echo "expected '$2' in $1, but got: $(cat "$1")"; exit 1; }
}

printf '2 1\n2 1 0\n1 2 0\n0\n"Ada"\n"Bo"\n"Club"\n' > club.blt
expect_exit 0 "$PROGRAM" --method gregory club.blt
expect_text out 'Ada  in round 1'

expect_exit 2 "$PROGRAM" --method gregory missing.blt
expect_text err 'no such file or folder'

expect_exit 0 "$PROGRAM" --help
expect_text out usage

# A sheet that couldn't be written mustn't look like a finished count.
if [ -w /dev/full ]; then
  expect_exit 4 sh -c '"$PROGRAM" --method gregory club.blt > /dev/full'
  expect_text err 'the count sheet is incomplete'
fi
