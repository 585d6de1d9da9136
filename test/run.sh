#!/bin/sh
# Tests the output and exit codes of the built program, $PROGRAM. It runs in an empty folder.
set -eu

# Runs a command, saves what it prints in the files out and err, and checks its exit code.
expect_exit() {
  expected_code=$1
  shift
  code=0
  "$@" > out 2> err || code=$?
  if [ "$code" != "$expected_code" ]; then
    echo "$*: expected exit code $expected_code, but got $code: $(cat err)"
    exit 1
  fi
}

expect_text() {
  grep -qF -- "$2" "$1" || { echo "expected '$2' in $1, but got: $(cat "$1")"; exit 1; }
}

printf 'v 0 0 0\nv 1 0 0\nv 0 1 0\nvt 0 0\nf 1/1 2/1 3/1\n' > wall.obj
expect_exit 0 "$PROGRAM" wall.obj pieces/ --grid 0.5
expect_text pieces/piece-00000.json '"vertices":[[0,0,0,0,0],[2,0,0,0,0],[0,2,0,0,0]]'

expect_exit 2 "$PROGRAM" wall.obj pieces
expect_text err 'already exists'

expect_exit 2 "$PROGRAM" missing.obj other
expect_text err 'no such file or folder'

expect_exit 3 "$PROGRAM" wall.obj missing/other
expect_text err "couldn't save"

expect_exit 0 "$PROGRAM" --help
expect_text out usage
