#!/bin/sh
# Tests the output and exit codes of the built program, $PROGRAM. It runs in an empty folder.
set -eu

# Runs a command, saves what it prints in the files out and err, and checks its exit code.
expect_exit() {
  expected_code=$1
  shift
  code=0
  "$@" > out 2> err || code=$?
  if [ "$code" != "$expected_code" ]; then
    echo "$*: expected exit code $expected_code, but got $code: $(cat err)"
    exit 1
  fi
}

expect_text() {
  grep -qF -- "$2" "$1" || { echo "expected '$2' in $1, but got: $(cat "$1")"; exit 1; }
}

echo 'a1 k1 a2 k2 a3 k3 a4 k4 a5 k5 a6 k6 a7 k7 a8 k8 a9 k9 a10 k10 a11' > game
expect_exit 0 "$PROGRAM" game
expect_text out 'Black has won.'

expect_exit 1 "$PROGRAM" --puzzle game

# The deepest search, on a game that needs all of it.
cat > deep <<END
g6 g7 f8 f7 i6 h7 i7 j5 i5 h8 i8 i9 h9 j4 i4 g10
END
expect_exit 0 "$PROGRAM" --depth 9 deep
expect_text out 'Black wins in 9 moves'

# Input has no size limit.
yes '# a comment' | head -n 1000000 | cat - game > long
expect_exit 0 "$PROGRAM" long
expect_text out 'Black has won.'

expect_exit 2 "$PROGRAM" missing
expect_text err 'no such file or folder'

expect_exit 0 "$PROGRAM" --help
expect_text out usage
