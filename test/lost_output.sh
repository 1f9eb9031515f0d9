#!/bin/sh
# Runs the built program, $PROGRAM, with output that can't be written.
set -eu
storm=$(dirname "$0")/../examples/storm.txt
warning="The program couldn't write its standard output."

# Each of these runs a command with its standard output spoiled in one way.
full() { "$@" > /dev/full; }
closed() { "$@" >&-; }
with_room() { (ulimit -f "$1"; shift; exec "$@" > out); }  # in blocks of 512 bytes

# Runs a command, and checks its exit code and all that it says on standard error.
expect_end() {
  wanted="$1: $2"
  shift 2
  code=0
  said=$("$@" 2>&1) || code=$?
  if [ "$code: $said" != "$wanted" ]; then
    echo "$*: expected [$wanted], but got [$code: $said]"
    exit 1
  fi
}

expect_end 101 "$warning" with_room 2 "$PROGRAM" "$storm"
expect_end 101 "$warning" full "$PROGRAM" "$storm"
expect_end 101 "$warning" closed "$PROGRAM" "$storm"
