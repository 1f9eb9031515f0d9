#!/bin/sh
# Runs the built program, $PROGRAM, on the examples in the README.
set -eu
top=$(dirname "$0")/..

# Runs a scenario that has something to inspect, and compares its output with a file.
expect_output() {
  code=0
  "$PROGRAM" "$1" > out || code=$?
  [ "$code" = 1 ] || { echo "expected exit code 1, but got $code"; exit 1; }
  diff "$2" out
}

# Prints the lines of the README that are between these two.
between() { sed -n "/^$1\$/,/^$2\$/p" "$top/README.md" | sed '1d;$d'; }

between "tmp.main <<'END'" END > scenario
between '```text' '```' > shown
expect_output scenario shown

expect_output "$top/examples/storm.txt" "$top/examples/storm.expected"
