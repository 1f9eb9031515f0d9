#!/bin/sh
# Runs the built program, $PROGRAM, on the example in the README.
set -eu
examples=$(dirname "$0")/../examples

code=0
"$PROGRAM" "$examples/storm.txt" > out || code=$?
[ "$code" = 1 ] || { echo "expected exit code 1, but got $code"; exit 1; }
diff "$examples/storm.expected" out
