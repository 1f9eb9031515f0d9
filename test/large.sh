#!/bin/sh
# Runs the built program, $PROGRAM, on a long history and on the most lines that it can drive.
set -eu

# Runs the scenario in the file `in`, and checks the exit code and how many dials end up right.
expect_run() {
  code=0
  "$PROGRAM" in > out || code=$?
  right=$(grep -c '  right$' out || true)
  if [ "$code" != "$1" ] || [ "$right" != "$2" ]; then
    echo "expected exit code $1 and $2 right dials, but got $code and $right"
    exit 1
  fi
}

when='function when() {
  return sprintf("%d-%02d-%02d %02d:%02d:%06.3f", 2027 + rand() * 10, 1 + rand() * 12,
    1 + rand() * 28, rand() * 24, rand() * 60, rand() * 2.1)
}'

# Ten years, with 50,000 outages and 10,000 shorts in no order. They start early in a minute, where
# they cut saves and pulses.
awk "$when"' BEGIN {
  srand(1)
  print "run 2027-01-01 00:00 for 3660d\nsupply 200mA\nmemory 2048 bytes 100000 writes"
  for (i = 0; i < 8; i++) print "line l" i " 12mA a b c d e"
  for (i = 0; i < 50000; i++) print "outage " when() " for " int(1 + rand() * 600) "s"
  for (i = 0; i < 10000; i++) print "short l" i % 8 " " when() " for " int(1 + rand() * 6000) "s"
}' > in
expect_run 1 40

# The same again, with paces from 2 to 51.
cp in unpaced
awk 'BEGIN { for (i = 0; i < 8; i++) print "pace l" i " " 2 + 7 * i }' >> in
expect_run 1 40

# The same years with a memory that wears out in hours, 20,000 replacements and 100,000 visits. On
# the last day every line is signed off, and a new memory each minute lets the clocks catch up.
sed 's/100000 writes/2 writes/' unpaced > in
awk "$when"' BEGIN {
  srand(2)
  for (i = 0; i < 10000; i++) print "unplug l" i % 8 " c " when() " for " int(1 + rand() * 6000) "s"
  for (i = 0; i < 20000; i++) print "replace memory " when() " for " int(1 + rand() * 600) "s"
  for (i = 0; i < 100000; i++) print "visit l" i % 8 " " when()
  for (i = 0; i < 60; i++) printf "replace memory 2037-01-07 23:%02d:50 for 1s\n", i
  for (i = 0; i < 8; i++) print "visit l" i " 2037-01-07 12:00"
}' >> in
expect_run 0 40

# A save for this many lines leaves room for just two beats in a minute.
awk 'BEGIN {
  print "run 2027-01-01 00:00 for 1d\nsupply 1000000mA\nmemory 65536 bytes 100000 writes"
  for (i = 0; i < 5894; i++) print "line l" i " 12mA a b"
  print "outage 2027-01-01 01:00:00.100 for 3h"
}' > in
expect_run 0 11788

echo "line one-more 12mA a" >> in
expect_run 2 0
