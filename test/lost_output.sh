#!/bin/sh
# Runs the built program, $PROGRAM, with output that can't be written.
set -eu
storm=$(dirname "$0")/../examples/storm.txt
warning="The program couldn't write its standard output."

# Each of these runs a command with its standard output spoiled in one way.
full() { "$@" > /dev/full; }
closed() { "$@" >&-; }
with_room() { (ulimit -f "$1"; shift; exec "$@" > out); }  # in blocks of 512 bytes
piped_to() {
  reader=$1
  shift
  { status=0; "$@" || status=$?; echo "$status" > status; } | sh -c "$reader"
  return "$(cat status)"
}

# Runs a command, and checks its exit code and all that it says on standard error.
expect_end() {
  wanted="$1: $2"
  shift 2
  code=0
  said=$("$@" 2>&1) || code=$?
  if [ "$code: $said" != "$wanted" ]; then
    echo "$*: expected [$wanted], but got [$code: $said]"
    exit 1
  fi
}

# With every pulse, these two logs are far longer than any buffer.
printf 'run 2027-01-08 06:00 for 30d\nsupply 50mA\nline up 12mA a\n' > healthy
{ cat healthy; echo 'short up 2027-01-08 07:00 for 1h'; } > faulty
echo 'snow' > refused

for spoiled in full closed 'with_room 0'; do
  for scenario in "$storm" healthy faulty; do
    expect_end 101 "$warning" $spoiled "$PROGRAM" "$scenario"
    expect_end 101 "$warning" $spoiled "$PROGRAM" --pulses "$scenario"
  done

  expect_end 101 "$warning" $spoiled "$PROGRAM" --help
  expect_end 2 "$("$PROGRAM" refused 2>&1)" $spoiled "$PROGRAM" refused
done

# Checks that the run ends with this code if its report just fits, and with 101 if it doesn't.
expect_whole_or_lost() {
  whole_code=$1
  shift
  "$PROGRAM" "$@" > whole || true
  needed=$(( ($(wc -c < whole) + 511) / 512 ))
  for blocks in $((needed / 2)) $((needed - 1)); do
    expect_end 101 "$warning" with_room "$blocks" "$PROGRAM" "$@"
  done

  expect_end "$whole_code" "" with_room "$needed" "$PROGRAM" "$@"
  cmp whole out
}

expect_end 101 "$warning" with_room 2 "$PROGRAM" "$storm"
expect_whole_or_lost 1 "$storm"
expect_whole_or_lost 0 --pulses healthy
expect_whole_or_lost 1 --pulses faulty

# A reader that's slow loses nothing, and one that has gone ends the command quietly.
expect_end 1 "" piped_to 'sleep 3; cat > out' "$PROGRAM" --pulses faulty
cmp whole out
expect_end 141 "" piped_to true "$PROGRAM" --pulses faulty

# It's the same if SIGPIPE is ignored, even for a report that's only written as the run ends.
mkfifo pipe
exec 3<> pipe 4> pipe 3<&-
unread() { (trap '' PIPE; exec "$@" >&4); }
for scenario in "$storm" healthy faulty; do
  expect_end 141 "" unread "$PROGRAM" "$scenario"
done
