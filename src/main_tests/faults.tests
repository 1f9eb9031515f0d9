// Whole outputs for shorts, breaks and unplugged dials: when each is logged, and how it's counted
// on the inspection list.
import server/scenarios { CommandResult }
import ../main { run_tool }

with scenarios

test "a fault on only the second line is listed, and gives exit 1" {
  input = """
    run 2027-01-08 06:00 for 1h
    supply 50mA
    line up 12mA a
    line down 12mA b
    open down 2027-01-08 06:05 for 2m
    """

  stdout = """
    The lines are pulsed in 1 group, and can hurry at 60 steps a minute.

    2027-01-08 06:00:00.000  power on
    2027-01-08 06:00:00.000  up: repeating the + pulse for 6:00
    2027-01-08 06:00:00.000  down: repeating the + pulse for 6:00
    2027-01-08 06:00:00.500  up: right at 6:00
    2027-01-08 06:00:00.500  down: right at 6:00
    2027-01-08 06:05:00.540  down: FAULT: no clock answers (0 mA); trying again each minute
    2027-01-08 06:07:00.540  down: current is normal again
    2027-01-08 06:07:01.000  down: shows 6:05, 2 min slow; hurrying until 06:07
    2027-01-08 06:07:02.540  down: right at 6:07

    Dials at 2027-01-08 07:00:00.000:
      up    a  7:00  right
      down  b  7:00  right

    Supply: 24 mA at most, of 50 mA.
    Memory: 1 of 100,000 writes used on the most worn byte.

    To inspect:
      down: b
        no clock answers at 2027-01-08 06:05:00.540

    """

  expect run_tool(input) == CommandResult { exit_code: 1, stdout }
}

test "each different fault on a line is listed, with the number of missing clocks" {
  input = """
    run 2027-01-08 06:00 for 1h
    supply 50mA
    line up 12mA a b c
    short up 2027-01-08 06:05 for 1m
    unplug up a 2027-01-08 06:20 for 2m
    unplug up c 2027-01-08 06:20 for 2m
    """

  stdout = """
    The lines are pulsed in 1 group, and can hurry at 60 steps a minute.

    2027-01-08 06:00:00.000  power on
    2027-01-08 06:00:00.000  up: repeating the + pulse for 6:00
    2027-01-08 06:00:00.500  up: right at 6:00
    2027-01-08 06:05:00.536  up: FAULT: short circuit (48 mA); trying again each minute
    2027-01-08 06:06:00.500  up: current is normal again
    2027-01-08 06:06:01.000  up: shows 6:05, 1 min slow; hurrying until 06:06
    2027-01-08 06:06:01.536  up: right at 6:06
    2027-01-08 06:20:00.536  up: FAULT: 2 of 3 clocks missing (12 mA); driving the rest
    2027-01-08 06:22:00.536  up: current is normal again

    Dials at 2027-01-08 07:00:00.000:
      up  a  6:58  2 min slow
      up  b  7:00  right
      up  c  6:58  2 min slow

    Supply: 48 mA at most, of 50 mA.
    Memory: 1 of 100,000 writes used on the most worn byte.

    To inspect:
      up: a, b, c
        short circuit at 2027-01-08 06:05:00.536
        2 of 3 clocks missing at 2027-01-08 06:20:00.536

    """

  expect run_tool(input) == CommandResult { exit_code: 1, stdout }
}

test "a short that meets only a pulse that's cut off needs no inspection" {
  input = """
    run 2027-01-08 06:00 for 10m
    supply 50mA
    line up 12mA a b c
    short up 2027-01-08 06:02 for 1s
    outage 2027-01-08 06:02:00.400 for 5s
    """

  stdout = """
    The lines are pulsed in 1 group, and can hurry at 60 steps a minute.

    2027-01-08 06:00:00.000  power on
    2027-01-08 06:00:00.000  up: repeating the + pulse for 6:00
    2027-01-08 06:00:00.500  up: right at 6:00
    2027-01-08 06:02:00.400  up: + pulse cut off after 364 ms
    2027-01-08 06:02:00.400  POWER FAILED
    2027-01-08 06:02:05.400  power on
    2027-01-08 06:02:06.000  up: repeating the + pulse for 6:02
    2027-01-08 06:02:06.500  up: right at 6:02

    Dials at 2027-01-08 06:10:00.000:
      up  a  6:10  right
      up  b  6:10  right
      up  c  6:10  right

    Supply: 48 mA at most, of 50 mA.
    Memory: 1 of 100,000 writes used on the most worn byte.

    Nothing needs inspection.

    """

  expect run_tool(input) == CommandResult { stdout }
}

test "a short that lasts through two outages is logged three times, and listed once" {
  input = """
    run 2027-01-08 06:00 for 1h
    supply 50mA
    line up 12mA a b c
    short up 2027-01-08 06:02 for 30m
    outage 2027-01-08 06:10 for 1m
    outage 2027-01-08 06:20 for 1m
    """

  stdout = """
    The lines are pulsed in 1 group, and can hurry at 60 steps a minute.

    2027-01-08 06:00:00.000  power on
    2027-01-08 06:00:00.000  up: repeating the + pulse for 6:00
    2027-01-08 06:00:00.500  up: right at 6:00
    2027-01-08 06:02:00.536  up: FAULT: short circuit (48 mA); trying again each minute
    2027-01-08 06:10:00.000  POWER FAILED
    2027-01-08 06:11:00.000  power on
    2027-01-08 06:11:00.000  up: repeating the + pulse for 6:02
    2027-01-08 06:11:00.500  up: FAULT: short circuit (48 mA); trying again each minute
    2027-01-08 06:20:00.000  POWER FAILED
    2027-01-08 06:21:00.000  power on
    2027-01-08 06:21:00.000  up: repeating the + pulse for 6:02
    2027-01-08 06:21:00.500  up: FAULT: short circuit (48 mA); trying again each minute
    2027-01-08 06:32:00.500  up: current is normal again
    2027-01-08 06:32:01.000  up: shows 6:02, 30 min slow; hurrying until 06:32
    2027-01-08 06:32:30.536  up: right at 6:32

    Dials at 2027-01-08 07:00:00.000:
      up  a  7:00  right
      up  b  7:00  right
      up  c  7:00  right

    Supply: 48 mA at most, of 50 mA.
    Memory: 1 of 100,000 writes used on the most worn byte.

    To inspect:
      up: a, b, c
        short circuit at 2027-01-08 06:02:00.536

    """

  expect run_tool(input) == CommandResult { exit_code: 1, stdout }
}

test "a healthy pulse ends a fault, even if it's the first after an outage" {
  input = """
    run 2027-01-08 06:00 for 1h
    supply 50mA
    line up 12mA a b c
    short up 2027-01-08 06:02 for 19m
    outage 2027-01-08 06:10 for 1m
    outage 2027-01-08 06:20 for 2m
    short up 2027-01-08 06:30 for 3m
    """

  stdout = """
    The lines are pulsed in 1 group, and can hurry at 60 steps a minute.

    2027-01-08 06:00:00.000  power on
    2027-01-08 06:00:00.000  up: repeating the + pulse for 6:00
    2027-01-08 06:00:00.500  up: right at 6:00
    2027-01-08 06:02:00.536  up: FAULT: short circuit (48 mA); trying again each minute
    2027-01-08 06:10:00.000  POWER FAILED
    2027-01-08 06:11:00.000  power on
    2027-01-08 06:11:00.000  up: repeating the + pulse for 6:02
    2027-01-08 06:11:00.500  up: FAULT: short circuit (48 mA); trying again each minute
    2027-01-08 06:20:00.000  POWER FAILED
    2027-01-08 06:22:00.000  power on
    2027-01-08 06:22:00.000  up: repeating the + pulse for 6:02
    2027-01-08 06:22:01.000  up: shows 6:02, 20 min slow; hurrying until 06:22
    2027-01-08 06:22:20.536  up: right at 6:22
    2027-01-08 06:30:00.536  up: FAULT: short circuit (48 mA); trying again each minute
    2027-01-08 06:33:00.500  up: current is normal again
    2027-01-08 06:33:01.000  up: shows 6:30, 3 min slow; hurrying until 06:33
    2027-01-08 06:33:03.536  up: right at 6:33

    Dials at 2027-01-08 07:00:00.000:
      up  a  7:00  right
      up  b  7:00  right
      up  c  7:00  right

    Supply: 48 mA at most, of 50 mA.
    Memory: 1 of 100,000 writes used on the most worn byte.

    To inspect:
      up: a, b, c
        short circuit 2 times, first at 2027-01-08 06:02:00.536

    """

  expect run_tool(input) == CommandResult { exit_code: 1, stdout }
}

test "a fault that clears and returns in the dark counts once" {
  input = """
    run 2027-01-08 06:00 for 1h
    supply 50mA
    line up 12mA a b c
    unplug up b 2027-01-08 06:02 for 9m
    outage 2027-01-08 06:10 for 5m
    unplug up b 2027-01-08 06:13 for 7m
    """

  stdout = """
    The lines are pulsed in 1 group, and can hurry at 60 steps a minute.

    2027-01-08 06:00:00.000  power on
    2027-01-08 06:00:00.000  up: repeating the + pulse for 6:00
    2027-01-08 06:00:00.500  up: right at 6:00
    2027-01-08 06:02:00.536  up: FAULT: 1 of 3 clocks missing (24 mA); driving the rest
    2027-01-08 06:10:00.000  POWER FAILED
    2027-01-08 06:15:00.000  power on
    2027-01-08 06:15:00.000  up: repeating the - pulse for 6:09
    2027-01-08 06:15:00.500  up: FAULT: 1 of 3 clocks missing (24 mA); driving the rest
    2027-01-08 06:15:01.000  up: shows 6:09, 6 min slow; hurrying until 06:15
    2027-01-08 06:15:06.536  up: right at 6:15
    2027-01-08 06:20:00.536  up: current is normal again

    Dials at 2027-01-08 07:00:00.000:
      up  a  7:00  right
      up  b  6:42  18 min slow
      up  c  7:00  right

    Supply: 36 mA at most, of 50 mA.
    Memory: 1 of 100,000 writes used on the most worn byte.

    To inspect:
      up: a, b, c
        1 of 3 clocks missing at 2027-01-08 06:02:00.536

    """

  expect run_tool(input) == CommandResult { exit_code: 1, stdout }
}

test "a pulse is cut if the power fails just as it ends, so its short isn't reported" {
  input = """
    run 2027-01-08 06:00 for 5m
    supply 100mA
    line up 12mA a
    short up 2027-01-08 06:00 for 10s
    outage 2027-01-08 06:00:00.500 for 10s
    """

  stdout = """
    The lines are pulsed in 1 group, and can hurry at 60 steps a minute.

    2027-01-08 06:00:00.000  power on
    2027-01-08 06:00:00.000  up: repeating the + pulse for 6:00
    2027-01-08 06:00:00.500  up: + pulse cut off after 500 ms
    2027-01-08 06:00:00.500  POWER FAILED
    2027-01-08 06:00:10.500  power on
    2027-01-08 06:00:11.000  up: repeating the + pulse for 6:00
    2027-01-08 06:00:11.500  up: right at 6:00

    Dials at 2027-01-08 06:05:00.000:
      up  a  6:05  right

    Supply: 24 mA at most, of 100 mA.
    Memory: 1 of 100,000 writes used on the most worn byte.

    Nothing needs inspection.

    """

  expect run_tool(input) == CommandResult { stdout }
}

test "a short or a break hides a missing clock, and a break hides a short" {
  input = """
    run 2027-01-08 06:00 for 10m
    supply 50mA
    line up 12mA north south
    unplug up north 2027-01-08 06:00:30 for 5m
    short up 2027-01-08 06:01:30 for 2m
    open up 2027-01-08 06:02:30 for 1m
    unplug up south 2027-01-08 06:03:30 for 2m
    """

  stdout = """
    The lines are pulsed in 1 group, and can hurry at 60 steps a minute.

    2027-01-08 06:00:00.000  power on
    2027-01-08 06:00:00.000  up: repeating the + pulse for 6:00
    2027-01-08 06:00:00.500  up: right at 6:00
    2027-01-08 06:01:00.536  up: FAULT: 1 of 2 clocks missing (12 mA); driving the rest
    2027-01-08 06:02:00.536  up: FAULT: short circuit (36 mA); trying again each minute
    2027-01-08 06:03:00.500  up: FAULT: no clock answers (0 mA); trying again each minute
    2027-01-08 06:06:00.500  up: current is normal again
    2027-01-08 06:06:01.000  up: shows 6:02, 4 min slow; hurrying until 06:06
    2027-01-08 06:06:04.536  up: right at 6:06

    Dials at 2027-01-08 06:10:00.000:
      up  north  6:08  2 min slow
      up  south  6:10  right

    Supply: 36 mA at most, of 50 mA.
    Memory: 1 of 100,000 writes used on the most worn byte.

    To inspect:
      up: north, south
        1 of 2 clocks missing at 2027-01-08 06:01:00.536
        short circuit at 2027-01-08 06:02:00.536
        no clock answers at 2027-01-08 06:03:00.500

    """

  expect run_tool(input) == CommandResult { exit_code: 1, stdout }
}
