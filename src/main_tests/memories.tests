// Whole outputs for a memory that wears out, is replaced or has a save cut.
import server/scenarios { CommandResult }
import ../main { run_tool }

with scenarios

test "a worn memory alone gives exit 1, and is listed with when it first failed" {
  input = """
    run 2027-01-08 06:00 for 1h
    supply 50mA
    memory 18 bytes 5 writes
    line up 12mA a
    outage 2027-01-08 06:30 for 1m
    """

  stdout = """
    The lines are pulsed in 1 group, and can hurry at 60 steps a minute.

    2027-01-08 06:00:00.000  power on
    2027-01-08 06:00:00.000  up: repeating the + pulse for 6:00
    2027-01-08 06:00:00.500  up: right at 6:00
    2027-01-08 06:11:00.004  MEMORY WORN OUT; stopping every line
    2027-01-08 06:30:00.000  POWER FAILED
    2027-01-08 06:31:00.000  power on
    2027-01-08 06:31:00.000  up: repeating the + pulse for 6:10
    2027-01-08 06:31:01.000  up: shows 6:10, 21 min slow; hurrying until 06:31
    2027-01-08 06:31:01.004  MEMORY WORN OUT; stopping every line

    Dials at 2027-01-08 07:00:00.000:
      up  a  6:10  50 min slow

    Supply: 12 mA at most, of 50 mA.
    Memory: 5 of 5 writes used on the most worn byte.

    To inspect:
      the memory, and then every dial
        worn out at 2027-01-08 06:11:00.004

    """

  expect run_tool(input) == CommandResult { exit_code: 1, stdout }
}

test "a worn memory and a fault that comes back are listed for inspection" {
  input = """
    run 2027-01-08 06:00 for 1h
    supply 20mA
    memory 18 bytes 5 writes
    line hall 10mA east
    open hall 2027-01-08 06:02 for 1m
    unplug hall east 2027-01-08 06:05 for 1m
    """

  ending = """
    To inspect:
      the memory, and then every dial
        worn out at 2027-01-08 06:11:00.004
      hall: east
        no clock answers 2 times, first at 2027-01-08 06:02:00.536

    """

  result = run_tool(input)
  expect result.exit_code == 1 and result.stdout.contains("hall  east  6:10  50 min slow")
  expect result.stdout.last_bytes(ending.size) == ending
}

test "a worn memory that's replaced leaves the list, and the clocks go again" {
  input = """
    run 2027-01-08 06:00 for 14m
    supply 50mA
    memory 18 bytes 4 writes
    line up 12mA north south
    replace memory 2027-01-08 06:10:30 for 1m
    """

  stdout = """
    The lines are pulsed in 1 group, and can hurry at 60 steps a minute.

    2027-01-08 06:00:00.000  power on
    2027-01-08 06:00:00.000  up: repeating the + pulse for 6:00
    2027-01-08 06:00:00.500  up: right at 6:00
    2027-01-08 06:09:00.004  MEMORY WORN OUT; stopping every line
    2027-01-08 06:10:30.000  POWER FAILED
    2027-01-08 06:11:30.000  memory replaced (4 of 4 writes used)
    2027-01-08 06:11:30.000  power on
    2027-01-08 06:11:30.000  up: repeating the + pulse for 6:08
    2027-01-08 06:11:31.000  up: shows 6:08, 3 min slow; hurrying until 06:11
    2027-01-08 06:11:33.516  up: right at 6:11

    Dials at 2027-01-08 06:14:00.000:
      up  north  6:14  right
      up  south  6:14  right

    Supply: 24 mA at most, of 50 mA.
    Memory: 3 of 4 writes used on the most worn byte.

    Nothing needs inspection.

    """

  expect run_tool(input) == CommandResult { stdout }
}

test "the positions outlast a cut pulse, outages and a second replacement" {
  input = """
    run 2027-01-08 06:00 for 20m
    supply 50mA
    line up 12mA north middle south
    replace memory 2027-01-08 06:04:00.236 for 2m
    outage 2027-01-08 06:05 for 2m
    outage 2027-01-08 06:07:00.100 for 3m
    replace memory 2027-01-08 06:08 for 1m
    replace memory 2027-01-08 06:19:30 for 1m
    """

  stdout = """
    The lines are pulsed in 1 group, and can hurry at 60 steps a minute.

    2027-01-08 06:00:00.000  power on
    2027-01-08 06:00:00.000  up: repeating the + pulse for 6:00
    2027-01-08 06:00:00.500  up: right at 6:00
    2027-01-08 06:04:00.236  up: + pulse cut off after 200 ms
    2027-01-08 06:04:00.236  POWER FAILED
    2027-01-08 06:06:00.236  memory replaced (1 of 100,000 writes used)
    2027-01-08 06:07:00.000  power on
    2027-01-08 06:07:00.000  up: repeating the + pulse for 6:04
    2027-01-08 06:07:00.100  up: + pulse cut off after 100 ms
    2027-01-08 06:07:00.100  POWER FAILED
    2027-01-08 06:09:00.000  memory replaced (0 of 100,000 writes used)
    2027-01-08 06:10:00.100  power on
    2027-01-08 06:10:01.000  up: repeating the + pulse for 6:04
    2027-01-08 06:10:02.000  up: shows 6:04, 6 min slow; hurrying until 06:10
    2027-01-08 06:10:07.536  up: right at 6:10
    2027-01-08 06:19:30.000  POWER FAILED

    Dials at 2027-01-08 06:20:00.000:
      up  north   6:19  1 min slow
      up  middle  6:19  1 min slow
      up  south   6:19  1 min slow

    Supply: 36 mA at most, of 50 mA.
    Memory: 1 of 100,000 writes used on the most worn byte.

    Nothing needs inspection.

    """

  expect run_tool(input) == CommandResult { stdout }
}

test "a new memory that wears out is listed with its own time" {
  input = """
    run 2027-01-08 06:00 for 30m
    supply 50mA
    memory 18 bytes 4 writes
    line up 12mA north south
    open up 2027-01-08 06:01:30 for 1m
    replace memory 2027-01-08 06:10:30 for 1m
    visit up 2027-01-08 06:11:30
    """

  stdout = """
    The lines are pulsed in 1 group, and can hurry at 60 steps a minute.

    2027-01-08 06:00:00.000  power on
    2027-01-08 06:00:00.000  up: repeating the + pulse for 6:00
    2027-01-08 06:00:00.500  up: right at 6:00
    2027-01-08 06:02:00.536  up: FAULT: no clock answers (0 mA); trying again each minute
    2027-01-08 06:03:00.500  up: current is normal again
    2027-01-08 06:03:01.000  up: shows 6:02, 1 min slow; hurrying until 06:03
    2027-01-08 06:03:01.516  up: right at 6:03
    2027-01-08 06:09:00.004  MEMORY WORN OUT; stopping every line
    2027-01-08 06:10:30.000  POWER FAILED
    2027-01-08 06:11:30.000  memory replaced (4 of 4 writes used)
    2027-01-08 06:11:30.000  power on
    2027-01-08 06:11:30.000  up: repeating the + pulse for 6:08
    2027-01-08 06:11:30.500  up: visited; signed off
    2027-01-08 06:11:31.000  up: shows 6:08, 3 min slow; hurrying until 06:11
    2027-01-08 06:11:33.516  up: right at 6:11
    2027-01-08 06:17:00.004  MEMORY WORN OUT; stopping every line

    Dials at 2027-01-08 06:30:00.000:
      up  north  6:16  14 min slow
      up  south  6:16  14 min slow

    Supply: 24 mA at most, of 50 mA.
    Memory: 4 of 4 writes used on the most worn byte.

    To inspect:
      the memory, and then every dial
        worn out at 2027-01-08 06:17:00.004

    """

  expect run_tool(input) == CommandResult { exit_code: 1, stdout }
}

test "after a cut save, the master goes on from the position before it" {
  input = """
    run 2027-01-08 06:00 for 150s
    supply 50mA
    memory 18 bytes 100 writes
    line up 12mA north south
    outage 2027-01-08 06:02:00.006 for 10s
    """

  stdout = """
    The lines are pulsed in 1 group, and can hurry at 60 steps a minute.

    2027-01-08 06:00:00.000  power on
    2027-01-08 06:00:00.000  up: repeating the + pulse for 6:00
    2027-01-08 06:00:00.000  up: + pulse, 24 mA
    2027-01-08 06:00:00.500  up: right at 6:00
    2027-01-08 06:01:00.036  up: - pulse, 24 mA
    2027-01-08 06:02:00.006  POWER FAILED
    2027-01-08 06:02:10.006  power on
    2027-01-08 06:02:11.000  up: repeating the - pulse for 6:01
    2027-01-08 06:02:11.000  up: - pulse, 24 mA
    2027-01-08 06:02:12.000  up: shows 6:01, 1 min slow; hurrying until 06:02
    2027-01-08 06:02:12.032  up: + pulse, 24 mA
    2027-01-08 06:02:12.532  up: right at 6:02

    Dials at 2027-01-08 06:02:30.000:
      up  north  6:02  right
      up  south  6:02  right

    Supply: 24 mA at most, of 50 mA.
    Memory: 2 of 100 writes used on the most worn byte.

    Nothing needs inspection.

    """

  expect run_tool(input, "--pulses") == CommandResult { stdout }
}
