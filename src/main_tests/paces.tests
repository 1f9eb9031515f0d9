// Whole outputs for lines that have a pace: how it's announced, and the beats in which they step.
import server/scenarios { CommandResult }
import ../main { run_tool }

with scenarios

test "the paces that are below full speed are named, in the order that their lines were declared" {
  input = """
    run 2027-01-08 06:00 for 10m
    supply 100mA
    line up 12mA north south
    line tower 45mA face
    line down 12mA east
    hands up 4:00
    hands tower 6:07
    hands down 5:00
    pace down 30
    pace tower 5
    pace up 57
    """

  stdout = """
    The lines are pulsed in 2 groups, and can hurry at 57 steps a minute.
    tower is limited to 5 steps a minute.
    down is limited to 30 steps a minute.

    2027-01-08 06:00:00.000  power on
    2027-01-08 06:00:00.000  up: repeating the + pulse for 4:00
    2027-01-08 06:00:00.000  tower: repeating the - pulse for 6:07
    2027-01-08 06:00:00.000  down: repeating the + pulse for 5:00
    2027-01-08 06:00:01.052  up: shows 4:00, 120 min slow; hurrying until 06:02
    2027-01-08 06:00:01.052  tower: shows 6:07, 7 min fast; waiting until 06:07
    2027-01-08 06:00:01.052  down: shows 5:00, 60 min slow; hurrying until 06:02
    2027-01-08 06:02:03.681  down: right at 6:02
    2027-01-08 06:02:08.945  up: right at 6:02
    2027-01-08 06:07:00.000  tower: right at 6:07

    Dials at 2027-01-08 06:10:00.000:
      up     north  6:10  right
      up     south  6:10  right
      tower  face   6:10  right
      down   east   6:10  right

    Supply: 45 mA at most, of 100 mA.
    Memory: 2 of 100,000 writes used on the most worn byte.

    Nothing needs inspection.

    """

  expect run_tool(input) == CommandResult { stdout }
}

test "a tower catches up at its pace, while the platform hurries at full speed" {
  input = """
    run 2027-01-08 06:00 for 3h
    supply 100mA
    line up 12mA north south
    line tower 45mA face
    pace tower 12
    outage 2027-01-08 06:15:30 for 2h10m
    """

  stdout = """
    The lines are pulsed in 2 groups, and can hurry at 57 steps a minute.
    tower is limited to 12 steps a minute.

    2027-01-08 06:00:00.000  power on
    2027-01-08 06:00:00.000  up: repeating the + pulse for 6:00
    2027-01-08 06:00:00.000  tower: repeating the + pulse for 6:00
    2027-01-08 06:00:00.500  tower: right at 6:00
    2027-01-08 06:00:01.000  up: right at 6:00
    2027-01-08 06:15:30.000  POWER FAILED
    2027-01-08 08:25:30.000  power on
    2027-01-08 08:25:30.526  up: repeating the - pulse for 6:15
    2027-01-08 08:25:30.526  tower: repeating the - pulse for 6:15
    2027-01-08 08:25:31.578  up: shows 6:15, 130 min slow; hurrying until 08:27
    2027-01-08 08:25:31.578  tower: shows 6:15, 130 min slow; hurrying until 08:37
    2027-01-08 08:27:50.497  up: right at 8:27
    2027-01-08 08:37:20.527  tower: right at 8:37

    Dials at 2027-01-08 09:00:00.000:
      up     north  9:00  right
      up     south  9:00  right
      tower  face   9:00  right

    Supply: 45 mA at most, of 100 mA.
    Memory: 3 of 100,000 writes used on the most worn byte.

    Nothing needs inspection.

    """

  expect run_tool(input) == CommandResult { stdout }
}

test "a pace of 7 steps in beats 0, 8, 16, 24, 32, 40 and 48 of 57" {
  input = """
    run 2027-01-08 06:00 for 90s
    supply 100mA
    line up 12mA north south
    line tower 45mA face
    hands up 5:57
    hands tower 5:53
    pace tower 7
    """

  stdout = """
    The lines are pulsed in 2 groups, and can hurry at 57 steps a minute.
    tower is limited to 7 steps a minute.

    2027-01-08 06:00:00.000  power on
    2027-01-08 06:00:00.000  up: repeating the - pulse for 5:57
    2027-01-08 06:00:00.000  tower: repeating the - pulse for 5:53
    2027-01-08 06:00:00.000  tower: - pulse, 45 mA
    2027-01-08 06:00:00.500  up: - pulse, 24 mA
    2027-01-08 06:00:01.052  up: shows 5:57, 3 min slow; hurrying until 06:00
    2027-01-08 06:00:01.052  tower: shows 5:53, 7 min slow; hurrying until 06:01
    2027-01-08 06:00:01.092  up: + pulse, 24 mA
    2027-01-08 06:00:02.145  up: - pulse, 24 mA
    2027-01-08 06:00:03.197  up: + pulse, 24 mA
    2027-01-08 06:00:03.697  up: right at 6:00
    2027-01-08 06:00:08.461  tower: + pulse, 45 mA
    2027-01-08 06:00:16.882  tower: - pulse, 45 mA
    2027-01-08 06:00:25.303  tower: + pulse, 45 mA
    2027-01-08 06:00:33.724  tower: - pulse, 45 mA
    2027-01-08 06:00:42.145  tower: + pulse, 45 mA
    2027-01-08 06:00:50.566  tower: - pulse, 45 mA
    2027-01-08 06:01:00.040  tower: + pulse, 45 mA
    2027-01-08 06:01:00.540  up: - pulse, 24 mA
    2027-01-08 06:01:08.461  tower: - pulse, 45 mA
    2027-01-08 06:01:08.961  tower: right at 6:01

    Dials at 2027-01-08 06:01:30.000:
      up     north  6:01  right
      up     south  6:01  right
      tower  face   6:01  right

    Supply: 45 mA at most, of 100 mA.
    Memory: 1 of 100,000 writes used on the most worn byte.

    Nothing needs inspection.

    """

  expect run_tool(input, "--pulses") == CommandResult { stdout }
}

test "a line with no beat left in this minute is right in the next" {
  input = """
    run 2027-01-08 06:00 for 190s
    supply 100mA
    line tower 45mA face
    pace tower 2
    outage 2027-01-08 06:00:50 for 50s
    """

  stdout = """
    The lines are pulsed in 1 group, and can hurry at 60 steps a minute.
    tower is limited to 2 steps a minute.

    2027-01-08 06:00:00.000  power on
    2027-01-08 06:00:00.000  tower: repeating the + pulse for 6:00
    2027-01-08 06:00:00.000  tower: + pulse, 45 mA
    2027-01-08 06:00:00.500  tower: right at 6:00
    2027-01-08 06:00:50.000  POWER FAILED
    2027-01-08 06:01:40.000  power on
    2027-01-08 06:01:40.000  tower: repeating the + pulse for 6:00
    2027-01-08 06:01:40.000  tower: + pulse, 45 mA
    2027-01-08 06:01:41.000  tower: shows 6:00, 1 min slow; hurrying until 06:02
    2027-01-08 06:02:00.036  tower: - pulse, 45 mA
    2027-01-08 06:02:30.036  tower: + pulse, 45 mA
    2027-01-08 06:02:30.536  tower: right at 6:02
    2027-01-08 06:03:00.036  tower: - pulse, 45 mA

    Dials at 2027-01-08 06:03:10.000:
      tower  face  6:03  right

    Supply: 45 mA at most, of 100 mA.
    Memory: 1 of 100,000 writes used on the most worn byte.

    Nothing needs inspection.

    """

  expect run_tool(input, "--pulses") == CommandResult { stdout }
}

test "a cut step is repeated at once, whatever the pace" {
  input = """
    run 2027-01-08 06:00 for 70s
    supply 100mA
    line tower 45mA face
    hands tower 5:57
    pace tower 4
    outage 2027-01-08 06:00:15.100 for 5s
    """

  stdout = """
    The lines are pulsed in 1 group, and can hurry at 60 steps a minute.
    tower is limited to 4 steps a minute.

    2027-01-08 06:00:00.000  power on
    2027-01-08 06:00:00.000  tower: repeating the - pulse for 5:57
    2027-01-08 06:00:00.000  tower: - pulse, 45 mA
    2027-01-08 06:00:01.000  tower: shows 5:57, 3 min slow; hurrying until 06:00
    2027-01-08 06:00:15.036  tower: + pulse, 45 mA
    2027-01-08 06:00:15.100  tower: + pulse cut off after 64 ms
    2027-01-08 06:00:15.100  POWER FAILED
    2027-01-08 06:00:20.100  power on
    2027-01-08 06:00:21.000  tower: repeating the + pulse for 5:58
    2027-01-08 06:00:21.000  tower: + pulse, 45 mA
    2027-01-08 06:00:22.000  tower: shows 5:58, 2 min slow; hurrying until 06:00
    2027-01-08 06:00:30.036  tower: - pulse, 45 mA
    2027-01-08 06:00:45.036  tower: + pulse, 45 mA
    2027-01-08 06:00:45.536  tower: right at 6:00
    2027-01-08 06:01:00.036  tower: - pulse, 45 mA

    Dials at 2027-01-08 06:01:10.000:
      tower  face  6:01  right

    Supply: 45 mA at most, of 100 mA.
    Memory: 1 of 100,000 writes used on the most worn byte.

    Nothing needs inspection.

    """

  expect run_tool(input, "--pulses") == CommandResult { stdout }
}

test "a shorted line is tried each minute, and then catches up at its pace" {
  input = """
    run 2027-01-08 06:00 for 20m
    supply 100mA
    line up 12mA north south
    pace up 3
    short up 2027-01-08 06:01:30 for 8m
    visit up 2027-01-08 06:11:10
    """

  stdout = """
    The lines are pulsed in 1 group, and can hurry at 60 steps a minute.
    up is limited to 3 steps a minute.

    2027-01-08 06:00:00.000  power on
    2027-01-08 06:00:00.000  up: repeating the + pulse for 6:00
    2027-01-08 06:00:00.500  up: right at 6:00
    2027-01-08 06:02:00.536  up: FAULT: short circuit (36 mA); trying again each minute
    2027-01-08 06:10:00.500  up: current is normal again
    2027-01-08 06:10:01.000  up: shows 6:02, 8 min slow; hurrying until 06:13
    2027-01-08 06:11:10.000  up: visited; signed off
    2027-01-08 06:13:40.536  up: right at 6:13

    Dials at 2027-01-08 06:20:00.000:
      up  north  6:20  right
      up  south  6:20  right

    Supply: 36 mA at most, of 100 mA.
    Memory: 1 of 100,000 writes used on the most worn byte.

    Nothing needs inspection.

    """

  expect run_tool(input) == CommandResult { stdout }
}

test "from the same hands, a line at full speed hurries and one with a pace of 2 waits" {
  input = """
    run 2027-01-08 06:00 for 6h
    supply 100mA
    line up 12mA north south
    line tower 45mA face
    hands up 11:20
    hands tower 11:20
    pace tower 2
    """

  stdout = """
    The lines are pulsed in 2 groups, and can hurry at 57 steps a minute.
    tower is limited to 2 steps a minute.

    2027-01-08 06:00:00.000  power on
    2027-01-08 06:00:00.000  up: repeating the + pulse for 11:20
    2027-01-08 06:00:00.000  tower: repeating the + pulse for 11:20
    2027-01-08 06:00:01.052  up: shows 11:20, 320 min fast; hurrying until 06:07
    2027-01-08 06:00:01.052  tower: shows 11:20, 320 min fast; waiting until 11:20
    2027-01-08 06:07:08.937  up: right at 6:07
    2027-01-08 11:20:00.000  tower: right at 11:20

    Dials at 2027-01-08 12:00:00.000:
      up     north  12:00  right
      up     south  12:00  right
      tower  face   12:00  right

    Supply: 45 mA at most, of 100 mA.
    Memory: 8 of 100,000 writes used on the most worn byte.

    Nothing needs inspection.

    """

  expect run_tool(input) == CommandResult { stdout }
}
