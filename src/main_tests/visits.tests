// Whole outputs for the lineman's visits: first the dials that he sets, and then what he puts on
// the inspection list and takes off it.
import server/scenarios { CommandResult }
import ../main { run_tool }

with scenarios

test "a visit sets a slow dial and signs off its line" {
  input = """
    run 2027-01-08 06:00 for 1h
    supply 50mA
    line up 12mA north middle south
    unplug up middle 2027-01-08 06:05:30 for 40m
    visit up 2027-01-08 06:45:30
    visit up 2027-01-08 07:00:00.001
    """

  stdout = """
    The lines are pulsed in 1 group, and can hurry at 60 steps a minute.

    2027-01-08 06:00:00.000  power on
    2027-01-08 06:00:00.000  up: repeating the + pulse for 6:00
    2027-01-08 06:00:00.500  up: right at 6:00
    2027-01-08 06:06:00.536  up: FAULT: 1 of 3 clocks missing (24 mA); driving the rest
    2027-01-08 06:45:30.000  up: middle set from 6:05 to 6:45
    2027-01-08 06:45:30.000  up: visited; signed off
    2027-01-08 06:46:00.536  up: current is normal again

    Dials at 2027-01-08 07:00:00.000:
      up  north   7:00  right
      up  middle  7:00  right
      up  south   7:00  right

    Supply: 36 mA at most, of 50 mA.
    Memory: 1 of 100,000 writes used on the most worn byte.

    Nothing needs inspection.

    """

  expect run_tool(input) == CommandResult { stdout }
}

test "a visit in the dark sets back the dials that a cut pulse stepped" {
  input = """
    run 2027-01-08 06:00 for 15m
    supply 50mA
    line up 12mA north middle south
    unplug up south 2027-01-08 06:00:30 for 2m
    outage 2027-01-08 06:05:00.236 for 5m
    visit up 2027-01-08 06:07
    """

  stdout = """
    The lines are pulsed in 1 group, and can hurry at 60 steps a minute.

    2027-01-08 06:00:00.000  power on
    2027-01-08 06:00:00.000  up: repeating the + pulse for 6:00
    2027-01-08 06:00:00.500  up: right at 6:00
    2027-01-08 06:01:00.536  up: FAULT: 1 of 3 clocks missing (24 mA); driving the rest
    2027-01-08 06:03:00.536  up: current is normal again
    2027-01-08 06:05:00.236  up: - pulse cut off after 200 ms
    2027-01-08 06:05:00.236  POWER FAILED
    2027-01-08 06:07:00.000  up: north set from 6:05 to 6:04
    2027-01-08 06:07:00.000  up: middle set from 6:05 to 6:04
    2027-01-08 06:07:00.000  up: south set from 6:02 to 6:04
    2027-01-08 06:07:00.000  up: visited; signed off
    2027-01-08 06:10:00.236  power on
    2027-01-08 06:10:01.000  up: repeating the - pulse for 6:05
    2027-01-08 06:10:02.000  up: shows 6:05, 5 min slow; hurrying until 06:10
    2027-01-08 06:10:06.536  up: right at 6:10

    Dials at 2027-01-08 06:15:00.000:
      up  north   6:15  right
      up  middle  6:15  right
      up  south   6:15  right

    Supply: 36 mA at most, of 50 mA.
    Memory: 1 of 100,000 writes used on the most worn byte.

    Nothing needs inspection.

    """

  expect run_tool(input) == CommandResult { stdout }
}

test "a visit in the middle of a hurry waits for the pulse to end" {
  input = """
    run 2027-01-08 06:00 for 30s
    supply 50mA
    line up 12mA north south
    hands up 5:55
    unplug up south 2027-01-08 06:00:01 for 2100ms
    visit up 2027-01-08 06:00:03.200
    """

  stdout = """
    The lines are pulsed in 1 group, and can hurry at 60 steps a minute.

    2027-01-08 06:00:00.000  power on
    2027-01-08 06:00:00.000  up: repeating the - pulse for 5:55
    2027-01-08 06:00:00.000  up: - pulse, 24 mA
    2027-01-08 06:00:01.000  up: shows 5:55, 5 min slow; hurrying until 06:00
    2027-01-08 06:00:01.036  up: + pulse, 12 mA
    2027-01-08 06:00:01.536  up: FAULT: 1 of 2 clocks missing (12 mA); driving the rest
    2027-01-08 06:00:02.036  up: - pulse, 12 mA
    2027-01-08 06:00:03.036  up: + pulse, 12 mA
    2027-01-08 06:00:03.536  up: south set from 5:55 to 5:58
    2027-01-08 06:00:03.536  up: visited; signed off
    2027-01-08 06:00:04.036  up: - pulse, 24 mA
    2027-01-08 06:00:04.536  up: current is normal again
    2027-01-08 06:00:05.036  up: + pulse, 24 mA
    2027-01-08 06:00:05.536  up: right at 6:00

    Dials at 2027-01-08 06:00:30.000:
      up  north  6:00  right
      up  south  6:00  right

    Supply: 24 mA at most, of 50 mA.
    Memory: 1 of 100,000 writes used on the most worn byte.

    Nothing needs inspection.

    """

  expect run_tool(input, "--pulses") == CommandResult { stdout }
}

test "a faulty line stays listed, and one that's signed off starts afresh" {
  input = """
    run 2027-01-08 06:00 for 20m
    supply 100mA
    line up 12mA north middle south
    line down 12mA east west
    unplug up north 2027-01-08 06:01:30 for 3m
    unplug up south 2027-01-08 06:07:30 for 1h
    short down 2027-01-08 06:01:30 for 2m
    short down 2027-01-08 06:05:30 for 5m
    short down 2027-01-08 06:10:40 for 1m
    visit down 2027-01-08 06:10:30
    visit up 2027-01-08 06:10:30
    """

  stdout = """
    The lines are pulsed in 1 group, and can hurry at 60 steps a minute.

    2027-01-08 06:00:00.000  power on
    2027-01-08 06:00:00.000  up: repeating the + pulse for 6:00
    2027-01-08 06:00:00.000  down: repeating the + pulse for 6:00
    2027-01-08 06:00:00.500  up: right at 6:00
    2027-01-08 06:00:00.500  down: right at 6:00
    2027-01-08 06:02:00.540  up: FAULT: 1 of 3 clocks missing (24 mA); driving the rest
    2027-01-08 06:02:00.540  down: FAULT: short circuit (36 mA); trying again each minute
    2027-01-08 06:04:00.540  down: current is normal again
    2027-01-08 06:04:01.000  down: shows 6:02, 2 min slow; hurrying until 06:04
    2027-01-08 06:04:02.540  down: right at 6:04
    2027-01-08 06:05:00.540  up: current is normal again
    2027-01-08 06:06:00.540  down: FAULT: short circuit (36 mA); trying again each minute
    2027-01-08 06:08:00.540  up: FAULT: 1 of 3 clocks missing (24 mA); driving the rest
    2027-01-08 06:10:30.000  up: north set from 6:06 to 6:10
    2027-01-08 06:10:30.000  up: visited; still faulty
    2027-01-08 06:10:30.000  down: visited; signed off
    2027-01-08 06:12:00.540  down: current is normal again
    2027-01-08 06:12:01.000  down: shows 6:06, 6 min slow; hurrying until 06:12
    2027-01-08 06:12:06.540  down: right at 6:12

    Dials at 2027-01-08 06:20:00.000:
      up    north   6:20  right
      up    middle  6:20  right
      up    south   6:07  13 min slow
      down  east    6:20  right
      down  west    6:20  right

    Supply: 72 mA at most, of 100 mA.
    Memory: 1 of 100,000 writes used on the most worn byte.

    To inspect:
      up: north, middle, south
        1 of 3 clocks missing 2 times, first at 2027-01-08 06:02:00.540
      down: east, west
        short circuit at 2027-01-08 06:11:00.540

    """

  expect run_tool(input) == CommandResult { exit_code: 1, stdout }
}

test "a waiting line that a visit finds faulty is listed" {
  input = """
    run 2027-01-08 06:00 for 3h
    supply 100mA
    line up 12mA a
    pace up 2
    hands up 10:00
    short up 2027-01-08 06:10 for 9d
    visit up 2027-01-08 07:00
    """

  stdout = """
    The lines are pulsed in 1 group, and can hurry at 60 steps a minute.
    up is limited to 2 steps a minute.

    2027-01-08 06:00:00.000  power on
    2027-01-08 06:00:00.000  up: repeating the + pulse for 10:00
    2027-01-08 06:00:01.000  up: shows 10:00, 240 min fast; waiting until 10:00
    2027-01-08 07:00:00.000  up: visited; still faulty

    Dials at 2027-01-08 09:00:00.000:
      up  a  10:00  60 min fast

    Supply: 12 mA at most, of 100 mA.
    Memory: 0 of 100,000 writes used on the most worn byte.

    To inspect:
      up: a
        found faulty by a visit at 2027-01-08 07:00:00.000

    """

  expect run_tool(input) == CommandResult { exit_code: 1, stdout }
}

test "a line is listed with the first visit to find it faulty since it was signed off" {
  input = """
    run 2027-01-08 06:00 for 1h
    supply 100mA
    line up 12mA north south
    line down 12mA east
    line yard 12mA gate
    short down 2027-01-08 06:01:30 for 1m
    outage 2027-01-08 06:10:30 for 2h
    open up 2027-01-08 06:15 for 10m
    visit up 2027-01-08 06:20
    visit up 2027-01-08 06:25
    unplug up south 2027-01-08 06:30 for 1d
    visit up 2027-01-08 06:50
    visit up 2027-01-08 06:40
    open down 2027-01-08 06:15 for 1d
    visit down 2027-01-08 06:20
    short yard 2027-01-08 06:15 for 10m
    visit yard 2027-01-08 06:20
    """

  stdout = """
    The lines are pulsed in 1 group, and can hurry at 60 steps a minute.

    2027-01-08 06:00:00.000  power on
    2027-01-08 06:00:00.000  up: repeating the + pulse for 6:00
    2027-01-08 06:00:00.000  down: repeating the + pulse for 6:00
    2027-01-08 06:00:00.000  yard: repeating the + pulse for 6:00
    2027-01-08 06:00:00.500  up: right at 6:00
    2027-01-08 06:00:00.500  down: right at 6:00
    2027-01-08 06:00:00.500  yard: right at 6:00
    2027-01-08 06:02:00.544  down: FAULT: short circuit (24 mA); trying again each minute
    2027-01-08 06:03:00.544  down: current is normal again
    2027-01-08 06:03:01.000  down: shows 6:02, 1 min slow; hurrying until 06:03
    2027-01-08 06:03:01.544  down: right at 6:03
    2027-01-08 06:10:30.000  POWER FAILED
    2027-01-08 06:20:00.000  up: visited; still faulty
    2027-01-08 06:20:00.000  down: visited; still faulty
    2027-01-08 06:20:00.000  yard: visited; still faulty
    2027-01-08 06:25:00.000  up: visited; signed off
    2027-01-08 06:40:00.000  up: visited; still faulty
    2027-01-08 06:50:00.000  up: visited; still faulty

    Dials at 2027-01-08 07:00:00.000:
      up    north  6:10  50 min slow
      up    south  6:10  50 min slow
      down  east   6:10  50 min slow
      yard  gate   6:10  50 min slow

    Supply: 60 mA at most, of 100 mA.
    Memory: 1 of 100,000 writes used on the most worn byte.

    To inspect:
      up: north, south
        found faulty by a visit at 2027-01-08 06:40:00.000
      down: east
        short circuit at 2027-01-08 06:02:00.544
      yard: gate
        found faulty by a visit at 2027-01-08 06:20:00.000

    """

  expect run_tool(input) == CommandResult { exit_code: 1, stdout }
}

test "a visit's finding outlasts the fault, and gives way to a pulse's" {
  input = """
    run 2027-01-08 06:00 for 10m
    supply 100mA
    line up 12mA north south
    line down 12mA east
    short up 2027-01-08 06:02:00.540 for 20s
    visit up 2027-01-08 06:02:00.200
    open down 2027-01-08 06:03:10 for 1m
    visit down 2027-01-08 06:03:20
    replace memory 2027-01-08 06:07:10 for 10s
    """

  stdout = """
    The lines are pulsed in 1 group, and can hurry at 60 steps a minute.

    2027-01-08 06:00:00.000  power on
    2027-01-08 06:00:00.000  up: repeating the + pulse for 6:00
    2027-01-08 06:00:00.000  down: repeating the + pulse for 6:00
    2027-01-08 06:00:00.500  up: right at 6:00
    2027-01-08 06:00:00.500  down: right at 6:00
    2027-01-08 06:02:00.540  up: visited; still faulty
    2027-01-08 06:03:20.000  down: visited; still faulty
    2027-01-08 06:04:00.540  down: FAULT: no clock answers (0 mA); trying again each minute
    2027-01-08 06:05:00.540  down: current is normal again
    2027-01-08 06:05:01.000  down: shows 6:04, 1 min slow; hurrying until 06:05
    2027-01-08 06:05:01.540  down: right at 6:05
    2027-01-08 06:07:10.000  POWER FAILED
    2027-01-08 06:07:20.000  memory replaced (1 of 100,000 writes used)
    2027-01-08 06:07:20.000  power on
    2027-01-08 06:07:20.000  up: repeating the - pulse for 6:07
    2027-01-08 06:07:20.000  down: repeating the - pulse for 6:07
    2027-01-08 06:07:20.500  up: right at 6:07
    2027-01-08 06:07:20.500  down: right at 6:07

    Dials at 2027-01-08 06:10:00.000:
      up    north  6:10  right
      up    south  6:10  right
      down  east   6:10  right

    Supply: 36 mA at most, of 100 mA.
    Memory: 1 of 100,000 writes used on the most worn byte.

    To inspect:
      up: north, south
        found faulty by a visit at 2027-01-08 06:02:00.540
      down: east
        no clock answers at 2027-01-08 06:04:00.540

    """

  expect run_tool(input) == CommandResult { exit_code: 1, stdout }
}

test "signing off clears what an earlier visit found" {
  input = """
    run 2027-01-08 06:00 for 5m
    supply 100mA
    line up 12mA north south
    unplug up south 2027-01-08 06:02:10 for 20s
    visit up 2027-01-08 06:02:20
    visit up 2027-01-08 06:02:30
    """

  stdout = """
    The lines are pulsed in 1 group, and can hurry at 60 steps a minute.

    2027-01-08 06:00:00.000  power on
    2027-01-08 06:00:00.000  up: repeating the + pulse for 6:00
    2027-01-08 06:00:00.500  up: right at 6:00
    2027-01-08 06:02:20.000  up: visited; still faulty
    2027-01-08 06:02:30.000  up: visited; signed off

    Dials at 2027-01-08 06:05:00.000:
      up  north  6:05  right
      up  south  6:05  right

    Supply: 24 mA at most, of 100 mA.
    Memory: 1 of 100,000 writes used on the most worn byte.

    Nothing needs inspection.

    """

  expect run_tool(input) == CommandResult { stdout }
}
