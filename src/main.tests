// These tests run the real main on a simulated machine.
import server/scenarios { CommandResult, run_command, start_command }

const storm: Str = embed "../examples/storm.txt"
const storm_log: Str = embed "../examples/storm.expected"
pub const hall = "run 2027-01-08 23:59 for 2m\nsupply 30mA\nline hall 10mA east west\n"

with scenarios

fn with_tool(scene: fn()) {
  scenarios.run(main, autostart: false, files: [("storm", storm)], scene)
}

// Runs the command to its end, with this on its standard input.
pub fn run_tool(input: Str = "", arguments: Str = "") -> CommandResult {
  var result = CommandResult {}
  with_tool(() => { result = run_command(arguments, input) })
  result
}

test "the storm, from a file and from standard input" {
  expect run_tool(arguments: "storm") == CommandResult { exit_code: 1, stdout: storm_log }
  expect run_tool(storm, "-") == CommandResult { exit_code: 1, stdout: storm_log }
}

test "a quiet night, with every pulse" {
  stdout = """
    The lines are pulsed in 1 group, and can hurry at 60 steps a minute.

    2027-01-08 23:59:00.000  power on
    2027-01-08 23:59:00.000  hall: repeating the - pulse for 11:59
    2027-01-08 23:59:00.000  hall: - pulse, 20 mA
    2027-01-08 23:59:00.500  hall: right at 11:59
    2027-01-09 00:00:00.036  hall: + pulse, 20 mA
    2027-01-09 00:01:00.036  hall: - pulse, 20 mA

    Dials at 2027-01-09 00:01:00.000:
      hall  east  12:01  right
      hall  west  12:01  right

    Supply: 20 mA at most, of 30 mA.
    Memory: 1 of 100,000 writes used on the most worn byte.

    Nothing needs inspection.

    """

  expect run_tool(hall, "--pulses") == CommandResult { stdout }
}

test "a hurry that ends after the year 9999 is given its real time" {
  input = "run 9999-12-31 23:58 for 1m\nsupply 20mA\nline up 10mA a\nhands up 5:00"
  expect run_tool(input).stdout.contains("302 min fast; hurrying until 00:05\n")
}

test "a dial's name may be a number or a keyword, or have a date in it" {
  input = """
    run 2027-01-08 06:00 for 2m
    supply 100mA
    line up 12mA 1 2-3 porter's fitted-2026-11-30 for # "up", since 2026-11-30
    """

  stdout = """
    The lines are pulsed in 1 group, and can hurry at 60 steps a minute.

    2027-01-08 06:00:00.000  power on
    2027-01-08 06:00:00.000  up: repeating the + pulse for 6:00
    2027-01-08 06:00:00.500  up: right at 6:00

    Dials at 2027-01-08 06:02:00.000:
      up  1                  6:02  right
      up  2-3                6:02  right
      up  porter's           6:02  right
      up  fitted-2026-11-30  6:02  right
      up  for                6:02  right

    Supply: 60 mA at most, of 100 mA.
    Memory: 1 of 100,000 writes used on the most worn byte.

    Nothing needs inspection.

    """

  expect run_tool(input) == CommandResult { stdout }
}

test "a comment may start a line or follow white space, and may have a # in it" {
  input = """
    #Platform clocks, see drawing#7
    run 2027-01-08 06:00 for 1h
    supply 50mA\t#weak
    line up 12mA a b c # a is clock#1

    """

  stdout = """
    The lines are pulsed in 1 group, and can hurry at 60 steps a minute.

    2027-01-08 06:00:00.000  power on
    2027-01-08 06:00:00.000  up: repeating the + pulse for 6:00
    2027-01-08 06:00:00.500  up: right at 6:00

    Dials at 2027-01-08 07:00:00.000:
      up  a  7:00  right
      up  b  7:00  right
      up  c  7:00  right

    Supply: 36 mA at most, of 50 mA.
    Memory: 1 of 100,000 writes used on the most worn byte.

    Nothing needs inspection.

    """

  expect run_tool(input) == CommandResult { stdout }
}

test "--help gives the usage" {
  expect run_tool(arguments: "--help").stdout.contains("usage")
}

test "a reader that goes away ends the tool with 141" {
  with_tool(() => {
    process = start_command("storm")
    process.close_output()
    expect process.wait_for_exit(1m) == 141
  })
}

test "a tower catches up at its pace, while the platform hurries at full speed" {
  input = """
    run 2027-01-08 06:00 for 3h
    supply 100mA
    line up 12mA north south
    line tower 45mA face
    pace tower 12
    outage 2027-01-08 06:15:30 for 2h10m
    """

  stdout = """
    The lines are pulsed in 2 groups, and can hurry at 57 steps a minute.
    tower is limited to 12 steps a minute.

    2027-01-08 06:00:00.000  power on
    2027-01-08 06:00:00.000  up: repeating the + pulse for 6:00
    2027-01-08 06:00:00.000  tower: repeating the + pulse for 6:00
    2027-01-08 06:00:00.500  tower: right at 6:00
    2027-01-08 06:00:01.000  up: right at 6:00
    2027-01-08 06:15:30.000  POWER FAILED
    2027-01-08 08:25:30.000  power on
    2027-01-08 08:25:30.526  up: repeating the - pulse for 6:15
    2027-01-08 08:25:30.526  tower: repeating the - pulse for 6:15
    2027-01-08 08:25:31.578  up: shows 6:15, 130 min slow; hurrying until 08:27
    2027-01-08 08:25:31.578  tower: shows 6:15, 130 min slow; hurrying until 08:37
    2027-01-08 08:27:50.497  up: right at 8:27
    2027-01-08 08:37:20.527  tower: right at 8:37

    Dials at 2027-01-08 09:00:00.000:
      up     north  9:00  right
      up     south  9:00  right
      tower  face   9:00  right

    Supply: 45 mA at most, of 100 mA.
    Memory: 3 of 100,000 writes used on the most worn byte.

    Nothing needs inspection.

    """

  expect run_tool(input) == CommandResult { stdout }
}

test "the paces that are below the rate are named, in the order that their lines were declared" {
  input = """
    run 2027-01-08 06:00 for 10m
    supply 100mA
    line up 12mA north south
    line tower 45mA face
    line down 12mA east
    hands up 4:00
    hands tower 6:07
    hands down 5:00
    pace down 30
    pace tower 5
    pace up 57
    """

  stdout = """
    The lines are pulsed in 2 groups, and can hurry at 57 steps a minute.
    tower is limited to 5 steps a minute.
    down is limited to 30 steps a minute.

    2027-01-08 06:00:00.000  power on
    2027-01-08 06:00:00.000  up: repeating the + pulse for 4:00
    2027-01-08 06:00:00.000  tower: repeating the - pulse for 6:07
    2027-01-08 06:00:00.000  down: repeating the + pulse for 5:00
    2027-01-08 06:00:01.052  up: shows 4:00, 120 min slow; hurrying until 06:02
    2027-01-08 06:00:01.052  tower: shows 6:07, 7 min fast; waiting until 06:07
    2027-01-08 06:00:01.052  down: shows 5:00, 60 min slow; hurrying until 06:02
    2027-01-08 06:02:03.681  down: right at 6:02
    2027-01-08 06:02:08.945  up: right at 6:02
    2027-01-08 06:07:00.000  tower: right at 6:07

    Dials at 2027-01-08 06:10:00.000:
      up     north  6:10  right
      up     south  6:10  right
      tower  face   6:10  right
      down   east   6:10  right

    Supply: 45 mA at most, of 100 mA.
    Memory: 2 of 100,000 writes used on the most worn byte.

    Nothing needs inspection.

    """

  expect run_tool(input) == CommandResult { stdout }
}

test "a pace of 7 steps in beats 0, 8, 16, 24, 32, 40 and 48 of 57" {
  input = """
    run 2027-01-08 06:00 for 90s
    supply 100mA
    line up 12mA north south
    line tower 45mA face
    hands up 5:57
    hands tower 5:53
    pace tower 7
    """

  stdout = """
    The lines are pulsed in 2 groups, and can hurry at 57 steps a minute.
    tower is limited to 7 steps a minute.

    2027-01-08 06:00:00.000  power on
    2027-01-08 06:00:00.000  up: repeating the - pulse for 5:57
    2027-01-08 06:00:00.000  tower: repeating the - pulse for 5:53
    2027-01-08 06:00:00.000  tower: - pulse, 45 mA
    2027-01-08 06:00:00.500  up: - pulse, 24 mA
    2027-01-08 06:00:01.052  up: shows 5:57, 3 min slow; hurrying until 06:00
    2027-01-08 06:00:01.052  tower: shows 5:53, 7 min slow; hurrying until 06:01
    2027-01-08 06:00:01.092  up: + pulse, 24 mA
    2027-01-08 06:00:02.145  up: - pulse, 24 mA
    2027-01-08 06:00:03.197  up: + pulse, 24 mA
    2027-01-08 06:00:03.697  up: right at 6:00
    2027-01-08 06:00:08.461  tower: + pulse, 45 mA
    2027-01-08 06:00:16.882  tower: - pulse, 45 mA
    2027-01-08 06:00:25.303  tower: + pulse, 45 mA
    2027-01-08 06:00:33.724  tower: - pulse, 45 mA
    2027-01-08 06:00:42.145  tower: + pulse, 45 mA
    2027-01-08 06:00:50.566  tower: - pulse, 45 mA
    2027-01-08 06:01:00.040  tower: + pulse, 45 mA
    2027-01-08 06:01:00.540  up: - pulse, 24 mA
    2027-01-08 06:01:08.461  tower: - pulse, 45 mA
    2027-01-08 06:01:08.961  tower: right at 6:01

    Dials at 2027-01-08 06:01:30.000:
      up     north  6:01  right
      up     south  6:01  right
      tower  face   6:01  right

    Supply: 45 mA at most, of 100 mA.
    Memory: 1 of 100,000 writes used on the most worn byte.

    Nothing needs inspection.

    """

  expect run_tool(input, "--pulses") == CommandResult { stdout }
}

test "a line with no beat left in this minute is right in the next" {
  input = """
    run 2027-01-08 06:00 for 190s
    supply 100mA
    line tower 45mA face
    pace tower 2
    outage 2027-01-08 06:00:50 for 50s
    """

  stdout = """
    The lines are pulsed in 1 group, and can hurry at 60 steps a minute.
    tower is limited to 2 steps a minute.

    2027-01-08 06:00:00.000  power on
    2027-01-08 06:00:00.000  tower: repeating the + pulse for 6:00
    2027-01-08 06:00:00.000  tower: + pulse, 45 mA
    2027-01-08 06:00:00.500  tower: right at 6:00
    2027-01-08 06:00:50.000  POWER FAILED
    2027-01-08 06:01:40.000  power on
    2027-01-08 06:01:40.000  tower: repeating the + pulse for 6:00
    2027-01-08 06:01:40.000  tower: + pulse, 45 mA
    2027-01-08 06:01:41.000  tower: shows 6:00, 1 min slow; hurrying until 06:02
    2027-01-08 06:02:00.036  tower: - pulse, 45 mA
    2027-01-08 06:02:30.036  tower: + pulse, 45 mA
    2027-01-08 06:02:30.536  tower: right at 6:02
    2027-01-08 06:03:00.036  tower: - pulse, 45 mA

    Dials at 2027-01-08 06:03:10.000:
      tower  face  6:03  right

    Supply: 45 mA at most, of 100 mA.
    Memory: 1 of 100,000 writes used on the most worn byte.

    Nothing needs inspection.

    """

  expect run_tool(input, "--pulses") == CommandResult { stdout }
}

test "a cut step is repeated at once, whatever the pace" {
  input = """
    run 2027-01-08 06:00 for 70s
    supply 100mA
    line tower 45mA face
    hands tower 5:57
    pace tower 4
    outage 2027-01-08 06:00:15.100 for 5s
    """

  stdout = """
    The lines are pulsed in 1 group, and can hurry at 60 steps a minute.
    tower is limited to 4 steps a minute.

    2027-01-08 06:00:00.000  power on
    2027-01-08 06:00:00.000  tower: repeating the - pulse for 5:57
    2027-01-08 06:00:00.000  tower: - pulse, 45 mA
    2027-01-08 06:00:01.000  tower: shows 5:57, 3 min slow; hurrying until 06:00
    2027-01-08 06:00:15.036  tower: + pulse, 45 mA
    2027-01-08 06:00:15.100  tower: + pulse cut off after 64 ms
    2027-01-08 06:00:15.100  POWER FAILED
    2027-01-08 06:00:20.100  power on
    2027-01-08 06:00:21.000  tower: repeating the + pulse for 5:58
    2027-01-08 06:00:21.000  tower: + pulse, 45 mA
    2027-01-08 06:00:22.000  tower: shows 5:58, 2 min slow; hurrying until 06:00
    2027-01-08 06:00:30.036  tower: - pulse, 45 mA
    2027-01-08 06:00:45.036  tower: + pulse, 45 mA
    2027-01-08 06:00:45.536  tower: right at 6:00
    2027-01-08 06:01:00.036  tower: - pulse, 45 mA

    Dials at 2027-01-08 06:01:10.000:
      tower  face  6:01  right

    Supply: 45 mA at most, of 100 mA.
    Memory: 1 of 100,000 writes used on the most worn byte.

    Nothing needs inspection.

    """

  expect run_tool(input, "--pulses") == CommandResult { stdout }
}

test "a shorted line is tried each minute, and then catches up at its pace" {
  input = """
    run 2027-01-08 06:00 for 20m
    supply 100mA
    line up 12mA north south
    pace up 3
    short up 2027-01-08 06:01:30 for 8m
    visit up 2027-01-08 06:11:10
    """

  stdout = """
    The lines are pulsed in 1 group, and can hurry at 60 steps a minute.
    up is limited to 3 steps a minute.

    2027-01-08 06:00:00.000  power on
    2027-01-08 06:00:00.000  up: repeating the + pulse for 6:00
    2027-01-08 06:00:00.500  up: right at 6:00
    2027-01-08 06:02:00.536  up: FAULT: short circuit (36 mA); trying again each minute
    2027-01-08 06:10:00.500  up: current is normal again
    2027-01-08 06:10:01.000  up: shows 6:02, 8 min slow; hurrying until 06:13
    2027-01-08 06:11:10.000  up: visited; signed off
    2027-01-08 06:13:40.536  up: right at 6:13

    Dials at 2027-01-08 06:20:00.000:
      up  north  6:20  right
      up  south  6:20  right

    Supply: 36 mA at most, of 100 mA.
    Memory: 1 of 100,000 writes used on the most worn byte.

    Nothing needs inspection.

    """

  expect run_tool(input) == CommandResult { stdout }
}
