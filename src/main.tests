// These tests run the real main on a simulated machine. The ones here are about the command itself,
// and how it reads a scenario. main_tests/ has a file for each other subject.
import server/scenarios { CommandResult, run_command, start_command, write_file }

const storm: Str = embed "../examples/storm.txt"
const storm_log: Str = embed "../examples/storm.expected"
pub const hall = "run 2027-01-08 23:59 for 2m\nsupply 30mA\nline hall 10mA east west\n"

with scenarios

fn with_tool(scene: fn()) {
  scenarios.run(main, autostart: false, files: [("storm", storm)], scene)
}

// Runs the command to its end, with this on its standard input.
pub fn run_tool(input: Str = "", arguments: Str = "") -> CommandResult {
  var result = CommandResult {}
  with_tool(() => { result = run_command(arguments, input) })
  result
}

test "the storm, from a file and from standard input" {
  expect run_tool(arguments: "storm") == CommandResult { exit_code: 1, stdout: storm_log }
  expect run_tool(storm, "-") == CommandResult { exit_code: 1, stdout: storm_log }
}

test "a quiet night, with every pulse" {
  stdout = """
    The lines are pulsed in 1 group, and can hurry at 60 steps a minute.

    2027-01-08 23:59:00.000  power on
    2027-01-08 23:59:00.000  hall: repeating the - pulse for 11:59
    2027-01-08 23:59:00.000  hall: - pulse, 20 mA
    2027-01-08 23:59:00.500  hall: right at 11:59
    2027-01-09 00:00:00.036  hall: + pulse, 20 mA
    2027-01-09 00:01:00.036  hall: - pulse, 20 mA

    Dials at 2027-01-09 00:01:00.000:
      hall  east  12:01  right
      hall  west  12:01  right

    Supply: 20 mA at most, of 30 mA.
    Memory: 1 of 100,000 writes used on the most worn byte.

    Nothing needs inspection.

    """

  expect run_tool(hall, "--pulses") == CommandResult { stdout }
}

test "a hurry that ends after the year 9999 is given its real time" {
  input = "run 9999-12-31 23:58 for 1m\nsupply 20mA\nline up 10mA a\nhands up 5:00"
  expect run_tool(input).stdout.contains("302 min fast; hurrying until 00:05\n")
}

test "--help gives the usage" {
  expect run_tool(arguments: "--help").stdout.contains("usage")
}

test "a reader that goes away ends the tool with 141" {
  with_tool(() => {
    process = start_command("storm")
    process.close_output()
    expect process.wait_for_exit(1m) == 141
  })
}

test "a dial's name may be a number or a keyword, or have a date in it" {
  input = """
    run 2027-01-08 06:00 for 2m
    supply 100mA
    line up 12mA 1 2-3 porter's fitted-2026-11-30 for # "up", since 2026-11-30
    """

  stdout = """
    The lines are pulsed in 1 group, and can hurry at 60 steps a minute.

    2027-01-08 06:00:00.000  power on
    2027-01-08 06:00:00.000  up: repeating the + pulse for 6:00
    2027-01-08 06:00:00.500  up: right at 6:00

    Dials at 2027-01-08 06:02:00.000:
      up  1                  6:02  right
      up  2-3                6:02  right
      up  porter's           6:02  right
      up  fitted-2026-11-30  6:02  right
      up  for                6:02  right

    Supply: 60 mA at most, of 100 mA.
    Memory: 1 of 100,000 writes used on the most worn byte.

    Nothing needs inspection.

    """

  expect run_tool(input) == CommandResult { stdout }
}

test "a comment may start a line or follow white space, and may have a # in it" {
  input = """
    #Platform clocks, see drawing#7
    run 2027-01-08 06:00 for 1h
    supply 50mA\t#weak
    line up 12mA a b c # a is clock#1

    """

  stdout = """
    The lines are pulsed in 1 group, and can hurry at 60 steps a minute.

    2027-01-08 06:00:00.000  power on
    2027-01-08 06:00:00.000  up: repeating the + pulse for 6:00
    2027-01-08 06:00:00.500  up: right at 6:00

    Dials at 2027-01-08 07:00:00.000:
      up  a  7:00  right
      up  b  7:00  right
      up  c  7:00  right

    Supply: 36 mA at most, of 50 mA.
    Memory: 1 of 100,000 writes used on the most worn byte.

    Nothing needs inspection.

    """

  expect run_tool(input) == CommandResult { stdout }
}

test "a named file from Windows is read, and what's over before the run is left out" {
  statements = """
    \u{feff}run 2027-12-31 23:57 for 5m
    supply 30mA
    line hall 10mA east west #3 is away
    replace memory 2027-12-31 23:50 for 11m
    replace memory 2028-01-01 00:00 for 1m
    short hall 2026-12-31 23:58 for 1h

    """

  stdout = """
    The lines are pulsed in 1 group, and can hurry at 60 steps a minute.

    2028-01-01 00:01:00.000  memory replaced (0 of 100,000 writes used)
    2028-01-01 00:01:00.000  memory replaced (0 of 100,000 writes used)
    2028-01-01 00:01:00.000  power on
    2028-01-01 00:01:00.000  hall: repeating the - pulse for 11:57
    2028-01-01 00:01:00.000  hall: - pulse, 20 mA
    2028-01-01 00:01:01.000  hall: shows 11:57, 4 min slow; hurrying until 00:01
    2028-01-01 00:01:01.036  hall: + pulse, 20 mA
    2028-01-01 00:01:02.036  hall: - pulse, 20 mA
    2028-01-01 00:01:03.036  hall: + pulse, 20 mA
    2028-01-01 00:01:04.036  hall: - pulse, 20 mA
    2028-01-01 00:01:04.536  hall: right at 12:01
    2028-01-01 00:02:00.036  hall: + pulse, 20 mA

    Dials at 2028-01-01 00:02:00.000:
      hall  east  12:02  right
      hall  west  12:02  right

    Supply: 20 mA at most, of 30 mA.
    Memory: 1 of 100,000 writes used on the most worn byte.

    Nothing needs inspection.

    """

  with_tool(() => {
    write_file("logs/new-year.txt", statements.replace("\n", "\r\n"))
    expect run_command("--pulses logs/new-year.txt") == CommandResult { stdout }
  })
}
