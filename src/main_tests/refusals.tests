// What the command says when it refuses a scenario. src/scenario.tests has the other mistakes that
// a statement can have.
import server/scenarios { CommandResult }
import ../main { hall, run_tool }

with scenarios

fn refusal(message: Str) -> CommandResult {
  CommandResult { exit_code: 2, stderr: "pulse-master: {message}\n" }
}

test "a scenario that can't be read or can't work is refused" {
  crowd = List.filled_by(60, index => "line l{index} 10mA a b\n").join("")
  expect run_tool(arguments: "x") == refusal("\"x\": no such file or folder")
  expect run_tool("") == refusal("there's no `run DATE TIME for LENGTH`")
  expect run_tool(hall + "outage") == refusal("line 4: expected `outage DATE TIME for LENGTH`")
  expect run_tool(hall + "visit down 2027-01-09 00:00")
    == refusal("line 4: no line named down comes before this")
  expect run_tool(hall + "memory 17 bytes 9 writes")
    == refusal("the memory needs 18 bytes to hold two records")
  expect run_tool(hall + "line tower 16mA face") == refusal(
    "tower needs a supply of 32 mA: a coil's current for each clock, and one more to detect a short"
  )
  expect run_tool(hall + crowd)
    == refusal("stepping every line once would take 30.836s, and catching up needs 30s or less")
}

test "dials with a # in their names are refused, and aren't run as one dial" {
  input = "run 2027-01-08 06:00 for 1h\nsupply 50mA\nline up 12mA clock#1 clock#2 clock#3 clock#4\n"
  expect run_tool(input) == refusal("line 3: a comment's `#` needs a space before it")
}

test "words that aren't dials are refused, and aren't driven" {
  run = "run 2027-01-08 06:00 for 5m\n"
  joined = "supply 100mA\nline up 12mA a bshort up 2027-01-08 06:01 for 1h\n"
  expect run_tool(run + joined)
    == refusal("line 3: expected a dial's name that isn't a date, but found 2027-01-08")
  expect run_tool(run + "supply 30mA\nline up 12mA north,middle,south\n") == refusal(
    "line 3: expected a dial's name with no comma or double quote, but found north,middle,south"
  )
  expect run_tool(run + "supply 100mA\nline up 12mA north \"waiting room\"\n")
    == refusal("line 3: expected a dial's name with no comma or double quote, but found \"waiting")
}

test "a pace that's out of range, or given twice, is refused" {
  station = "run 2027-01-08 06:00 for 10m\nsupply 100mA\nline tower 45mA face\n"
  expect run_tool(station + "pace tower 61\n")
    == refusal("line 4: expected 2 to 60 steps a minute, but found 61")
  expect run_tool(station + "pace tower 12\npace tower 12\n")
    == refusal("line 5: `pace tower` is given twice")
}

test "a supply that's 1 mA short, or a memory that's a byte short, is refused with what it needs" {
  run = "run 2027-01-08 06:00 for 5m\n"
  expect run_tool(run + "supply 47mA\nline up 12mA north middle south\n") == refusal(
    "up needs a supply of 48 mA: a coil's current for each clock, and one more to detect a short"
  )

  two_lines = "supply 50mA\nmemory 19 bytes 100 writes\nline up 12mA a\nline down 12mA b\n"
  expect run_tool(run + two_lines) == refusal("the memory needs 20 bytes to hold two records")
}
