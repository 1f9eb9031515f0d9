import ./mishaps { from_six, six }

const both_lines = [
  Pulse { line: 0, polarity: :negative, limit: 30 },
  Pulse { line: 1, polarity: :negative, limit: 40 },
]

fn station_with(troubles: Str) -> Station {
  lines = "line up 10mA a b\nline down 20mA c"
  Station(scenario.parse(from_six("1h", "supply 70mA\n{lines}\n{troubles}")))
}

test "pulses take time, and each line's current can be read" {
  var station = station_with("short down 1970-01-01 06:00 for 1m")
  expect station.wait_for_power()
  with Wires = edit station {
    Wires.send(both_lines, 500ms)
    expect Wires.reading(0) == 20 and Wires.reading(1) == 40
  }

  expect station.time == six + 500ms and station.peak_current == 60
}

test "an outage cuts a pulse short" {
  var station = station_with("outage 1970-01-01 06:00:00.150 for 10m")
  expect station.wait_for_power()
  with Wires = edit station { expect Wires.send(both_lines, 500ms) fails PowerOff {} }
  expect station.wires[0].clocks.map(clock => clock.hands) == [361, 360]
  expect station.wait_for_power() and station.time == six + 10m + 150ms
}

test "an outage spoils the byte that's being written" {
  var station = station_with("outage 1970-01-01 06:00:00.005 for 10m")
  expect station.wait_for_power()
  with Eeprom = edit station {
    Eeprom.write(0, 7)
    expect Eeprom.write(1, 7) fails PowerOff {}
  }

  expect station.chip.bytes[0] == 7 and station.chip.bytes[1] is not (7 | 0xff)
}

test "a run may start in an outage, or be all outage" {
  var late = station_with("outage 1970-01-01 05:00 for 90m")
  expect late.wait_for_power() and late.time == six + 30m
  var dark = station_with("outage 1970-01-01 05:00 for 3h")
  expect not dark.wait_for_power()
}

test "sleeping past the end finishes the run, with no later outage in the log" {
  var station = station_with("outage 1970-01-01 07:00:30 for 1s")
  expect station.wait_for_power()
  with Timer = edit station {
    Timer.sleep_until(six + 1h)
    expect Timer.sleep_until(six + 61m) fails PowerOff {}
  }

  expect not station.wait_for_power()
  expect Logbook.note.calls.map(call => call.args.event) == [:power_on]
}

test "a visit waits again if its line's next pulse starts just as the last one ends" {
  var station = station_with("visit down 1970-01-01 06:00\nvisit up 1970-01-01 06:00:00.200")
  expect station.wait_for_power()
  with Timer, Wires = edit station {
    Wires.send(both_lines, 500ms)
    Wires.send(both_lines[..1], 500ms)
    Timer.sleep_until(six + 1m)
  }

  expect Logbook.note.calls.last_items(2).map(call => (call.args.time, call.args.event))
    == [(six + 500ms, :line(1, :signed_off)), (six + 1s, :line(0, :signed_off))]
}

test "a visit that waits past the run's end is made, even if the next beat would start just then" {
  var station = station_with("visit up 1970-01-01 07:00")
  expect station.wait_for_power()
  with Timer, Wires = edit station {
    Timer.sleep_until(six + 1h)
    Wires.send(both_lines, 500ms)
    expect Timer.sleep_until(Timer.now()) fails PowerOff {}
  }

  expect Logbook.sign_off.calls.map(call => call.args.line) == [0]
}
