// These tests run the master in the simulated station, and look at its log and its dials. The ones
// here are about outages and the end of a run. simulation_tests/ has a file for each other subject.
import ./logbook { LineEvent, Logbook }
import ./mishaps {
  Log, Mishap, Mishaps, Offset, Track, Visited, last_sign_off, script, six, spoiler, start_text,
  three_lines,
}

pub data Outcome { station: Station, log: Log }

// Runs a whole scenario, and keeps its log in place of printing it.
pub fn outcome_of(input: Str) -> Outcome {
  given = scenario.parse(input)
  var log = Log {}
  station = with Logbook = edit log { run(given, install(given)) }
  Outcome { station, log }
}

pub fn run_three_lines(length: Str, statements: Str) -> Outcome {
  outcome_of(three_lines(length, statements))
}

pub fn Outcome.dials(self) -> List<Int> {
  @station.wires.flat_map(wire => wire.clocks.map(clock => Int(clock.hands)))
}

pub fn Outcome.all_show(self, hands: Int) -> Bool { @dials().all(shown => shown == hands) }

pub fn Outcome.events(self, line: Int) -> List<(Moment, LineEvent)> {
  @log.entries.filter_map(((time, event)) => {
    if event is :line(index, detail) and index == line { (time, detail) } else { none }
  })
}

pub fn Outcome.faults(self, line: Int) -> List<LineEvent> {
  @events(line).map(((_, event)) => event).filter(event => event is :faulty(_, _) | :healthy)
}

// Expects each dial to end up right, unless it was out during or after its line's last visit. If
// so, a whole pulse since the last signing off has to have shown it, to keep the line on the list.
pub fn Outcome.expect_no_dial_lost(self, mishaps: [Mishap], visits: [Visited], right: Int) {
  for track in Track.all {
    last_visit = visits.last_where(visit => visit.track == track)?.time else six
    signed_off = last_sign_off(visits, track)
    is_listed = @log.pulses(track).any(pulse => {
      not pulse.is_cut
        and pulse.end > signed_off
        and spoiler(mishaps, track, pulse.start) is some(:missing(_))
    })

    for place, clock in @station.wires[Int(track)].clocks {
      was_out = mishaps.any(mishap => mishap.unplugs(track, place) and mishap.end() > last_visit)
      expect clock.hands == right or (was_out and is_listed)
    }
  }
}

test "with no troubles, each minute costs one pulse for each line and one save" {
  day = run_three_lines("24h", "memory 110 bytes 1000 writes")
  expect day.all_show(360) and day.faults(each(0..3)) == []
  expect day.events(0).count(((_, event)) => event is :pulsed(_, _)) == 1 + 1440
  expect day.station.chip.worst_wear() == 1440 / 10
  expect day.station.peak_current == 55
}

test "the power may fail in any millisecond of a beat, and no clock gains or loses" {
  length = each("1ms", "3m")
  for ms in 0..1100 {
    run = run_three_lines("6m", "outage {start_text(1, ms)} for {length}")
    expect run.all_show(366) and run.faults(0) == []
  }
}

test "a repeated pulse has the same polarity, and may itself be cut" {
  run = run_three_lines("5m", "outage @ 06:01:00.200 for 59.8s\noutage @ 06:02:00.270 for 59.73s")
  polarities =
    run.events(1).filter_map(((_, event)) => if event is :pulsed(sign, _) { sign } else { none })
  expect polarities
    == [:positive, :negative, :negative, :negative, :positive, :negative, :positive, :negative]
  expect run.all_show(365)
}

test "the last beat is finished, though an outage or a short comes just after the run" {
  run = run_three_lines(
    "1h",
    each("outage @ 07:00:00.010 for 3m", "short up @ 07:00:00.700 for 3m"),
  )
  expect run.all_show(420) and run.faults(0) == []
}

test "what begins after the end of a run changes nothing in it" (mishaps: Mishaps, end: Offset) {
  // The run ends in or soon after the first beat of its third minute.
  length = "{120_000 + end}ms"
  in_time = mishaps.filter(mishap => mishap.from <= (2, end))
  whole = run_three_lines(length, script(mishaps))
  trimmed = run_three_lines(length, script(in_time))
  expect whole.log == trimmed.log and whole.dials() == trimmed.dials()
}
