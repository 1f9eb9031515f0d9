import ./logbook { LineEvent, Logbook }
import ./dial { Pace }
import ./mishaps {
  Calls, Log, Mishap, Mishaps, Offset, Track, Visited, expected_visits, last_sign_off, pace_text,
  script, six, spoiler, start_text, three_lines,
}
import ./wire { Adjustment }

pub data Outcome { station: Station, log: Log }

// Runs a whole scenario, and keeps its log in place of printing it.
pub fn outcome_of(input: Str) -> Outcome {
  given = scenario.parse(input)
  var log = Log {}
  station = with Logbook = edit log { run(given, install(given)) }
  Outcome { station, log }
}

pub fn run_three_lines(length: Str, statements: Str) -> Outcome {
  outcome_of(three_lines(length, statements))
}

pub fn Outcome.dials(self) -> List<Int> {
  @station.wires.flat_map(wire => wire.clocks.map(clock => Int(clock.hands)))
}

pub fn Outcome.all_show(self, hands: Int) -> Bool { @dials().all(shown => shown == hands) }

pub fn Outcome.events(self, line: Int) -> List<(Moment, LineEvent)> {
  @log.entries.filter_map(((time, event)) => {
    if event is :line(index, detail) and index == line { (time, detail) } else { none }
  })
}

pub fn Outcome.faults(self, line: Int) -> List<LineEvent> {
  @events(line).map(((_, event)) => event).filter(event => event is :faulty(_, _) | :healthy)
}

// Expects each dial to end up right, unless it was out during or after its line's last visit. If
// so, a whole pulse since the last signing off has to have shown it, to keep the line on the list.
pub fn Outcome.expect_no_dial_lost(self, mishaps: [Mishap], visits: [Visited], right: Int) {
  for track in Track.all {
    last_visit = visits.last_where(visit => visit.track == track)?.time else six
    signed_off = last_sign_off(visits, track)
    is_listed = @log.pulses(track).any(pulse => {
      not pulse.is_cut
        and pulse.end > signed_off
        and spoiler(mishaps, track, pulse.start) is some(:missing(_))
    })

    for place, clock in @station.wires[Int(track)].clocks {
      was_out = mishaps.any(mishap => mishap.unplugs(track, place) and mishap.end() > last_visit)
      expect clock.hands == right or (was_out and is_listed)
    }
  }
}

test "with no troubles, each minute costs one pulse for each line and one save" {
  day = run_three_lines("24h", "memory 110 bytes 1000 writes")
  expect day.all_show(360) and day.faults(each(0..3)) == []
  expect day.events(0).count(((_, event)) => event is :pulsed(_, _)) == 1 + 1440
  expect day.station.chip.worst_wear() == 1440 / 10
  expect day.station.peak_current == 55
}

test "the power may fail in any millisecond of a beat, and no clock gains or loses" {
  length = each("1ms", "3m")
  for ms in 0..1100 {
    run = run_three_lines("6m", "outage {start_text(1, ms)} for {length}")
    expect run.all_show(366) and run.faults(0) == []
  }
}

test "a repeated pulse has the same polarity, and may itself be cut" {
  run = run_three_lines("5m", "outage @ 06:01:00.200 for 59.8s\noutage @ 06:02:00.270 for 59.73s")
  polarities =
    run.events(1).filter_map(((_, event)) => if event is :pulsed(sign, _) { sign } else { none })
  expect polarities
    == [:positive, :negative, :negative, :negative, :positive, :negative, :positive, :negative]
  expect run.all_show(365)
}

test "the last beat is finished, though an outage or a short comes just after the run" {
  run = run_three_lines(
    "1h",
    each("outage @ 07:00:00.010 for 3m", "short up @ 07:00:00.700 for 3m"),
  )
  expect run.all_show(420) and run.faults(0) == []
}

test "what begins after the end of a run changes nothing in it" (mishaps: Mishaps, end: Offset) {
  // The run ends in or soon after the first beat of its third minute.
  length = "{120_000 + end}ms"
  in_time = mishaps.filter(mishap => mishap.from <= (2, end))
  whole = run_three_lines(length, script(mishaps))
  trimmed = run_three_lines(length, script(in_time))
  expect whole.log == trimmed.log and whole.dials() == trimmed.dials()
}

test "a pace that's as high as the rate changes nothing" (mishaps: Mishaps, hands: dial.Position) {
  statements = "hands up {dial.text(hands)}\n{script(mishaps)}"
  expect run_three_lines("10m", "{pace_text([57, 58, 60])}\n{statements}").log
    == run_three_lines("10m", statements).log
}

// Returns how far each dial of a line has been moved by pulses, by the end of this minute's beats.
// It goes by the simulated hands, so it doesn't matter what the master took a pulse to be.
fn steps_by(minute: Int, statements: Str, track: Track) -> List<Int> {
  run = run_three_lines("{minute}m59.999s", statements)
  var shown = run.station.wires[Int(track)].clocks.map(clock => Int(clock.hands))
  for (_, event) in run.events(Int(track)) {
    if event is :dial_set(moved) and not undoes_step(moved) {
      shown[moved.place] -= moved.to - moved.from
    }
  }

  shown.map(hands => hands - 300)
}

fn undoes_step(moved: Adjustment) -> Bool { moved.from == moved.to + 1 }

// Starts every line an hour slow, and returns the most steps that a dial of this one takes in a
// minute.
fn most_steps(paces: [Pace; 3], troubles: Str, track: Track, minutes: Int) -> Int {
  hands = Track.all.map(slow => "hands {slow.name} 5:00").join("\n")
  var before = List.filled(track.dials.size, 0), most = 0
  for minute in 0..minutes {
    after = steps_by(minute, "{pace_text(paces)}\n{hands}\n{troubles}", track)
    for place, steps in after { most = max(most, steps - before[place]) }
    before = after
  }

  most
}

test "whatever the mishaps and visits, no dial takes more steps in a minute than its pace" (
  paces: [Pace; 3],
  mishaps: Mishaps,
  calls: Calls,
  track: Track,
) {
  expect most_steps(paces, script(mishaps, calls), track, 9) <= paces[Int(track)]
}

test "a step that's cut, and repeated in the next minute, counts against that minute's pace" {
  // The minute's last step is in the beat that starts at 29.473 s. The power is back just before
  // the next minute's first beat, just after it, or just before its other step.
  track = each(Track.all)
  back = each(59_000, 60_000, 60_001, 88_000)
  for ms in 29_470..30_570 by 10 {
    outage = "outage {start_text(1, ms)} for {back - ms}ms"
    expect most_steps([2; 3], outage, track, 4) == 2
  }
}

test "a step that a lineman undoes is made again, and counts once against the pace" {
  // The first step of 06:01 is cut after 300 ms, which is long enough to move the dial.
  troubles = "outage @ 06:01:00.344 for 5s\nvisit down @ 06:01:02"
  run = run_three_lines("119s", "pace down 2\nhands down 5:00\n{troubles}")
  expect run.events(1)
    .any(((_, event)) => event == :dial_set(Adjustment { place: 0, from: 302, to: 301 }))
  expect run.station.wires[1].clocks[0].hands == 303
  expect most_steps([2; 3], troubles, :down, 3) == 2
}

test "after any mishaps and visits, lines with a pace lose no dial" (
  paces: [Pace; 3],
  mishaps: Mishaps,
  calls: Calls,
) {
  run = run_three_lines("30m", "{pace_text(paces)}\n{script(mishaps, calls)}")
  run.expect_no_dial_lost(mishaps, expected_visits(mishaps, calls, run.log), 390)
}
