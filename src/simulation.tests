import ./logbook { Event, LineEvent, Logbook }
import ./dial { Pace }
import ./mishaps {
  Calls, Log, Mishap, Mishaps, Offset, ShortLife, Track, Visited, expected_visits, last_sign_off,
  pace_text, script, six, span_text, spoiler, start_text, three_lines,
}
import ./wire { Adjustment }

pub data Outcome { station: Station, log: Log }

// Runs a whole scenario, and keeps its log in place of printing it.
pub fn outcome_of(input: Str) -> Outcome {
  given = scenario.parse(input)
  var log = Log {}
  station = with Logbook = edit log { run(given, install(given)) }
  Outcome { station, log }
}

pub fn run_three_lines(length: Str, statements: Str) -> Outcome {
  outcome_of(three_lines(length, statements))
}

pub fn Outcome.dials(self) -> List<Int> {
  @station.wires.flat_map(wire => wire.clocks.map(clock => Int(clock.hands)))
}

pub fn Outcome.all_show(self, hands: Int) -> Bool { @dials().all(shown => shown == hands) }

pub fn Outcome.events(self, line: Int) -> List<(Moment, LineEvent)> {
  @log.entries.filter_map(((time, event)) => {
    if event is :line(index, detail) and index == line { (time, detail) } else { none }
  })
}

pub fn Outcome.faults(self, line: Int) -> List<LineEvent> {
  @events(line).map(((_, event)) => event).filter(event => event is :faulty(_, _) | :healthy)
}

// Expects each dial to end up right, unless it was out during or after its line's last visit. If
// so, a whole pulse since the last signing off has to have shown it, to keep the line on the list.
pub fn Outcome.expect_no_dial_lost(self, mishaps: [Mishap], visits: [Visited], right: Int) {
  for track in Track.all {
    last_visit = visits.last_where(visit => visit.track == track)?.time else six
    signed_off = last_sign_off(visits, track)
    is_listed = @log.pulses(track).any(pulse => {
      not pulse.is_cut
        and pulse.end > signed_off
        and spoiler(mishaps, track, pulse.start) is some(:missing(_))
    })

    for place, clock in @station.wires[Int(track)].clocks {
      was_out = mishaps.any(mishap => mishap.unplugs(track, place) and mishap.end() > last_visit)
      expect clock.hands == right or (was_out and is_listed)
    }
  }
}

test "with no troubles, each minute costs one pulse for each line and one save" {
  day = run_three_lines("24h", "memory 110 bytes 1000 writes")
  expect day.all_show(360) and day.faults(each(0..3)) == []
  expect day.events(0).count(((_, event)) => event is :pulsed(_, _)) == 1 + 1440
  expect day.station.chip.worst_wear() == 1440 / 10
  expect day.station.peak_current == 55
}

test "the power may fail in any millisecond of a beat, and no clock gains or loses" {
  length = each("1ms", "3m")
  for ms in 0..1100 {
    run = run_three_lines("6m", "outage {start_text(1, ms)} for {length}")
    expect run.all_show(366) and run.faults(0) == []
  }
}

test "a repeated pulse has the same polarity, and may itself be cut" {
  run = run_three_lines("5m", "outage @ 06:01:00.200 for 59.8s\noutage @ 06:02:00.270 for 59.73s")
  polarities =
    run.events(1).filter_map(((_, event)) => if event is :pulsed(sign, _) { sign } else { none })
  expect polarities
    == [:positive, :negative, :negative, :negative, :positive, :negative, :positive, :negative]
  expect run.all_show(365)
}

test "when the memory wears out, the clocks stop where it says, even after an outage" {
  run = run_three_lines("72h", "memory 33 bytes 10 writes\noutage @ 08:00 for 1h")
  expect run.all_show(390)
  expect run.log.entries.count(((_, event)) => event == :memory_worn_out) == 2
}

test "an outage in every save for five hours doesn't wear out one part of the memory" {
  // The power is back two seconds before each minute, and fails again in its save's first byte.
  outages = List.filled_by(300, index => "outage {start_text(1 + index, 2)} for 57.998s")
  run = run_three_lines("6h", "memory 330 bytes 100 writes\n{outages.join("\n")}")
  expect run.all_show(0)
  expect run.log.entries.count(((_, event)) => event == :power_failed) == 300

  // An even share of 300 cut saves and 360 whole ones, among 30 slots, is 22.
  expect run.station.chip.worst_wear() <= 33
}

test "the last beat is finished, though an outage or a short comes just after the run" {
  run = run_three_lines(
    "1h",
    each("outage @ 07:00:00.010 for 3m", "short up @ 07:00:00.700 for 3m"),
  )
  expect run.all_show(420) and run.faults(0) == []
}

test "what begins after the end of a run changes nothing in it" (mishaps: Mishaps, end: Offset) {
  // The run ends in or soon after the first beat of its third minute.
  length = "{120_000 + end}ms"
  in_time = mishaps.filter(mishap => mishap.from <= (2, end))
  whole = run_three_lines(length, script(mishaps))
  trimmed = run_three_lines(length, script(in_time))
  expect whole.log == trimmed.log and whole.dials() == trimmed.dials()
}

test "a pace that's as high as the rate changes nothing" (mishaps: Mishaps, hands: dial.Position) {
  statements = "hands up {dial.text(hands)}\n{script(mishaps)}"
  expect run_three_lines("10m", "{pace_text([57, 58, 60])}\n{statements}").log
    == run_three_lines("10m", statements).log
}

// Returns the position that the master went on from, at each restart of each line.
fn Outcome.restarts(self) -> List<(Moment, Event)> {
  @log.entries.filter(((_, event)) => event is :line(_, :repeating(_)))
}

// Returns when each memory was taken out, and the writes to its most worn byte.
fn Outcome.replacements(self) -> List<(Duration, Int)> {
  @log.entries.filter_map(((time, event)) => {
    if event is :memory_replaced(worst_wear, _) { (time - six, worst_wear) } else { none }
  })
}

test "a replacement in any millisecond of a beat goes on from where an outage would" {
  // The second of these wears out in the very save that's cut.
  memory = each("memory 1024 bytes 100 writes", "memory 22 bytes 1 writes")
  for ms in 0..1100 {
    span = span_text((3, ms), (0, 999))
    replaced = run_three_lines("4m30s", "{memory}\nreplace memory {span}")
    expect replaced.restarts() == run_three_lines("4m30s", "{memory}\noutage {span}").restarts()
    expect replaced.all_show(364)
  }
}

test "the positions outlast a cut in a new memory's first save, and another replacement" {
  interruption = each("outage", "replace memory")
  for ms in 0..60 {
    run = run_three_lines(
      "10m",
      "replace memory @ 06:02:30 for 1s\n{interruption} {span_text((3, ms), (1, 0))}",
    )
    expect run.all_show(370)
  }
}

test "a memory is replaced from the run's start to its end, once for each statement" {
  expect run_three_lines("10m", "replace memory @ 05:00 for 3599999ms").replacements() == []
  expect run_three_lines("10m", "replace memory @ 05:00 for 1h").replacements() == [(0s, 0)]
  expect run_three_lines("10m", "replace memory @ 06:09 for 1m").replacements() == [(10m, 1)]
  expect run_three_lines("10m", "replace memory @ 06:09 for 60001ms").replacements() == []

  // The power doesn't come back for these, which are given out of order.
  dark = "outage @ 06:01:30 for 1h\n" + "replace memory @ 06:07 for 1m\n".repeat(2)
  run = run_three_lines("10m", "{dark}replace memory @ 06:03 for 1m")
  expect run.replacements() == [(4m, 1), (8m, 0), (8m, 0)]
  expect run.station.chip.worst_wear() == 0
}

test "however memories wear out and are replaced, no dial is lost" (
  mishaps: Mishaps,
  calls: Calls,
  writes: ShortLife,
) {
  // A memory lasts for two saves or more, so a new one every few seconds lets the lines catch up.
  spares = List.filled_by(60, index => "replace memory {start_text(8, index * 5000)} for 1s")
  statements = "memory 22 bytes {writes} writes\n{spares.join("\n")}"
  run = run_three_lines("13m30s", "{statements}\n{script(mishaps, calls)}")
  run.expect_no_dial_lost(mishaps, expected_visits(mishaps, calls, run.log), 373)
}

// Returns how far each dial of a line has been moved by pulses, by the end of this minute's beats.
// It goes by the simulated hands, so it doesn't matter what the master took a pulse to be.
fn steps_by(minute: Int, statements: Str, track: Track) -> List<Int> {
  run = run_three_lines("{minute}m59.999s", statements)
  var shown = run.station.wires[Int(track)].clocks.map(clock => Int(clock.hands))
  for (_, event) in run.events(Int(track)) {
    if event is :dial_set(moved) and not undoes_step(moved) {
      shown[moved.place] -= moved.to - moved.from
    }
  }

  shown.map(hands => hands - 300)
}

fn undoes_step(moved: Adjustment) -> Bool { moved.from == moved.to + 1 }

// Starts every line an hour slow, and returns the most steps that a dial of this one takes in a
// minute.
fn most_steps(paces: [Pace; 3], troubles: Str, track: Track, minutes: Int) -> Int {
  hands = Track.all.map(slow => "hands {slow.name} 5:00").join("\n")
  var before = List.filled(track.dials.size, 0), most = 0
  for minute in 0..minutes {
    after = steps_by(minute, "{pace_text(paces)}\n{hands}\n{troubles}", track)
    for place, steps in after { most = max(most, steps - before[place]) }
    before = after
  }

  most
}

test "whatever the mishaps and visits, no dial takes more steps in a minute than its pace" (
  paces: [Pace; 3],
  mishaps: Mishaps,
  calls: Calls,
  track: Track,
) {
  expect most_steps(paces, script(mishaps, calls), track, 9) <= paces[Int(track)]
}

test "a step that's cut, and repeated in the next minute, counts against that minute's pace" {
  // The minute's last step is in the beat that starts at 29.473 s. The power is back just before
  // the next minute's first beat, just after it, or just before its other step.
  track = each(Track.all)
  back = each(59_000, 60_000, 60_001, 88_000)
  for ms in 29_470..30_570 by 10 {
    outage = "outage {start_text(1, ms)} for {back - ms}ms"
    expect most_steps([2; 3], outage, track, 4) == 2
  }
}

test "a step that a lineman undoes is made again, and counts once against the pace" {
  // The first step of 06:01 is cut after 300 ms, which is long enough to move the dial.
  troubles = "outage @ 06:01:00.344 for 5s\nvisit down @ 06:01:02"
  run = run_three_lines("119s", "pace down 2\nhands down 5:00\n{troubles}")
  expect run.events(1)
    .any(((_, event)) => event == :dial_set(Adjustment { place: 0, from: 302, to: 301 }))
  expect run.station.wires[1].clocks[0].hands == 303
  expect most_steps([2; 3], troubles, :down, 3) == 2
}

test "after any mishaps and visits, lines with a pace lose no dial" (
  paces: [Pace; 3],
  mishaps: Mishaps,
  calls: Calls,
) {
  run = run_three_lines("30m", "{pace_text(paces)}\n{script(mishaps, calls)}")
  run.expect_no_dial_lost(mishaps, expected_visits(mishaps, calls, run.log), 390)
}
