// Simulated runs in which no dial may go faster than its pace. catching_up.tests has the beats in
// which a line with a pace steps.
import ../dial { Pace }
import ../mishaps { Calls, Mishaps, Track, expected_visits, pace_text, script, start_text }
import ../simulation { run_three_lines }
import ../wire { Adjustment }

test "a pace that's as high as the beats in a minute changes nothing" (
  mishaps: Mishaps,
  hands: dial.Position,
) {
  statements = "hands up {dial.text(hands)}\n{script(mishaps)}"
  expect run_three_lines("10m", "{pace_text([57, 58, 60])}\n{statements}").log
    == run_three_lines("10m", statements).log
}

test "after any mishaps and visits, lines with a pace lose no dial" (
  paces: [Pace; 3],
  mishaps: Mishaps,
  calls: Calls,
) {
  run = run_three_lines("30m", "{pace_text(paces)}\n{script(mishaps, calls)}")
  run.expect_no_dial_lost(mishaps, expected_visits(mishaps, calls, run.log), 390)
}

// Returns how far each dial of a line has been moved by pulses, by the end of this minute's beats.
// It goes by the simulated hands, so it doesn't matter what the master took a pulse to be.
fn steps_by(minute: Int, statements: Str, track: Track) -> List<Int> {
  run = run_three_lines("{minute}m59.999s", statements)
  var shown = run.station.wires[Int(track)].clocks.map(clock => Int(clock.hands))
  for (_, event) in run.events(Int(track)) {
    if event is :dial_set(moved) and not undoes_step(moved) {
      shown[moved.place] -= moved.to - moved.from
    }
  }

  shown.map(hands => hands - 300)
}

fn undoes_step(moved: Adjustment) -> Bool { moved.from == moved.to + 1 }

// Starts every line an hour slow, and returns the most steps that a dial of this one takes in a
// minute.
fn most_steps(paces: [Pace; 3], troubles: Str, track: Track, minutes: Int) -> Int {
  hands = Track.all.map(slow => "hands {slow.name} 5:00").join("\n")
  var before = List.filled(track.dials.size, 0), most = 0
  for minute in 0..minutes {
    after = steps_by(minute, "{pace_text(paces)}\n{hands}\n{troubles}", track)
    for place, steps in after { most = max(most, steps - before[place]) }
    before = after
  }

  most
}

test "whatever the mishaps and visits, no dial takes more steps in a minute than its pace" (
  paces: [Pace; 3],
  mishaps: Mishaps,
  calls: Calls,
  track: Track,
) {
  expect most_steps(paces, script(mishaps, calls), track, 9) <= paces[Int(track)]
}

test "a step that's cut, and repeated in the next minute, counts against that minute's pace" {
  // The minute's last step is in the beat that starts at 29.473 s. The power is back just before
  // the next minute's first beat, just after it, or just before its other step.
  track = each(Track.all)
  back = each(59_000, 60_000, 60_001, 88_000)
  for ms in 29_470..30_570 by 10 {
    outage = "outage {start_text(1, ms)} for {back - ms}ms"
    expect most_steps([2; 3], outage, track, 4) == 2
  }
}

test "a step that a lineman undoes is made again, and counts once against the pace" {
  // The first step of 06:01 is cut after 300 ms, which is long enough to move the dial.
  troubles = "outage @ 06:01:00.344 for 5s\nvisit down @ 06:01:02"
  run = run_three_lines("119s", "pace down 2\nhands down 5:00\n{troubles}")
  expect run.events(1)
    .any(((_, event)) => event == :dial_set(Adjustment { place: 0, from: 302, to: 301 }))
  expect run.station.wires[1].clocks[0].hands == 303
  expect most_steps([2; 3], troubles, :down, 3) == 2
}
