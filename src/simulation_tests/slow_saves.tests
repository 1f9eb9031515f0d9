// Simulated runs in which a save overruns its beat: first by passing over worn slots, and then with
// a memory that stalls for any time at all.
import ../current { Milliamps }
import ../dial { Pace }
import ../hardware { Eeprom, PowerOff, Pulse, Timer, Wires }
import ../logbook { Logbook }
import ../master
import ../mishaps { Log, Track, from_six, pace_text, six, three_lines }
import ../scenario
import ../simulation { Outcome, outcome_of }
import ../station { Station }

test "a line that loses a beat to a slow save gives a new time" {
  // The cut sends the ring on from elsewhere, and it later has to pass the slots that it used
  // first.
  crowd = List.filled_by(59, index => "line l{index} 10mA a").join("\n")
  troubles = "hands l0 1:00\noutage @ 07:40:00.002 for 1s"
  run = outcome_of(from_six("6h", "supply 20mA\nmemory 65536 bytes 1 writes\n{crowd}\n{troubles}"))
  news = run.events(0).map(((_, event)) => event).filter(event => event is not :pulsed(_, _))
  expect news.last() == :right(662)
  expect news[news.size - 2] is :hurrying(_, _, until) and until == six + 5h + 2m
}

test "a step that a slow save puts off until the next minute isn't called right" {
  // Most slots are worn by then, and the save at 00:00:57 takes ten seconds to pass over them.
  troubles = "memory 65536 bytes 1 writes\noutage 1970-01-06 00:00:00.002 for 55s"
  run = outcome_of(from_six("115h", "supply 20mA\nline up 10mA a\n{troubles}"))
  (time, event) = run.events(0).last_where(((_, event)) => event is :right(_))
    else panic("the line was never right")
  expect time.round_down(1m) == six + 114h + 1m and event == :right(1)
}

// A station whose EEPROM stalls before its first writes, so that a save can take any time at all.
data Sluggish { station: Station, stalls: List<Duration> }

Sluggish is Eeprom {
  fn read(self, address: Size, edit bytes: [u8]) { @station.chip.read(address, edit bytes) }

  fn write(edit self, address: Size, byte: u8) fails PowerOff {
    if @stalls.pop() is some(stall) { @sleep_until(@now() + stall) }
    with Eeprom = edit @station { Eeprom.write(address, byte) }
  }
}

Sluggish is Timer {
  fn now(self) -> Moment {
    with Timer = copy @station { Timer.now() }
  }

  fn sleep_until(edit self, time: Moment) fails PowerOff {
    with Timer = edit @station { Timer.sleep_until(time) }
  }
}

Sluggish is Wires {
  fn send(edit self, pulses: [Pulse], length: Duration) fails PowerOff {
    with Wires = edit @station { Wires.send(pulses, length) }
  }

  fn reading(self, line: Size) -> Milliamps {
    with Wires = copy @station { Wires.reading(line) }
  }
}

// Expects a line to be called right only when it is, and in the minute that it last promised.
fn Outcome.expect_true_log(self, line: Int) {
  var promised: Moment? = none
  for (time, event) in @events(line) {
    if event is :hurrying(_, _, until) | :waiting(_, _, until) { promised = until }
    :right(shown) = event else continue

    // It's said at the start of a beat or at the end of a pulse, which may span two minutes.
    expect [time, time - 500ms].any(moment => {
      shown == dial.position_at(moment) and (promised is none or promised == moment.round_down(1m))
    })

    promised = none
  }

  expect promised is none
}

type MinutesFast = Int where -12 <= it <= 12
type Stalls = List<u16> where it.size <= 40

// Runs the three lines for an hour, with stalls before the first writes.
fn sluggish_outcome(
  up: MinutesFast,
  down: MinutesFast,
  stall_ms: Stalls,
  paces: Str = "",
) -> Outcome {
  hands = "hands up {dial.text(360 + up)}\nhands down {dial.text(360 + down)}"
  given = scenario.parse(three_lines("1h", "{hands}\n{paces}"))
  var slow = Sluggish { station: Station(given), stalls: stall_ms.map(ms => 1ms * Int(ms)) }
  var log = Log {}
  with Logbook = edit log {
    expect slow.station.wait_for_power()
    with Timer, Eeprom, Wires = edit slow {
      expect master.run(simulation.install(given)) fails PowerOff {}
    }
  }

  Outcome { station: slow.station, log }
}

test "however long saves take, the log is true and the dials end up right" (
  up: MinutesFast,
  down: MinutesFast,
  stall_ms: Stalls,
) {
  run = sluggish_outcome(up, down, stall_ms)
  for line in 0..3 { run.expect_true_log(line) }
  expect run.all_show(420)
}

test "however long saves take, a line keeps to its pace, and its log is true" (
  up: MinutesFast,
  down: MinutesFast,
  stall_ms: Stalls,
  paces: [Pace; 3],
) {
  run = sluggish_outcome(up, down, stall_ms, pace_text(paces))
  for track in Track.all {
    run.expect_true_log(Int(track))

    // The first pulse is the repeat, which moves nothing.
    steps = run.log.pulses(track)[1..].map(pulse => pulse.start.round_down(1m))
    expect steps.all(minute => steps.count(other => other == minute) <= paces[Int(track)])
  }

  expect run.all_show(420)
}
