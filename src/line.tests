import ./mishaps { six }

type StoppedTimer {}

StoppedTimer is Timer {
  fn now(self) -> Moment { Moment.epoch() }
  fn sleep_until(self, _time: Moment) {}
}

with Timer = StoppedTimer {}

const first_beat = Beat { number: 0, per_minute: 30 }
const second_beat = Beat { number: 1, per_minute: 30 }

// Returns a line of three clocks that has had the repeat of its pulse, at six o'clock.
fn restarted(hands: Position, pace: Pace = dial.full_pace) -> Line {
  var line = Line(0, Setup { load: Load { clocks: 3, coil: 10 }, pace })
  expect line.begin_beat(hands, first_beat, six) == hands and line.is_due(first_beat)
  line.finish_pulse(30, hands, six)
  line
}

fn news() -> List<LineEvent> {
  Logbook.note.calls.filter_map(call => if call.args.event is :line(_, event) {
    event
  } else {
    none
  })
}

test "a line that keeps time steps once a minute, and says nothing of it" {
  var line = restarted(360)
  expect line.is_idle()
  expect line.begin_beat(360, first_beat, six + 1m) == 361
  line.finish_pulse(30, 361, six + 1m)
  expect line.is_idle() and news() == [:repeating(360), :right(360)]
}

test "a slow line hurries" {
  var line = restarted(300)
  expect line.begin_beat(300, second_beat, six) == 301 and not line.is_idle()
  expect news().last() == :hurrying(300, 60, six + 2m)
}

test "a line with a pace gives its time at once, and steps only in its own beats" {
  var line = restarted(300, pace: 3)
  expect line.begin_beat(300, second_beat, six) == 300
  expect not line.is_due(second_beat) and not line.is_idle()
  expect line.begin_beat(300, Beat { number: 10, per_minute: 30 }, six) == 301
  expect news()[1..] == [:hurrying(300, 60, six + 29m)]
}

test "a line with a pace that loses a minute's first beat stays awake for its next" {
  var line = restarted(360, pace: 3)
  expect line.begin_beat(360, second_beat, six + 1m) == 360 and not line.is_idle()
  expect line.begin_beat(360, Beat { number: 10, per_minute: 30 }, six + 1m) == 361
  line.finish_pulse(30, 361, six + 1m + 20s)
  expect line.is_idle() and news() == [:repeating(360), :right(360)]
}

test "a line that loses all of its beats in a minute hurries in the next" {
  var line = restarted(360, pace: 3)
  expect line.begin_beat(360, Beat { number: 21, per_minute: 30 }, six + 1m) == 360
  expect line.begin_beat(360, first_beat, six + 2m) == 361
  expect news()[2..] == [:hurrying(360, 2, six + 2m)]
}

test "a line that's a little fast waits" {
  var line = restarted(370)
  expect line.begin_beat(370, second_beat, six) == 370 and line.is_idle()
  expect news().last() == :waiting(370, 710, six + 10m)
}

test "a short or a break stops the line, which is tried again each minute" {
  var line = restarted(360)
  expect line.begin_beat(360, first_beat, six + 1m) == 361
  line.finish_pulse(each(0, 40), 361, six + 1m)
  expect line.is_idle() and not line.is_due(second_beat)
  expect line.begin_beat(361, first_beat, six + 2m) == 361 and line.is_due(first_beat)
  line.finish_pulse(30, 361, six + 2m)
  expect news().last() == :healthy
  expect line.begin_beat(361, second_beat, six + 2m) == 362
}

test "a missing clock is reported once, and doesn't stop the others" {
  var line = restarted(360)
  for minutes in 1..=3 {
    expect line.begin_beat(359 + minutes, first_beat, six + 1m * minutes) == 360 + minutes
    line.finish_pulse(20, 360 + minutes, six + 1m * minutes)
  }

  expect news()[2..] == [:faulty(:missing(1), 20)]
}
