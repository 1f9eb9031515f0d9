test text {
  0   => "12:00"
  59  => "12:59"
  60  => "1:00"
  719 => "11:59"
}

test "a dial shows the same in the morning, in the evening and before 1970" {
  expect position_at(Moment.epoch() + 6h + 59s) == 360
  expect position_at(Moment.epoch() + 18h + 1m) == 361
  expect position_at(Moment.epoch() - 1ms) == 719
}

test "the slower the hurry, the sooner it pays to wait" {
  expect plan(696, full_pace, Beat { number: 0, per_minute: 30 }) == :hurry(718)
  expect plan(697, full_pace, Beat { number: 0, per_minute: 30 }) == :wait(690)
  expect plan(360, full_pace, Beat { number: 0, per_minute: 2 }) == :hurry(717)
  expect plan(361, full_pace, Beat { number: 0, per_minute: 2 }) == :wait(718)
}

test "a gentle pace makes it pay to wait sooner too" {
  now = Beat { number: 0, per_minute: 60 }
  expect plan(360, 2, now) == :hurry(358 * 60 + 30)
  expect plan(361, 2, now) == :wait(359 * 60)
}

fn allowed_beats(pace: Pace, per_minute: BeatsPerMinute) -> List<Int> {
  numbers = List.filled_by(per_minute, number => Int(number))
  numbers.filter(number => Beat { number, per_minute }.allows_step(pace))
}

test "a pace spreads its steps over the minute" {
  expect allowed_beats(7, 57) == [0, 8, 16, 24, 32, 40, 48]
  expect allowed_beats(3, 5) == [0, 1, 3]
  expect allowed_beats(each(3, 4, 60), 3) == [0, 1, 2]
}

// Races a hurried dial against a stopped one, a beat at a time.
fn race(hands: Int, pace: Int, now: Beat) -> Plan {
  var may_step = List.filled(now.per_minute, false)
  for step in 0..pace { may_step[step * now.per_minute / pace] = true }

  var hurried = hands, beat = now.number
  loop {
    right = beat / now.per_minute % 720
    if hands == right { return :wait(beat) }
    if may_step[beat % now.per_minute] {
      hurried = (hurried + 1) % 720
      if hurried == right { return :hurry(beat) }
    }

    beat += 1
  }
}

test "the plan is the winner of a race, for every position of the hands" {
  per_minute = each(2, 3, 30, 60)
  pace = each(2, 7, 29, full_pace)
  now = Beat { number: each(0, 1, per_minute - 1), per_minute }
  for hands in 1..720 {
    expect plan(lag(hands, 0), pace, now) == race(hands, pace, now)
  }
}

test "the plan is the winner of a race, at any pace and from any beat" (
  hands: Position,
  pace: Pace,
  now: Beat,
) {
  if hands != 0 {
    expect plan(lag(hands, 0), pace, now) == race(hands, pace, now)
  }
}
