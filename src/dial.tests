test text {
  0   => "12:00"
  59  => "12:59"
  60  => "1:00"
  719 => "11:59"
}

test "a dial shows the same in the morning, in the evening and before 1970" {
  expect position_at(Moment.epoch() + 6h + 59s) == 360
  expect position_at(Moment.epoch() + 18h + 1m) == 361
  expect position_at(Moment.epoch() - 1ms) == 719
}

test "the slower the hurry, the sooner it pays to wait" {
  expect plan(696, Beat { number: 0, per_minute: 30 }) == :hurry(718)
  expect plan(697, Beat { number: 0, per_minute: 30 }) == :wait(690)
  expect plan(360, Beat { number: 0, per_minute: 2 }) == :hurry(717)
  expect plan(361, Beat { number: 0, per_minute: 2 }) == :wait(718)
}

// Races a hurried dial against a stopped one, a beat at a time.
fn race(hands: Int, now: Beat) -> Plan {
  var hurried = hands, beat = now.number
  loop {
    right = beat / now.per_minute % 720
    if hands == right { return :wait(beat) }
    hurried = (hurried + 1) % 720
    if hurried == right { return :hurry(beat) }
    beat += 1
  }
}

test "the plan is the winner of a race, for every position of the hands" {
  per_minute = each(2, 3, 30, 60)
  now = Beat { number: each(0, 1, per_minute - 1), per_minute }
  for hands in 1..720 { expect plan(lag(hands, 0), now) == race(hands, now) }
}
