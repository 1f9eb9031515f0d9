fn Timetable.lines(self) -> List<List<Size>> {
  @groups.map(group => group.map(member => member.line))
}

test "light lines fill the room beside heavy ones" {
  timetable = Timetable([30, 70, 40, 60], 100, 50ms)
  expect timetable.lines() == [[1, 0], [3, 2]]
  expect timetable.beats_per_minute == 57
}

test "a strong supply still steps a line only once a second" {
  expect Timetable([30, 70], 100, 50ms).beats_per_minute == 60
}

test "a line that the supply can't drive alone is refused" {
  expect Timetable([100, 101], 100, 50ms) fails :line_too_heavy(Member { line: 1, limit: 101 })
}

test "a beat may take half a minute, and no more" {
  limits = List.filled(59, Size(100))
  expect Timetable(limits, 100, 500ms).beats_per_minute == 2
  expect Timetable(limits, 100, 501ms) fails :beat_too_long(30001ms)
}

type Limits = List<u8> where it.size <= 50

test "every line is in one group, with its own limit" (limits: Limits) {
  timetable = Timetable(limits.map(limit => Size(limit)), 255, 50ms)
  members = timetable.groups.flat_map(group => group).sorted_by(member => member.line)
  expect members == List.filled_by(limits.size, line => Member { line, limit: limits[line] })
}

test "beats start again with each minute" {
  timetable = Timetable([1], 1, 8s)  // Seven beats don't divide a minute evenly.
  minute = Moment.epoch() + each(-1h, 1h)
  expect timetable.next_beat(minute) == (Beat { number: 0, per_minute: 7 }, minute)
  expect timetable.next_beat(minute + 1us)
    == (Beat { number: 1, per_minute: 7 }, minute + 8_571_428us)
  expect timetable.next_beat(minute + each(52s, 59_999_999us))
    == (Beat { number: 0, per_minute: 7 }, minute + 1m)
}
