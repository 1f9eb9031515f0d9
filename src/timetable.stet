// Shares one weak supply among the lines. They're sorted into groups that it can drive at once, and
// a beat is long enough for a save and then a pulse for each group. So a line can step in every
// beat whatever the others are doing, and its plan for catching up is exact.
import ./current { Milliamps }
import ./dial { Beat, BeatsPerMinute }

pub const pulse_length = 500ms

// A line's place in the list of lines, and the most that it can draw.
pub data Member { line: Size, limit: Milliamps }

pub type Timetable {
  pub readonly supply: Milliamps,
  pub readonly groups: List<List<Member>>,
  pub readonly beats_per_minute: BeatsPerMinute,
}
  claim every group in @groups { group.sum(member => member.limit) <= @supply }

// Whether each line is in exactly one group, once, with its own limit, and there's nothing else.
pub spec fn has_each_line_once(groups: [List<Member>], limits: [Milliamps]) -> Bool {
  (every line in 0..limits.size { places(groups, line) == 1 }) and every group in groups {
    every member in group {
      member.line < limits.size and member.limit == limits[member.line]
    }
  }
}

pub spec fn places(groups: [List<Member>], line: Int) -> Int {
  groups.sum(group => group.count(member => member.line == line))
}

pub type Unworkable = line_too_heavy(Member) | beat_too_long(Duration)

// Takes each line's limit, and the time that a save may need.
pub fn Timetable.new(limits: [Milliamps], supply: Milliamps, save_time: Duration) -> Timetable {
  require save_time > 0s
  claim if succeeds { has_each_line_once(result.groups, limits) }

  // A beat has time for a save and every group's pulse.
  claim if succeeds {
    save_time + pulse_length * result.groups.size <= 1m / result.beats_per_minute
  }

  groups = pack(limits, supply)
  busy_time = save_time + pulse_length * groups.size
  beats_per_minute = BeatsPerMinute.of(min(1m / busy_time, dial.max_beats_per_minute))
    else fail Unworkable.beat_too_long(busy_time)

  Timetable { supply, groups, beats_per_minute }
}

// Puts each line, heaviest first, in the first group that has room for it.
fn pack(limits: [Milliamps], supply: Milliamps) -> List<List<Member>> {
  claim if succeeds {
    every group in result { group.sum(member => member.limit) <= supply }
  }

  claim if succeeds { has_each_line_once(result, limits) }
  claim fails == any limit in limits { limit > supply }

  members = List.filled_by(limits.size, line => Member { line, limit: limits[line] })
  prove every line in 0..limits.size { members.count(other => other.line == line) == 1 }
  var groups = List<List<Member>>()
  sorted = members.sorted_by(member => -member.limit)
  for done, member in sorted {
    invariant every line in 0..limits.size {
      places(groups, line) == sorted[..done].count(other => other.line == line)
    }

    if member.limit > supply { fail Unworkable.line_too_heavy(member) }
    room = groups.find_where(group => group.sum(other => other.limit) <= supply - member.limit)
    if room is some(index) { groups[index].push(member) } else { groups.push([member]) }
  }

  groups
}

// When a beat starts, in microseconds from 1970. Each minute's first beat starts with that minute.
pub spec fn start_of(beat: Beat, minute: Moment) -> Int {
  minute.micros() + beat.number * (60_000_000 / beat.per_minute)
}

// Returns the first beat that starts at or after this time, and when it starts.
pub fn Timetable.next_beat(self, time: Moment) -> (Beat, Moment) {
  claim result.0.per_minute == @beats_per_minute
  claim if dial.is_in_history(time) {
    time <= result.1 and result.1.micros() == start_of(result.0, result.1.round_down(1m))
  }

  // No beat is skipped.
  claim every minute: Moment {
    every number in 0..@beats_per_minute {
      start = start_of(Beat { number, per_minute: @beats_per_minute }, minute)
      if dial.is_in_history(time) and minute.micros() % 60_000_000 == 0 and start >= time.micros() {
        start >= result.1.micros()
      }
    }
  }

  length = 1m / @beats_per_minute
  minute = time.round_down(1m)
  number = (time - minute).round_up(length) / length
  if number < @beats_per_minute {
    (Beat { number, per_minute: @beats_per_minute }, minute + length * number)
  } else {
    (Beat { number: 0, per_minute: @beats_per_minute }, minute + 1m)
  }
}
