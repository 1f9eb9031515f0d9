// What the master knows about one line, and what it does with that line in each beat.
import ./current { Fault, Load, Milliamps }
import ./dial { Beat, Pace, Position }
import ./hardware { Timer }
import ./logbook { LineEvent, Logbook }

// The last thing that the log said about the line's time. A beat that's lost to a slow save can put
// off the end of a hurry, which is then news again.
type Status = unknown | hurrying(until: Moment) | waiting | right

// What the installer sets for one line.
pub data Setup { load: Load, pace: Pace }

pub type Line {
  pub readonly index: Size,
  pub readonly setup: Setup,
  // Whether the pulse for the saved position may not have reached the clocks. After an outage
  // there's no telling, and so the pulse is repeated: only clocks that missed it will step.
  pub readonly is_owed_pulse: Bool,
  pub readonly fault: Fault? = none,  // what its last whole pulse showed
  status: Status = :unknown,
  awaits_own_beat: Bool = false,  // whether it has a step to take once its pace allows
}
  claim @is_owed_pulse or @fault is not some(:short | :open)

pub fn Line.new(index: Size, setup: Setup) -> Line {
  claim result.is_owed_pulse and result.fault is none

  Line { index, setup, is_owed_pulse: true }
}

// Decides whether the line steps in this beat, and returns the position to save for it.
pub fn Line.begin_beat(edit self, hands: Position, beat: Beat, minute: Moment) -> Position {
  // A line never moves on while it's owed a pulse. Otherwise it steps exactly if hurrying is best
  // and its pace allows.
  claim if not old @is_owed_pulse and dial.should_step(hands, @setup.pace, beat, minute) {
    result == dial.next(hands) and @is_owed_pulse
  } else {
    result == hands and @is_owed_pulse == old @is_owed_pulse
  }

  // Only a pulse's current can find a fault, or clear one.
  claim @fault == old @fault
  claim before Logbook.note(_, event) { event is not :line(_, :faulty(_, _) | :healthy) }

  @awaits_own_beat = false
  if @is_owed_pulse {
    if @fault is none { @note(:repeating(hands)) }
    return hands
  }

  lag = dial.lag(hands, dial.position_at(minute))
  if lag == 0 {
    @set_status(:right, :right(hands))
    return hands
  }

  match dial.plan(lag, @setup.pace, beat) {
    :wait(last) => {
      @set_status(:waiting, :waiting(hands, lag, minute + 1m * (last / beat.per_minute)))
      hands
    }
    :hurry(last) => {
      is_ordinary_step = lag == 1 and @status == :right
      until = minute + 1m * (last / beat.per_minute)
      if not is_ordinary_step { @set_status(:hurrying(until), :hurrying(hands, lag, until)) }

      @awaits_own_beat = not beat.allows_step(@setup.pace)
      if @awaits_own_beat { return hands }

      @is_owed_pulse = true
      dial.next(hands)
    }
  }
}

// A line that's stopped is only tried once a minute.
pub fn Line.is_due(self, beat: Beat) -> Bool {
  claim if result { @is_owed_pulse }
  claim if @is_owed_pulse and (beat.number == 0 or @fault is not some(:short | :open)) { result }

  @is_owed_pulse and (beat.number == 0 or not @is_stopped())
}

// Takes the current of a pulse that ran to its end, and the time when it began.
pub fn Line.finish_pulse(edit self, reading: Milliamps, hands: Position, sent: Moment) {
  // A pulse that met a short or a break is still owed.
  claim @is_owed_pulse == (@setup.load.diagnose(reading) is some(:short | :open))

  // A fault is logged under this line when it appears or changes, and a healthy pulse logs none.
  claim @fault == @setup.load.diagnose(reading) and @index == old @index and @setup == old @setup
  claim if @fault is some(found) and @fault != old @fault {
    Logbook.note(event: :line(@index, :faulty(found, reading))) called
  }

  claim before Logbook.note(_, event) {
    if event is :line(index, :faulty(found, _)) {
      index == old @index and (old @setup).load.diagnose(reading) == found
    }
  }

  // Every whole pulse is tallied under this line, as just what it showed, and when it ended.
  claim Logbook.tally(line: @index, shown: @setup.load.diagnose(reading)) called
  claim Logbook.tally.calls.size == 1
  claim before Logbook.tally(time, _, _) { last Timer.now() returned now and now == time }

  fault = @setup.load.diagnose(reading)
  Logbook.tally(Timer.now(), @index, fault)
  if fault != @fault {
    @note(if fault is some(found) { :faulty(found, reading) } else { :healthy })
  }

  @is_owed_pulse = fault is some(found) and found.stops_line()
  @fault = fault
  if @is_owed_pulse {
    @status = :unknown
  } else if hands == dial.position_at(sent) {
    @set_status(:right, :right(hands))
  }
}

// Whether the line has nothing to do until the next minute. If a slow save loses a minute's first
// beat, a line that was right keeps that status, and takes the step in a later beat of its own. So
// the status alone would let the master sleep through that beat.
pub fn Line.is_idle(self) -> Bool {
  @is_stopped() or (@status is :right | :waiting and not @awaits_own_beat)
}

// Whether a short or a break kept its last whole pulse from every clock.
fn Line.is_stopped(self) -> Bool { @fault is some(fault) and fault.stops_line() }

fn Line.set_status(edit self, status: Status, news: LineEvent) {
  if @status != status { @note(news) }
  @status = status
}

fn Line.note(self, event: LineEvent) { Logbook.note(Timer.now(), :line(@index, event)) }
