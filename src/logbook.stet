// What the master and the simulated station tell the stationmaster: events for the log, and what
// goes on the inspection list or comes off it.
import ./current { Fault, Milliamps }
import ./dial { Lag, Polarity, Position }
import ./wire { Adjustment }

pub type Event =
  | power_on
  | power_failed
  | memory_worn_out
  | memory_replaced(worst_wear: Int, endurance: Int)
  | line(Size, LineEvent)

pub type LineEvent =
  | pulsed(Polarity, drawn: Milliamps)
  | interrupted(Polarity, after: Duration)
  | repeating(Position)  // the pulse that brings the hands here
  | hurrying(Position, Lag, until: Moment)
  | waiting(Position, Lag, until: Moment)
  | right(Position)
  | faulty(Fault, drawn: Milliamps)
  | healthy
  | dial_set(Adjustment)
  | still_faulty
  | signed_off

pub port Logbook {
  // Takes an event for the log. The list learns from these when the memory wears out or is
  // replaced.
  note(time: Moment, event: Event)

  // Takes what one whole pulse showed, for the inspection list. The notes can't serve for that: an
  // outage makes the master forget a fault, so it's noted again if it lasts, and not if it clears.
  tally(time: Moment, line: Size, shown: Fault?)

  // Puts a line on the inspection list because a visit found it faulty, which no pulse may show.
  mark_faulty(time: Moment, line: Size)

  // Takes a line off the inspection list, and starts its tally afresh.
  sign_off(line: Size)
}
