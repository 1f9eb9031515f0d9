// What the master and the simulated station write in the stationmaster's log.
import ./current { Fault, Milliamps }
import ./dial { Lag, Polarity, Position }

pub type Event = power_on | power_failed | memory_worn_out | line(Size, LineEvent)

pub type LineEvent =
  | pulsed(Polarity, drawn: Milliamps)
  | interrupted(Polarity, after: Duration)
  | repeating(Position)  // the pulse that brings the hands here
  | hurrying(Position, Lag, until: Moment)
  | waiting(Position, Lag, until: Moment)
  | right(Position)
  | faulty(Fault, drawn: Milliamps)
  | healthy

pub port Logbook {
  note(time: Moment, event: Event)
}
