// What the master and the simulated station write in the stationmaster's log.
import ./current { Milliamps }
import ./dial { Polarity }

pub type Event = power_on | power_failed | line(Size, LineEvent)

pub type LineEvent = pulsed(Polarity, drawn: Milliamps) | interrupted(Polarity, after: Duration)

pub port Logbook {
  note(time: Moment, event: Event)
}
