// A station of three lines, the mishaps that tests draw for it, and what those do to a pulse.
import ./current { Fault }
import ./dial { Pace }
import ./logbook { Event, Logbook }

// The supply drives `down` first, and then `up` and `hall` together.
const lines = """
  supply 80mA
  line up 10mA a b c d
  line down 20mA e f
  line hall 15mA g
  """

pub const six = Moment.epoch() + 6h

// Returns a scenario that runs from six o'clock. An @ in the statements stands for the date.
pub fn from_six(length: Str, statements: Str) -> Text {
  "run @ 06:00 for {length}\n{statements}".replace("@", "1970-01-01")
}

// The same, with the supply and the three lines already declared.
pub fn three_lines(length: Str, statements: Str) -> Text {
  from_six(length, "{lines}\n{statements}")
}

pub data Log { entries: List<(Moment, Event)> = [] }

pub Log is Logbook {
  fn note(edit self, time: Moment, event: Event) { @entries.push((time, event)) }
  fn tally(self, _time: Moment, _line: Size, _shown: Fault?) {}
  fn mark_faulty(self, _time: Moment, _line: Size) {}
  fn sign_off(self, _line: Size) {}
}

// Troubles crowd into the first seconds of a few minutes, where the saves and the pulses are.
pub type Minute = Int where 0 <= it < 4
pub type Offset = Int where 0 <= it < 2400

// Writes a moment of the first day as a scenario or the log would, without using the log's code.
pub fn moment_text(moment: Moment) -> Text {
  seconds = moment.seconds()
  clock = [seconds / 3600, seconds / 60 % 60, seconds % 60].map(unit => unit.zero_pad(2))
  "1970-01-01 {clock.join(":")}.{(moment.ms() % 1000).zero_pad(3)}"
}

// Writes the moment that's this many minutes and milliseconds after six.
pub fn start_text(minute: Int, ms: Int) -> Text { moment_text(six + 1m * minute + 1ms * ms) }

pub fn span_text(from: (Minute, Offset), length: (Minute, Offset)) -> Text {
  "{start_text(from.0, from.1)} for {length.0 * 60_000 + length.1 + 1}ms"
}

pub table Track | coil: Int | dials: Str {
  up            | 10        | "abcd"
  down          | 20        | "ef"
  hall          | 15        | "g"
}

// Returns the statements that give the three lines these paces.
pub fn pace_text(paces: [Pace; 3]) -> Text {
  Track.all.map(track => "pace {track.name} {paces[Int(track)]}").join("\n")
}

pub type Place = Int where 0 <= it < 4
pub type Harm = outage | replacement | short(Track) | open(Track) | unplug(Track, Place)
pub data Mishap { harm: Harm, from: (Minute, Offset), length: (Minute, Offset) }
pub type Mishaps = List<Mishap> where it.size <= 12

pub fn Mishap.text(self) -> Text {
  what = match @harm {
    :outage => "outage"
    :replacement => "replace memory"
    :short(track) => "short {track.name}"
    :open(track) => "open {track.name}"
    :unplug(track, place) => "unplug {track.name} {Char(track.dials[place % track.dials.size])}"
  }

  "{what} {span_text(@from, @length)}"
}

// Whether this is a fault of the line, and not an outage or a fault of another.
pub fn Mishap.is_fault_of(self, track: Track) -> Bool {
  @harm is :short(on) | :open(on) | :unplug(on, _) and on == track
}

// Whether this takes out the dial at this place on the line.
pub fn Mishap.unplugs(self, track: Track, place: Int) -> Bool {
  @harm is :unplug(on, at) and (on, at % track.dials.size) == (track, place)
}

pub fn Mishap.start(self) -> Moment { six + 1m * @from.0 + 1ms * @from.1 }
pub fn Mishap.end(self) -> Moment { @start() + 1m * @length.0 + 1ms * (@length.1 + 1) }

// Returns what spoils a whole pulse that starts at this time, going by the mishaps alone.
pub fn spoiler(mishaps: [Mishap], track: Track, pulse: Moment) -> Fault? {
  fault_between(mishaps, track, pulse, pulse + 500ms)
}

fn fault_between(mishaps: [Mishap], track: Track, start: Moment, end: Moment) -> Fault? {
  harms = mishaps.filter_map(mishap => {
    if mishap.start() < end and start < mishap.end() { mishap.harm } else { none }
  })

  var unplugged = Set<Int>()
  for harm in harms {
    if harm is :unplug(on, place) and on == track { unplugged.add(place % track.dials.size) }
  }

  if harms.has(:open(track)) { return :open }
  if harms.has(:short(track)) { return :short }
  if unplugged.size == track.dials.size { return :open }
  if unplugged.size > 0 { :missing(unplugged.size) } else { none }
}

pub data Sent { start: Moment, end: Moment, is_cut: Bool = false }

// Returns this line's pulses, by the station's record and not the master's.
pub fn Log.pulses(self, track: Track) -> List<Sent> {
  var pulses = List<Sent>()
  for (moment, event) in @entries {
    if event is not :line(index, detail) or index != Int(track) { continue }
    if detail is :pulsed(_, _) { pulses.push(Sent { start: moment, end: moment + 500ms }) }
    if detail is :interrupted(_, _) and edit pulses.last() is some(last) {
      last.end = moment
      last.is_cut = true
    }
  }

  pulses
}

// How many writes each byte takes, in a memory that wears out within a few minutes.
pub type ShortLife = Int where 1 <= it <= 5

// A call for the lineman, which may come after the last mishap is over.
pub type CallMinute = Int where 0 <= it < 8
pub data Call { track: Track, minute: CallMinute, offset: Offset }
pub type Calls = List<Call> where it.size <= 8

// Returns the statements for these mishaps and calls.
pub fn script(mishaps: [Mishap], calls: [Call] = []) -> Text {
  visits = calls.map(call => "visit {call.track.name} {start_text(call.minute, call.offset)}")
  (mishaps.map(mishap => mishap.text()) + visits).join("\n")
}

pub data Visited { time: Moment, track: Track, is_signed_off: Bool }

// Works out the visits in their order, from the calls, the mishaps and when the pulses were on.
pub fn expected_visits(mishaps: [Mishap], calls: [Call], log: Log) -> List<Visited> {
  visits = calls.map(call => {
    var time = six + 1m * call.minute + 1ms * call.offset
    for pulse in log.pulses(call.track) {
      if pulse.start <= time < pulse.end { time = pulse.end }
    }

    is_signed_off = fault_between(mishaps, call.track, time, time + 1us) is none
    Visited { time, track: call.track, is_signed_off }
  })

  visits.sorted_by(visit => (visit.time, Int(visit.track)))
}

// Returns when the line was last signed off, or else when the run began.
pub fn last_sign_off(visits: [Visited], track: Track) -> Moment {
  visits.last_where(visit => visit.track == track and visit.is_signed_off)?.time else six
}
