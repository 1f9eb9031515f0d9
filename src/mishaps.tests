// A station of three lines, the mishaps that tests draw for it, and what those do to a pulse.
import ./current { Fault }
import ./logbook { Event, Logbook }

// The supply drives `down` first, and then `up` and `hall` together.
pub const lines = """
  supply 80mA
  line up 10mA a b c d
  line down 20mA e f
  line hall 15mA g
  """

pub const six = Moment.epoch() + 6h

pub data Log { entries: List<(Moment, Event)> = [] }

pub Log is Logbook {
  fn note(edit self, time: Moment, event: Event) { @entries.push((time, event)) }
  fn tally(self, _time: Moment, _line: Size, _shown: Fault?) {}
  fn sign_off(self, _line: Size) {}
}

// Troubles crowd into the first seconds of a few minutes, where the saves and the pulses are.
pub type Minute = Int where 0 <= it < 4
pub type Offset = Int where 0 <= it < 2400

pub fn span_text(from: (Minute, Offset), length: (Minute, Offset)) -> Text {
  start = "06:0{from.0}:0{from.1 / 1000}.{(from.1 % 1000).zero_pad(3)}"
  "@ {start} for {length.0 * 60_000 + length.1 + 1}ms"
}

pub table Track | coil: Int | dials: Str {
  up            | 10        | "abcd"
  down          | 20        | "ef"
  hall          | 15        | "g"
}

pub type Place = Int where 0 <= it < 4
pub type Harm = outage | short(Track) | open(Track) | unplug(Track, Place)
pub data Mishap { harm: Harm, from: (Minute, Offset), length: (Minute, Offset) }
pub type Mishaps = List<Mishap> where it.size <= 12

pub fn Mishap.text(self) -> Text {
  what = match @harm {
    :outage => "outage"
    :short(track) => "short {track.name}"
    :open(track) => "open {track.name}"
    :unplug(track, place) => "unplug {track.name} {Char(track.dials[place % track.dials.size])}"
  }

  "{what} {span_text(@from, @length)}"
}

// Returns what spoils a whole pulse that starts at this time, going by the mishaps alone.
pub fn spoiler(mishaps: [Mishap], track: Track, pulse: Moment) -> Fault? {
  harms = mishaps.filter_map(mishap => {
    start = six + 1m * mishap.from.0 + 1ms * mishap.from.1
    end = start + 1m * mishap.length.0 + 1ms * (mishap.length.1 + 1)
    if start < pulse + 500ms and pulse < end { mishap.harm } else { none }
  })

  var unplugged = Set<Int>()
  for harm in harms {
    if harm is :unplug(on, place) and on == track { unplugged.add(place % track.dials.size) }
  }

  if harms.has(:open(track)) { return :open }
  if harms.has(:short(track)) { return :short }
  if unplugged.size == track.dials.size { return :open }
  if unplugged.size > 0 { :missing(unplugged.size) } else { none }
}
