// Reads the description of a station and its troubles. README.md gives the format.
import time
import ./current { Rating }
import ./dial { Pace, Position }
import ./spans { Span, Spans }
import ./wire { Movement, Wire }

// The EEPROM has 16-bit addresses.
pub type MemorySize = Int where 1 <= it <= 65_536

pub data MemoryRating { size: MemorySize = 1024, endurance: Int = 100_000 }

pub data Visit { time: Moment, line: Size }

pub data Scenario {
  run: Span,
  supply: Rating,
  memory: MemoryRating,
  wires: List<Wire>,
  outages: Spans,
  visits: List<Visit>,
  replacements: List<Moment>,  // when a blank memory goes in, which is in an outage or at its end
}

pub data Invalid { line_number: Int?, message: Text }

// What's wrong with one statement.
data Mistake { message: Text }

data DraftLine {
  coil: Rating,
  unplugged: Map<Text, List<Span>>,  // has every dial's name
  hands: Position? = none,
  pace: Pace? = none,
  shorts: List<Span> = [],
  breaks: List<Span> = [],
  visits: List<Moment> = [],
}

data Draft {
  run: Span? = none,
  supply: Rating? = none,
  memory: MemoryRating? = none,
  lines: Map<Text, DraftLine> = Map(),
  outages: List<Span> = [],
  replacements: List<Moment> = [],
}

table Keyword | form: Str {
  run         | "run DATE TIME for LENGTH"
  supply      | "supply CURRENT"
  memory      | "memory N bytes N writes"
  line        | "line NAME CURRENT DIAL..."
  hands       | "hands LINE H:MM"
  outage      | "outage DATE TIME for LENGTH"
  short       | "short LINE DATE TIME for LENGTH"
  open        | "open LINE DATE TIME for LENGTH"
  unplug      | "unplug LINE DIAL DATE TIME for LENGTH"
  visit       | "visit LINE DATE TIME"
  replace     | "replace memory DATE TIME for LENGTH"
  pace        | "pace LINE N"
}

pub fn parse(text: Str) -> Scenario fails Invalid {
  var draft = Draft {}
  for index, line in text.trim_prefix("\u{feff}").lines() {
    draft.add(line) catch e { fail Invalid { line_number: index + 1, message: e.message } }
  }

  run = draft.run else fail lacks(:run)
  supply = draft.supply else fail lacks(:supply)
  if draft.lines.is_empty() { fail lacks(:line) }
  Scenario {
    run,
    supply,
    memory: draft.memory else MemoryRating {},
    wires: draft.lines.map((name, line) => line.install(name, run)),
    outages: troubles_of(run, draft.outages),
    visits: draft.visits(run),
    replacements: moments_of(run, draft.replacements),
  }
}

fn lacks(keyword: Keyword) -> Invalid {
  Invalid { line_number: none, message: "there's no `{keyword.form}`" }
}

// White space here is just what parts words, or a comment could begin in the middle of a name.
fn without_comment(line: Str) -> Str {
  (statement, comment) = line.cut('#')
  if comment is not none and statement.bytes.last() is some(before) and not before.is_space() {
    fail Mistake { message: "a comment's `#` needs a space before it" }
  }

  statement
}

fn Draft.add(edit self, line: Str) {
  words = without_comment(line).words().list()
  if words.is_empty() { return }

  keyword = Keyword.from_name(words[0])
    else fail expected("one of {Keyword.all.map(known => known.name).join(", ")}", words[0])

  match (keyword, words[1..]) {
    (:run, [date, clock, "for", length]) => {
      run = parse_span(date, clock, length)
      if run.end.ms() > time.max_millis {
        fail Mistake { message: "the run goes past the year 9999" }
      }

      set_once(edit @run, run, "run")
    }
    (:supply, [amount]) => set_once(edit @supply, parse_current(amount), "supply")
    (:memory, [size, "bytes", writes, "writes"]) =>
      set_once(edit @memory, parse_memory(size, writes), "memory")
    (:line, [name, coil, _, ..]) => @add_line(name, parse_current(coil), words[3..])
    (:hands, [name, shown]) => set_once(edit @line(name).hands, parse_hands(shown), "hands {name}")
    (:outage, [date, clock, "for", length]) => @outages.push(parse_span(date, clock, length))
    (:short, [name, date, clock, "for", length]) =>
      @line(name).shorts.push(parse_span(date, clock, length))
    (:open, [name, date, clock, "for", length]) =>
      @line(name).breaks.push(parse_span(date, clock, length))
    (:unplug, [name, dial_name, date, clock, "for", length]) => {
      edit unplugged = @line(name).unplugged.get(dial_name)
        else fail Mistake { message: "{name} has no dial named {dial_name}" }
      unplugged.push(parse_span(date, clock, length))
    }
    (:visit, [name, date, clock]) => @line(name).visits.push(parse_moment(date, clock))
    (:replace, ["memory", date, clock, "for", length]) => {
      switched_off = parse_span(date, clock, length)
      @outages.push(switched_off)
      @replacements.push(switched_off.end)
    }
    (:pace, [name, steps]) => set_once(edit @line(name).pace, parse_pace(steps), "pace {name}")
    else => fail Mistake { message: "expected `{keyword.form}`" }
  }
}

fn Draft.add_line(edit self, name: Str, coil: Rating, dials: [Str]) {
  check_name(name)
  if @lines.has(name) {
    fail Mistake { message: "there's already a line named {name}" }
  }

  if dials.size > current.max_clocks { fail Mistake { message: "{name} has over a million dials" } }

  var unplugged = Map<Text, List<Span>>()
  for dial_name in dials {
    check_dial_name(dial_name)
    if unplugged.has(dial_name) {
      fail Mistake { message: "{name} has two dials named {dial_name}" }
    }

    unplugged[dial_name] = []
  }

  @lines[name] = DraftLine { coil, unplugged }
}

fn Draft.line(self, name: Str) -> edit DraftLine fails Mistake {
  @lines.get(name) else fail Mistake { message: "no line named {name} comes before this" }
}

fn Draft.visits(self, run: Span) -> List<Visit> {
  var visits = List<Visit>()
  for index, moments in @lines.map((_, line) => moments_of(run, line.visits)) {
    for moment in moments { visits.push(Visit { time: moment, line: index }) }
  }

  visits
}

fn DraftLine.install(self, name: Str, run: Span) -> Wire {
  hands = @hands else dial.position_at(run.start)
  var clocks = List<Movement>()
  for dial_name, unplugged in @unplugged {
    clocks.push(Movement(dial_name, clocks.size, hands, troubles_of(run, unplugged)))
  }

  Wire {
    name,
    coil: @coil,
    pace: @pace else dial.full_pace,
    clocks,
    position: hands,
    shorts: troubles_of(run, @shorts),
    breaks: troubles_of(run, @breaks),
  }
}

// Leaves out what begins after the run, which would otherwise meet its last beat as that finishes.
fn troubles_of(run: Span, given: [Span]) -> Spans {
  Spans(given.filter(span => span.start <= run.end))
}

// Unlike another span, a run includes its end.
fn moments_of(run: Span, given: [Moment]) -> List<Moment> {
  given.filter(moment => run.start <= moment <= run.end)
}

fn set_once<T>(edit setting: T?, take value: T, name: Str) {
  if setting is not none { fail Mistake { message: "`{name}` is given twice" } }
  setting = value
}

// Names are printed in the log as they are.
fn check_name(name: Str) {
  if name.chars.any(char => char.is_unsafe_to_print()) {
    fail Mistake { message: "a name can't have a control character" }
  }
}

// Any word after a line's current is taken for a dial. These ones show that something else was
// meant: a list, a name of several words, or another statement that has been joined on.
fn check_dial_name(name: Str) {
  check_name(name)
  if name.has(',') or name.has('"') {
    fail expected("a dial's name with no comma or double quote", name)
  }

  if has_date_form(name) { fail expected("a dial's name that isn't a date", name) }
}

// There needn't be such a day.
fn has_date_form(word: Str) -> Bool {
  word.size == 10
    and word[4] == '-'
    and word[7] == '-'
    and word.bytes.count(byte => byte.is_digit()) == 8
}

fn parse_moment(date: Str, clock: Str) -> Moment {
  day = time.Date.parse(date) else fail expected("a date such as 2027-01-08", date)
  time_of_day =
    time.TimeOfDay.parse(clock) else fail expected("a time such as 06:00 or 06:00:00.250", clock)

  day.at(time_of_day)
}

fn parse_span(date: Str, clock: Str, length: Str) -> Span {
  start = parse_moment(date, clock)
  if time.parse_duration(length) is some(duration) and start < start + duration {
    return Span { start, end: start + duration }
  }

  fail expected("a length above zero, such as 90s, 2h10m or 7d", length)
}

fn parse_current(word: Str) -> Rating {
  if word.strip_suffix("mA")?.to_int() is some(number) and Rating.of(number) is some(rating) {
    return rating
  }

  fail expected("a current from 1mA to {current.max_rating}mA", word)
}

fn parse_memory(size: Str, writes: Str) -> MemoryRating {
  bytes = size.to_int() else fail expected("a number of bytes", size)
  endurance = writes.to_int() else fail expected("a number of writes", writes)
  if endurance < 1 { fail expected("at least 1 write", writes) }
  MemoryRating {
    size: MemorySize.of(bytes) else fail expected("1 to 65536 bytes", size),
    endurance,
  }
}

fn parse_hands(word: Str) -> Position {
  if word.size is 4 | 5 and time.TimeOfDay.parse(word.pad_start(5, '0')) is some(shown) {
    return dial.position_at(Moment.from_ms(shown.ms_since_midnight()))
  }

  fail expected("a dial's time such as 5:50", word)
}

fn parse_pace(word: Str) -> Pace {
  if word.to_int() is some(number) and Pace.of(number) is some(pace) { return pace }

  fail expected("2 to {dial.full_pace} steps a minute", word)
}

fn expected(wanted: Str, found: Str) -> Mistake {
  Mistake { message: "expected {wanted}, but found {found}" }
}
