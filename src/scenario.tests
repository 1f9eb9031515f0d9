const smallest = "run 2027-01-08 18:00 for 1h\nsupply 100mA\nline up 12mA north south\n"

const every_statement = """
  # A comment, and a blank line.

  run 2027-01-08 18:00 for 2d
  supply 100mA  # weak
  memory 64 bytes 500 writes
  line up 12mA north south
  line down 20mA hall
  hands down 5:50
  outage 2027-01-08 19:00:00.250 for 2h10m
  short up 2027-01-09 01:00 for 90s
  open down 2027-01-09 02:00 for 5m
  unplug up south 2027-01-09 03:00 for 1h
  visit down 2027-01-09 04:00
  replace memory 2027-01-09 05:00 for 10m
  pace down 12
  """

fn at(text: Str) -> Moment { time.parse(text) else panic("not a time") }

test "every kind of statement" {
  scenario = parse(every_statement)
  expect scenario.run == Span { start: at("2027-01-08T18:00:00Z"), end: at("2027-01-10T18:00:00Z") }
  expect scenario.supply == 100
  expect scenario.memory == MemoryRating { size: 64, endurance: 500 }
  expect scenario.outages.current_or_next(scenario.run.start)
    == Span { start: at("2027-01-08T19:00:00.250Z"), end: at("2027-01-08T21:10:00.250Z") }

  [up, down] = scenario.wires else panic("expected two lines")
  expect up.clocks.map(clock => "{clock.name} {clock.hands}") == ["north 360", "south 360"]
  expect down.coil == 20 and down.clocks[0].hands == 350
  expect up.pace == dial.full_pace and down.pace == 12
  expect up.shorts.current_or_next(scenario.run.start)?.end == at("2027-01-09T01:01:30Z")
  expect down.breaks.current_or_next(scenario.run.start)?.end == at("2027-01-09T02:05:00Z")
  expect scenario.visits == [Visit { time: at("2027-01-09T04:00:00Z"), line: 1 }]
  expect scenario.replacements == [at("2027-01-09T05:10:00Z")]
  expect scenario.outages.current_or_next(at("2027-01-09T00:00:00Z"))
    == Span { start: at("2027-01-09T05:00:00Z"), end: at("2027-01-09T05:10:00Z") }
}

test "a file from Windows, with the usual memory" {
  scenario = parse("\u{feff}" + smallest.replace("\n", "\r\n"))
  expect scenario.memory == MemoryRating { size: 1024, endurance: 100_000 }
}

fn complaint(statement: Str) -> Text {
  _ = parse(smallest + statement) catch e { return "{e.line_number else 0}: {e.message}" }
  "accepted"
}

test complaint {
  "supply 5mA"                             => "4: `supply` is given twice"
  "supply 0mA"                             => "4: expected a current from 1mA to 1000000mA, but found 0mA"
  "line down 12 hall"                      => "4: expected a current from 1mA to 1000000mA, but found 12"
  "line down 12mA"                         => "4: expected `line NAME CURRENT DIAL...`"
  "line up 12mA hall"                      => "4: there's already a line named up"
  "line down 12mA a a"                     => "4: down has two dials named a"
  "line down 12mA a\u{1b}"                 => "4: a name can't have a control character"
  "hands down 5:50"                        => "4: no line named down comes before this"
  "hands up 5:60"                          => "4: expected a dial's time such as 5:50, but found 5:60"
  "hands up 12:00\nhands up 1:00"          => "5: `hands up` is given twice"
  "memory 65537 bytes 1 writes"            => "4: expected 1 to 65536 bytes, but found 65537"
  "memory 64 bytes 0 writes"               => "4: expected at least 1 write, but found 0"
  "run 9999-12-31 00:00 for 1d"            => "4: the run goes past the year 9999"
  "outage 2027-02-30 06:00 for 1h"         => "4: expected a date such as 2027-01-08, but found 2027-02-30"
  "outage 2027-01-08 24:00 for 1h"         => "4: expected a time such as 06:00 or 06:00:00.250, but found 24:00"
  "outage 2027-01-08 06:00 for 0s"         => "4: expected a length above zero, such as 90s, 2h10m or 7d, but found 0s"
  "unplug up east 2027-01-08 06:00 for 1h" => "4: up has no dial named east"
  "visit down 2027-01-08 18:05"            => "4: no line named down comes before this"
  "visit up 2027-01-08 18:05 for 1m"       => "4: expected `visit LINE DATE TIME`"
  "visit up 2027-01-08 6pm"                => "4: expected a time such as 06:00 or 06:00:00.250, but found 6pm"
  "replace up 2027-01-08 18:05 for 1m"     => "4: expected `replace memory DATE TIME for LENGTH`"
  "replace memory 2027-01-08 18:05"        => "4: expected `replace memory DATE TIME for LENGTH`"
  "pace up 2"                              => "accepted"
  "pace up 60"                             => "accepted"
  "pace up 1"                              => "4: expected 2 to 60 steps a minute, but found 1"
  "pace up 61"                             => "4: expected 2 to 60 steps a minute, but found 61"
  "pace up -12"                            => "4: expected 2 to 60 steps a minute, but found -12"
  "pace up 2.5"                            => "4: expected 2 to 60 steps a minute, but found 2.5"
  "pace up 18446744073709551628"           => "4: expected 2 to 60 steps a minute, but found 18446744073709551628"
  "pace up"                                => "4: expected `pace LINE N`"
  "pace down 12\nline down 12mA hall"      => "4: no line named down comes before this"
  "pace up 60\npace up 60"                 => "5: `pace up` is given twice"
  "snow"                                   => "4: expected one of run, supply, memory, line, hands, outage, short, open, unplug, visit, replace, pace, but found snow"
}

test "a visit counts from the run's start to its end, and may be given twice" {
  (clock, count) = each(("17:59:59.999", 0), ("18:00", 2), ("19:00", 2), ("19:00:00.001", 0))
  expect parse(smallest + "visit up 2027-01-08 {clock}\n".repeat(2)).visits.size == count
}

test "a scenario needs a run, a supply and a line" {
  lines = smallest.lines()
  left_out = each(0..3)
  expect parse(lines.filter(line => line != lines[left_out]).join("\n")) fails Invalid {
    line_number: none,
    ..,
  }
}

const stray_hash = "a comment's `#` needs a space before it"

table Piece      | text: Str {
  letter         | "a"
  hash           | "#"
  space          | " "
  tab            | "\t"
  no_break_space | "\u{a0}"
}

test "a line has every dial that's written before its comment, or is refused" (pieces: [Piece]) {
  var written = "first"
  for index, piece in pieces {
    written.add(piece.text)
    if piece is :letter | :no_break_space { written.add_int(index) }  // so that no name repeats
  }

  words = written.words().list()
  dials = words[..words.find_where(word => word.starts_with("#")) else words.size]
  statement = "line down 12mA {written}"
  if dials.any(name => name.has('#')) {
    expect complaint(statement) == "4: {stray_hash}"
  } else {
    expect parse(smallest + statement).wires[1].clocks.map(clock => clock.name[..]) == dials
  }
}

test "in every kind of statement, a # that's in a word or at its end is refused" {
  lines = every_statement.lines()
  for index, line in lines {
    (statement, _comment) = line.cut('#')
    for place in 1..=statement.size {
      if statement[place - 1] == ' ' { continue }
      marked = every_statement.replace(line, "{line[..place]}#{line[place..]}")
      expect parse(marked) fails Invalid { line_number: index + 1, message: stray_hash }
    }
  }
}

test "a statement that has a date is refused if it's joined to a line's dials" {
  gap = each("", " ", "\r")
  for statement in every_statement.lines().filter(line => line.contains(" 2027-")) {
    expect parse(smallest.trim_end() + gap + statement) fails Invalid { line_number: 3, .. }
  }
}

// Puts the name among other dials, and expects it to be kept whole, or else refused by name.
fn expect_dial(name: Str, is_allowed: Bool) {
  for dials in [[name, "x", "y"], ["x", name, "y"], ["x", "y", name]] {
    statement = "line down 12mA {dials.join(" ")}"
    if is_allowed {
      expect parse(smallest + statement).wires[1].clocks.map(clock => clock.name[..]) == dials[..]
    } else {
      message = complaint(statement)
      expect message.starts_with("4: ") and message.ends_with(" {name}")
    }
  }
}

table NamePart | text: Str {
  letter       | "a"
  digit        | "7"
  hyphen       | "-"
  apostrophe   | "'"
  curly_quote  | "“"
  date         | "2027-01-08"
  comma        | ","
  quote        | "\""
}

test "a dial's name is refused just if it has a comma or a quote, or is a date" (
  first: NamePart,
  rest: [NamePart],
) {
  parts = [first] + rest
  name = parts.map(part => part.text).join("")
  is_date = name == "2027-01-08" or name == "7777-77-77"  // These parts can spell no other.
  expect_dial(name, not (is_date or parts.has(:comma) or parts.has(:quote)))
}

test "a name has the form of a date just with 4, 2 and 2 digits, even if there's no such day" {
  sizes = [each(0..6), each(0..4), each(0..4)]
  digit = each("0", "1", "9")
  expect_dial(sizes.map(size => digit.repeat(size)).join("-"), sizes != [4, 2, 2])
}

test "a date with any one character spoiled is a dial's name" {
  date = "2027-01-08"
  place = each(0..date.size)
  other = each("a", "+", "/", ":", "٣", if date[place] == '-' { "0" } else { "-" })
  expect_dial("{date[..place]}{other}{date[place + 1..]}", true)
}

test "a line's own name may have a comma or a quote, or be a date" {
  name = each("up,down", "\"down\"", "2027-01-08")
  expect parse(smallest + "line {name} 12mA hall").wires[1].name == name
}
