// Prints the log as the run goes, and then the stationmaster's summary.
import time
import unicode
import ./current { Fault }
import ./dial { Lag, Polarity }
import ./inspection { InspectionList }
import ./logbook { Event, LineEvent, Logbook }
import ./station { Station }
import ./wire { Wire }

pub type Report { wires: [Wire], shows_pulses: Bool }

pub fn Report.new(wires: [Wire], shows_pulses: Bool) -> Report { Report { wires, shows_pulses } }

// The inspection list is the provider around this one, and is passed everything.
pub Report is Logbook {
  forward tally, mark_faulty, sign_off

  fn note(self, moment: Moment, event: Event) {
    // The list gets each event once, whether or not it's printed.
    claim Logbook.note(time: moment, event: event) called and Logbook.note.calls.size == 1

    Logbook.note(moment, event)
    if @shows_pulses or event is not :line(_, :pulsed(_, _)) {
      Console.print("{timestamp(moment)}  {@describe(event)}")
    }
  }
}

fn Report.describe(self, event: Event) -> Text {
  match event {
    :power_on => "power on"
    :power_failed => "POWER FAILED"
    :memory_worn_out => "MEMORY WORN OUT; stopping every line"
    :memory_replaced(worst_wear, endurance) =>
      "memory replaced ({wear_text(worst_wear, endurance)})"
    :line(index, detail) => "{@wires[index].name}: {describe_line(@wires[index], detail)}"
  }
}

fn describe_line(wire: Wire, event: LineEvent) -> Text {
  match event {
    :pulsed(polarity, drawn) => "{sign(polarity)} pulse, {drawn} mA"
    :interrupted(polarity, after) => "{sign(polarity)} pulse cut off after {after.ms()} ms"
    :repeating(hands) => "repeating the {sign(dial.polarity(hands))} pulse for {dial.text(hands)}"
    :hurrying(hands, lag, until) =>
      "shows {dial.text(hands)}, {error_text(lag)}; hurrying until {promise_text(until)}"
    :waiting(hands, lag, until) =>
      "shows {dial.text(hands)}, {error_text(lag)}; waiting until {promise_text(until)}"
    :right(hands) => "right at {dial.text(hands)}"
    :faulty(fault, drawn) => {
      action = if fault.stops_line() { "trying again each minute" } else { "driving the rest" }
      "FAULT: {fault_text(wire, fault)} ({drawn} mA); {action}"
    }
    :healthy => "current is normal again"
    :dial_set(moved) =>
      "{wire.clocks[moved.place].name} set from {dial.text(moved.from)} to {dial.text(moved.to)}"
    :still_faulty => "visited; still faulty"
    :signed_off => "visited; signed off"
  }
}

fn fault_text(wire: Wire, fault: Fault) -> Text {
  match fault {
    :short => "short circuit"
    :open => "no clock answers"
    :missing(count) => "{count} of {wire.clocks.size} clocks missing"
  }
}

pub fn summary(station: Station, list: InspectionList) -> Text {
  """
    Dials at {timestamp(station.end)}:
    {dial_table(station)}
    Supply: {station.peak_current} mA at most, of {station.supply} mA.
    Memory: {wear_text(station.chip.worst_wear(), station.chip.endurance)} on the most worn byte.

    {list_text(list, station.wires)}
    """
}

// This is what the simulated hands really show, which the master can't see.
fn dial_table(station: Station) -> Text {
  right = dial.position_at(station.end)
  var rows = List<List<Text>>()
  for wire in station.wires {
    for clock in wire.clocks {
      lag = dial.lag(clock.hands, right)
      rows.push(["  {wire.name}", clock.name, dial.text(clock.hands), error_text(lag)])
    }
  }

  unicode.format_table(rows, [:left, :left, :right])
}

// A current can't tell one dial on a line from another, so a line is listed with all of its dials.
fn list_text(list: InspectionList, wires: [Wire]) -> Text {
  if not list.needs_inspection() { return "Nothing needs inspection." }

  var text = "To inspect:"
  if list.memory_wore_out is some(moment) {
    text.add("\n  the memory, and then every dial\n    worn out at {timestamp(moment)}")
  }

  for index, line in list.lines {
    if not line.is_listed() { continue }
    wire = wires[index]
    text.add("\n  {wire.name}: {wire.clocks.map(clock => clock.name[..]).join(", ")}")
    for fault, tally in line.pulse_faults {
      when = if tally.times == 1 { "at" } else { "{tally.times} times, first at" }
      text.add("\n    {fault_text(wire, fault)} {when} {timestamp(tally.first_seen)}")
    }

    if line.pulse_faults.is_empty() and line.first_faulty_visit is some(moment) {
      text.add("\n    found faulty by a visit at {timestamp(moment)}")
    }
  }

  text
}

fn wear_text(worst_wear: Int, endurance: Int) -> Text {
  "{worst_wear.with_commas()} of {endurance.with_commas()} writes used"
}

fn error_text(lag: Lag) -> Text {
  if lag == 0 { return "right" }
  if lag <= dial.minutes_per_turn / 2 { return "{lag} min slow" }
  "{dial.minutes_per_turn - lag} min fast"
}

table sign(polarity: Polarity) -> Str {
  :positive => "+"
  :negative => "-"
}

fn minute_text(clock: time.TimeOfDay) -> Text {
  "{clock.hour.zero_pad(2)}:{clock.minute.zero_pad(2)}"
}

// A promise may reach past the year 9999, where `time.time_of_day` stops.
fn promise_text(until: Moment) -> Text {
  minute_text(time.TimeOfDay.from_ms_since_midnight(until.ms()))
}

fn timestamp(moment: Moment) -> Text {
  clock = time.time_of_day(moment)
  "{time.date(moment)} {minute_text(clock)}:{clock.second.zero_pad(2)}.{clock.ms.zero_pad(3)}"
}
