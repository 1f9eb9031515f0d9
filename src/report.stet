// Prints the log as the run goes, and gathers the faults for the stationmaster's summary.
import time
import unicode
import ./current { Fault }
import ./dial { Lag, Polarity }
import ./logbook { Event, LineEvent, Logbook }
import ./station { Station }
import ./wire { Wire }

data Finding { first_seen: Moment, times: Int = 0 }

data WholePulse { ended: Moment, shown: Fault? }

type LineReport {
  name: Text,
  dials: List<Text>,
  findings: Map<Fault, Finding> = Map(),
  last_shown: Fault? = none,  // unlike the master's own, this outlasts an outage
  pulses: ProofOnly<List<WholePulse>> = proof_only([]),  // since it was last signed off
  found_faulty: Moment? = none,  // the first visit since then that found a fault
}
  claim @last_shown == @pulses.last()?.shown

  // The findings are just the faults that whole pulses showed, each with its count and first time.
  claim every fault: Fault {
    @findings.get(fault)?.first_seen == @pulses.first_where(pulse => pulse.shown == fault)?.ended
  }

  claim every fault: Fault {
    (@findings.get(fault)?.times else 0) == series(@pulses, fault)
  }

// Counts the unbroken series of pulses that show this fault, by the first pulse of each.
spec fn series(pulses: [WholePulse], fault: Fault) -> Int {
  range_list(0, pulses.size).count(at => {
    pulses[at].shown == fault and (at == 0 or pulses[at - 1].shown != fault)
  })
}

pub type Report { lines: List<LineReport>, shows_pulses: Bool, memory_wore_out: Moment? = none }

pub fn Report.new(wires: [Wire], shows_pulses: Bool) -> Report {
  claim result.lines.size == wires.size and result.lines.all(line => line.pulses.is_empty())
  claim result.lines.all(line => line.found_faulty is none)
  claim result.memory_wore_out is none

  lines =
    wires.map(wire => LineReport { name: wire.name, dials: wire.clocks.map(clock => clock.name) })
  Report { lines, shows_pulses }
}

pub Report is Logbook {
  fn note(edit self, moment: Moment, event: Event) {
    // Nothing in the log puts a fault on the inspection list, or takes one off.
    claim identical(@lines, old @lines)

    // The memory is listed just when it has worn out, with the time that it first did, until it's
    // replaced.
    claim if event is :memory_replaced(_, _) {
      @memory_wore_out is none
    } else if old @memory_wore_out is none and event is :memory_worn_out {
      @memory_wore_out == moment
    } else {
      @memory_wore_out == old @memory_wore_out
    }

    if event is :line(_, :pulsed(_, _)) and not @shows_pulses { return }
    Console.print("{timestamp(moment)}  {@describe(event)}")
    if event is :memory_worn_out { @memory_wore_out = @memory_wore_out else moment }
    if event is :memory_replaced(_, _) { @memory_wore_out = none }
  }

  fn tally(edit self, moment: Moment, index: Size, shown: Fault?) {
    // The pulse counts for its own line, and for no other.
    claim @lines.size == old @lines.size and @memory_wore_out == old @memory_wore_out
    claim every at, line in old @lines {
      @lines[at].pulses
        == if at == index {
          line.pulses + [WholePulse { ended: moment, shown }]
        } else {
          line.pulses
        }
    }

    // Not even a healthy pulse undoes what a visit found.
    claim every at, line in old @lines { @lines[at].found_faulty == line.found_faulty }

    edit line = @lines[index]
    line.pulses = proof_only(line.pulses + [WholePulse { ended: moment, shown }])
    if shown == line.last_shown { return }
    line.last_shown = shown
    if shown is some(fault) {
      line.findings.get_or_insert(fault, Finding { first_seen: moment }).times += 1
    }
  }

  fn mark_faulty(edit self, moment: Moment, index: Size) {
    // The line is listed with the first such visit's time, and the rest of the list stays.
    claim @lines.size == old @lines.size and @memory_wore_out == old @memory_wore_out
    claim every at, line in old @lines {
      if at == index and line.found_faulty is none {
        @lines[at].found_faulty == moment and @lines[at].pulses == line.pulses
      } else {
        identical(@lines[at], line)
      }
    }

    edit line = @lines[index]
    line.found_faulty = line.found_faulty else moment
  }

  fn sign_off(edit self, index: Size) {
    // The line's pulses and visits so far no longer count, and the rest of the list stays.
    claim @lines.size == old @lines.size and @memory_wore_out == old @memory_wore_out
    claim every at, line in old @lines {
      if at == index {
        @lines[at].pulses.is_empty() and @lines[at].found_faulty is none
      } else {
        identical(@lines[at], line)
      }
    }

    edit line = @lines[index]
    line.pulses = proof_only([])
    line.last_shown = none
    line.findings.clear()
    line.found_faulty = none
  }
}

fn Report.describe(self, event: Event) -> Text {
  match event {
    :power_on => "power on"
    :power_failed => "POWER FAILED"
    :memory_worn_out => "MEMORY WORN OUT; stopping every line"
    :memory_replaced(worst_wear, endurance) =>
      "memory replaced ({wear_text(worst_wear, endurance)})"
    :line(index, detail) => "{@lines[index].name}: {@lines[index].describe(detail)}"
  }
}

fn LineReport.describe(self, event: LineEvent) -> Text {
  match event {
    :pulsed(polarity, drawn) => "{sign(polarity)} pulse, {drawn} mA"
    :interrupted(polarity, after) => "{sign(polarity)} pulse cut off after {after.ms()} ms"
    :repeating(hands) => "repeating the {sign(dial.polarity(hands))} pulse for {dial.text(hands)}"
    :hurrying(hands, lag, until) =>
      "shows {dial.text(hands)}, {error_text(lag)}; hurrying until {promise_text(until)}"
    :waiting(hands, lag, until) =>
      "shows {dial.text(hands)}, {error_text(lag)}; waiting until {promise_text(until)}"
    :right(hands) => "right at {dial.text(hands)}"
    :faulty(fault, drawn) => {
      action = if fault.stops_line() { "trying again each minute" } else { "driving the rest" }
      "FAULT: {@fault_text(fault)} ({drawn} mA); {action}"
    }
    :healthy => "current is normal again"
    :dial_set(moved) =>
      "{@dials[moved.place]} set from {dial.text(moved.from)} to {dial.text(moved.to)}"
    :still_faulty => "visited; still faulty"
    :signed_off => "visited; signed off"
  }
}

fn LineReport.fault_text(self, fault: Fault) -> Text {
  match fault {
    :short => "short circuit"
    :open => "no clock answers"
    :missing(count) => "{count} of {@dials.size} clocks missing"
  }
}

fn LineReport.is_listed(self) -> Bool { not @findings.is_empty() or @found_faulty is not none }

pub fn Report.needs_inspection(self) -> Bool {
  // A worn memory is enough, and so is one spoiled pulse, or one visit that found a fault, on any
  // line since it was signed off. Nothing else is.
  claim result
    == (@memory_wore_out is not none
      or @lines.any(line => line.pulses.any(pulse => pulse.shown is not none))
      or @lines.any(line => line.found_faulty is not none))

  @memory_wore_out is not none or @lines.any(line => line.is_listed())
}

pub fn Report.summary(self, station: Station) -> Text {
  """
    Dials at {timestamp(station.end)}:
    {dial_table(station)}
    Supply: {station.peak_current} mA at most, of {station.supply} mA.
    Memory: {wear_text(station.chip.worst_wear(), station.chip.endurance)} on the most worn byte.

    {@inspection_list()}
    """
}

// This is what the simulated hands really show, which the master can't see.
fn dial_table(station: Station) -> Text {
  right = dial.position_at(station.end)
  var rows = List<List<Text>>()
  for wire in station.wires {
    for clock in wire.clocks {
      lag = dial.lag(clock.hands, right)
      rows.push(["  {wire.name}", clock.name, dial.text(clock.hands), error_text(lag)])
    }
  }

  unicode.format_table(rows, [:left, :left, :right])
}

// This has only what the master and the lineman found. A current can't tell one dial on a line from
// another.
fn Report.inspection_list(self) -> Text {
  if not @needs_inspection() { return "Nothing needs inspection." }

  var list = "To inspect:"
  if @memory_wore_out is some(moment) {
    list.add("\n  the memory, and then every dial\n    worn out at {timestamp(moment)}")
  }

  for line in @lines {
    if not line.is_listed() { continue }
    list.add("\n  {line.name}: {line.dials.join(", ")}")
    for fault, finding in line.findings {
      when = if finding.times == 1 { "at" } else { "{finding.times} times, first at" }
      list.add("\n    {line.fault_text(fault)} {when} {timestamp(finding.first_seen)}")
    }

    if line.findings.is_empty() and line.found_faulty is some(moment) {
      list.add("\n    found faulty by a visit at {timestamp(moment)}")
    }
  }

  list
}

fn wear_text(worst_wear: Int, endurance: Int) -> Text {
  "{worst_wear.with_commas()} of {endurance.with_commas()} writes used"
}

fn error_text(lag: Lag) -> Text {
  if lag == 0 { return "right" }
  if lag <= dial.minutes_per_turn / 2 { return "{lag} min slow" }
  "{dial.minutes_per_turn - lag} min fast"
}

table sign(polarity: Polarity) -> Str {
  :positive => "+"
  :negative => "-"
}

fn minute_text(clock: time.TimeOfDay) -> Text {
  "{clock.hour.zero_pad(2)}:{clock.minute.zero_pad(2)}"
}

// A promise may reach past the year 9999, where `time.time_of_day` stops.
fn promise_text(until: Moment) -> Text {
  minute_text(time.TimeOfDay.from_ms_since_midnight(until.ms()))
}

fn timestamp(moment: Moment) -> Text {
  clock = time.time_of_day(moment)
  "{time.date(moment)} {minute_text(clock)}:{clock.second.zero_pad(2)}.{clock.ms.zero_pad(3)}"
}
