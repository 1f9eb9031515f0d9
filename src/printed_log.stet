// Prints the stationmaster's log as the run goes, and the lines that open it.
import ./dial { Polarity }
import ./logbook { Event, LineEvent, Logbook }
import ./timetable { Timetable }
import ./wire { Wire }
import ./wording { error_text, fault_text, promise_text, timestamp, wear_text }

pub fn print_opening(timetable: Timetable, wires: [Wire]) {
  groups = timetable.groups.size.with_noun("group", "groups")
  full_speed = timetable.beats_per_minute  // a step in every beat
  Console.print("The lines are pulsed in {groups}, and can hurry at {full_speed} steps a minute.")
  for wire in wires {
    if wire.pace < full_speed {
      Console.print("{wire.name} is limited to {wire.pace} steps a minute.")
    }
  }

  Console.print("")
}

pub data PrintedLog { wires: [Wire], shows_pulses: Bool }

// The inspection list is the provider around this one, and is passed everything.
pub PrintedLog is Logbook {
  forward tally, mark_faulty, sign_off

  fn note(self, moment: Moment, event: Event) {
    // The list gets each event once, whether or not it's printed.
    claim Logbook.note(time: moment, event: event) called and Logbook.note.calls.size == 1

    Logbook.note(moment, event)
    if @shows_pulses or event is not :line(_, :pulsed(_, _)) {
      Console.print("{timestamp(moment)}  {@describe(event)}")
    }
  }
}

fn PrintedLog.describe(self, event: Event) -> Text {
  match event {
    :power_on => "power on"
    :power_failed => "POWER FAILED"
    :memory_worn_out => "MEMORY WORN OUT; stopping every line"
    :memory_replaced(worst_wear, endurance) =>
      "memory replaced ({wear_text(worst_wear, endurance)})"
    :line(index, detail) => "{@wires[index].name}: {describe_line(@wires[index], detail)}"
  }
}

fn describe_line(wire: Wire, event: LineEvent) -> Text {
  match event {
    :pulsed(polarity, drawn) => "{sign(polarity)} pulse, {drawn} mA"
    :interrupted(polarity, after) => "{sign(polarity)} pulse cut off after {after.ms()} ms"
    :repeating(hands) => "repeating the {sign(dial.polarity(hands))} pulse for {dial.text(hands)}"
    :hurrying(hands, lag, until) =>
      "shows {dial.text(hands)}, {error_text(lag)}; hurrying until {promise_text(until)}"
    :waiting(hands, lag, until) =>
      "shows {dial.text(hands)}, {error_text(lag)}; waiting until {promise_text(until)}"
    :right(hands) => "right at {dial.text(hands)}"
    :faulty(fault, drawn) => {
      action = if fault.stops_line() { "trying again each minute" } else { "driving the rest" }
      "FAULT: {fault_text(wire, fault)} ({drawn} mA); {action}"
    }
    :healthy => "current is normal again"
    :dial_set(moved) =>
      "{wire.clocks[moved.place].name} set from {dial.text(moved.from)} to {dial.text(moved.to)}"
    :still_faulty => "visited; still faulty"
    :signed_off => "visited; signed off"
  }
}

table sign(polarity: Polarity) -> Str {
  :positive => "+"
  :negative => "-"
}
