// Words the end of the output: the dials, the supply, the memory and what needs inspection.
import unicode
import ./dial
import ./inspection { InspectionList }
import ./station { Station }
import ./wire { Wire }
import ./wording { error_text, fault_text, timestamp, wear_text }

pub fn text(station: Station, list: InspectionList) -> Text {
  """
    Dials at {timestamp(station.end)}:
    {dial_table(station)}
    Supply: {station.peak_current} mA at most, of {station.supply} mA.
    Memory: {wear_text(station.chip.worst_wear(), station.chip.endurance)} on the most worn byte.

    {list_text(list, station.wires)}
    """
}

// This is what the simulated hands really show, which the master can't see.
fn dial_table(station: Station) -> Text {
  right = dial.position_at(station.end)
  var rows = List<List<Text>>()
  for wire in station.wires {
    for clock in wire.clocks {
      lag = dial.lag(clock.hands, right)
      rows.push(["  {wire.name}", clock.name, dial.text(clock.hands), error_text(lag)])
    }
  }

  unicode.format_table(rows, [:left, :left, :right])
}

// A current can't tell one dial on a line from another, so a line is listed with all of its dials.
fn list_text(list: InspectionList, wires: [Wire]) -> Text {
  if not list.needs_inspection() { return "Nothing needs inspection." }

  var rows = "To inspect:"
  if list.memory_wore_out is some(moment) {
    rows.add("\n  the memory, and then every dial\n    worn out at {timestamp(moment)}")
  }

  for index, line in list.lines {
    if not line.is_listed() { continue }
    wire = wires[index]
    rows.add("\n  {wire.name}: {wire.clocks.map(clock => clock.name[..]).join(", ")}")
    for fault, tally in line.pulse_faults {
      when = if tally.times == 1 { "at" } else { "{tally.times} times, first at" }
      rows.add("\n    {fault_text(wire, fault)} {when} {timestamp(tally.first_seen)}")
    }

    if line.pulse_faults.is_empty() and line.first_faulty_visit is some(moment) {
      rows.add("\n    found faulty by a visit at {timestamp(moment)}")
    }
  }

  rows
}
