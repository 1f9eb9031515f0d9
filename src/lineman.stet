// The simulated lineman, who sets a line's dials at each visit and signs it off if it has no fault.
import ./hardware { Pulse }
import ./logbook { Logbook }
import ./scenario { Visit }
import ./wire { Wire }

pub type Lineman { visits: Heap<Visit> }  // those that are still to come

pub fn Lineman.new(visits: [Visit]) -> Lineman { Lineman { visits: Heap.of(visits, comes_first) } }

fn comes_first(one: Visit, other: Visit) -> Bool { (one.time, one.line) < (other.time, other.line) }

// A visit comes after all else at its moment, so it isn't due until that moment is left behind.
pub fn Lineman.is_due(self, time: Moment) -> Bool {
  @visits.peek() is some(next) and next.time < time
}

// Makes the visits that come before this time.
pub fn Lineman.work_until(edit self, edit wires: [Wire], time: Moment) {
  while @is_due(time) and @visits.pop(comes_first) is some(visit) { make_visit(edit wires, visit) }
}

// The same, while these pulses are on. A visit to one of their lines is put off until they end.
pub fn Lineman.work_around(edit self, edit wires: [Wire], pulses: [Pulse], end: Moment) {
  while @is_due(end) and @visits.peek() is some(visit) {
    if pulses.any(pulse => pulse.line == visit.line) {
      @visits.replace_first(Visit { ..visit, time: end }, comes_first)
    } else {
      @visits.pop(comes_first)
      make_visit(edit wires, visit)
    }
  }
}

// Makes the visits that are left when the run is over. One may have waited for its last pulse.
pub fn Lineman.finish(edit self, edit wires: [Wire]) {
  while @visits.pop(comes_first) is some(visit) { make_visit(edit wires, visit) }
}

fn make_visit(edit wires: [Wire], visit: Visit) {
  // The line's plugged-in dials are set even if it's faulty, and no other line is touched.
  claim wires.size == old wires.size and every index, before in old wires {
    if index == visit.line {
      before.is_set_in(wires[index], visit.time)
    } else {
      identical(wires[index], before)
    }
  }

  // A line is signed off just if it has no fault then, and only with every dial at its position.
  claim Logbook.sign_off(visit.line) called == not (old wires)[visit.line].is_faulty(visit.time)
  claim before Logbook.sign_off(line) { line == visit.line }
  claim if Logbook.sign_off called {
    wires[visit.line].clocks.all(clock => clock.hands == (old wires)[visit.line].position)
  }

  // It's marked faulty just if it has a fault then, with the time of the visit.
  claim Logbook.mark_faulty called == (old wires)[visit.line].is_faulty(visit.time)
  claim before Logbook.mark_faulty(time, line) { time == visit.time and line == visit.line }

  edit wire = wires[visit.line]
  for moved in wire.set_dials(visit.time) {
    Logbook.note(visit.time, :line(visit.line, :dial_set(moved)))
  }

  if wire.is_faulty(visit.time) {
    Logbook.note(visit.time, :line(visit.line, :still_faulty))
    Logbook.mark_faulty(visit.time, visit.line)
  } else {
    Logbook.note(visit.time, :line(visit.line, :signed_off))
    Logbook.sign_off(visit.line)
  }
}
