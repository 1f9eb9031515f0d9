// Keeps the list of what needs inspection. It has only what the master and the lineman found, and
// leaves the wording to the summary.
import ./current { Fault }
import ./logbook { Event, Logbook }

// How many unbroken series of pulses showed one fault, and when the first such pulse ended.
pub data Tally { first_seen: Moment, times: Int = 0 }

data WholePulse { ended: Moment, shown: Fault? }

// What the pulses and the visits have found on one line since it was last signed off.
pub type Findings {
  pub readonly pulse_faults: Map<Fault, Tally> = Map(),
  pub readonly first_faulty_visit: Moment? = none,
  last_shown: Fault? = none,  // unlike the master's own, this outlasts an outage
  pulses: ProofOnly<List<WholePulse>> = proof_only([]),
}
  claim @last_shown == @pulses.last()?.shown

  // The faults are just those that whole pulses showed, each with its count and first time.
  claim every fault: Fault {
    @pulse_faults.get(fault)?.first_seen
      == @pulses.first_where(pulse => pulse.shown == fault)?.ended
  }

  claim every fault: Fault {
    (@pulse_faults.get(fault)?.times else 0) == series(@pulses, fault)
  }

// Counts the unbroken series of pulses that show this fault, by the first pulse of each.
spec fn series(pulses: [WholePulse], fault: Fault) -> Int {
  range_list(0, pulses.size).count(at => {
    pulses[at].shown == fault and (at == 0 or pulses[at - 1].shown != fault)
  })
}

pub type InspectionList {
  pub readonly lines: List<Findings>,
  pub readonly memory_wore_out: Moment? = none,
}

pub fn InspectionList.new(line_count: Size) -> InspectionList {
  claim result.lines.size == line_count and result.lines.all(line => line.pulses.is_empty())
  claim result.lines.all(line => line.first_faulty_visit is none)
  claim result.memory_wore_out is none

  InspectionList { lines: List.filled(line_count, Findings {}) }
}

pub InspectionList is Logbook {
  fn note(edit self, moment: Moment, event: Event) {
    // Nothing in the log puts a fault on the inspection list, or takes one off.
    claim identical(@lines, old @lines)

    // The memory is listed just when it has worn out, with the time that it first did, until it's
    // replaced.
    claim if event is :memory_replaced(_, _) {
      @memory_wore_out is none
    } else if old @memory_wore_out is none and event is :memory_worn_out {
      @memory_wore_out == moment
    } else {
      @memory_wore_out == old @memory_wore_out
    }

    if event is :memory_worn_out { @memory_wore_out = @memory_wore_out else moment }
    if event is :memory_replaced(_, _) { @memory_wore_out = none }
  }

  fn tally(edit self, moment: Moment, index: Size, shown: Fault?) {
    // The pulse counts for its own line, and for no other.
    claim @lines.size == old @lines.size and @memory_wore_out == old @memory_wore_out
    claim every at, line in old @lines {
      @lines[at].pulses
        == if at == index {
          line.pulses + [WholePulse { ended: moment, shown }]
        } else {
          line.pulses
        }
    }

    // Not even a healthy pulse undoes what a visit found.
    claim every at, line in old @lines { @lines[at].first_faulty_visit == line.first_faulty_visit }

    edit line = @lines[index]
    line.pulses = proof_only(line.pulses + [WholePulse { ended: moment, shown }])
    if shown == line.last_shown { return }
    line.last_shown = shown
    if shown is some(fault) {
      line.pulse_faults.get_or_insert(fault, Tally { first_seen: moment }).times += 1
    }
  }

  fn mark_faulty(edit self, moment: Moment, index: Size) {
    // The line is listed with the first such visit's time, and the rest of the list stays.
    claim @lines.size == old @lines.size and @memory_wore_out == old @memory_wore_out
    claim every at, line in old @lines {
      if at == index and line.first_faulty_visit is none {
        @lines[at].first_faulty_visit == moment and @lines[at].pulses == line.pulses
      } else {
        identical(@lines[at], line)
      }
    }

    edit line = @lines[index]
    line.first_faulty_visit = line.first_faulty_visit else moment
  }

  fn sign_off(edit self, index: Size) {
    // The line's pulses and visits so far no longer count, and the rest of the list stays.
    claim @lines.size == old @lines.size and @memory_wore_out == old @memory_wore_out
    claim every at, line in old @lines {
      if at == index {
        @lines[at].pulses.is_empty() and @lines[at].first_faulty_visit is none
      } else {
        identical(@lines[at], line)
      }
    }

    edit line = @lines[index]
    line.pulses = proof_only([])
    line.last_shown = none
    line.pulse_faults.clear()
    line.first_faulty_visit = none
  }
}

pub fn Findings.is_listed(self) -> Bool {
  not @pulse_faults.is_empty() or @first_faulty_visit is not none
}

pub fn InspectionList.needs_inspection(self) -> Bool {
  // A worn memory is enough, and so is one spoiled pulse, or one visit that found a fault, on any
  // line since it was signed off. Nothing else is.
  claim result
    == (@memory_wore_out is not none
      or @lines.any(line => line.pulses.any(pulse => pulse.shown is not none))
      or @lines.any(line => line.first_faulty_visit is not none))

  @memory_wore_out is not none or @lines.any(line => line.is_listed())
}
