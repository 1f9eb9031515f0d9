// The simulated station. It provides the master's devices, keeps the time, cuts the power and lets
// the lineman in.
import ./chip { Chip }
import ./current { Milliamps }
import ./hardware { Eeprom, PowerOff, Pulse, Timer, Wires }
import ./lineman { Lineman }
import ./logbook { Logbook }
import ./scenario { Scenario }
import ./spans { Span, Spans }
import ./wire { Wire }

pub type Station {
  pub readonly wires: List<Wire>,
  pub readonly chip: Chip,
  pub readonly supply: Milliamps,
  pub readonly peak_current: Milliamps = 0,
  pub readonly end: Moment,
  time: Moment,
  outages: Spans,
  next_outage: Span?,          // the one that has cut the power, if it's off
  replacements: List<Moment>,  // those that are still to come, with the next one last
  lineman: Lineman,
  readings: List<Milliamps>,
  is_over: Bool = false,
}

pub fn Station.new(scenario: Scenario) -> Station {
  Station {
    wires: scenario.wires,
    chip: Chip(scenario.memory.size, scenario.memory.endurance),
    supply: scenario.supply,
    end: scenario.run.end,
    time: scenario.run.start,
    outages: scenario.outages,
    next_outage: none,
    replacements: scenario.replacements.sorted().reversed(),
    lineman: Lineman(scenario.visits),
    readings: List.filled(scenario.wires.size, Milliamps(0)),
  }
}

// This is the only way that time passes. It's called for each byte that's written, so it's inline,
// and only enters the lineman's loop if a visit is due.
inline fn Station.advance_to(edit self, time: Moment) {
  if @lineman.is_due(time) { @lineman.work_until(edit @wires, time) }
  @time = time
}

// Returns when the outage ends, or the time now if there's none.
fn Station.power_returns(self) -> Moment {
  if @outages.current_or_next(@time) is some(outage) and outage.start <= @time {
    outage.end
  } else {
    @time
  }
}

// Skips to when the memory is next replaced. Returns false if the power comes on first.
pub fn Station.wait_for_replacement(edit self) -> Bool {
  due = @replacements.last() else return false
  if due > @power_returns() { return false }

  _ = @replacements.pop()
  @advance_to(due)
  true
}

pub fn Station.fit_blank_memory(edit self) {
  claim @chip.bytes.size == old @chip.bytes.size and @chip.bytes.all(byte => byte == 0xff)

  Logbook.note(@time, :memory_replaced(@chip.worst_wear(), @chip.endurance))
  @chip = Chip(@chip.bytes.size, @chip.endurance)
}

// Skips to the end of any outage. Returns false if the run ends first.
pub fn Station.wait_for_power(edit self) -> Bool {
  @advance_to(@power_returns())
  if @is_over or @time > @end { return false }

  @next_outage = @outages.current_or_next(@time)
  Logbook.note(@time, :power_on)
  true
}

// Returns when the power fails, if that's no later than this time.
fn Station.cut_by(self, time: Moment) -> Moment? {
  outage = try @next_outage
  if outage.start <= time { outage.start } else { none }
}

fn Station.cut_power(edit self, time: Moment) -> never {
  @advance_to(time)
  Logbook.note(time, :power_failed)
  fail PowerOff {}
}

// The master never returns by itself, so it's stopped as an outage would stop it.
fn Station.end_run(edit self) -> never {
  @is_over = true
  @lineman.finish(edit @wires)
  fail PowerOff {}
}

pub Station is Timer {
  fn now(self) -> Moment { @time }

  // The run ends only while the master is asleep, so that a beat that has begun is finished.
  fn sleep_until(edit self, time: Moment) fails PowerOff {
    if @cut_by(time) is some(cut) { @cut_power(cut) }
    @advance_to(max(@time, time))
    if time > @end { @end_run() }
  }
}

pub Station is Eeprom {
  fn read(self, address: Size, edit bytes: [u8]) { @chip.read(address, edit bytes) }

  fn write(edit self, address: Size, byte: u8) fails PowerOff {
    done = @time + hardware.byte_write_time
    if @cut_by(done) is some(cut) {
      @chip.write(address, garbage(cut))
      @cut_power(cut)
    }

    @chip.write(address, byte)
    @advance_to(done)
  }
}

// Returns what a write leaves if it's cut at this time. It's a hash, so that a run can be repeated.
fn garbage(time: Moment) -> u8 { u8((u64.wrap(time.micros()) *% 0x9e37_79b9_7f4a_7c15) >> 56) }

pub Station is Wires {
  fn send(edit self, pulses: [Pulse], length: Duration) fails PowerOff {
    cut = @cut_by(@time + length)
    end = cut else (@time + length)
    is_cut = cut is not none
    var total = 0
    for pulse in pulses {
      drawn = @wires[pulse.line].drive(pulse.polarity, pulse.limit, @time, end, is_cut)
      @readings[pulse.line] = drawn
      total += drawn
      Logbook.note(@time, :line(pulse.line, :pulsed(pulse.polarity, drawn)))
    }

    if total > @supply { panic("the master overloaded the supply") }
    @peak_current = max(@peak_current, total)

    length_sent = end - @time
    @lineman.work_around(edit @wires, pulses, end)
    @advance_to(end)
    if is_cut {
      for pulse in pulses {
        Logbook.note(end, :line(pulse.line, :interrupted(pulse.polarity, length_sent)))
      }

      @cut_power(end)
    }
  }

  fn reading(self, line: Size) -> Milliamps { @readings[line] }
}
