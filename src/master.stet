// The master's main loop. In each beat it saves where the hands are about to be, and only then
// sends the pulses. So wherever the power fails, each clock is at its saved position or one step
// short of it, and a repeat of that position's pulse brings them all there.
import ./current { Load, Milliamps }
import ./dial { Beat, Position }
import ./hardware { PowerOff, Pulse, Timer, Wires }
import ./line { Line }
import ./logbook { Logbook }
import ./memory { Memory, WornOut }
import ./timetable { Member, Timetable }

// What the installer sets. It's fixed, and outlasts an outage.
pub type Settings {
  pub readonly loads: List<Load>,
  installed_hands: List<Position>,
  pub readonly memory_size: Size,
  pub readonly timetable: Timetable,
}
  claim @installed_hands.size == @loads.size
  claim timetable.has_each_line_once(@timetable.groups, @loads.map(load => load.limit()))

pub data MemoryTooSmall { needed: Size }

// Takes each line's load, and where its hands stand.
pub fn Settings.new(lines: [(Load, Position)], supply: Milliamps, memory_size: Size) -> Settings {
  claim if succeeds { result.timetable.supply == supply }
  claim if succeeds { result.loads == lines.map(((load, _)) => load) }

  needed = memory.smallest_size(lines.size)
  if memory_size < needed { fail MemoryTooSmall { needed } }

  loads = lines.map(((load, _)) => load)
  Settings {
    loads,
    installed_hands: lines.map(((_, hands)) => hands),
    memory_size,
    timetable: Timetable(loads.map(load => load.limit()), supply, memory.save_time(lines.size)),
  }
}

// All of this is lost when the power fails.
type Master {
  lines: List<Line>,
  memory: Memory,
  // These two are only kept so that a beat needn't allocate them.
  targets: List<Position>,
  pulses: List<Pulse>,
}

// Runs from when the power comes on until it fails.
pub fn run(settings: Settings) -> never fails PowerOff {
  // The pulses that are on together can't overload the supply, even if every line is shorted.
  claim before Wires.send(pulses, _) {
    pulses.sum(pulse => pulse.limit) <= settings.timetable.supply
  }

  // Each line's driver is limited for that line's own clocks.
  claim before Wires.send(pulses, _) {
    every pulse in pulses {
      pulse.line < settings.loads.size and pulse.limit == settings.loads[pulse.line].limit()
    }
  }

  var master = Master {
    lines: List.filled_by(settings.loads.size, index => Line(index, settings.loads[index])),
    memory: Memory.load(settings.memory_size, settings.installed_hands, Timer.now()),
    targets: settings.installed_hands,
    pulses: [],
  }

  var earliest = Timer.now()
  loop {
    (beat, start) = settings.timetable.next_beat(max(earliest, Timer.now()))
    minute = start.round_down(1m)
    Timer.sleep_until(start)
    master.save_steps(beat, minute) catch WornOut(_) { give_up() }
    for group in settings.timetable.groups { master.pulse_group(group, beat, minute) }
    earliest = if master.lines.all(line => line.is_idle()) { minute + 1m } else { start + 1us }
  }
}

// One record covers all the lines that step in this beat.
fn Master.save_steps(edit self, beat: Beat, minute: Moment) {
  require @targets.size == @lines.size, @memory.saved.hands.size == @lines.size

  // A saved position only moves by one step, once its last pulse has got through.
  claim if succeeds {
    every index, line in @lines {
      moved_safely(
        (old @lines)[index],
        (old @memory).saved.hands[index],
        line,
        @memory.saved.hands[index],
      )
    }
  }

  for index, edit line in @lines {
    @targets[index] = line.begin_beat(@memory.saved.hands[index], beat, minute)
  }

  if @targets != @memory.saved.hands { @memory.save(@targets) }
}

spec fn moved_safely(before: Line, from: Position, after: Line, to: Position) -> Bool {
  if to == from {
    after.is_owed_pulse == before.is_owed_pulse
  } else {
    to == dial.next(from) and not before.is_owed_pulse and after.is_owed_pulse
  }
}

fn Master.pulse_group(edit self, group: [Member], beat: Beat, minute: Moment) {
  claim before Wires.send(pulses, _) {
    pulses.sum(pulse => pulse.limit) <= group.sum(member => member.limit)
  }

  claim before Wires.send(pulses, _) {
    every pulse in pulses { group.has(Member { line: pulse.line, limit: pulse.limit }) }
  }

  // A line only ever gets the polarity of its saved position.
  claim before Wires.send(pulses, _) {
    every pulse in pulses {
      pulse.polarity == dial.polarity((old @memory).saved.hands[pulse.line])
    }
  }

  hands = @memory.saved.hands
  @pulses.clear()
  for member in group {
    invariant every pulse in @pulses {
      pulse.line < hands.size and pulse.polarity == dial.polarity(hands[pulse.line])
    }

    if not @lines[member.line].is_due(beat) { continue }
    polarity = dial.polarity(hands[member.line])
    @pulses.push(Pulse { line: member.line, polarity, limit: member.limit })
  }

  if @pulses.is_empty() { return }
  Wires.send(@pulses, timetable.pulse_length)
  for pulse in @pulses {
    @lines[pulse.line].finish_pulse(Wires.reading(pulse.line), hands[pulse.line], minute)
  }
}

// Steps that can't be saved would be forgotten in the next outage, so the clocks stay as they are.
fn give_up() -> never {
  Logbook.note(Timer.now(), :memory_worn_out)
  loop { Timer.sleep_until(Timer.now() + 24h) }
}
