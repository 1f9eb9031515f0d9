// The master's main loop. In each beat it saves where the hands are about to be, and only then
// sends the pulses. So wherever the power fails, each clock is at its saved position or one step
// short of it, and a repeat of that position's pulse brings them all there.
import ./current { Load, Milliamps }
import ./dial { Beat, Position }
import ./hardware { Eeprom, PowerOff, Pulse, Timer, Wires }
import ./line { Line, Setup }
import ./logbook { Logbook }
import ./memory { Memory, WornOut }
import ./timetable { Member, Timetable }

// What the installer sets. It outlasts an outage, and only changes when the memory is replaced.
pub type Settings {
  pub readonly lines: List<Setup>,
  installed_hands: List<Position>,  // where they stood when the memory was fitted
  pub readonly memory_size: Size,
  pub readonly timetable: Timetable,
}
  claim @installed_hands.size == @lines.size
  claim timetable.has_each_line_once(@timetable.groups, @lines.map(line => line.load.limit()))

pub data MemoryTooSmall { needed: Size }

pub fn Settings.new(
  take lines: List<Setup>,
  take installed_hands: List<Position>,
  supply: Milliamps,
  memory_size: Size,
) -> Settings {
  proved require installed_hands.size == lines.size
  claim if succeeds { result.timetable.supply == supply and result.lines == lines }

  needed = memory.smallest_size(lines.size)
  if memory_size < needed { fail MemoryTooSmall { needed } }

  limits = lines.map(line => line.load.limit())
  Settings {
    timetable: Timetable(limits, supply, memory.save_time(lines.size)),
    lines,
    installed_hands,
    memory_size,
  }
}

// Readies the master for a blank memory, by taking the positions that a restart would find in this
// one. It's done with the power off, so no cut can come between the two.
pub fn Settings.carry_over(edit self) {
  claim identical(self, Settings { ..old self, installed_hands: @installed_hands })
  claim any Memory.load(size, installed, _) returned found {
    size == @memory_size
      and installed == old @installed_hands
      and found.saved.hands == @installed_hands
  }

  claim Eeprom.write never called

  @installed_hands = Memory.load(@memory_size, @installed_hands, Timer.now()).saved.hands
}

// All of this is lost when the power fails.
type Master {
  setups: [Setup],  // borrowed from the settings
  lines: List<Line>,
  memory: Memory,
  // These two are only kept so that a beat needn't allocate them.
  targets: List<Position>,
  pulses: List<Pulse>,
}
  claim @targets.size == @lines.size and @memory.saved.hands.size == @lines.size
  claim @lines.size == @setups.size
    and every index, line in @lines { line.index == index and line.setup == @setups[index] }

// Runs from when the power comes on until it fails.
pub fn run(settings: Settings) -> never fails PowerOff {
  // The pulses that are on together can't overload the supply, even if every line is shorted.
  claim before Wires.send(pulses, _) {
    pulses.sum(pulse => pulse.limit) <= settings.timetable.supply
  }

  // Each line's driver is limited for that line's own clocks.
  claim before Wires.send(pulses, _) {
    every pulse in pulses {
      pulse.line < settings.lines.size and pulse.limit == settings.lines[pulse.line].load.limit()
    }
  }

  // The master starts from what it finds in the EEPROM, and with a repeat of each line's pulse.
  claim before Master.run_beat(state, _, _, _) {
    Master.run_beat called
      or (state.lines.all(line => line.is_owed_pulse)
        and any Memory.load(size, installed, _) returned found {
          size == settings.memory_size
            and installed == settings.installed_hands
            and state.memory == found
        })
  }

  // Each beat is run after a sleep until its own start, with the timetable's beats to the minute.
  claim before Master.run_beat(_, _, beat, minute) {
    beat.per_minute == settings.timetable.beats_per_minute
      and last Timer.sleep_until(start) returned _
      and minute == start.round_down(1m)
      and (start.micros() == timetable.start_of(beat, minute) or not dial.is_in_history(start))
  }

  var master = Master {
    setups: settings.lines,
    lines: List.filled_by(settings.lines.size, index => Line(index, settings.lines[index])),
    memory: Memory.load(settings.memory_size, settings.installed_hands, Timer.now()),
    targets: settings.installed_hands,
    pulses: [],
  }

  var earliest = Timer.now()
  loop {
    (beat, start) = settings.timetable.next_beat(max(earliest, Timer.now()))
    minute = start.round_down(1m)
    Timer.sleep_until(start)
    master.run_beat(settings, beat, minute) catch WornOut(_) { give_up() }
    earliest = if master.lines.all(line => line.is_idle()) { minute + 1m } else { start + 1us }
  }
}

// Whether this line has been sent a pulse that ran to its end.
spec fn was_pulsed(line: Int) -> Bool {
  any Wires.send(pulses, _) returned _ { pulses.any(pulse => pulse.line == line) }
}

// Whether it has, and drew a current that shows neither a short nor an open line.
spec fn got_through(line: Int, load: Load) -> Bool {
  was_pulsed(line)
    and any Wires.reading(asked) returned drawn {
      asked == line and load.diagnose(drawn) is not some(:short | :open)
    }
}

// Whether the line's fault, or its lack of one, is what a reading of that line showed, and has
// been tallied.
spec fn was_checked(index: Int, line: Line) -> Bool {
  Logbook.tally(line: index, shown: line.fault) called
    and any Wires.reading(asked) returned drawn {
      asked == index and line.fault == line.setup.load.diagnose(drawn)
    }
}

// Saves the beat's steps, and then pulses the lines a group at a time.
fn Master.run_beat(edit self, settings: Settings, beat: Beat, minute: Moment) {
  proved require @setups == settings.lines

  // No line moves on in a beat that the pace set for it doesn't allow.
  claim every index, setup in settings.lines {
    beat.allows_step(setup.pace) or @memory.saved.hands[index] == (old @memory).saved.hands[index]
  }

  // The steps are the ones that the lines' plans call for.
  claim if succeeds { chose_well(old self, self, beat, minute) }

  // No pulse is sent until the steps are saved.
  claim before Wires.send(_, _) { Master.save_steps returned _ }

  // A line that steps, or was due a pulse already, is sent one in this very beat.
  claim if succeeds {
    every index, line in old @lines {
      if line.is_due(beat) or @memory.saved.hands[index] != (old @memory).saved.hands[index] {
        was_pulsed(index)
      }
    }
  }

  @save_steps(beat, minute)
  spec planned = @lines
  spec saved = @memory
  for done, group in settings.timetable.groups {
    invariant @memory == saved
    invariant every index, line in planned {
      if timetable.places(settings.timetable.groups[..done], index) == 0 {
        @lines[index] == line
      } else {
        not line.is_due(beat) or was_pulsed(index)
      }
    }

    @pulse_group(group, beat)
  }
}

// One record covers all the lines that step in this beat.
fn Master.save_steps(edit self, beat: Beat, minute: Moment) {
  claim if fails { @memory.saved == old @memory.saved }

  // A saved position only moves by one step, once its last pulse has got through.
  claim if succeeds {
    every index, line in @lines {
      moved_safely(
        (old @lines)[index],
        (old @memory).saved.hands[index],
        line,
        @memory.saved.hands[index],
      )
    }
  }

  // Each line steps exactly if it isn't owed a pulse, hurrying is best and its pace allows.
  claim if succeeds { chose_well(old self, self, beat, minute) }

  // A line that steps is due its pulse at once, and one that was due stays so.
  claim if succeeds {
    every index, line in @lines {
      line.is_due(beat)
        == ((old @lines)[index].is_due(beat)
          or @memory.saved.hands[index] != (old @memory).saved.hands[index])
    }
  }

  for index, edit line in @lines {
    @targets[index] = line.begin_beat(@memory.saved.hands[index], beat, minute)
  }

  if @targets != @memory.saved.hands { @memory.save(@targets) }
}

spec fn chose_well(before: Master, after: Master, beat: Beat, minute: Moment) -> Bool {
  after.lines.size == before.lines.size and every index, line in before.lines {
    from = before.memory.saved.hands[index]
    steps = not line.is_owed_pulse and dial.should_step(from, line.setup.pace, beat, minute)
    after.memory.saved.hands[index] == if steps { dial.next(from) } else { from }
  }
}

spec fn moved_safely(before: Line, from: Position, after: Line, to: Position) -> Bool {
  if to == from {
    after.is_owed_pulse == before.is_owed_pulse
  } else {
    to == dial.next(from) and not before.is_owed_pulse and after.is_owed_pulse
  }
}

fn Master.pulse_group(edit self, group: [Member], beat: Beat) {
  proved require every member in group { member.line < @lines.size }
  claim @memory == old @memory

  // Every line in the group that's due is sent a pulse, and the other lines are left as they are.
  claim if succeeds {
    every member in group {
      not (old @lines)[member.line].is_due(beat) or was_pulsed(member.line)
    }
  }

  claim every index, line in old @lines {
    @lines[index] == line or (line.is_due(beat) and group.any(member => member.line == index))
  }

  // A line stops being owed a pulse only when its own pulse got through. One that's cut off by an
  // outage doesn't count, and nor does a reading that's left from an earlier pulse.
  claim before Wires.reading(line) { was_pulsed(line) }
  claim every index, line in old @lines {
    if line.is_owed_pulse and not @lines[index].is_owed_pulse {
      got_through(index, line.setup.load)
    }
  }

  // Each line that's pulsed is judged by its own current.
  claim if succeeds {
    every index, line in @lines { not was_pulsed(index) or was_checked(index, line) }
  }

  // Nothing is tallied but what a line's own whole pulse showed.
  claim before Logbook.tally(_, line, shown) {
    was_pulsed(line)
      and last Wires.reading(asked) returned drawn
      and asked == line
      and shown == (old @lines)[line].setup.load.diagnose(drawn)
  }

  // The pulses go out together, for the full length, to lines that are due, with their own limits.
  claim Wires.send.calls.size <= 1
  claim before Wires.send(pulses, length) {
    length == timetable.pulse_length
      and pulses.sum(pulse => pulse.limit) <= group.sum(member => member.limit)
      and every pulse in pulses {
        group.has(Member { line: pulse.line, limit: pulse.limit })
          and (old @lines)[pulse.line].is_due(beat)
      }
  }

  // A line only ever gets the polarity of its saved position.
  claim before Wires.send(pulses, _) {
    every pulse in pulses {
      pulse.polarity == dial.polarity((old @memory).saved.hands[pulse.line])
    }
  }

  hands = @memory.saved.hands
  @pulses.clear()
  for done, member in group {
    invariant every pulse in @pulses {
      pulse.line < hands.size and pulse.polarity == dial.polarity(hands[pulse.line])
    }

    invariant every pulse in @pulses { @lines[pulse.line].is_due(beat) }
    invariant every earlier in group[..done] {
      if @lines[earlier.line].is_due(beat) { @pulses.any(pulse => pulse.line == earlier.line) }
    }

    if not @lines[member.line].is_due(beat) { continue }
    polarity = dial.polarity(hands[member.line])
    @pulses.push(Pulse { line: member.line, polarity, limit: member.limit })
  }

  if @pulses.is_empty() { return }
  sent = Timer.now()
  Wires.send(@pulses, timetable.pulse_length)
  for done, pulse in @pulses {
    invariant every earlier in @pulses[..done] { was_checked(earlier.line, @lines[earlier.line]) }
    invariant every index, line in old @lines {
      @lines[index] == line or (line.is_due(beat) and group.any(member => member.line == index))
    }

    prove (old @lines)[pulse.line].is_due(beat)
    prove group.any(member => member.line == pulse.line)
    @lines[pulse.line].finish_pulse(Wires.reading(pulse.line), hands[pulse.line], sent)
  }
}

// Steps that can't be saved would be forgotten in the next outage, so the clocks stay as they are.
fn give_up() -> never {
  Logbook.note(Timer.now(), :memory_worn_out)
  loop { Timer.sleep_until(Timer.now() + 24h) }
}
