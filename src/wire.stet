// A simulated line: a pair of wires, the clocks on it, and what goes wrong with them.
import ./current { Load, Milliamps, Rating }
import ./dial { Pace, Polarity, Position }
import ./spans { Spans }

pub type Movement {
  pub readonly name: Text,
  pub readonly hands: Position,
  last_polarity: Polarity,
  pull_in_time: Duration,  // how long a pulse must last to move it
  unplugged: Spans,
}
  claim @last_polarity == dial.polarity(@hands)

// Movements differ in stiffness by their place on the line, so a pulse that's cut short can step
// some and not others. Each is installed ready for the master's next polarity.
pub fn Movement.new(
  take name: Text,
  place: Size,
  hands: Position,
  take unplugged: Spans,
) -> Movement {
  pull_in_time = 120ms + 70ms * (place % 4)
  Movement { name, hands, last_polarity: dial.polarity(hands), pull_in_time, unplugged }
}

// The armature can only swing away from the side that it's on.
fn Movement.energize(edit self, polarity: Polarity, length: Duration) {
  // A position's pulse brings a clock that's one step short to that position, unless it's cut off
  // too soon, and leaves one that's there already. So no repeat can make a clock step twice.
  claim every target: Position {
    if polarity == dial.polarity(target)
        and (old @hands == target or dial.next(old @hands) == target) {
      @hands == if length >= @pull_in_time { target } else { old @hands }
    }
  }

  if polarity == @last_polarity or length < @pull_in_time { return }
  @last_polarity = polarity

  // The clock counts for itself, and not by `dial.next`. It's the check on the master, and a slip
  // in the master's arithmetic mustn't move both alike.
  @hands = (@hands + 1) % 720
}

// The armature is set with the hands, or the clock could miss its next pulse or step on a repeat.
fn Movement.set(edit self, hands: Position) {
  @hands = hands
  @last_polarity = dial.polarity(hands)
}

// Where a pulse of this polarity is meant to bring the hands, from the line's position.
spec fn target(position: Position, polarity: Polarity) -> Position {
  if polarity == dial.polarity(position) { position } else { dial.next(position) }
}

// Whether the hands are at the line's position, or a cut pulse has already brought them to the
// next.
spec fn Movement.is_in_step(self, position: Position, polarity: Polarity) -> Bool {
  @hands == position or @hands == target(position, polarity)
}

pub data Wire {
  name: Text,
  coil: Rating,
  pace: Pace,  // the master has to keep to it, since nothing here does
  clocks: List<Movement>,
  position: Position,  // that of the last pulse that got through, or else the starting hands
  shorts: Spans,
  breaks: Spans,
} where 1 <= clocks.size <= current.max_clocks

pub fn Wire.load(self) -> Load { Load { clocks: @clocks.size, coil: @coil } }

// Drives the line from `start` to `end`, and returns the current. A fault during any part of the
// pulse counts for all of it. A break is at the master's end, so it hides a short.
pub fn Wire.drive(
  edit self,
  polarity: Polarity,
  limit: Milliamps,
  start: Moment,
  end: Moment,
  is_cut: Bool,
) -> Milliamps {
  // Whatever is wrong with it, a line stays within the limit that's set for its load.
  claim if limit >= (old self).load().limit() { result <= limit }

  // The line's position moves just with a new pulse that isn't cut, and reads as neither a short
  // nor an open line.
  spec load = (old self).load()
  claim if limit == load.limit() {
    is_new = polarity != dial.polarity(old @position)
    is_through = not is_cut and load.diagnose(result) is not some(:short | :open)
    @position == if is_new and is_through { dial.next(old @position) } else { old @position }
  }

  // A dial that's in step stays so, wherever the pulse is cut, unless the pulse is whole and its
  // current shows a missing clock. That takes the dial's own unplugging.
  claim @clocks.size == old @clocks.size and every place, clock in old @clocks {
    if limit == load.limit()
        and (is_cut or end - start >= clock.pull_in_time)
        and clock.is_in_step(old @position, polarity) {
      hands = @clocks[place].hands
      hands == @position
        or (@position == old @position and hands == target(@position, polarity))
        or (not is_cut
          and clock.unplugged.overlaps(start, end)
          and load.diagnose(result) is some(:missing(_)))
    }
  }

  if @breaks.overlaps(start, end) { return 0 }
  if @shorts.overlaps(start, end) { return limit }

  var drawn = 0
  for done, edit clock in @clocks {
    // Each clock adds a coil's current at most, and each that's unplugged leaves one out.
    invariant drawn <= done * @coil
    invariant @clocks.size == old @clocks.size and @clocks[done..] == (old @clocks)[done..]
    invariant every place in 0..done {
      before = (old @clocks)[place]
      if before.unplugged.overlaps(start, end) {
        drawn + @coil <= done * @coil and @clocks[place].hands == before.hands
      } else {
        moves = polarity != dial.polarity(before.hands) and end - start >= before.pull_in_time
        drawn >= @coil
          and @clocks[place].hands == if moves { dial.next(before.hands) } else { before.hands }
      }
    }

    if clock.unplugged.overlaps(start, end) { continue }
    clock.energize(polarity, end - start)
    drawn += @coil
  }

  // Only a repeat has the same polarity as the last pulse that got through.
  got_through = not is_cut and drawn > 0
  if got_through and polarity != dial.polarity(@position) { @position = dial.next(@position) }
  drawn
}

// The hands of the clock at this place on the line were moved.
pub data Adjustment { place: Size, from: Position, to: Position }

// Whether `after` is this line with just its plugged-in dials set to its position.
pub spec fn Wire.is_set_in(self, after: Wire, time: Moment) -> Bool {
  after.position == @position
    and after.clocks.size == @clocks.size
    and every place, clock in @clocks {
      after.clocks[place].unplugged == clock.unplugged
        and after.clocks[place].hands
          == if clock.unplugged.has(time) { clock.hands } else { @position }
    }
}

// Sets each plugged-in dial to the line's position, and returns those that it had to move.
pub fn Wire.set_dials(edit self, time: Moment) -> List<Adjustment> {
  claim (old self).is_set_in(self, time) and identical(self, Wire { ..old self, clocks: @clocks })

  var moved = List<Adjustment>()
  for place, edit clock in @clocks {
    if clock.hands == @position or clock.unplugged.has(time) { continue }
    moved.push(Adjustment { place, from: clock.hands, to: @position })
    clock.set(@position)
  }

  moved
}

pub fn Wire.is_faulty(self, time: Moment) -> Bool {
  @shorts.has(time) or @breaks.has(time) or @clocks.any(clock => clock.unplugged.has(time))
}
