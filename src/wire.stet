// A simulated line: a pair of wires, the clocks on it, and what goes wrong with them.
import ./current { Load, Milliamps, Rating }
import ./dial { Polarity, Position }
import ./spans { Spans }

pub type Movement {
  pub readonly name: Text,
  pub readonly hands: Position,
  last_polarity: Polarity,
  pull_in_time: Duration,  // how long a pulse must last to move it
  unplugged: Spans,
}
  claim @last_polarity == dial.polarity(@hands)

// Movements differ in stiffness by their place on the line, so a pulse that's cut short can step
// some and not others. Each is installed ready for the master's next polarity.
pub fn Movement.new(
  take name: Text,
  place: Size,
  hands: Position,
  take unplugged: Spans,
) -> Movement {
  pull_in_time = 120ms + 70ms * (place % 4)
  Movement { name, hands, last_polarity: dial.polarity(hands), pull_in_time, unplugged }
}

// The armature can only swing away from the side that it's on.
fn Movement.energize(edit self, polarity: Polarity, length: Duration) {
  // A position's pulse brings a clock that's one step short to that position, unless it's cut off
  // too soon, and leaves one that's there already. So no repeat can make a clock step twice.
  claim every target: Position {
    if polarity == dial.polarity(target)
        and (old @hands == target or dial.next(old @hands) == target) {
      @hands == if length >= @pull_in_time { target } else { old @hands }
    }
  }

  if polarity == @last_polarity or length < @pull_in_time { return }
  @last_polarity = polarity
  @hands = (@hands + 1) % 720
}

// The armature is set with the hands, or the clock could miss its next pulse or step on a repeat.
fn Movement.set(edit self, hands: Position) {
  @hands = hands
  @last_polarity = dial.polarity(hands)
}

pub data Wire {
  name: Text,
  coil: Rating,
  clocks: List<Movement>,
  position: Position,  // that of the last pulse that got through, or else the starting hands
  shorts: Spans,
  breaks: Spans,
} where 1 <= clocks.size <= current.max_clocks

pub fn Wire.load(self) -> Load { Load { clocks: @clocks.size, coil: @coil } }

// Drives the line from `start` to `end`, and returns the current. A fault during any part of the
// pulse counts for all of it. A break is at the master's end, so it hides a short.
pub fn Wire.drive(
  edit self,
  polarity: Polarity,
  limit: Milliamps,
  start: Moment,
  end: Moment,
  is_cut: Bool = false,
) -> Milliamps {
  // Whatever is wrong with it, a line stays within the limit that's set for its load.
  claim if limit >= (old self).load().limit() { result <= limit }

  if @breaks.overlaps(start, end) { return 0 }
  if @shorts.overlaps(start, end) { return limit }

  var drawn = 0
  for done, edit clock in @clocks {
    invariant drawn <= done * @coil

    if clock.unplugged.overlaps(start, end) { continue }
    clock.energize(polarity, end - start)
    drawn += @coil
  }

  // Only a repeat has the same polarity as the last pulse that got through.
  got_through = not is_cut and drawn > 0
  if got_through and polarity != dial.polarity(@position) { @position = dial.next(@position) }
  drawn
}

// The hands of the clock at this place on the line were moved.
pub data Adjustment { place: Size, from: Position, to: Position }

// Sets each plugged-in dial to the line's position, and returns those that it had to move.
pub fn Wire.set_dials(edit self, time: Moment) -> List<Adjustment> {
  var moved = List<Adjustment>()
  for place, edit clock in @clocks {
    if clock.hands == @position or clock.unplugged.has(time) { continue }
    moved.push(Adjustment { place, from: clock.hands, to: @position })
    clock.set(@position)
  }

  moved
}

pub fn Wire.is_faulty(self, time: Moment) -> Bool {
  @shorts.has(time) or @breaks.has(time) or @clocks.any(clock => clock.unplugged.has(time))
}
