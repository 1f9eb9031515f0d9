// A simulated line: a pair of wires, the clocks on it, and what goes wrong with them.
import ./current { Load, Milliamps, Rating }
import ./dial { Polarity, Position }
import ./spans { Spans }

pub type Movement {
  pub readonly name: Text,
  pub readonly hands: Position,
  last_polarity: Polarity,
  pull_in_time: Duration,  // how long a pulse must last to move it
  unplugged: Spans,
}
  claim @last_polarity == dial.polarity(@hands)

// Movements differ in stiffness by their place on the line, so a pulse that's cut short can step
// some and not others. Each is installed ready for the master's next polarity.
pub fn Movement.new(
  take name: Text,
  place: Size,
  hands: Position,
  take unplugged: Spans,
) -> Movement {
  pull_in_time = 120ms + 70ms * (place % 4)
  Movement { name, hands, last_polarity: dial.polarity(hands), pull_in_time, unplugged }
}

// The armature can only swing away from the side that it's on.
fn Movement.energize(edit self, polarity: Polarity, length: Duration) {
  // A position's pulse brings a clock that's one step short to that position, unless it's cut off
  // too soon, and leaves one that's there already. So no repeat can make a clock step twice.
  claim every target: Position {
    if polarity == dial.polarity(target)
        and (old @hands == target or dial.next(old @hands) == target) {
      @hands == if length >= @pull_in_time { target } else { old @hands }
    }
  }

  if polarity == @last_polarity or length < @pull_in_time { return }
  @last_polarity = polarity
  @hands = (@hands + 1) % 720
}

pub data Wire { name: Text, coil: Rating, clocks: List<Movement>, shorts: Spans, breaks: Spans }
  where 1 <= clocks.size <= current.max_clocks

pub fn Wire.load(self) -> Load { Load { clocks: @clocks.size, coil: @coil } }

// Drives the line from `start` to `end`, and returns the current. A fault during any part of the
// pulse counts for all of it. A break is at the master's end, so it hides a short.
pub fn Wire.drive(
  edit self,
  polarity: Polarity,
  limit: Milliamps,
  start: Moment,
  end: Moment,
) -> Milliamps {
  // Whatever is wrong with it, a line stays within the limit that's set for its load.
  claim if limit >= (old self).load().limit() { result <= limit }

  if @breaks.overlaps(start, end) { return 0 }
  if @shorts.overlaps(start, end) { return limit }

  var drawn = 0
  for done, edit clock in @clocks {
    invariant drawn <= done * @coil

    if clock.unplugged.overlaps(start, end) { continue }
    clock.energize(polarity, end - start)
    drawn += @coil
  }

  drawn
}
