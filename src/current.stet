// What a line should draw, and what a pulse's current says about it.

// The ranges are far beyond any real station, and keep the products from overflowing.
pub const max_rating = 1_000_000
pub const max_clocks = 1_000_000

pub type Milliamps = Size
pub type Rating = Int where 1 <= it <= max_rating
pub type ClockCount = Int where 1 <= it <= max_clocks

// A line's clocks are wired in parallel, and each one's coil draws the same milliamps.
pub data Load { clocks: ClockCount, coil: Rating }

pub type Fault = short | open | missing(ClockCount)

// Returns the current at which the line's driver limits it, and so the most that even a short can
// draw. It has room for one more coil than there is, so that a short stands out from a full line.
pub fn Load.limit(self) -> Milliamps { (@clocks + 1) * @coil }

// Whether the reading is less than half a coil's current from what this many clocks draw.
spec fn Load.looks_like(self, clocks: Int, reading: Int) -> Bool {
  -@coil < 2 * (reading - clocks * @coil) < @coil
}

// Returns what's wrong with a line that drew this current, or none if it's healthy.
pub fn Load.diagnose(self, reading: Milliamps) -> Fault? {
  claim if @looks_like(@clocks, reading) { result is none }
  claim if @looks_like(0, reading) { result == :open }
  claim if reading >= @limit() { result == :short }
  claim every present in 1..@clocks {
    if @looks_like(present, reading) {
      result is some(:missing(count)) and count + present == @clocks
    }
  }

  // A line never passes as healthy if it's a whole coil's current out.
  claim if result is none { (@clocks - 1) * @coil < reading < (@clocks + 1) * @coil }

  answering = (reading + @coil / 2) / @coil
  if answering > @clocks { return :short }
  if answering == 0 { return :open }
  if answering < @clocks { return :missing(@clocks - answering) }
  none
}

// Whether the fault kept the pulse from every clock on the line.
pub table Fault.stops_line(self) -> Bool {
  :short or :open => true
  :missing(_)     => false
}
