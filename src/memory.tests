import ./chip { Chip }
import ./hardware { PowerOff }

// The power fails after this many whole writes, and leaves `garbage` in the next byte.
data Cut { writes: Int, garbage: u8 }

type Bench { chip: Chip, cut: Cut? = none }

Bench is Eeprom {
  fn read(self, address: Size, edit bytes: [u8]) { @chip.read(address, edit bytes) }

  fn write(edit self, address: Size, byte: u8) fails PowerOff {
    if edit @cut is some(cut) {
      if cut.writes == 0 {
        @chip.write(address, cut.garbage)
        fail PowerOff {}
      }

      cut.writes -= 1
    }

    @chip.write(address, byte)
  }
}

const installed: List<Position> = [100, 200]

fn Bench.load(edit self) -> List<Position> {
  size = @chip.bytes.size
  with Eeprom = edit self { Memory.load(size, installed).saved.hands }
}

// Starts a master's memory, saves once, and returns whether the save finished.
fn Bench.save(edit self, hands: [Position], cut: Cut? = none) -> Bool {
  size = @chip.bytes.size
  @cut = cut
  with Eeprom = edit self {
    var memory = Memory.load(size, installed)
    memory.save(hands) catch _ { return false }
  }

  true
}

test "a blank memory gives the installed positions" {
  var bench = Bench { chip: Chip(64, 10) }
  expect bench.load() == installed
}

test "the last save is found, lap after lap" {
  var bench = Bench { chip: Chip(each(20, 39, 64), 1000) }
  for position in 0..720 {
    expect bench.save([position, 719 - position])
    expect bench.load() == [position, 719 - position]
  }
}

test "a cut at any byte, leaving any value, gives the old positions or the new" {
  var before = Bench { chip: Chip(20, 1000) }
  for position in 0..each(0, 1, 2, 3) { expect before.save([position, position]) }
  old_hands = before.load()
  for writes in 0..10 {
    for garbage in 0..256 {
      var bench = copy before
      finished = bench.save([719, 300], Cut { writes, garbage: u8(garbage) })
      expect bench.load() == [719, 300] or (not finished and bench.load() == old_hands)
    }
  }
}

test "a second cut can't make half a record count" {
  var before = Bench { chip: Chip(20, 1000) }
  expect before.save([1, 1]) and before.save([2, 2])
  expect not before.save([719, 300], Cut { writes: 2, garbage: 77 })
  for garbage in 0..256 {
    var bench = copy before
    expect not bench.save([3, 3], Cut { writes: 0, garbage: u8(garbage) })
    expect bench.load() == [2, 2]
  }
}

type EarlyWrite = Int where 0 <= it < 12
data Attempt { hands: [Position; 2], cut_at: EarlyWrite?, garbage: u8 }
type Endurance = Int where 1 <= it <= 12

test "no series of cuts and worn bytes loses a save" (attempts: List<Attempt>, life: Endurance) {
  var bench = Bench { chip: Chip(30, life) }
  for attempt in attempts {
    old_hands = bench.load()
    cut = attempt.cut_at.map(writes => Cut { writes, garbage: attempt.garbage })
    finished = bench.save(attempt.hands, cut)
    expect bench.load() == attempt.hands[..] or (not finished and bench.load() == old_hands)
  }
}

test "every slot gives its whole life, even with a restart before each save" {
  var bench = Bench { chip: Chip(50, 100) }
  for position in 0..500 {
    expect bench.save([position, 0])
    expect bench.chip.worst_wear() == position / 5 + 1
  }

  expect not bench.save([500, 0])
  expect bench.load() == [499, 0]
}

test "a slot with a worn byte is passed over" {
  var bench = Bench { chip: Chip(30, 50) }
  worn = each(10, 11, 16, 19)
  for _ in 0..50 { bench.chip.write(worn, 0xff) }
  for position in 0..20 {
    expect bench.save([position, 0])
    expect bench.load() == [position, 0]
  }
}
