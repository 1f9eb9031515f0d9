import ./chip { Chip }
import ./hardware { PowerOff }

// The power fails after this many whole writes, and leaves `garbage` in the next byte.
data Cut { writes: Int, garbage: u8 }

type Bench {
  chip: Chip,
  cut: Cut? = none,
  now: Moment = Moment.epoch(),
  interval: Duration = 1m,
  installed: List<Position> = installed,
}

Bench is Eeprom {
  fn read(self, address: Size, edit bytes: [u8]) { @chip.read(address, edit bytes) }

  fn write(edit self, address: Size, byte: u8) fails PowerOff {
    if edit @cut is some(cut) {
      if cut.writes == 0 {
        @chip.write(address, cut.garbage)
        fail PowerOff {}
      }

      cut.writes -= 1
    }

    @chip.write(address, byte)
  }
}

const installed: List<Position> = [100, 200]

fn Bench.load(edit self) -> List<Position> { @restart().saved.hands }

fn Bench.restart(edit self) -> Memory {
  @now += @interval
  (size, hands, now) = (@chip.bytes.size, copy @installed, @now)
  with Eeprom = edit self { Memory.load(size, hands, now) }
}

// Starts a master's memory, saves once, and returns whether the save finished.
fn Bench.save(edit self, hands: [Position], cut: Cut? = none) -> Bool {
  var memory = @restart()
  @cut = cut
  with Eeprom = edit self {
    memory.save(hands) catch _ { return false }
  }

  true
}

test "a blank memory gives the installed positions" {
  var bench = Bench { chip: Chip(64, 10) }
  expect bench.load() == installed
}

test "the last save is found, lap after lap" {
  var bench = Bench { chip: Chip(each(20, 39, 64), 1000) }
  for position in 0..720 {
    expect bench.save([position, 719 - position])
    expect bench.load() == [position, 719 - position]
  }
}

test "a cut at any byte, leaving any value, gives the old positions or the new" {
  var before = Bench { chip: Chip(20, 1000) }
  for position in 0..each(0, 1, 2, 3) { expect before.save([position, position]) }
  old_hands = before.load()
  for writes in 0..10 {
    for garbage in 0..256 {
      var bench = copy before
      finished = bench.save([719, 300], Cut { writes, garbage: u8(garbage) })
      expect bench.load() == [719, 300] or (not finished and bench.load() == old_hands)
    }
  }
}

test "a second cut can't make half a record count" {
  var before = Bench { chip: Chip(20, 1000) }
  expect before.save([1, 1]) and before.save([2, 2])
  expect not before.save([719, 300], Cut { writes: 2, garbage: 77 })
  for garbage in 0..256 {
    var bench = copy before
    expect not bench.save([3, 3], Cut { writes: 0, garbage: u8(garbage) })
    expect bench.load() == [2, 2]
  }
}

// Cuts the next save at each of its bytes in turn, and then finishes it after a restart.
fn Bench.expect_to_survive_cuts(self, old_hands: [Position], new_hands: [Position]) {
  for writes in 0..slot_size(new_hands.size) {
    var bench = copy self
    finished = bench.save(new_hands, Cut { writes, garbage: 77 })
    expect bench.load() == new_hands or (not finished and bench.load() == old_hands)
    expect bench.save(new_hands) and bench.load() == new_hands
  }
}

// Returns positions that differ from line to line, and from one save to the next.
fn hands_at(save: Int, lines: Size) -> List<Position> {
  List.filled_by(lines, line => Position((save * 7 + line * 101) % 720))
}

test "in the largest memory, a cut save loses nothing, in the first lap or a later one" {
  set_time_limit(120s)
  lines = each(1, 2, 40)
  var bench = Bench { chip: Chip(65_536, 1000), installed: hands_at(0, lines) }
  var memory = bench.restart()
  slots = 65_536 / slot_size(lines)
  for saves in 1..=2 * slots + 1 {
    with Eeprom = edit bench { memory.save(hands_at(saves, lines)) }
    if [1, 255, 256, slots / 2, slots - 1, slots, slots + 1, 2 * slots].has(saves) {
      bench.expect_to_survive_cuts(hands_at(saves, lines), hands_at(saves + 1, lines))
    }
  }
}

test "a cut save loses nothing where its sequence number carries into another byte" {
  var bench = Bench { chip: Chip(100, 1000) }
  var memory = bench.restart()
  memory.saved.sequence = (1 << each(8, 16, 24, 32)) - 12
  for saves in 1..=22 {
    with Eeprom = edit bench { memory.save(hands_at(saves, 2)) }
    bench.expect_to_survive_cuts(hands_at(saves, 2), hands_at(saves + 1, 2))
  }
}

type EarlyWrite = Int where 0 <= it < 12
data Attempt { hands: [Position; 2], cut_at: EarlyWrite?, garbage: u8 }
type Endurance = Int where 1 <= it <= 12

test "no series of cuts and worn bytes loses a save" (attempts: List<Attempt>, life: Endurance) {
  var bench = Bench { chip: Chip(30, life) }
  for attempt in attempts {
    old_hands = bench.load()
    cut = attempt.cut_at.map(writes => Cut { writes, garbage: attempt.garbage })
    finished = bench.save(attempt.hands, cut)
    expect bench.load() == attempt.hands[..] or (not finished and bench.load() == old_hands)
  }
}

test "every slot gives its whole life, even with a restart before each save" {
  var bench = Bench { chip: Chip(50, 100) }
  for position in 0..500 {
    expect bench.save([position, 0])
    expect bench.chip.worst_wear() == position / 5 + 1
  }

  expect not bench.save([500, 0])
  expect bench.load() == [499, 0]
}

// Returns the writes to each slot's most worn byte.
fn Bench.slot_wear(self) -> List<Int> {
  @chip.writes.chunks(slot_size(installed.size)).map(writes => writes.max() else 0)
}

test "saves that are always cut wear every slot alike, apart from the newest" {
  var bench = Bench { chip: Chip(50, 1000), interval: each(1s, 1m, 24h) }
  expect bench.save([1, 1])
  while bench.chip.worst_wear() < 1000 {
    expect not bench.save([2, 2], Cut { writes: 0, garbage: 77 })
  }

  expect bench.slot_wear()[0] == 1 and bench.slot_wear()[1..].all(wear => wear >= 800)
  expect bench.load() == [1, 1]
}

test "cuts that come once in each lap of the ring don't single out a slot" {
  var bench = Bench { chip: Chip(50, 1000) }, saves = 0
  cut = Cut { writes: each(0, 1, 2), garbage: 77 }
  while bench.chip.worst_wear() < 1000 {
    for attempt in 0..15 {
      saves += 1
      _ = bench.save([saves % 720, 0], if attempt < 10 { cut } else { none })
    }
  }

  expect bench.slot_wear().all(wear => wear >= 800)
}

test "a slot that's worn out passes on only its own share of the cut saves" {
  var bench = Bench { chip: Chip(50, 1000) }
  for _ in 0..1000 { bench.chip.write(0, 0xff) }
  for saves in 0..1500 {
    expect not bench.save([saves % 720, 0], Cut { writes: 1, garbage: 77 })
  }

  // A blank memory counts its last slot as the newest, so a share is 375.
  [_, next, third, fourth, 0] = bench.slot_wear() else panic("expected the last slot to be unworn")
  expect next <= 2 * 400 and max(third, fourth) <= 400
}

test "a slot with a worn byte is passed over" {
  var bench = Bench { chip: Chip(30, 50) }
  worn = each(10, 11, 16, 19)
  for _ in 0..50 { bench.chip.write(worn, 0xff) }
  for position in 0..20 {
    expect bench.save([position, 0])
    expect bench.load() == [position, 0]
  }
}
