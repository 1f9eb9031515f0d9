// The bytes of one saved record:
//
//   5 bytes   its sequence number, little-endian. A later save has a higher one
//   the rest  each line's position in 10 bits, lowest bit first, padded to a whole byte
import ./dial { Position }

const sequence_bytes = 5
const position_bits = 10

// Forty bits last for 34,000 years of a save in every beat, so the number never has to wrap.
pub type Sequence = Int where 0 <= it < 1 << 40

pub data Record { sequence: Sequence, hands: List<Position> }

pub fn size(lines: Size) -> Int { sequence_bytes + (lines * position_bits + 7) / 8 }

pub fn Record.encode(self, edit bytes: [u8]) {
  require bytes.size == size(@hands.size)
  claim holds(bytes, self)

  bytes.store_le32(0, u32.wrap(@sequence))
  bytes[4] = u8(@sequence >> 32)
  for line, position in @hands { write_position(edit bytes, line, position) }
}

// Returns none if a position isn't on the dial, as in a blank memory, whose bits are all ones.
pub fn decode(bytes: [u8], lines: Size) -> Record? {
  require bytes.size == size(lines)
  claim if result is some(record) { record.hands.size == lines and holds(bytes, record) }
  claim if result is none {
    any line in 0..lines { read_position(bytes, line) >= 720 }
  }

  var hands = List<Position>()
  for line in 0..lines { hands.push(try Position.of(read_position(bytes, line))) }
  Record { sequence: read_sequence(bytes), hands }
}

// Whether these bytes are a record at all.
pub spec fn is_valid(bytes: [u8], lines: Size) -> Bool {
  bytes.size == size(lines) and every line in 0..lines { read_position(bytes, line) < 720 }
}

pub spec fn holds(bytes: [u8], record: Record) -> Bool {
  bytes.size == size(record.hands.size)
    and read_sequence(bytes) == record.sequence
    and every line, position in record.hands { read_position(bytes, line) == position }
}

// Every record reads back as it was written, whatever the buffer held before.
pub proof fn reads_back(record: Record, bytes: [u8]) {
  require holds(bytes, record)
  claim decode(bytes, record.hands.size) == record
}

pub fn read_sequence(bytes: [u8]) -> Sequence { Int(bytes.load_le32(0)) + (Int(bytes[4]) << 32) }

// A position starts at an even bit, so it always lies within two bytes.
fn read_position(bytes: [u8], line: Size) -> Int {
  bit = line * position_bits
  (bytes.load_le16(sequence_bytes + bit / 8) >> (bit % 8)) & 0x3ff
}

// This clears the bits above the position, so the lines have to be written in order.
fn write_position(edit bytes: [u8], line: Size, position: Position) {
  require size(line + 1) <= bytes.size
  claim read_position(bytes, line) == position
  claim every earlier in 0..line {
    read_position(bytes, earlier) == read_position(old bytes, earlier)
  }

  claim read_sequence(bytes) == read_sequence(old bytes)

  bit = line * position_bits
  at = sequence_bytes + bit / 8
  kept = u16(bytes[at]) & ((1 << (bit % 8)) - 1)
  bytes.store_le16(at, kept | (u16(position) << (bit % 8)))
}
