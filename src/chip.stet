// A simulated EEPROM chip, which counts the wear on each byte.

pub type Chip {
  pub readonly bytes: List<u8>,
  pub readonly writes: List<Int>,
  pub readonly endurance: Int,
} where bytes.size == writes.size

pub fn Chip.new(size: Size, endurance: Int) -> Chip {
  claim result.bytes.size == size and result.bytes.all(byte => byte == 0xff)

  Chip { bytes: List.filled(size, u8(0xff)), writes: List.filled(size, 0), endurance }
}

pub fn Chip.read(self, address: Size, edit bytes: [u8]) {
  bytes.copy_from(@bytes[address..address + bytes.size])
}

// A byte that's worn out keeps its last value.
pub fn Chip.write(edit self, address: Size, byte: u8) {
  if @writes[address] >= @endurance { return }
  @writes[address] += 1
  @bytes[address] = byte
}

// Returns the number of writes that the most worn byte has had.
pub fn Chip.worst_wear(self) -> Int { @writes.max() else 0 }
