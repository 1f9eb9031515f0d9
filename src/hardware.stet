// The devices that the master reaches.

// The master stops wherever it is, and loses all that isn't in the EEPROM.
pub data PowerOff {}

pub const byte_write_time = 4ms

// Each byte takes only so many writes, and ignores any more. If the power fails during a write,
// that byte may be left with any value.
pub port Eeprom {
  read(address: Size, edit bytes: [u8]) readonly
  write(address: Size, byte: u8) fails PowerOff
}
