// The devices that the master reaches.
import ./current { Milliamps }
import ./dial { Polarity }

// The master stops wherever it is, and loses all that isn't in the EEPROM.
pub data PowerOff {}

pub const byte_write_time = 4ms

// Each byte takes only so many writes, and ignores any more. If the power fails during a write,
// that byte may be left with any value.
pub port Eeprom {
  read(address: Size, edit bytes: [u8]) readonly
  write(address: Size, byte: u8) fails PowerOff
}

// A clock with its own battery, which keeps the right time through an outage.
pub port Timer {
  now() readonly -> Moment
  sleep_until(time: Moment) fails PowerOff
}

// The line's driver won't pass more current than `limit`.
pub data Pulse { line: Size, polarity: Polarity, limit: Milliamps }

pub port Wires {
  // Sends these pulses at the same time, and waits for them to end.
  send(pulses: [Pulse], length: Duration) fails PowerOff

  // Returns the current that the line drew in its last pulse.
  reading(line: Size) readonly -> Milliamps
}
