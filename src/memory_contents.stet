// The terms in which claims describe what the EEPROM holds. None of this is built into the program.
part of memory

// Whether each read so far gave what `cells` has there.
spec fn eeprom_holds(cells: [u8]) -> Bool {
  every Eeprom.read(address, bytes) returned _ { appears_at(cells, bytes, address) }
}

// Returns the bytes of one slot, with its tags.
spec fn slot_in(cells: [u8], slot: Int, lines: Size) -> [u8] {
  start = slot * slot_size(lines)
  end = start + slot_size(lines)
  if 0 <= start and end <= cells.size { cells[start..end] } else { [] }
}

spec fn is_whole(slot: [u8]) -> Bool { slot.size >= 2 and slot[0] == slot[slot.size - 1] }

spec fn body_of(slot: [u8]) -> [u8] {
  if slot.size >= 2 { slot[1..slot.size - 1] } else { [] }
}

spec fn has_record(slot: [u8], saved: Record) -> Bool {
  is_whole(slot) and record.holds(body_of(slot), saved)
}

spec fn has_later_record(slot: [u8], sequence: Int, lines: Size) -> Bool {
  is_whole(slot)
    and record.is_valid(body_of(slot), lines)
    and record.read_sequence(body_of(slot)) > sequence
}

// Whether the master's record is whole in its slot, or is the installer's, and no slot has a later.
spec fn Memory.has_newest_of(self, cells: [u8], installed: [Position]) -> Bool {
  is_there = if @saved.sequence == 0 {
    @saved.hands == installed
  } else {
    has_record(slot_in(cells, @newest_slot, installed.size), @saved)
  }

  is_there and every slot in 0..@slots {
    not has_later_record(slot_in(cells, slot, installed.size), @saved.sequence, installed.size)
  }
}
