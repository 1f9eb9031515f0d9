// The terms in which claims describe what the EEPROM holds. None of this is built into the program.
part of memory

// Whether each read so far gave what `cells` has there.
spec fn eeprom_holds(cells: [u8]) -> Bool {
  every Eeprom.read(address, bytes) returned _ { appears_at(cells, bytes, address) }
}

// Returns the bytes of one slot, with its tags.
spec fn slot_in(cells: [u8], slot: Int, lines: Size) -> [u8] {
  start = slot * slot_size(lines)
  end = start + slot_size(lines)
  if 0 <= start and end <= cells.size { cells[start..end] } else { [] }
}

spec fn is_whole(slot: [u8]) -> Bool { slot.size >= 2 and slot[0] == slot[slot.size - 1] }

spec fn body_of(slot: [u8]) -> [u8] {
  if slot.size >= 2 { slot[1..slot.size - 1] } else { [] }
}

spec fn has_record(slot: [u8], saved: Record) -> Bool {
  is_whole(slot) and record.holds(body_of(slot), saved)
}

spec fn has_later_record(slot: [u8], sequence: Int, lines: Size) -> Bool {
  is_whole(slot)
    and record.is_valid(body_of(slot), lines)
    and record.read_sequence(body_of(slot)) > sequence
}

// Whether the master's record is whole in its slot, or is the installer's, and no slot has a later.
spec fn Memory.has_newest_of(self, cells: [u8], installed: [Position]) -> Bool {
  is_there = if @saved.sequence == 0 {
    @saved.hands == installed
  } else {
    has_record(slot_in(cells, @newest_slot, installed.size), @saved)
  }

  is_there and every slot in 0..@slots {
    not has_later_record(slot_in(cells, slot, installed.size), @saved.sequence, installed.size)
  }
}

// Whether no slot has other positions under the master's sequence number. That's true of a blank
// memory, and `survives_a_cut` shows that it stays so.
spec fn Memory.has_no_rival_in(self, cells: [u8], lines: Size) -> Bool {
  @saved.sequence == 0 or every slot in 0..@slots {
    bytes = slot_in(cells, slot, lines)
    not has_later_record(bytes, @saved.sequence - 1, lines) or has_record(bytes, @saved)
  }
}

// Whether a slot of this size and start could have gone from `before` to `after` by the calls so
// far. A byte that wasn't written is as it was, and one that was read back is as it read. So one
// whose write was cut may have any value.
spec fn slot_went(before: [u8], after: [u8], start: Int, size: Int) -> Bool {
  before.size == size
    and after.size == size
    and size >= 2
    and (every read_tags(first, last) returned tags {
      before.get(first - start) == tags.0 and before.get(last - start) == tags.1
    })
    and (every write_byte(address, byte) returned took {
      took == (after.get(address - start) == byte)
    })
    and every offset in 0..size {
      after[offset] == before[offset] or write_byte(start + offset) called
    }
}

// Suppose that a save leaves the newest slot alone, and each other slot as it was, torn, or with
// the next record. A restart then finds the old positions or the new, and the new if any slot has
// them.
pub proof fn survives_a_cut(
  before: [u8],
  after: [u8],
  installed: [Position],
  was: Memory,
  next: Record,
  found: Memory,
) {
  require before.size <= Size.max_items(), after.size == before.size
  require was.has_newest_of(before, installed), found.has_newest_of(after, installed)
  require was.has_no_rival_in(before, installed.size)
  require found.slots == was.slots, next.sequence == was.saved.sequence + 1
  require next.hands.size == installed.size,
    was.saved.hands.size == installed.size,
    found.saved.hands.size == installed.size
  require every slot in 0..was.slots {
    now = slot_in(after, slot, installed.size)
    now == slot_in(before, slot, installed.size)
      or (slot != was.newest_slot and (not is_whole(now) or has_record(now, next)))
  }

  claim found.has_no_rival_in(after, installed.size)
  claim found.saved == was.saved or found.saved == next
  claim if (any slot in 0..was.slots { has_record(slot_in(after, slot, installed.size), next) }) {
    found.saved == next
  }

  newest = slot_in(after, found.newest_slot, installed.size)
  prove if has_record(newest, next) and has_record(newest, found.saved) {
    found.saved.hands == next.hands
  }

  prove if was.saved.sequence > 0 and found.saved.sequence > 0 {
    found.newest_slot == was.newest_slot
      or has_record(newest, next)
      or found.saved.sequence == was.saved.sequence
  }
}

// A restart takes nothing in a blank memory for a record, so it finds the positions that were
// installed or carried over.
pub proof fn starts_afresh(cells: [u8], installed: [Position], found: Memory) {
  require cells.size <= Size.max_items(), cells.all(byte => byte == 0xff)
  require found.has_newest_of(cells, installed)
  require installed.size > 0, found.saved.hands.size == installed.size

  claim found.saved.hands == installed and found.saved.sequence == 0
}
