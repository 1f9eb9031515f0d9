// Keeps the hands' positions in the EEPROM. Saves go around a ring of slots, to spread the wear.
// A slot holds a tag byte, a record and a second tag byte, and counts only while its tags match.
//
// A save makes the tags differ, writes the record, and makes them match again. So a tag is only
// written while the record between the tags is whole, and it doesn't matter what a power cut leaves
// in that byte. Unlike a checksum, this can't pass a torn record by chance.
part memory_contents

import random
import ./dial { Position }
import ./hardware { Eeprom }
import ./record { Record, Sequence }

// No slot will take another record, apart from the one that holds the newest.
pub type WornOut {}

pub type Memory {
  pub readonly saved: Record,
  newest_slot: Size,
  next_slot: Size,  // the first that a save will try
  slots: Size,
  buffer: List<u8>,  // room for one record's bytes
} where 2 <= slots and newest_slot < slots and next_slot < slots

pub fn slot_size(lines: Size) -> Size { record.size(lines) + 2 }

// Returns the longest that a save takes, unless it meets a worn byte.
pub fn save_time(lines: Size) -> Duration { hardware.byte_write_time * slot_size(lines) }

// A save never touches the newest record, so there has to be room for two.
pub fn smallest_size(lines: Size) -> Size { 2 * slot_size(lines) }

// Finds the newest record. If there's none, the hands are still where they were installed.
pub fn Memory.load(size: Size, installed: [Position], now: Moment) -> Memory {
  require size >= smallest_size(installed.size)
  claim result.saved.hands.size == installed.size

  // The ring fills the memory, and whatever is in it, no whole record is newer than the one found.
  claim result.slots == size / slot_size(installed.size)
  claim result.buffer.size == record.size(installed.size)
  claim every cells: List<u8> {
    if eeprom_holds(cells) { result.has_newest_of(cells, installed) }
  }

  var bytes = List.filled(slot_size(installed.size), u8(0))
  slots = size / bytes.size
  var saved = Record { sequence: 0, hands: installed }, newest_slot = slots - 1
  var has_torn_slot = false

  // Going backward meets newer records first, so that few have to be decoded.
  for slot in reverse 0..slots {
    invariant saved.sequence > 0 or saved.hands == installed
    invariant every cells: List<u8> {
      if eeprom_holds(cells) and saved.sequence > 0 {
        has_record(slot_in(cells, newest_slot, installed.size), saved)
      }
    }

    invariant every cells: List<u8> {
      if eeprom_holds(cells) {
        every seen in slot..slots {
          not has_later_record(slot_in(cells, seen, installed.size), saved.sequence, installed.size)
        }
      }
    }

    Eeprom.read(slot * bytes.size, edit bytes)
    body = bytes[1..bytes.size - 1]
    is_torn = bytes[0] != bytes[bytes.size - 1]
    if is_torn { has_torn_slot = true }
    if is_torn or record.read_sequence(body) <= saved.sequence { continue }
    saved = record.decode(body, installed.size) else continue
    newest_slot = slot
  }

  Memory {
    saved,
    newest_slot,
    next_slot: (newest_slot + if has_torn_slot { scatter(slots, now) } else { 1 }) % slots,
    slots,
    buffer: List.filled(record.size(installed.size), u8(0)),
  }
}

// Returns how far around the ring to go on after a save was cut. Saves that are cut again and again
// would wear out the slot after the newest, if each began there. They can't keep count in the
// EEPROM, since any write may be the one that's cut, so the clock picks their slot.
fn scatter(slots: Size, now: Moment) -> Size {
  var rng = random.new(now.micros())
  1 + rng.below(slots - 1)
}

// Saves the positions in the next slot that will take them.
pub fn Memory.save(edit self, hands: [Position]) {
  claim if succeeds { @saved.hands == hands } else { @saved == old @saved }
  claim @slots == old @slots and (succeeds or @newest_slot == old @newest_slot)

  // The newest record is never written over.
  claim before Eeprom.write(address, _) {
    start = old @newest_slot * (old @buffer.size + 2)
    address < start or address >= start + old @buffer.size + 2
  }

  // What's written is the next record, in one of the other slots. A save succeeds once it's whole.
  claim before write_slot(_, body) {
    any next: Record {
      next.sequence == old @saved.sequence + 1 and next.hands == hands and record.holds(body, next)
    }
  }

  claim before write_slot(start, _) {
    slot = start / slot_size(hands.size)
    start == slot * slot_size(hands.size) and slot < old @slots and slot != old @newest_slot
  }

  claim if succeeds {
    @saved.sequence == old @saved.sequence + 1
      and last write_slot(start, _) returned true
      and start == @newest_slot * slot_size(hands.size)
  }

  // The memory is only worn out once every other slot has been tried.
  claim if fails WornOut(_) {
    every slot in 0..@slots {
      slot == @newest_slot or write_slot(slot * slot_size(hands.size)) returned false
    }
  }

  next = Record { sequence: Sequence(@saved.sequence + 1), hands }
  next.encode(edit @buffer)
  for distance in 0..@slots {
    invariant every tried in 0..@slots {
      is_done =
        @next_slot <= tried < @next_slot + distance or tried + @slots < @next_slot + distance
      not is_done or tried == @newest_slot or write_slot(tried * (@buffer.size + 2)) returned false
    }

    slot = (@next_slot + distance) % @slots
    prove slot == @next_slot + distance or slot + @slots == @next_slot + distance
    if slot != @newest_slot and write_slot(slot * (@buffer.size + 2), @buffer) {
      @saved = next
      @newest_slot = slot
      @next_slot = (slot + 1) % @slots
      return
    }
  }

  fail WornOut {}
}

// Returns false if it meets a worn byte. The slot then has its old record, or tags that differ.
fn write_slot(start: Size, body: [u8]) -> Bool {
  claim before Eeprom.write(address, _) { start <= address < start + body.size + 2 }

  // A slot is only given up when one of its bytes doesn't read back.
  claim if succeeds and not result { write_byte returned false }

  // Wherever it stops, and whatever a cut leaves in a byte, half a record never counts.
  claim every before: List<u8> {
    every after: List<u8> {
      if slot_went(before, after, start, body.size + 2) {
        if succeeds and result {
          is_whole(after) and body_of(after) == body
        } else {
          after == before or not is_whole(after) or (fails and body_of(after) == body)
        }
      }
    }
  }

  // `slot_went` takes it that the tags are read first, and that no byte is written twice.
  claim before read_tags(_, _) { write_byte never called }
  claim before write_byte(address, _) { write_byte(address) never called }

  last = start + 1 + body.size
  (first_tag, last_tag) = read_tags(start, last)
  var tag = first_tag

  // Tags that already differ may have half a record between them. Writing the first one again
  // could make them match, if the power failed just then.
  if tag == last_tag {
    tag = tag +% 1
    if not write_byte(start, tag) { return false }
  }

  for offset, byte in body {
    invariant every earlier in 0..offset {
      write_byte(start + 1 + earlier, body[earlier]) returned true
    }

    invariant every later in start + 1 + offset..=last { write_byte(later) never called }
    invariant first_tag == last_tag or write_byte(start) never called

    if not write_byte(start + 1 + offset, byte) { return false }
  }

  write_byte(last, tag)
}

fn read_tags(first: Size, last: Size) -> (u8, u8) {
  claim any read_byte(at) returned tag { at == first and tag == result.0 }
  claim any read_byte(at) returned tag { at == last and tag == result.1 }

  (read_byte(first), read_byte(last))
}

// Returns whether the byte reads back. It spends no wear on one that's already right.
fn write_byte(address: Size, byte: u8) -> Bool {
  claim before Eeprom.write(at, _) { at == address }
  claim if succeeds {
    last read_byte(at) returned found and at == address and result == (found == byte)
  }

  claim after Eeprom.write(_, _) returned _ { read_byte(address) called }

  if read_byte(address) == byte { return true }
  Eeprom.write(address, byte)
  read_byte(address) == byte
}

fn read_byte(address: Size) -> u8 {
  claim any Eeprom.read(at, bytes) returned _ { at == address and bytes == [result] }

  var byte = [u8(0)]
  Eeprom.read(address, edit byte)
  byte[0]
}
