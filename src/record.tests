test size {
  1 => 7
  4 => 10
  5 => 12
}

test "the layout of a record" {
  var bytes = [u8(0xff); 9]
  Record { sequence: 0x05_0403_0201, hands: [719, 1, 512] }.encode(edit bytes)
  expect bytes == [1, 2, 3, 4, 5, 0xcf, 0x06, 0x00, 0x20]
}

test "a record reads back" (record: Record, filler: u8) {
  var bytes = List.filled(size(record.hands.size), filler)
  record.encode(edit bytes)
  expect decode(bytes, record.hands.size) == record
}

test "blank memory isn't a record" { expect decode([u8(0xff); 7], 1) is none }
