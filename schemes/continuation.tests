fn written(n: u64) -> List<u8> {
  var out = List<u8>()
  write(edit out, n)
  out
}

// Nine bytes that each say that more follow, and then a tenth.
fn ten_bytes(filler: u8, tenth: u8) -> List<u8> { List.filled(9, filler) + [tenth] }

test "it writes the examples in the DWARF and protobuf standards" {
  expect written(2) == [0x02]
  expect written(127) == [0x7f]
  expect written(128) == [0x80, 0x01]
  expect written(150) == [0x96, 0x01]
  expect written(12_857) == [0xb9, 0x64]
  expect written(u64.max_value() - 1) == [0xfe] + List.filled(8, u8(0xff)) + [0x01]
}

test "a number on either side of each power of two comes back, whatever follows it" {
  n = (u64(1) << each(0..64)) - each(u64(0), u64(1))
  bytes = written(n)
  after = List.filled(each(0, 1, 9), each(u8(0), u8(0xff)))
  expect read(bytes + after, 0, true) == :number(n, bytes.size)
  expect read(bytes[..bytes.size - 1], 0, true) == :short
}

test "padding of any length is refused only by strict reading" {
  size = each(2..=10)
  bytes = [u8(0x85)] + List.filled(size - 2, u8(0x80)) + [0x00]
  expect read(bytes, 0, true) == :padded
  expect read(bytes, 0, false) == :number(5, size)
}

test "a number can't run past 64 bits" {
  is_strict = each(true, false)
  expect read(ten_bytes(0xff, 0x01), 0, is_strict) == :number(u64.max_value(), 10)
  expect read(ten_bytes(0xff, 0x02), 0, is_strict) == :overflow
  expect read(ten_bytes(0x80, 0x80), 0, is_strict) == :overflow
}
