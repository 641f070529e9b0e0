fn written(group: [u64; 4], count: Int) -> List<u8> {
  var out = List<u8>()
  write(edit out, group, count)
  out
}

test "the format, worked by hand" {
  group: [u64; 4] = [1, 0x0302, 0x06_0504, 0x0b_0a09_0807]
  expect written(group, 4) == [0b11_10_01_00, 1, 2, 3, 4, 5, 6, 0, 7, 8, 9, 10, 11, 0, 0, 0]
  expect written(group, 2) == [0b00_00_01_00, 1, 2, 3]
  expect written([0; 4], 1) == [0, 0]
}

test "a number on either side of each power of two comes back from each slot" {
  n = (u64(1) << each(0..64)) - each(u64(0), u64(1))
  slot = each(0..4)
  var group = [u64(7); 4]
  group[slot] = n
  bytes = written(group, 4)
  size = bytes.size - 4
  expect read(bytes, 1 + slot, bytes[0], slot, true) == :number(n, size)
  expect read(bytes[..slot + size], 1 + slot, bytes[0], slot, true) == :short
}

test "a number that would fit a shorter code is refused only by strict reading" {
  (code, n, size) = each((1, u64(0xff), 2), (2, u64(0xffff), 4), (3, u64(0xffff_ffff), 8))
  expect read(n.le_bytes(), 0, u8(code), 0, true) == :padded
  expect read(n.le_bytes(), 0, u8(code), 0, false) == :number(n, size)
}
