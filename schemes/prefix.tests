fn written(n: u64) -> List<u8> {
  var out = List<u8>()
  write(edit out, n)
  out
}

test "the format, worked by hand" {
  expect written(0) == [0]
  expect written(247) == [247]
  expect written(248) == [248, 248]
  expect written(255) == [248, 255]
  expect written(256) == [249, 1, 0]
  expect written(0x01_0203) == [250, 1, 2, 3]
  expect written(0x0102_0304_0506_0708) == [255, 1, 2, 3, 4, 5, 6, 7, 8]
  expect written(u64.max_value()) == List.filled(9, u8(255))
}

test "a number on either side of each power of two comes back, whatever follows it" {
  n = (u64(1) << each(0..64)) - each(u64(0), u64(1))
  bytes = written(n)
  after = List.filled(each(0, 1, 9), each(u8(0), u8(0xff)))
  expect read(bytes + after, 0, true) == :number(n, bytes.size)
  expect read(bytes[..bytes.size - 1], 0, true) == :short
}

test "padding of any length is refused only by strict reading" {
  length = each(1..=8)
  bytes = [u8(247 + length)] + List.filled(length - 1, u8(0)) + [247]
  expect read(bytes, 0, true) == :padded
  expect read(bytes, 0, false) == :number(247, 1 + length)
}

test "spellings sort as their numbers do" (a: u64, b: u64) {
  expect (written(a) < written(b)) == (a < b)
}
