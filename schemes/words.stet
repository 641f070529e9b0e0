// The schemes move eight bytes at a time, as one word, so that a number's size seldom costs a
// branch. A word's lowest byte is the one that comes first.

// What a scheme finds where a number should start.
pub type Scan =
  | number(u64, NumberSize)
  | short  // The input ends before the number does.
  | padded
  | overflow

pub type NumberSize = Int where 1 <= it <= 10
pub type WordSize = Int where 1 <= it <= 8

pub spec fn bytes_of(word: u64) -> List<u8> {
  claim result.size == 8 and every k in 0..8 { result[k] == byte_of(word, k) }

  range_list(0, 8).map(k => if 0 <= k < 8 { byte_of(word, k) } else { 0 })
}

// Counts the bytes up to the last one that isn't zero, and at least one.
pub inline fn size_of(word: u64) -> WordSize { ((word | 1).bit_width() + 7) / 8 }

// Returns the eight bytes that start at `at`, with zeros for any that are past the end.
pub inline fn load(bytes: [u8], at: Size) -> u64 {
  require at <= bytes.size

  claim every k in 0..8 { byte_of(result, k) == (bytes.get(at + k) else 0) }

  if at + 8 <= bytes.size { bytes.load_le64(at) } else { bytes[at..].load_le64_padded() }
}

// Appends the first `size` bytes of a word.
pub inline fn append(edit out: List<u8>, word: u64, size: WordSize) {
  claim out.size == old out.size + size and out[..old out.size] == old out
  claim every k in 0..size { out[old out.size + k] == byte_of(word, k) }

  end = out.size + size
  out.put_le64(word)
  out.truncate(end)
}

// Keeps the first `size` bytes of a word, and clears the rest.
pub inline fn first_bytes(word: u64, size: WordSize) -> u64 {
  word & (u64.max_value() >> (64 - 8 * size))
}

// A word's first bytes don't depend on how much of the input comes after them.
pub proof fn cut_keeps_first_bytes(bytes: [u8], at: Size, cut: Size, size: WordSize) {
  require at + size <= cut <= bytes.size

  claim first_bytes(load(bytes[..cut], at), size) == first_bytes(load(bytes, at), size)

  bytes_decide_word(load(bytes[..cut], at), load(bytes, at), size)
}

proof fn bytes_decide_word(a: u64, b: u64, size: WordSize) {
  require every k in 0..8 { k >= size or byte_of(a, k) == byte_of(b, k) }

  claim first_bytes(a, size) == first_bytes(b, size) by bits
}

// A word's first bytes, as a number whose lowest byte comes first.
pub proof fn first_bytes_are_little_endian(bytes: [u8], at: Size, size: WordSize) {
  require at + size <= bytes.size

  claim first_bytes(load(bytes, at), size) == little_endian(bytes[at..at + size]) by {
    unfold little_endian 9
  }

  word = load(bytes, at)
  bytes_add_up(word, size)
}

proof fn bytes_add_up(word: u64, size: WordSize) {
  claim first_bytes(word, size) == low_bytes(word, size) by bits
}

spec fn low_bytes(word: u64, size: WordSize) -> Int {
  var total = 0
  for k in 0..8 {
    if k < size { total += Int(byte_of(word, k)) << (8 * k) }
  }

  total
}
