// The schemes move eight bytes at a time, as one word, so that a number's size seldom costs a
// branch. A word's lowest byte is the one that comes first.

// What a scheme finds where a number should start.
pub type Scan =
  | number(u64, NumberSize)
  | short  // The input ends before the number does.
  | padded
  | overflow

pub type NumberSize = Int where 1 <= it <= 10
pub type WordSize = Int where 1 <= it <= 8

// Counts the bytes up to the last one that isn't zero, and at least one.
pub inline fn size_of(word: u64) -> WordSize { ((word | 1).bit_width() + 7) / 8 }

// Returns the eight bytes that start at `at`, with zeros for any that are past the end.
pub inline fn load(bytes: [u8], at: Size) -> u64 {
  require at <= bytes.size

  claim every k in 0..8 { byte_of(result, k) == (bytes.get(at + k) else 0) }

  if at + 8 <= bytes.size { bytes.load_le64(at) } else { bytes[at..].load_le64_padded() }
}

// Appends the first `size` bytes of a word.
pub inline fn append(edit out: List<u8>, word: u64, size: WordSize) {
  claim out.size == old out.size + size and out[..old out.size] == old out
  claim every k in 0..size { out[old out.size + k] == byte_of(word, k) }

  end = out.size + size
  out.put_le64(word)
  out.truncate(end)
}

// Keeps the first `size` bytes of a word, and clears the rest.
pub inline fn first_bytes(word: u64, size: WordSize) -> u64 {
  word & (u64.max_value() >> (64 - 8 * size))
}
