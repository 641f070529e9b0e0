// LEB128. Each byte holds seven bits of the number, lowest first, and its top bit is set if another
// byte follows.
import ./words { NumberSize, Scan }

const top_bits: u64 = 0x8080_8080_8080_8080

pub inline fn size_of(n: u64) -> NumberSize { ((n | 1).bit_width() + 6) / 7 }

pub inline fn write(edit out: List<u8>, n: u64) {
  size = size_of(n)
  if size <= 8 {
    words.append(edit out, spread(n) | ((top_bits >> 8) >> (64 - 8 * size)), size)
  } else {
    // Bit 63 serves as the ninth byte's top bit, since a tenth byte follows just when it's set.
    words.append(edit out, spread(n) | top_bits, 8)
    words.append(edit out, (n >> 56) | 0x100, size - 8)
  }
}

pub inline fn read(bytes: [u8], at: Size, is_strict: Bool) -> Scan {
  require at <= bytes.size

  word = words.load(bytes, at)
  last_bytes = ~word & top_bits
  if last_bytes == 0 { return read_long(bytes, at, gather(word), is_strict) }

  size = last_bytes.trailing_zeros() / 8 + 1
  if at + size > bytes.size { return :short }
  n = gather(words.first_bytes(word, size))
  if is_strict and size != size_of(n) { :padded } else { :number(n, size) }
}

// Finishes a number whose first eight bytes all said that more follow, and held the bits in `low`.
fn read_long(bytes: [u8], at: Size, low: u64, is_strict: Bool) -> Scan {
  ninth = bytes.get(at + 8) else return :short
  n = low | (u64(ninth & 0x7f) << 56)
  if ninth < 0x80 {
    return if is_strict and ninth == 0 { :padded } else { :number(n, 9) }
  }

  // Only one bit of the 64 is left for the tenth byte.
  tenth = bytes.get(at + 9) else return :short
  if tenth > 1 { return :overflow }
  if is_strict and tenth == 0 { :padded } else { :number(n | (u64(tenth) << 63), 10) }
}

// Moves the low 56 bits of n into eight bytes, seven to each.
inline fn spread(n: u64) -> u64 {
  halves = (n & 0x0fff_ffff) | ((n & 0x00ff_ffff_f000_0000) << 4)
  quarters = (halves & 0x0000_3fff_0000_3fff) | ((halves & 0x0fff_c000_0fff_c000) << 2)
  (quarters & 0x007f_007f_007f_007f) | ((quarters & 0x3f80_3f80_3f80_3f80) << 1)
}

// Undoes `spread`, and ignores the top bit of each byte.
inline fn gather(word: u64) -> u64 {
  quarters = (word & 0x007f_007f_007f_007f) | ((word & 0x7f00_7f00_7f00_7f00) >> 1)
  halves = (quarters & 0x0000_3fff_0000_3fff) | ((quarters & 0x3fff_0000_3fff_0000) >> 2)
  (halves & 0x0fff_ffff) | ((halves & 0x0fff_ffff_0000_0000) >> 4)
}
