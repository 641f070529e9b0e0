// LEB128. Each byte holds seven bits of the number, lowest first, and its top bit is set if another
// byte follows.
part proofs/continuation

import masks
import ../format { Cursor }
import ./words { NumberSize, Scan }

const block_size = 64
const top_bits: u64 = 0x8080_8080_8080_8080

// The format, in plain terms: what's at the start of these bytes.
pub spec fn scan(bytes: [u8], is_strict: Bool) -> Scan {
  claim if result is :number(_, size) { size <= bytes.size }

  last = last_byte(bytes)
  if last > 9 { return :overflow }
  if last == bytes.size { return :short }
  if last == 9 and bytes[last] > 1 { return :overflow }
  if is_strict and last > 0 and bytes[last] == 0 { return :padded }
  :number(u64.wrap(value_of(bytes[..last + 1])), last + 1)
}

// Where the first byte is that doesn't say that more follow, or else the size.
spec fn last_byte(bytes: [u8]) -> Int {
  claim 0 <= result <= bytes.size and (result == bytes.size or bytes[result] < 128)
  claim every k in 0..result { bytes[k] >= 128 }

  if bytes.size == 0 or bytes[0] < 128 { 0 } else { 1 + last_byte(bytes[1..]) }
}

// The number whose digits in base 128 these are, lowest first.
spec fn value_of(bytes: [u8]) -> Int {
  if bytes.size == 0 { 0 } else { bytes[0] % 128 + 128 * value_of(bytes[1..]) }
}

// The bytes that are written for n.
pub spec fn spelling(n: u64) -> List<u8> {
  claim result.size == size_of(n)

  range_list(0, size_of(n)).map(k => if 0 <= k < 10 { spelled_byte(n, k) } else { 0 })
}

spec fn spelled_byte(n: u64, k: Int) -> u8 {
  require 0 <= k < 10

  rest = n >> (7 * k)
  if rest < 0x80 { u8.wrap(rest) } else { u8.wrap(rest) | 0x80 }
}

pub inline fn size_of(n: u64) -> NumberSize { ((n | 1).bit_width() + 6) / 7 }

pub inline fn write(edit out: List<u8>, n: u64) {
  claim out == old out + spelling(n)

  size = size_of(n)
  proof written_words_are_spelling(n, size)
  if size <= 8 {
    words.append(edit out, spread(n) | ((top_bits >> 8) >> (64 - 8 * size)), size)
  } else {
    // Bit 63 serves as the ninth byte's top bit, since a tenth byte follows just when it's set.
    words.append(edit out, spread(n) | top_bits, 8)
    words.append(edit out, (n >> 56) | 0x100, size - 8)
  }
}

pub inline fn read(bytes: [u8], at: Size, is_strict: Bool) -> Scan {
  require at <= bytes.size

  word = words.load(bytes, at)
  last_bytes = ~word & top_bits
  if last_bytes == 0 { return read_long(bytes, at, gather(word), is_strict) }

  size = last_bytes.trailing_zeros() / 8 + 1
  if at + size > bytes.size { return :short }
  n = gather(words.first_bytes(word, size))
  if is_strict and size != size_of(n) { :padded } else { :number(n, size) }
}

// Where `read_run` is, as format.stet sees it.
spec fn cursor(bytes: [u8], at: Int, is_strict: Bool) -> Cursor {
  require 0 <= at <= bytes.size

  format.cursor_at(:continuation, is_strict, bytes, at)
}

// Appends the numbers from `from` on, and returns where it stopped. It leaves the last few, and any
// that's refused, to `read`. Finding all the ends in 64 bytes at once means that no number has to
// wait for the size of the one before it.
pub simd fn read_run<T: Plain>(
  bytes: [u8],
  from: Size,
  is_strict: Bool,
  edit out: List<T>,
  convert: pure fn(u64) -> T,
) -> Size {
  require from <= bytes.size

  claim from <= result <= bytes.size

  // What it appends, and what it leaves, are all that reading one number at a time would give.
  spec start = cursor(bytes, from, is_strict)
  spec all = old out + start.numbers().map(convert)
  claim identical(out + cursor(bytes, result, is_strict).numbers().map(convert), all)
  claim cursor(bytes, result, is_strict).last() == start.last()

  var at = from, first_words = [u64(0); block_size], high_bits = [u64(0); block_size]
  while at + block_size + 8 <= bytes.size {
    decreases bytes.size - at
    invariant identical(out + cursor(bytes, at, is_strict).numbers().map(convert), all)
    invariant cursor(bytes, at, is_strict).last() == start.last()

    block = at
    var last_bytes = masks.bitmask_x64(k => bytes[block + k] < 0x80)
    if last_bytes == u64.max_value() {
      proof small_numbers_are_read(bytes, block, block_size, is_strict)
      for k in 0..block_size { out.push(convert(bytes[block + k])) }
      at += block_size
      continue
    }

    zeros = masks.bitmask_x64(k => bytes[block + k] == 0)
    is_padded = (zeros & (~last_bytes <<% 1)) != 0
    if last_bytes == 0 or (is_strict and is_padded) { break }

    var count = 0, is_refused = false
    spec var found = List<u64>()

    // Unless the block is padded, a zero byte in it is a whole number.
    proof no_last_byte_is_zero(zeros, last_bytes)
    prove every k in 1..block_size {
      is_padded or bytes[block + k] != 0 or bytes[block + k - 1] < 0x80
    }

    while last_bytes != 0 {
      invariant at > block or last_bytes != 0  // So each block moves `at` on.
      invariant block + count <= at <= block + block_size
      invariant every k in 0..block_size {
        has_bit(last_bytes, k) == (block + k >= at and bytes[block + k] < 0x80)
      }

      invariant found.size == count
      invariant every i in 0..count { found[i] == gather(first_words[i]) | high_bits[i] }
      invariant cursor(bytes, block, is_strict).leads_to(cursor(bytes, at, is_strict), found)

      end = block + masks.first_set_bit(last_bytes) + 1
      last_bytes = masks.clear_first_set_bit(last_bytes)

      // These bytes are one number, since only the last of them is below 0x80.
      prove every k in at..end { (bytes[k] < 0x80) == (k == end - 1) }
      if end - at <= 8 {
        proof short_number_is_read(bytes, at, end, is_strict)
        first_words[count] = words.first_bytes(bytes.load_le64(at), end - at)
        high_bits[count] = 0
      } else if read_long(bytes, at, 0, is_strict) is :number(high, _) {
        proof long_number_is_read(bytes, at, end, is_strict)
        first_words[count] = bytes.load_le64(at)
        high_bits[count] = high
      } else {
        is_refused = true
        break
      }

      spec found = found + [gather(first_words[count]) | high_bits[count]]
      count += 1
      at = end
    }

    // This is a loop of its own so that it's vectorized.
    spec before = out
    for i in 0..count {
      invariant identical(out, before + found[..i].map(convert))

      out.push(convert(gather(first_words[i]) | high_bits[i]))
    }

    prove identical(out, before + found.map(convert))
    prove identical(
      cursor(bytes, block, is_strict).numbers().map(convert),
      found.map(convert) + cursor(bytes, at, is_strict).numbers().map(convert),
    )
    if is_refused { break }
  }

  at
}

// Finishes a number whose first eight bytes all said that more follow, and held the bits in `low`.
inline fn read_long(bytes: [u8], at: Size, low: u64, is_strict: Bool) -> Scan {
  ninth = bytes.get(at + 8) else return :short
  n = low | (u64(ninth & 0x7f) << 56)
  if ninth < 0x80 {
    return if is_strict and ninth == 0 { :padded } else { :number(n, 9) }
  }

  // Only one bit of the 64 is left for the tenth byte.
  tenth = bytes.get(at + 9) else return :short
  if tenth > 1 { return :overflow }
  if is_strict and tenth == 0 { :padded } else { :number(n | (u64(tenth) << 63), 10) }
}

// Moves the low 56 bits of n into eight bytes, seven to each.
inline fn spread(n: u64) -> u64 {
  halves = (n & 0x0fff_ffff) | ((n & 0x00ff_ffff_f000_0000) << 4)
  quarters = (halves & 0x0000_3fff_0000_3fff) | ((halves & 0x0fff_c000_0fff_c000) << 2)
  (quarters & 0x007f_007f_007f_007f) | ((quarters & 0x3f80_3f80_3f80_3f80) << 1)
}

// Undoes `spread`, and ignores the top bit of each byte.
inline fn gather(word: u64) -> u64 {
  quarters = (word & 0x007f_007f_007f_007f) | ((word & 0x7f00_7f00_7f00_7f00) >> 1)
  halves = (quarters & 0x0000_3fff_0000_3fff) | ((quarters & 0x3fff_0000_3fff_0000) >> 2)
  (halves & 0x0fff_ffff) | ((halves & 0x0fff_ffff_0000_0000) >> 4)
}
