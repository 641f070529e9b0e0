// VarU64. A first byte below 248 is the number itself. One from 248 to 255 says that 1 to 8 bytes
// follow, which hold the number, highest first. So spellings sort as their numbers do.
part proofs/prefix

import masks
import ../format { Cursor }
import ./words { NumberSize, Scan }

// The largest number that's its own first byte. A larger first byte is this plus a length.
const max_small = 247
const block_size = 32

// The smallest number that needs each length after its first byte.
const smallest: [u64; 9] = [0, 248, 1 << 8, 1 << 16, 1 << 24, 1 << 32, 1 << 40, 1 << 48, 1 << 56]

// The format, in plain terms: what's at the start of these bytes.
pub spec fn scan(bytes: [u8], is_strict: Bool) -> Scan {
  claim if result is :number(_, size) { size <= bytes.size }

  if bytes.size == 0 { return :short }
  if bytes[0] < 248 { return :number(u64(bytes[0]), 1) }
  size = 1 + Int(bytes[0]) - 247
  if bytes.size < size { return :short }
  if is_strict and bytes[1] < (if size == 2 { 248 } else { 1 }) { return :padded }
  :number(u64.wrap(big_endian(bytes[1..size])), size)
}

// The bytes that are written for n.
pub spec fn spelling(n: u64) -> List<u8> {
  claim result.size == size_of(n)

  length = size_of(n) - 1
  if n <= max_small { return [u8(n)] }
  [u8(max_small + length)] + words.bytes_of(n)[..length].reversed()
}

pub inline fn size_of(n: u64) -> NumberSize { 1 + Int(n > max_small) * words.size_of(n) }

pub inline fn write(edit out: List<u8>, n: u64) {
  claim out == old out + spelling(n)

  length = words.size_of(n)
  digits = (n <<% (64 - 8 * length)).swap_bytes()
  first = if n <= max_small { n } else { u64(max_small + length) }
  proof digits_are_spelled(n, length)
  if length < 8 {
    proof shift_makes_room(first, digits)
    words.append(edit out, first | (digits <<% 8), size_of(n))
  } else {
    out.push(u8(first))
    words.append(edit out, digits, 8)
  }
}

pub inline fn read(bytes: [u8], at: Size, is_strict: Bool) -> Scan {
  first = bytes.get(at) else return :short
  if first <= max_small { return :number(u64(first), 1) }

  length = Int(first) - max_small
  if at + 1 + length > bytes.size { return :short }
  n = words.load(bytes, at + 1).swap_bytes() >> (64 - 8 * length)
  if is_strict and 1 + length != size_of(n) { :padded } else { :number(n, 1 + length) }
}

// Where `read_run` is, as format.stet sees it.
spec fn cursor(bytes: [u8], at: Int, is_strict: Bool) -> Cursor {
  require 0 <= at <= bytes.size

  format.cursor_at(:prefix, is_strict, bytes, at)
}

// Appends the numbers from `from` on, and returns where it stopped. It leaves the last few, and any
// that's refused, to `read`. Small and large numbers take the same path here, since a branch
// between them is hard to predict.
pub simd fn read_run<T: Plain>(
  bytes: [u8],
  from: Size,
  is_strict: Bool,
  edit out: List<T>,
  convert: pure fn(u64) -> T,
) -> Size {
  require from <= bytes.size

  claim from <= result <= bytes.size

  // What it appends, and what it leaves, are all that reading one number at a time would give.
  spec start = cursor(bytes, from, is_strict)
  spec all = old out + start.numbers().map(convert)
  claim identical(out + cursor(bytes, result, is_strict).numbers().map(convert), all)
  claim cursor(bytes, result, is_strict).last() == start.last()

  var at = from
  while at + block_size + 8 <= bytes.size {
    invariant identical(out + cursor(bytes, at, is_strict).numbers().map(convert), all)
    invariant cursor(bytes, at, is_strict).last() == start.last()

    block = at
    if masks.bitmask_x32(k => bytes[block + k] > max_small) == 0 {
      proof small_numbers_are_read(bytes, block, block_size, is_strict)
      for k in 0..block_size { out.push(convert(bytes[block + k])) }
      at += block_size
      continue
    }

    while at < block + block_size {
      invariant identical(out + cursor(bytes, at, is_strict).numbers().map(convert), all)
      invariant cursor(bytes, at, is_strict).last() == start.last()

      length = max(Int(bytes[at]) - max_small, 0)
      n = bytes.load_be64(at + min(length, 1)) >> (64 - 8 * max(length, 1))
      if is_strict & (n < smallest[length]) { return at }
      proof one_number_is_read(bytes, at, length, n, is_strict)
      out.push(convert(n))
      at += 1 + length
    }
  }

  at
}
