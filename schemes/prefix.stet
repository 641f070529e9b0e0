// VarU64. A first byte below 248 is the number itself. One from 248 to 255 says that 1 to 8 bytes
// follow, which hold the number, highest first. So spellings sort as their numbers do.
import ./words { NumberSize, Scan }

// The largest number that's its own first byte. A larger first byte is this plus a length.
const max_small = 247

pub inline fn size_of(n: u64) -> NumberSize { 1 + Int(n > max_small) * words.size_of(n) }

pub inline fn write(edit out: List<u8>, n: u64) {
  length = words.size_of(n)
  digits = (n <<% (64 - 8 * length)).swap_bytes()
  first = if n <= max_small { n } else { u64(max_small + length) }
  if length < 8 {
    words.append(edit out, first | (digits <<% 8), size_of(n))
  } else {
    out.push(u8(first))
    words.append(edit out, digits, 8)
  }
}

pub inline fn read(bytes: [u8], at: Size, is_strict: Bool) -> Scan {
  first = bytes.get(at) else return :short
  if first <= max_small { return :number(u64(first), 1) }

  length = Int(first) - max_small
  if at + 1 + length > bytes.size { return :short }
  n = words.load(bytes, at + 1).swap_bytes() >> (64 - 8 * length)
  if is_strict and 1 + length != size_of(n) { :padded } else { :number(n, 1 + length) }
}
