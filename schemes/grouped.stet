// A control byte, and then four numbers, each with its lowest byte first. The control byte has a
// code of two bits for each number, lowest first, which says that it takes 1, 2, 4 or 8 bytes. The
// last group may have fewer numbers, and then the codes that it doesn't use are 0.
part proofs/grouped

import ../format { Cursor }
import ./words { Scan, WordSize }

pub const group_size = 4
const max_group_bytes = 1 + 8 * group_size

// The range of numbers that each code is for.
const smallest: [u64; 4] = [0, 1 << 8, 1 << 16, 1 << 32]
const largest: [u64; 4] = [0xff, 0xffff, 0xffff_ffff, 0xffff_ffff_ffff_ffff]

// A number's place in its group.
pub type Slot = Int where 0 <= it < group_size
pub type Code = Int where 0 <= it <= 3

// The format, in plain terms: what's at the start of these bytes, for a number with this code.
pub spec fn scan(bytes: [u8], code: Code, is_strict: Bool) -> Scan {
  claim if result is :number(_, size) { size <= bytes.size }

  size = 1 << code
  if bytes.size < size { return :short }
  n = u64.wrap(little_endian(bytes[..size]))
  if is_strict and size > 1 and n < 1 << (4 * size) { :padded } else { :number(n, size) }
}

// A number's own bytes, apart from its code.
pub spec fn spelling(n: u64) -> List<u8> {
  claim result.size == size_of(n)

  words.bytes_of(n)[..size_of(n)]
}

// The four codes in a control byte.
pub spec fn codes_in(control: u8) -> List<Code> {
  [Int(control) % 4, Int(control) / 4 % 4, Int(control) / 16 % 4, Int(control) / 64]
}

// The code for one of these numbers, or 0 if there are too few.
pub spec fn code_at(numbers: [u64], index: Int) -> Code {
  if 0 <= index < numbers.size { code_of(numbers[index]) } else { 0 }
}

// The control byte for the first four of these numbers.
pub spec fn control_for(numbers: [u64]) -> u8 {
  claim every slot in 0..group_size { codes_in(result)[slot] == code_at(numbers, slot) }

  u8(
    code_at(numbers, 0)
      + 4 * code_at(numbers, 1)
      + 16 * code_at(numbers, 2)
      + 64 * code_at(numbers, 3)
  )
}

// The own bytes of some numbers, one after another.
pub spec fn spellings(numbers: [u64]) -> List<u8> { numbers.flat_map(spelling) }

inline fn code_of(n: u64) -> Code { Int(n > 0xff) + Int(n > 0xffff) + Int(n > 0xffff_ffff) }

// The size of a number, without its share of the control byte.
pub inline fn size_of(n: u64) -> WordSize { 1 << code_of(n) }

// Returns the codes for this slot and the later ones. Unless they're all 0, they promise a number.
pub inline fn codes_from(control: u8, slot: Slot) -> u8 { control >> (2 * slot) }

// Writes the first `count` numbers as a group.
pub inline fn write(edit out: List<u8>, group: [u64; group_size], count: Int) {
  require 1 <= count <= group_size

  claim out == old out + [control_for(group[..count])] + spellings(group[..count])

  var control: u8 = 0
  for slot in 0..group_size {
    if slot < count { control |= u8(code_of(group[slot])) << (2 * slot) }
  }

  // The proof goes through without this step, but takes several times as long.
  prove control == control_for(group[..count])
  out.push(control)
  for slot in 0..group_size {
    invariant out == old out + [control] + spellings(group[..min(slot, count)])

    if slot < count { words.append(edit out, group[slot], size_of(group[slot])) }
  }
}

// Reads the number in one slot of a group. Its own bytes start at `at`.
pub inline fn read(bytes: [u8], at: Size, control: u8, slot: Slot, is_strict: Bool) -> Scan {
  size = 1 << Int(codes_from(control, slot) & 3)
  if at + size > bytes.size { return :short }
  n = words.first_bytes(words.load(bytes, at), size)
  if is_strict and size != size_of(n) { :padded } else { :number(n, size) }
}

// Where `read_run` is, as format.stet sees it.
spec fn cursor(bytes: [u8], at: Int, is_strict: Bool) -> Cursor {
  require 0 <= at <= bytes.size

  format.cursor_at(:grouped, is_strict, bytes, at)
}

// Appends whole groups, starting with the one whose control byte is at `from`, and returns where it
// stopped. It leaves the last few, and any with a number that's refused, to `read`.
pub simd fn read_run<T: Plain>(
  bytes: [u8],
  from: Size,
  is_strict: Bool,
  edit out: List<T>,
  convert: pure fn(u64) -> T,
) -> Size {
  require from <= bytes.size

  claim from <= result <= bytes.size

  // What it appends, and what it leaves, are all that reading one number at a time would give.
  spec start = cursor(bytes, from, is_strict)
  spec all = old out + start.numbers().map(convert)
  claim identical(out + cursor(bytes, result, is_strict).numbers().map(convert), all)
  claim cursor(bytes, result, is_strict).last() == start.last()
  claim (out.size - old out.size) % group_size == 0

  var at = from
  while at + max_group_bytes <= bytes.size {
    invariant identical(out + cursor(bytes, at, is_strict).numbers().map(convert), all)
    invariant cursor(bytes, at, is_strict).last() == start.last()
    invariant (out.size - old out.size) % group_size == 0

    control = bytes[at]
    var group = [u64(0); group_size], end = at + 1, is_padded = false
    for slot in 0..group_size {
      invariant at + 1 + slot <= end <= at + 1 + 8 * slot
      invariant (is_strict and is_padded)
        or cursor(bytes, at, is_strict)
          .leads_to(in_group(bytes, at, end, slot, is_strict), group[..slot])

      code = Int(codes_from(control, slot) & 3)
      proof one_slot_is_read(bytes, at, end, slot, is_strict)
      group[slot] = bytes.load_le64(end) & largest[code]
      is_padded |= group[slot] < smallest[code]
      end += 1 << code
    }

    if is_strict & is_padded { break }
    out.extend([convert(group[0]), convert(group[1]), convert(group[2]), convert(group[3])])
    at = end
  }

  at
}
