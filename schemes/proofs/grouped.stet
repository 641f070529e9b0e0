part of grouped

// The code, which works on whole words, finds just what the plain format says, on any bytes.
pub proof fn read_is_scan(bytes: [u8], at: Size, control: u8, slot: Slot, is_strict: Bool) {
  require at <= bytes.size

  spec code = Int(codes_from(control, slot) & 3)
  claim read(bytes, at, control, slot, is_strict) == scan(bytes[at..], code, is_strict)

  if at + (1 << code) <= bytes.size { words.first_bytes_are_little_endian(bytes, at, 1 << code) }
}

// Whether the bytes at `at` are the spelling of n, apart from its code.
pub spec fn is_spelled_at(bytes: [u8], at: Int, n: u64) -> Bool {
  if at < 0 or at + size_of(n) > bytes.size { return false }
  every k in 0..8 { k >= size_of(n) or bytes[at + k] == byte_of(n, k) }
}

// Reading a number's spelling under its code gives that number, whatever comes before and after it.
pub proof fn reads_back(bytes: [u8], at: Size, control: u8, slot: Slot, n: u64, is_strict: Bool) {
  require is_spelled_at(bytes, at, n), codes_from(control, slot) & 3 == code_of(n)

  claim read(bytes, at, control, slot, is_strict) == :number(n, size_of(n))

  word = words.load(bytes, at)
  bytes_are_read(word, n)
}

// Strict reading accepts nothing but a number's spelling, under its own code.
pub proof fn has_one_spelling(bytes: [u8], at: Size, control: u8, slot: Slot) {
  claim if read(bytes, at, control, slot, true) is :number(n, size) {
    size == size_of(n)
      and is_spelled_at(bytes, at, n)
      and codes_from(control, slot) & 3 == code_of(n)
  }

  if read(bytes, at, control, slot, true) is :number(n, size) {
    read_has_bytes(words.load(bytes, at), size)
  }
}

spec fn starts_with_bytes(word: u64, n: u64, size: WordSize) -> Bool {
  every k in 0..8 { k >= size or byte_of(word, k) == byte_of(n, k) }
}

proof fn bytes_are_read(word: u64, n: u64) {
  require starts_with_bytes(word, n, size_of(n))

  claim words.first_bytes(word, size_of(n)) == n by bits
}

proof fn read_has_bytes(word: u64, size: WordSize) {
  claim starts_with_bytes(word, words.first_bytes(word, size), size) by bits
}

// Where the input is cut can delay an answer, but can't change it.
pub proof fn cut_only_delays(
  bytes: [u8],
  at: Size,
  cut: Size,
  control: u8,
  slot: Slot,
  is_strict: Bool,
) {
  require at <= cut <= bytes.size

  spec early = read(bytes[..cut], at, control, slot, is_strict)
  claim early == :short or early == read(bytes, at, control, slot, is_strict)

  size = 1 << Int(codes_from(control, slot) & 3)
  if at + size <= cut { words.cut_keeps_first_bytes(bytes, at, cut, size) }
}

// More bytes can end a wait, but can't change an answer.
pub proof fn scan_ignores_more(bytes: [u8], more: [u8], code: Code, is_strict: Bool) {
  spec early = scan(bytes, code, is_strict)
  claim early == :short or scan(bytes + more, code, is_strict) == early
}

// `reads_back` and `has_one_spelling`, said of the plain format.
pub proof fn spelling_is_scanned(n: u64, more: [u8], is_strict: Bool) {
  claim scan(spelling(n) + more, code_of(n), is_strict) == :number(n, size_of(n))

  reads_back(spelling(n), 0, u8(code_of(n)), 0, n, is_strict)
  read_is_scan(spelling(n), 0, u8(code_of(n)), 0, is_strict)
  scan_ignores_more(spelling(n), more, code_of(n), is_strict)  // So what follows is ignored.
}

pub proof fn only_spelling_is_scanned(bytes: [u8], code: Code) {
  claim if scan(bytes, code, true) is :number(n, size) {
    bytes[..size] == spelling(n) and code == code_of(n)
  }

  has_one_spelling(bytes, 0, u8(code), 0)
  read_is_scan(bytes, 0, u8(code), 0, true)
}

// The cursor before a slot of the group at `at`, when the slots before it end at `end`.
spec fn in_group(bytes: [u8], at: Int, end: Int, slot: Int, is_strict: Bool) -> Cursor {
  require 0 <= at < end <= bytes.size, 0 <= slot <= group_size

  if slot == 0 { return cursor(bytes, at, is_strict) }
  Cursor { ..cursor(bytes, end, is_strict), codes: codes_in(bytes[at])[slot..] }
}

// One pass of `read_run`'s inner loop.
proof fn one_slot_is_read(bytes: [u8], at: Size, end: Size, slot: Slot, is_strict: Bool) {
  require at < end, end + 8 <= bytes.size, slot > 0 or end == at + 1

  spec code = Int(codes_from(bytes[at], slot) & 3)
  spec n = bytes.load_le64(end) & largest[code]
  spec before = in_group(bytes, at, end, slot, is_strict)
  spec after = in_group(bytes, at, end + (1 << code), slot + 1, is_strict)
  claim (is_strict and n < smallest[code]) or before.leads_to(after, [n])

  if not is_strict or n >= smallest[code] {
    prove read(bytes, end, bytes[at], slot, is_strict) == :number(n, 1 << code) by { cases code }
    read_is_scan(bytes, end, bytes[at], slot, is_strict)
    prove before.scan() == :number(n, 1 << code)
    prove before.next() == after
  }
}
