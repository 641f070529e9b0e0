part of prefix

// The code, which works on whole words, finds just what the plain format says, on any bytes.
pub proof fn read_is_scan(bytes: [u8], at: Size, is_strict: Bool) {
  require at <= bytes.size

  claim read(bytes, at, is_strict) == scan(bytes[at..], is_strict)

  if at < bytes.size and bytes[at] > max_small {
    length = Int(bytes[at]) - max_small
    if at + 1 + length <= bytes.size {
      word = words.load(bytes, at + 1)
      digits_are_big_endian(bytes[at + 1..at + 1 + length], word)
      first_digit_shows_padding(word, length)
    }
  }
}

proof fn digits_are_big_endian(digits: [u8], word: u64) {
  require 1 <= digits.size <= 8, every k in 0..digits.size { digits[k] == byte_of(word, k) }

  claim word.swap_bytes() >> (64 - 8 * digits.size) == big_endian(digits) by { cases digits.size }
}

proof fn first_digit_shows_padding(word: u64, length: words.WordSize) {
  spec n = word.swap_bytes() >> (64 - 8 * length)
  claim (size_of(n) != 1 + length)
    == (byte_of(word, 0) < (if length == 1 { 248 } else { 1 })) by bits
}

// Whether the bytes at `at` are the spelling of n.
pub spec fn is_spelled_at(bytes: [u8], at: Int, n: u64) -> Bool {
  length = size_of(n) - 1
  if at < 0 or at + 1 + length > bytes.size { return false }
  if n <= max_small { return bytes[at] == n }
  bytes[at] == max_small + length and every k in 0..8 {
    if k < length { bytes[at + 1 + k] == byte_of(n, length - 1 - k) }
  }
}

// Reading a number's spelling gives that number, whatever comes before and after it.
pub proof fn reads_back(bytes: [u8], at: Size, n: u64, is_strict: Bool) {
  require is_spelled_at(bytes, at, n)

  claim read(bytes, at, is_strict) == :number(n, size_of(n))

  if n > max_small {
    word = words.load(bytes, at + 1)
    length = words.size_of(n)
    prove size_of(n) == 1 + length
    digits_are_read(word, n, length)
  }
}

// Strict reading accepts nothing but a number's spelling.
pub proof fn has_one_spelling(bytes: [u8], at: Size) {
  require at <= bytes.size

  claim if read(bytes, at, true) is :number(n, size) {
    size == size_of(n) and is_spelled_at(bytes, at, n)
  }

  if read(bytes, at, true) is :number(n, size) and size > 1 {
    word = words.load(bytes, at + 1)
    read_has_digits(word, size - 1)
  }
}

// Whether a word starts with the low `length` bytes of n, highest first.
spec fn has_digits(word: u64, n: u64, length: words.WordSize) -> Bool {
  every k in 0..8 {
    k >= length or byte_of(word, k) == byte_of(n, length - 1 - k)
  }
}

proof fn digits_are_spelled(n: u64, length: words.WordSize) {
  claim has_digits((n <<% (64 - 8 * length)).swap_bytes(), n, length) by { cases length }
}

proof fn digits_are_read(word: u64, n: u64, length: words.WordSize) {
  require length == words.size_of(n), has_digits(word, n, length)

  claim word.swap_bytes() >> (64 - 8 * length) == n
}

proof fn read_has_digits(word: u64, length: words.WordSize) {
  claim has_digits(word, word.swap_bytes() >> (64 - 8 * length), length)
}

proof fn shift_makes_room(first: u64, digits: u64) {
  require first <= 0xff

  claim byte_of(first | (digits <<% 8), 0) == first by bits
  claim every k in 1..8 { byte_of(first | (digits <<% 8), k) == byte_of(digits, k - 1) } by bits
}

// Where the input is cut can delay an answer, but can't change it.
pub proof fn cut_only_delays(bytes: [u8], at: Size, cut: Size, is_strict: Bool) {
  require at <= cut <= bytes.size

  spec early = read(bytes[..cut], at, is_strict)
  claim early == :short or early == read(bytes, at, is_strict)

  if early != :short and bytes[at] > max_small {
    length = Int(bytes[at]) - max_small
    words.cut_keeps_first_bytes(bytes, at + 1, cut, length)
    only_digits_are_read(words.load(bytes[..cut], at + 1), words.load(bytes, at + 1), length)
  }
}

proof fn only_digits_are_read(a: u64, b: u64, length: words.WordSize) {
  require words.first_bytes(a, length) == words.first_bytes(b, length)

  claim a.swap_bytes() >> (64 - 8 * length) == b.swap_bytes() >> (64 - 8 * length)
}

// More bytes can end a wait, but can't change an answer.
pub proof fn scan_ignores_more(bytes: [u8], more: [u8], is_strict: Bool) {
  spec early = scan(bytes, is_strict)
  claim early == :short or scan(bytes + more, is_strict) == early
}

// `reads_back` and `has_one_spelling`, said of the plain format.
pub proof fn spelling_is_scanned(n: u64, more: [u8], is_strict: Bool) {
  claim scan(spelling(n) + more, is_strict) == :number(n, size_of(n))

  reads_back(spelling(n), 0, n, is_strict)
  read_is_scan(spelling(n), 0, is_strict)
  scan_ignores_more(spelling(n), more, is_strict)  // So what follows is ignored.
}

pub proof fn only_spelling_is_scanned(bytes: [u8]) {
  claim if scan(bytes, true) is :number(n, size) { bytes[..size] == spelling(n) }

  has_one_spelling(bytes, 0)
  read_is_scan(bytes, 0, true)
}

// Bytes that are each a whole number are read as themselves.
proof fn small_numbers_are_read(bytes: [u8], at: Size, count: Size, is_strict: Bool) {
  require at + count <= bytes.size, every k in 0..count { bytes[at + k] <= max_small }
  decreases count

  claim cursor(bytes, at, is_strict)
    .leads_to(cursor(bytes, at + count, is_strict), bytes[at..at + count].map(byte => u64(byte)))

  if count > 0 {
    prove cursor(bytes, at, is_strict).next() == cursor(bytes, at + 1, is_strict)
    small_numbers_are_read(bytes, at + 1, count - 1, is_strict)
  }
}

// One pass of `read_run`'s inner loop.
proof fn one_number_is_read(bytes: [u8], at: Size, length: Int, n: u64, is_strict: Bool) {
  require at + 9 <= bytes.size, length == max(Int(bytes[at]) - max_small, 0)
  require n == bytes.load_be64(at + min(length, 1)) >> (64 - 8 * max(length, 1))
  require not is_strict or n >= smallest[length]

  claim cursor(bytes, at, is_strict).leads_to(cursor(bytes, at + 1 + length, is_strict), [n])

  prove read(bytes, at, is_strict) == :number(n, 1 + length)

  read_is_scan(bytes, at, is_strict)
}
