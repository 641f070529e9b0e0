part of continuation

// The code, which works on whole words, finds just what the plain format says, on any bytes.
pub proof fn read_is_scan(bytes: [u8], at: Size, is_strict: Bool) {
  require at <= bytes.size

  claim read(bytes, at, is_strict) == scan(bytes[at..], is_strict)

  rest = bytes[at..]
  word = words.load(bytes, at)
  last = last_byte(rest)
  if last < 8 {
    short_word_is_read(word, last + 1)
    if last < rest.size { digits_add_up(rest[..last + 1], word, last + 1) }
  } else {
    long_word_is_read(word, rest.get(8) else 0, rest.get(9) else 0)
    if last < min(rest.size, 10) { digits_add_up(rest[..last + 1], word, 8) }
  }
}

// The value of the seven-bit digits in a word's first bytes.
spec fn word_value(word: u64, size: words.WordSize) -> Int {
  var total = 0
  for k in 0..8 {
    if k < size { total += Int(byte_of(word, k) % 128) << (7 * k) }
  }

  total
}

proof fn digits_add_up(digits: [u8], word: u64, size: words.WordSize) {
  require digits.size <= 10, size == min(digits.size, 8)
  require every k in 0..size { digits[k] == byte_of(word, k) }

  claim value_of(digits)
      == word_value(word, size)
        + (Int((digits.get(8) else 0) % 128) << 56)
        + (Int((digits.get(9) else 0) % 128) << 63) by {
    unfold value_of 11
  }
}

proof fn short_word_is_read(word: u64, size: words.WordSize) {
  require every k in 0..8 { k >= size or (byte_of(word, k) < 0x80) == (k == size - 1) }

  spec n = gather(words.first_bytes(word, size))
  claim (~word & top_bits) != 0 and (~word & top_bits).trailing_zeros() / 8 + 1 == size by bits
  claim n == word_value(word, size) by bits
  claim (size != size_of(n)) == (size > 1 and byte_of(word, size - 1) == 0) by bits
}

proof fn long_word_is_read(word: u64, ninth: u8, tenth: u8) {
  require every k in 0..8 { byte_of(word, k) >= 0x80 }

  spec n = gather(word) | (u64(ninth & 0x7f) << 56)
  claim (~word & top_bits) == 0 by bits
  claim n == word_value(word, 8) + (Int(ninth % 128) << 56) by bits
  claim tenth > 1 or n | (u64(tenth) << 63) == n + (Int(tenth) << 63) by bits
}

// Whether the bytes at `at` are the spelling of n.
pub spec fn is_spelled_at(bytes: [u8], at: Int, n: u64) -> Bool {
  if at < 0 or at + size_of(n) > bytes.size { return false }
  every k in 0..10 { k >= size_of(n) or bytes[at + k] == spelled_byte(n, k) }
}

// Reading a number's spelling gives that number, whatever comes before and after it.
pub proof fn reads_back(bytes: [u8], at: Size, n: u64, is_strict: Bool) {
  require is_spelled_at(bytes, at, n)

  claim read(bytes, at, is_strict) == :number(n, size_of(n))

  word = words.load(bytes, at)
  if size_of(n) <= 8 {
    short_spelling_is_read(word, n)
  } else {
    long_spelling_is_read(word, n)
    last_bytes_are_read(n, gather(word), bytes[at + 8])
  }
}

// Strict reading accepts nothing but a number's spelling.
pub proof fn has_one_spelling(bytes: [u8], at: Size) {
  require at <= bytes.size

  claim if read(bytes, at, true) is :number(n, size) {
    size == size_of(n) and is_spelled_at(bytes, at, n)
  }

  word = words.load(bytes, at)
  if read(bytes, at, true) is :number(n, size) {
    if (~word & top_bits) != 0 {
      short_read_is_spelling(word, size)
    } else {
      long_read_is_spelling(word, bytes[at + 8], n)
    }

    prove size == size_of(n) and starts_spelling(word, n)
  }
}

// Whether a word has as much of n's spelling as fits in it.
spec fn starts_spelling(word: u64, n: u64) -> Bool {
  every k in 0..8 { k >= size_of(n) or byte_of(word, k) == spelled_byte(n, k) }
}

proof fn written_words_are_spelling(n: u64, size: NumberSize) {
  require size == size_of(n)

  claim size > 8 or starts_spelling(spread(n) | ((top_bits >> 8) >> (64 - 8 * size)), n) by bits
  claim size <= 8 or starts_spelling(spread(n) | top_bits, n) by bits
  claim size <= 8 or byte_of((n >> 56) | 0x100, 0) == spelled_byte(n, 8) by bits
  claim size <= 9 or byte_of((n >> 56) | 0x100, 1) == spelled_byte(n, 9) by bits
}

proof fn short_spelling_is_read(word: u64, n: u64) {
  require size_of(n) <= 8, starts_spelling(word, n)

  claim (~word & top_bits) != 0 by bits
  claim (~word & top_bits).trailing_zeros() / 8 + 1 == size_of(n) by bits
  claim gather(words.first_bytes(word, size_of(n))) == n by bits
}

proof fn long_spelling_is_read(word: u64, n: u64) {
  require size_of(n) > 8, starts_spelling(word, n)

  claim (~word & top_bits) == 0 by bits
  claim gather(word) == (n & 0x00ff_ffff_ffff_ffff) by bits
}

proof fn last_bytes_are_read(n: u64, low: u64, ninth: u8) {
  require size_of(n) > 8, low == (n & 0x00ff_ffff_ffff_ffff), ninth == spelled_byte(n, 8)

  claim ninth != 0 and (ninth < 0x80) == (size_of(n) == 9) by bits
  claim size_of(n) == 9 or spelled_byte(n, 9) == 1 by bits
  claim n == low | (u64(ninth & 0x7f) << 56) | (if ninth < 0x80 { 0 } else { u64(1) << 63 }) by bits
}

proof fn short_read_is_spelling(word: u64, size: words.WordSize) {
  require (~word & top_bits).trailing_zeros() / 8 + 1 == size
  require size == size_of(gather(words.first_bytes(word, size)))

  claim starts_spelling(word, gather(words.first_bytes(word, size))) by bits
}

proof fn long_read_is_spelling(word: u64, ninth: u8, n: u64) {
  require (~word & top_bits) == 0, ninth != 0
  require n == gather(word) | (u64(ninth) << 56)

  claim starts_spelling(word, n) by bits
  claim size_of(n) == (if ninth < 0x80 { 9 } else { 10 }) and spelled_byte(n, 8) == ninth by bits
}

// Where the input is cut can delay an answer, but can't change it.
pub proof fn cut_only_delays(bytes: [u8], at: Size, cut: Size, is_strict: Bool) {
  require at <= cut <= bytes.size

  spec early = read(bytes[..cut], at, is_strict)
  claim early == :short or early == read(bytes, at, is_strict)

  if early != :short {
    word = words.load(bytes[..cut], at)
    size = min((~word & top_bits).trailing_zeros() / 8 + 1, 8)
    words.cut_keeps_first_bytes(bytes, at, cut, size)
    only_own_bytes_are_read(word, words.load(bytes, at), size)
  }
}

proof fn only_own_bytes_are_read(a: u64, b: u64, size: words.WordSize) {
  require size == min((~a & top_bits).trailing_zeros() / 8 + 1, 8)
  require words.first_bytes(a, size) == words.first_bytes(b, size)

  claim (~a & top_bits).trailing_zeros() == (~b & top_bits).trailing_zeros() by bits
  claim (~a & top_bits) != 0 or a == b by bits
}

// More bytes can end a wait, but can't change an answer.
pub proof fn scan_ignores_more(bytes: [u8], more: [u8], is_strict: Bool) {
  spec early = scan(bytes, is_strict)
  claim early == :short or scan(bytes + more, is_strict) == early
}

// `reads_back` and `has_one_spelling`, said of the plain format.
pub proof fn spelling_is_scanned(n: u64, more: [u8], is_strict: Bool) {
  claim scan(spelling(n) + more, is_strict) == :number(n, size_of(n))

  reads_back(spelling(n), 0, n, is_strict)
  read_is_scan(spelling(n), 0, is_strict)
  scan_ignores_more(spelling(n), more, is_strict)  // So what follows is ignored.
}

pub proof fn only_spelling_is_scanned(bytes: [u8]) {
  claim if scan(bytes, true) is :number(n, size) { bytes[..size] == spelling(n) }

  has_one_spelling(bytes, 0)
  read_is_scan(bytes, 0, true)
}

// Bytes that are each a whole number are read as themselves.
proof fn small_numbers_are_read(bytes: [u8], at: Size, count: Size, is_strict: Bool) {
  require at + count <= bytes.size, every k in 0..count { bytes[at + k] < 0x80 }
  decreases count

  claim cursor(bytes, at, is_strict)
    .leads_to(cursor(bytes, at + count, is_strict), bytes[at..at + count].map(byte => u64(byte)))

  if count > 0 {
    prove scan(bytes[at..], is_strict) == :number(u64(bytes[at]), 1)
    prove cursor(bytes, at, is_strict).next() == cursor(bytes, at + 1, is_strict)
    small_numbers_are_read(bytes, at + 1, count - 1, is_strict)
  }
}

// How `read_run` sees padding in a whole block at once.
proof fn no_last_byte_is_zero(zeros: u64, last_bytes: u64) {
  claim (zeros & (~last_bytes <<% 1)) != 0
    or every k in 1..64 { not has_bit(zeros, k) or has_bit(last_bytes, k - 1) } by bits
}

// The two ways in which `read_run`'s inner loop takes the number that ends at `end`.
proof fn short_number_is_read(bytes: [u8], at: Size, end: Size, is_strict: Bool) {
  require at < end <= at + 8 <= bytes.size
  require every k in at..end { (bytes[k] < 0x80) == (k == end - 1) }
  require not is_strict or end == at + 1 or bytes[end - 1] != 0

  spec n = gather(words.first_bytes(bytes.load_le64(at), end - at))
  claim cursor(bytes, at, is_strict).leads_to(cursor(bytes, end, is_strict), [n])

  short_word_is_read(words.load(bytes, at), end - at)
  prove read(bytes, at, is_strict) == :number(n, end - at)
  read_is_scan(bytes, at, is_strict)
  prove cursor(bytes, at, is_strict).next() == cursor(bytes, end, is_strict)
}

proof fn long_number_is_read(bytes: [u8], at: Size, end: Size, is_strict: Bool) {
  require at + 8 < end <= bytes.size
  require every k in at..end { (bytes[k] < 0x80) == (k == end - 1) }

  claim if read_long(bytes, at, 0, is_strict) is :number(high, _) {
    cursor(bytes, at, is_strict)
      .leads_to(cursor(bytes, end, is_strict), [gather(bytes.load_le64(at)) | high])
  }

  if read_long(bytes, at, 0, is_strict) is :number(high, _) {
    long_word_is_read(words.load(bytes, at), 0, 0)
    prove read(bytes, at, is_strict) == :number(gather(bytes.load_le64(at)) | high, end - at)
    read_is_scan(bytes, at, is_strict)
    prove cursor(bytes, at, is_strict).next() == cursor(bytes, end, is_strict)
  }
}
