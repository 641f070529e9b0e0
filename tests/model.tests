// A slow, plain version of the formats and layouts. It's written from their descriptions, a byte at
// a time and in arithmetic that has room to spare, and calls nothing in the package.
import varints { Encoding, Error, Fall, Layout, Problem, Scheme, Strictness }

// The digits of n in a base, lowest first. Zero has one digit.
fn digits(n: u64, base: u64) -> List<u8> {
  [u8(n % base)] + if n < base { List<u8>() } else { digits(n / base, base) }
}

const widths = [1, 2, 4, 8]

pub fn encode(scheme: Scheme, numbers: [u64]) -> List<u8> {
  var out = List<u8>(), control_at = 0
  for index, n in numbers {
    bytes = digits(n, 256)
    match scheme {
      :continuation => {
        sevens = digits(n, 128)
        for i, digit in sevens {
          out.push(if i + 1 < sevens.size { digit + 128 } else { digit })
        }
      }
      :prefix => {
        if n >= 248 { out.push(u8(247 + bytes.size)) }
        out.extend(bytes.reversed())
      }
      :grouped => {
        if index % 4 == 0 {
          control_at = out.size
          out.push(0)
        }

        code = widths.count(width => width < bytes.size)
        out[control_at] += u8(code * 4.pow(index % 4))
        out.extend(bytes + List.filled(widths[code] - bytes.size, u8(0)))
      }
    }
  }

  out
}

// The numbers that come before the first error, and that error.
pub data Outcome { numbers: List<u64>, error: Error? }

// The number at index `too_large` is an overflow, unless its own bytes have a problem.
pub fn decode(
  scheme: Scheme,
  bytes: [u8],
  strictness: Strictness,
  too_large: Int? = none,
) -> Outcome {
  var numbers = List<u64>(), at = 0, codes = List<Int>()
  while at < bytes.size or codes.any(code => code != 0) {
    if scheme == :grouped and codes.is_empty() {
      codes = List.filled_by(4, slot => Int(bytes[at]) / 4.pow(slot) % 4)
      at += 1
    }

    found = match scheme {
      :continuation => read_continuation(bytes[at..])
      :prefix => read_prefix(bytes[at..])
      :grouped => read_fixed(bytes[at..], widths[codes.remove(0)])
    }

    problem: Problem = match found {
      :number(n, size) if strictness == :strict and size != shortest_size(scheme, n) => :padded
      :number(_, _) if too_large == numbers.size => :overflow
      :number(n, size) => {
        numbers.push(n)
        at += size
        continue
      }
      :refused(why) => why
    }

    return Outcome { numbers, error: Error { problem, offset: at, index: numbers.size } }
  }

  Outcome { numbers, error: none }
}

type Found = number(u64, Int) | refused(Problem)

fn shortest_size(scheme: Scheme, n: u64) -> Int {
  encode(scheme, [n]).size - Int(scheme == :grouped)
}

fn read_continuation(bytes: [u8]) -> Found {
  for size in 1..=min(10, bytes.size) {
    if bytes[size - 1] >= 128 { continue }
    n = value_of(bytes[..size].map(byte => byte % 128), 128) else return :refused(:overflow)
    return :number(n, size)
  }

  :refused(if bytes.size >= 10 { :overflow } else { :truncated })
}

fn read_prefix(bytes: [u8]) -> Found {
  if bytes[0] < 248 { return :number(bytes[0], 1) }
  size = 1 + Int(bytes[0]) - 247
  if bytes.size < size { return :refused(:truncated) }
  :number(value_of(bytes[1..size].reversed(), 256) else panic("eight bytes fit"), size)
}

fn read_fixed(bytes: [u8], size: Int) -> Found {
  if bytes.size < size { return :refused(:truncated) }
  :number(value_of(bytes[..size], 256) else panic("eight bytes fit"), size)
}

// Undoes `digits`, or returns none if the number needs more than 64 bits.
fn value_of(lowest_first: [u8], base: Int) -> u64? {
  var total: i128 = 0
  for digit in reverse lowest_first { total = total * i128(base) + i128(digit) }
  u64.of(total)
}

const two_to_the_63: i128 = 9_223_372_036_854_775_808

fn number_signed(n: i128) -> u64 {
  u64(if n >= 0 { 2 * n } else { -2 * n - 1 })
}

// Adds or takes away 2^64, if that's needed to bring n into the range of one kind of number.
fn into_range(n: i128, is_signed: Bool) -> i128 {
  lowest: i128 = if is_signed { -two_to_the_63 } else { 0 }
  if n < lowest { return n + 2 * two_to_the_63 }
  if n >= lowest + 2 * two_to_the_63 { n - 2 * two_to_the_63 } else { n }
}

// The unsigned numbers that a layout has a scheme write.
pub fn steps(layout: Layout, is_signed: Bool, numbers: [i128]) -> List<u64> fails Fall {
  var out = List<u64>()
  for index, n in numbers {
    if index == 0 or layout == :plain {
      out.push(if is_signed { number_signed(n) } else { u64(n) })
    } else if layout == :differences {
      out.push(number_signed(into_range(n - numbers[index - 1], true)))
    } else {
      if n < numbers[index - 1] { fail Fall { index } }
      out.push(u64(n - numbers[index - 1]))
    }
  }

  out
}

fn signed_number(step: i128) -> i128 {
  if step % 2 == 0 { step / 2 } else { -(step + 1) / 2 }
}

// Like `Outcome`, for either kind of number.
pub data LayoutOutcome { numbers: List<i128>, error: Error? }

pub fn decode_layout(
  encoding: Encoding,
  is_signed: Bool,
  bytes: [u8],
  strictness: Strictness,
) -> LayoutOutcome {
  written = decode(encoding.scheme, bytes, strictness)
  var numbers = List<i128>()
  for index, step in written.numbers.map(n => i128(n)) {
    if index == 0 or encoding.layout == :plain {
      numbers.push(if is_signed { signed_number(step) } else { step })
    } else if encoding.layout == :differences {
      numbers.push(into_range(numbers[index - 1] + signed_number(step), is_signed))
    } else {
      n = numbers[index - 1] + step
      if n != into_range(n, is_signed) {
        return LayoutOutcome {
          numbers,
          error: decode(encoding.scheme, bytes, strictness, index).error,
        }
      }

      numbers.push(n)
    }
  }

  LayoutOutcome { numbers, error: written.error }
}
