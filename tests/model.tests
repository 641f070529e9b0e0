// A slow, plain version of the three formats. It's written from their descriptions, a byte at a
// time and in arithmetic that has room to spare, and calls nothing in the package.
import varints { Scheme }

// The digits of n in a base, lowest first. Zero has one digit.
fn digits(n: u64, base: u64) -> List<u8> {
  [u8(n % base)] + if n < base { List<u8>() } else { digits(n / base, base) }
}

const widths = [1, 2, 4, 8]

pub fn encode(scheme: Scheme, numbers: [u64]) -> List<u8> {
  var out = List<u8>(), control_at = 0
  for index, n in numbers {
    bytes = digits(n, 256)
    match scheme {
      :continuation => {
        sevens = digits(n, 128)
        for i, digit in sevens {
          out.push(if i + 1 < sevens.size { digit + 128 } else { digit })
        }
      }
      :prefix => {
        if n >= 248 { out.push(u8(247 + bytes.size)) }
        out.extend(bytes.reversed())
      }
      :grouped => {
        if index % 4 == 0 {
          control_at = out.size
          out.push(0)
        }

        code = widths.count(width => width < bytes.size)
        out[control_at] += u8(code * 4.pow(index % 4))
        out.extend(bytes + List.filled(widths[code] - bytes.size, u8(0)))
      }
    }
  }

  out
}
