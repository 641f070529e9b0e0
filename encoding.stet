part of varints

// Returns the one spelling of these numbers that strict reading accepts. To write a list in
// batches, use a `Writer`. Grouped bytes can't be added to after a group that isn't full, and may
// then be read as wrong numbers with no error.
pub fn encode(scheme: Scheme, numbers: [u64]) -> List<u8> {
  claim result == format.spelling(scheme, numbers)
  claim never panics

  encode_by(scheme, numbers, n => n)
}

// Like `encode`, for signed numbers. Those near zero are short, on either side of it.
pub fn encode_signed(scheme: Scheme, numbers: [Int]) -> List<u8> {
  claim result == format.spelling(scheme, numbers.map(zigzag))
  claim never panics

  encode_by(scheme, numbers, zigzag)
}

fn encode_by<T>(scheme: Scheme, numbers: [T], to_unsigned: pure fn(T) -> u64) -> List<u8> {
  spec all = numbers.map(to_unsigned)
  claim result == format.spelling(scheme, all)

  var out = List<u8>()
  match scheme {
    :continuation => for index, n in numbers {
      invariant out + format.spelling(scheme, all[index..]) == format.spelling(scheme, all)

      continuation.write(edit out, to_unsigned(n))
    }
    :prefix => for index, n in numbers {
      invariant out + format.spelling(scheme, all[index..]) == format.spelling(scheme, all)

      prefix.write(edit out, to_unsigned(n))
    }
    :grouped => for index in 0..numbers.size.ceil_div(group_size) {
      invariant out + format.spelling(scheme, all[min(index * group_size, all.size)..])
        == format.spelling(scheme, all)

      start = index * group_size
      count = min(group_size, numbers.size - start)
      var group = [u64(0); group_size]
      for slot in 0..group_size {
        if slot < count { group[slot] = to_unsigned(numbers[start + slot]) }
      }

      proof format.group_is_spelled(all[start..], group[..count])
      grouped.write(edit out, group, count)
    }
  }

  out
}
