part of varints

// Returns the one spelling of these numbers that strict reading accepts.
pub fn encode(scheme: Scheme, numbers: [u64]) -> List<u8> {
  var out = List<u8>()
  match scheme {
    :continuation => for n in numbers { continuation.write(edit out, n) }
    :prefix => for n in numbers { prefix.write(edit out, n) }
    :grouped => for start in 0..numbers.size by group_size {
      count = min(group_size, numbers.size - start)
      var group = [u64(0); group_size]
      for slot in 0..group_size {
        if slot < count { group[slot] = numbers[start + slot] }
      }

      grouped.write(edit out, group, count)
    }
  }

  out
}
