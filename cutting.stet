part of varints

// Where to cut stored bytes so that they can be carried on. It's a `Cut<u64>` or a `Cut<Int>`.
pub data Cut<T: Integer> {
  size: Size,      // The size of the longest front that can be carried on.
  count: Int,      // How many numbers that front holds.
  after: List<T>,  // The whole numbers after it, to give again: up to three, and only if grouped.
}

// Finds the place in bytes whose last append was cut short, or that end in a short group. `stored`
// is the whole list, which is read strictly and isn't kept. Padding or an overflow isn't the mark
// of a cut, so it fails with the error that reading gives.
pub fn Cut.find(encoding: Encoding, stored: [u8]) -> Cut<T> fails Error {
  spec start = layout_format.start<T>(encoding, true, stored)
  spec numbers = start.numbers()
  spec count = numbers.size - format.held_count(encoding.scheme, numbers.size)
  claim fails == start.last().is_refused()
  claim if fails error { start.last().has_error(error) }
  claim if succeeds { result.count == count and result.after == numbers[count..] }
  claim if succeeds {
    result.size <= stored.size
      and stored[..result.size]
        == format.spelling(encoding.scheme, start.chain.steps(numbers[..count]))
  }

  claim never panics except [add_count]

  var walk = Walk<T>.new(encoding, stored)
  var cut = Cut<T> { size: 0, count: 0, after: [] }
  spec end = start.progress.cursor.skipped(count)
  while walk.next() is some(n) {
    decreases stored.size - walk.decoder.at
    invariant walk.decoder.at <= walk.stored.size and walk.decoder.count <= numbers.size
    invariant walk.reading().last() == start.last()
    invariant walk.reading().numbers() == numbers[walk.decoder.count..]
    invariant cut.count
      == walk.decoder.count - format.held_count(encoding.scheme, walk.decoder.count)
    invariant cut.after == numbers[cut.count..walk.decoder.count]
    invariant if walk.decoder.count < count {
      walk.reading().progress.cursor.skipped(count - walk.decoder.count) == end
    } else {
      cut.size == stored.size - end.rest.size
    }

    if walk.decoder.is_inside_group() {
      cut.after.push(n)
    } else {
      (cut.size, cut.count) = (walk.decoder.at, walk.decoder.count)
      cut.after.clear()
    }
  }

  proof layout_format.front_is_spelled<T>(encoding, stored, count)
  cut
}
