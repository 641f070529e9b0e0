part of varints

// Where to cut stored bytes so that they can be carried on. It's a `Cut<u64>` or a `Cut<Int>`.
pub data Cut<T: Integer> {
  size: Size,      // The size of the longest front that can be carried on.
  count: Int,      // How many numbers that front holds.
  after: List<T>,  // The whole numbers after it, to give again: up to three, and only if grouped.
}

// Finds the place in bytes whose last append was cut short, or that end in a short group. `stored`
// is the whole list, which is read strictly and isn't kept. Padding or an overflow isn't the mark
// of a cut, so it fails with the error that reading gives.
pub fn Cut.find(encoding: Encoding, stored: [u8]) -> Cut<T> fails Error {
  spec start = layout_format.start<T>(encoding, true, stored)
  spec numbers = start.numbers()
  spec count = numbers.size - format.held_count(encoding.scheme, numbers.size)
  claim fails == start.last().is_refused()
  claim if fails error { start.last().has_error(error) }
  claim if succeeds { result.count == count and result.after == numbers[count..] }
  claim if succeeds {
    result.size <= stored.size
      and stored[..result.size]
        == format.spelling(encoding.scheme, start.chain.steps(numbers[..count]))
  }

  claim never panics except [add_count]

  var decoder = Decoder { scheme: encoding.scheme, is_strict: true }
  var chain = Chain<T> { layout: encoding.layout }
  var cut = Cut<T> { size: 0, count: 0, after: [] }
  spec end = start.progress.cursor.skipped(count)
  while decoder.next_in_chain(stored, edit chain) is some(n) {
    decreases stored.size - decoder.at
    invariant decoder.at <= stored.size and decoder.count <= numbers.size
    invariant decoder.reading(stored, chain).last() == start.last()
    invariant decoder.reading(stored, chain).numbers() == numbers[decoder.count..]
    invariant cut.count == decoder.count - format.held_count(encoding.scheme, decoder.count)
    invariant cut.after == numbers[cut.count..decoder.count]
    invariant if decoder.count < count {
      decoder.progress(stored).cursor.skipped(count - decoder.count) == end
    } else {
      cut.size == stored.size - end.rest.size
    }

    if decoder.is_inside_group() {
      cut.after.push(n)
    } else {
      (cut.size, cut.count) = (decoder.at, decoder.count)
      cut.after.clear()
    }
  }

  proof layout_format.front_is_spelled<T>(encoding, stored, count)
  cut
}
