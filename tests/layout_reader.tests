import varints { Encoding, Error, LayoutReader, Scheme, Strictness, encode }
import ../kinds { Kind, Order, list_of }
import ./model { LayoutOutcome }
import ./samples { Damage, Sample, encodings, gaps, hex }

fn check_comes_back<T: Kind>(encoding: Encoding, numbers: [T]) {
  bytes = T.encode(encoding, numbers) catch _ {
    expect encoding.layout == :gaps and not numbers.is_sorted()
    return
  }

  for strictness in Strictness.all { expect T.decode(encoding, bytes, strictness) == numbers }
}

test "the hand-worked lists and the extremes come back exactly" {
  encoding = each(encodings())
  check_comes_back<u64>(encoding, [])
  check_comes_back<u64>(encoding, [1000, 1005, 1005, 1105])
  check_comes_back<u64>(encoding, [10, 20, 20, 320, 321])
  check_comes_back<u64>(encoding, [0, u64.max_value(), 0])
  check_comes_back<u64>(encoding, [0, u64.max_value(), u64.max_value()])
  check_comes_back<u64>(encoding, samples.edges().sorted())
  check_comes_back<Int>(encoding, [-300, -298, -301])
  check_comes_back<Int>(encoding, [0, Int.min_value(), Int.max_value()])
  check_comes_back<Int>(encoding, [Int.min_value(), Int.max_value()])
}

test "any list that's accepted comes back exactly" (sample: Sample, order: Order) {
  for encoding in encodings() {
    check_comes_back(encoding, list_of<u64>(sample, order))
    check_comes_back(encoding, list_of<Int>(sample, order))
  }
}

test "a gap past the largest number is reported ahead of a later problem, and at every read" {
  (bytes, strictness) = (hex("fe ff ff ff ff ff ff ff ff 01 01 01 80"), each(Strictness.all))
  error = Error { problem: :overflow, offset: 11, index: 2 }
  expect gaps.decode(bytes, strictness) fails (error)

  var reader = LayoutReader<u64>.new(gaps, strictness), numbers = List<u64>()
  for at, byte in bytes {
    reader.push([byte])
    if at < 11 {
      if reader.next() is :value(n) { numbers.push(n) }
    } else {
      expect reader.next() fails (error)
      expect reader.read_into(edit numbers) fails (error)
      expect reader.finish() fails (error)
      expect reader.offset() == 11
    }
  }

  expect numbers == [u64.max_value() - 1, u64.max_value()]
}

test "a zeroed byte can read as another number, with the same count and size" {
  encoding = Encoding { layout: :gaps, scheme: :prefix }
  expect encoding.decode(hex("f9 03 e8 05 f9 01 2c")) == [1000, 1005, 1305]
  expect encoding.decode(hex("f9 03 e8 05 f9 01 00")) == [1000, 1005, 1261]
}

test "a gap that's padded and too large is padded, unless reading is lenient" {
  bytes = hex("ff ff ff ff ff ff ff ff ff 01 81 00")
  padded = Error { problem: :padded, offset: 10, index: 1 }
  expect gaps.decode(bytes) fails (padded)
  expect gaps.decode(bytes, :lenient) fails Error { problem: :overflow, offset: 10, index: 1 }
}

test "a signed gap overflows past the largest signed number" {
  var reader = LayoutReader<Int>.new(Encoding { layout: :gaps, scheme: :grouped })
  reader.push(hex("03 fe ff ff ff ff ff ff ff 00 01"))
  expect reader.next() == :value(Int.max_value())
  expect reader.finish() fails Error { problem: :unread, offset: 9, index: 1 }
  expect reader.next() == :value(Int.max_value())
  expect reader.finish() fails Error { problem: :overflow, offset: 10, index: 2 }
  expect reader.next() fails Error { problem: :overflow, offset: 10, index: 2 }
}

test "reading is strict unless it's told otherwise" {
  padded = Error { problem: :padded, offset: 1, index: 1 }
  expect gaps.decode_signed([1, 0x81, 0]) fails (padded)
  var reader = LayoutReader<Int>.new(gaps), numbers: List<Int> = [9]
  reader.push([1, 0x81, 0])
  expect reader.read_into(edit numbers) fails (padded)
  expect numbers == [9, -1]
}

test "an overflowing gap is found wherever it falls, and its control byte isn't used" {
  scheme = each(Scheme.all)
  for index in 1..=140 {
    first = u64.max_value() - u64(index - 1)
    steps = [first] + List.filled(240, u64(1))
    good = encode(scheme, steps[..index])
    offset = good.size + Int(scheme == :grouped and index % 4 == 0)
    var reader = LayoutReader<u64>.new(Encoding { layout: :gaps, scheme }), numbers: List<u64> = [7]
    reader.push(encode(scheme, steps))
    for _ in 0..2 {
      expect reader.read_into(edit numbers) fails Error { problem: :overflow, offset, index }
      expect numbers == [u64(7)] + List.filled_by(index, i => first + u64(i))
      expect reader.offset() == good.size
    }
  }
}

type Call = push(u8) | push_byte | next | read_into

// Makes the calls, and then pushes and reads whatever they left.
fn read_by<T: Kind>(calls: [Call], take reader: LayoutReader<T>, bytes: [u8]) -> LayoutOutcome {
  var numbers = List<T>(), rest = bytes
  {
    for call in calls {
      match call {
        :push(_) | :push_byte => {
          piece = rest.first_items(if call is :push(size) { Int(size) } else { 1 })
          reader.push(piece)
          rest = rest[piece.size..]
        }
        :next => if reader.next() is :value(n) { numbers.push(n) }
        :read_into => reader.read_into(edit numbers)
      }
    }

    reader.push(rest)
    reader.read_into(edit numbers)
    reader.finish()
  } catch error {
    return LayoutOutcome { numbers: numbers.map(n => n.exact()), error }
  }

  LayoutOutcome { numbers: numbers.map(n => n.exact()), error: none }
}

// Also checks the harms themselves: numbers by gaps that fall, and a second strict spelling.
fn check_against_model<T: Kind>(
  encoding: Encoding,
  strictness: Strictness,
  bytes: [u8],
  calls: [Call],
) {
  expected = model.decode_layout(encoding, T.is_signed, bytes, strictness)
  outcome = read_by(calls, LayoutReader<T>.new(encoding, strictness), bytes)
  expect outcome == expected
  if encoding.layout == :gaps { expect outcome.numbers.is_sorted() }

  numbers = T.decode(encoding, bytes, strictness) catch error {
    expect expected.error == error
    return
  }

  expect expected == LayoutOutcome { numbers: numbers.map(n => n.exact()), error: none }
  if strictness == :strict { expect T.encode(encoding, numbers) == bytes }
}

test "damaged bytes, in any pieces, are read as the model reads them" (
  scheme: Scheme,
  strictness: Strictness,
  sample: Sample,
  damage: Damage,
  calls: List<Call>,
) {
  bytes = sample.damaged(scheme, damage)
  for encoding in encodings().filter(encoding => encoding.scheme == scheme) {
    check_against_model<u64>(encoding, strictness, bytes, calls.repeat(4))
    check_against_model<Int>(encoding, strictness, bytes, calls.repeat(4))
  }
}

// Generated numbers are often huge, so by gaps these often overflow.
test "any steps, and then any bytes, are read as the model reads them" (
  strictness: Strictness,
  steps: List<u64>,
  junk: List<u8>,
  calls: List<Call>,
) {
  for encoding in encodings() {
    bytes = model.encode(encoding.scheme, steps) + junk
    check_against_model<u64>(encoding, strictness, bytes, calls)
    check_against_model<Int>(encoding, strictness, bytes, calls)
  }
}
