import varints { Error, Reader, Scheme, Strictness, encode, encode_signed, unzigzag, zigzag }
import ./model { Outcome }
import ./samples { Damage, Sample }

test "a number that's split between pieces arrives with its last byte" {
  var reader = Reader.new(:continuation)
  expect reader.next() == :need_more
  reader.push([7, 0xac])
  expect reader.next() == :value(7)
  expect reader.next() == :need_more
  expect reader.finish() fails Error { problem: :truncated, offset: 1, index: 1 }
  reader.push([2])
  expect reader.next() == :value(300)
  expect reader.offset() == 3
  reader.finish()
}

test "fed a byte at a time, it holds no number back" {
  scheme = each(Scheme.all)
  numbers = samples.edges()
  var reader = Reader.new(scheme), taken = 0
  for at, byte in encode(scheme, numbers) {
    reader.push([byte])
    if reader.next() is :value(n) {
      expect n == numbers[taken]
      taken += 1
      expect reader.offset() == at + 1
    }
  }

  expect taken == numbers.size
  reader.finish()
}

test "an error is located in the whole input, and doesn't go away" {
  var reader = Reader.new(:prefix), numbers = List<u64>()
  for _ in 0..100 {
    reader.push([249, 1, 0])
    reader.read_into(edit numbers)
  }

  error = Error { problem: :padded, offset: 301, index: 101 }
  reader.push([9, 248, 0, 1])
  expect reader.read_into(edit numbers) fails (error)
  expect numbers == List.filled(100, u64(256)) + [9]
  reader.push([2])
  expect reader.next() fails (error)
  expect reader.finish() fails (error)
}

test "finishing refuses to lose a number that wasn't taken" {
  var reader = Reader.new(:grouped)
  reader.push([0, 5, 6])
  expect reader.next() == :value(5)
  expect reader.finish() fails Error { problem: :unread, offset: 2, index: 1 }
  expect reader.next() == :value(6)
  reader.finish()
}

test "a control byte isn't used until its first number is taken, or blamed for that number" {
  var reader = Reader.new(:grouped), numbers = List<u64>()
  reader.push([0, 1, 2, 3, 4, 0])
  expect reader.offset() == 0
  expect reader.finish() fails Error { problem: :unread, offset: 1, index: 0 }
  reader.read_into(edit numbers)
  expect reader.offset() == 5
  reader.push([5])
  expect reader.offset() == 5
  expect reader.finish() fails Error { problem: :unread, offset: 6, index: 4 }
  expect reader.next() == :value(5)
  expect reader.offset() == 7
}

test "signed reads keep what the list held, and stop for good at a bad number" {
  cases: List<(Scheme, List<u8>, Error)> = [
    (:continuation, [1, 0x85, 0], Error { problem: :padded, offset: 1, index: 1 }),
    (:continuation, [u8(1)] + [u8(0xff); 10], Error { problem: :overflow, offset: 1, index: 1 }),
    (:prefix, [1, 248, 5], Error { problem: :padded, offset: 1, index: 1 }),
    (:grouped, [0b01_00, 1, 5, 0], Error { problem: :padded, offset: 2, index: 1 }),
  ]

  (scheme, bytes, error) = each(cases)
  var reader = Reader.new(scheme), numbers: List<Int> = [9]
  reader.push(bytes)
  expect reader.read_signed_into(edit numbers) fails (error)
  expect reader.next_signed() fails (error)
  expect reader.read_signed_into(edit numbers) fails (error)
  expect numbers == [9, -1]
}

test "signed numbers can be taken singly or together" {
  scheme = each(Scheme.all)
  var reader = Reader.new(scheme), rest = List<Int>()
  reader.push(encode_signed(scheme, [Int.min_value(), -1, Int.max_value()]))
  expect reader.next_signed() == :value(Int.min_value())
  reader.read_signed_into(edit rest)
  expect rest == [-1, Int.max_value()]
  expect reader.next_signed() == :need_more
}

type Call = push(u8) | push_byte | next | next_signed | read_into | read_signed_into

// Makes the calls, and then pushes and reads whatever they left.
fn read_by(calls: [Call], take reader: Reader, bytes: [u8]) -> Outcome {
  var numbers = List<u64>(), rest = bytes
  {
    for call in calls {
      match call {
        :push(size) => rest = push_some(edit reader, rest, size)
        :push_byte => rest = push_some(edit reader, rest, 1)
        :next => if reader.next() is :value(n) { numbers.push(n) }
        :next_signed => if reader.next_signed() is :value(n) { numbers.push(zigzag(n)) }
        :read_into => reader.read_into(edit numbers)
        :read_signed_into => read_signed_into(edit reader, edit numbers)
      }
    }

    reader.push(rest)
    reader.read_into(edit numbers)
    reader.finish()
  } catch error {
    return Outcome { numbers, error }
  }

  Outcome { numbers, error: none }
}

// Makes the signed call on a list of unsigned numbers, which keeps what was read even if it fails.
fn read_signed_into(edit reader: Reader, edit numbers: List<u64>) {
  var signed = numbers.map(unzigzag)
  reader.read_signed_into(edit signed) catch error {
    numbers = signed.map(zigzag)
    fail error
  }

  numbers = signed.map(zigzag)
}

fn push_some(edit reader: Reader, bytes: [u8], size: Int) -> [u8] {
  piece = bytes.first_items(size)
  reader.push(piece)
  bytes[piece.size..]
}

test "pieces change neither the numbers nor the error" (
  sample: Sample,
  damage: Damage,
  calls: List<Call>,
) {
  for scheme in Scheme.all {
    bytes = sample.damaged(scheme, damage)
    for strictness in Strictness.all {
      expect read_by(calls.repeat(8), Reader.new(scheme, strictness), bytes)
        == model.decode(scheme, bytes, strictness)
    }
  }
}
