// Runs ten million numbers through each layout's writer and reader, in the ways that would take
// hours, and not seconds, if a call's cost grew with the bytes that are waiting.
import random
import varints { Cut, Encoding, Error, Layout, LayoutReader, LayoutWriter, Scheme }

fn check(is_right: Bool, what: Str) {
  if not is_right { panic("{what} went wrong") }
}

// Nothing is taken until the end, and by gaps each batch is followed by one that's refused.
fn write(encoding: Encoding, numbers: [u64]) -> List<u8> {
  var writer = LayoutWriter<u64>.new(encoding)
  for batch in numbers.chunks(3) {
    writer.write_all(batch)
    if encoding.layout == :gaps {
      writer.write_all([u64.max_value(), 0]) catch _ {}
    }
  }

  writer.finish()
}

// Stores all but the last few numbers, in full groups, and then carries on with those.
fn write_in_two_runs(encoding: Encoding, numbers: [u64]) -> List<u8> {
  stored_count = (numbers.size / 4 - 1) * 4
  stored = encoding.encode(numbers[..stored_count])
  var writer = LayoutWriter<u64>.carry_on(encoding, stored)
  writer.write_all(numbers[stored_count..])
  stored + writer.finish()
}

// Loses the last byte, cuts where it's told, and gives the later numbers again.
fn mend(encoding: Encoding, bytes: [u8], numbers: [u64]) -> List<u8> {
  cut = Cut<u64>.find(encoding, bytes[..bytes.size - 1])
  var writer = LayoutWriter<u64>.carry_on(encoding, bytes[..cut.size])
  writer.write_all(cut.after + numbers.last_items(1))
  bytes[..cut.size] + writer.finish()
}

// Each piece has several numbers, and only one is taken, so the reader falls far behind.
fn read(encoding: Encoding, bytes: [u8]) -> List<u64> {
  var reader = LayoutReader<u64>.new(encoding), numbers = List<u64>()
  for piece in bytes.chunks(32) {
    reader.push(piece)
    if reader.next() is :value(n) { numbers.push(n) }
  }

  reader.read_into(edit numbers)
  reader.finish()
  numbers
}

// The reader is asked again and again, with millions of good steps waiting after the bad gap.
fn read_past_overflow(scheme: Scheme, steps: [u64]) {
  var reader = LayoutReader<u64>.new(Encoding { layout: :gaps, scheme }), numbers = List<u64>()
  reader.push(varints.encode(scheme, [u64.max_value(), 0, 1] + steps))
  for _ in 0..100_000 {
    reader.read_into(edit numbers) catch Error { problem: :overflow, index: 2, .. } { continue }
    panic("the overflow wasn't reported")
  }

  check(numbers.size == 2, "reading up to an overflow")
}

fn main() {
  var rng = random.new(1), numbers: List<u64> = [1_800_000_000_000]
  for i in 0..10_000_000 {
    numbers.push(numbers[i] + (rng.next() >> (32 + rng.below(32))))
  }

  prices = varints.price_layouts(numbers)
  for scheme in Scheme.all {
    for layout in Layout.all {
      encoding = Encoding { layout, scheme }
      bytes = write(encoding, numbers)
      check(bytes == encoding.encode(numbers), "writing {encoding}")
      check(bytes == write_in_two_runs(encoding, numbers), "carrying on {encoding}")
      check(bytes == mend(encoding, bytes, numbers), "mending {encoding}")
      check(bytes.size == prices.bytes(encoding), "pricing {encoding}")
      check(read(encoding, bytes) == numbers, "reading {encoding}")
    }

    read_past_overflow(scheme, numbers)
  }
}
