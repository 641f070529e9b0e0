// Times each call on ten million numbers of several kinds, and checks that they come back.
import random
import varints { Encoding, Layout, LayoutReader, Reader, Scheme, Writer }

const count = 10_000_000
const piece_size = 64 * 1024
const batch_size = 999

// Does the work three times, and returns the best time for one number, in nanoseconds.
fn time<E>(work: fn() fails E) -> Text fails E {
  var best = F64.infinity()
  for _ in 0..3 {
    start = Clock.monotonic()
    work()
    best = min(best, (Clock.monotonic() - start).float_seconds())
  }

  (best * 1e9 / F64(count)).to_fixed(1)
}

// Takes the numbers from each piece, with `next` or with `read_into`, and returns their checksum.
fn read_pieces(scheme: Scheme, bytes: [u8], is_singly: Bool) -> u64 {
  var reader = Reader.new(scheme), batch = List<u64>(), total: u64 = 0
  for piece in bytes.chunks(piece_size) {
    reader.push(piece)
    if is_singly {
      while reader.next() is :value(n) { total +%= n }
    } else {
      batch.clear()
      reader.read_into(edit batch)
      total +%= checksum(batch)
    }
  }

  reader.finish()
  total
}

// Gives each batch to a writer, with `write` or with `write_all`, and counts the bytes it hands
// out.
fn write_batches(scheme: Scheme, numbers: [u64], is_singly: Bool) -> Int {
  var writer = Writer.new(scheme), size = 0
  for batch in numbers.chunks(batch_size) {
    if is_singly {
      for n in batch { writer.write(n) }
    } else {
      writer.write_all(batch)
    }

    size += writer.take_bytes().size
  }

  size + writer.finish().size
}

fn checksum(numbers: [u64]) -> u64 {
  var total: u64 = 0
  for n in numbers { total +%= n }
  total
}

fn check(is_right: Bool) {
  if not is_right { panic("the package gave a wrong answer") }
}

// Like `read_pieces`, in any layout.
fn read_layout_pieces(encoding: Encoding, bytes: [u8], is_singly: Bool) -> u64 {
  var reader = LayoutReader<u64>.new(encoding), batch = List<u64>(), total: u64 = 0
  for piece in bytes.chunks(piece_size) {
    reader.push(piece)
    if is_singly {
      while reader.next() is :value(n) { total +%= n }
    } else {
      batch.clear()
      reader.read_into(edit batch)
      total +%= checksum(batch)
    }
  }

  reader.finish()
  total
}

// Times each pair on timestamps that are up to a second apart, in milliseconds.
fn time_layouts() {
  var rng = random.new(1), numbers: List<u64> = [1_800_000_000_000]
  for i in 1..count { numbers.push(numbers[i - 1] + u64(rng.below(1000))) }
  (total, prices) = (checksum(numbers), varints.price_layouts(numbers))
  pricing =
    time(() => check(varints.price_layouts(numbers[rng.below(2)..]).recommended().layout == :gaps))
  Console.print("timestamps, in ns for each number: price_layouts {pricing}")
  for layout in Layout.all {
    for scheme in Scheme.all {
      encoding = Encoding { layout, scheme }
      bytes = encoding.encode(numbers)
      check(encoding.decode(bytes) == numbers)
      writing = time(() => check(encoding.encode(numbers).size == prices.bytes(encoding)))
      decoding = time(() => check(encoding.decode(bytes).size == count))
      batches = time(() => check(read_layout_pieces(encoding, bytes, false) == total))
      singly = time(() => check(read_layout_pieces(encoding, bytes, true) == total))
      name = "{layout.name}, {scheme.name}".pad_end(25)
      Console.print(
        "  {name} encode {writing}, decode {decoding}, read_into {batches}, next {singly}"
      )
    }
  }
}

fn main() {
  var rng = random.new(1)
  for max_bits in [7, 16, 32, 64] {
    numbers = List.filled_by(count, _ => rng.next() >> (63 - rng.below(max_bits)))
    total = checksum(numbers)
    prices = varints.price(numbers)

    // The sample's start is drawn each time, or the compiler would reuse the answer above.
    pricing = time(() => check(varints.price(numbers[rng.below(2)..]).prefix <= prices.prefix))
    Console.print("1 to {max_bits} bits, in ns for each number: price {pricing}")
    for scheme in Scheme.all {
      bytes = varints.encode(scheme, numbers)
      check(varints.decode(scheme, bytes) == numbers)
      encoding = time(() => check(varints.encode(scheme, numbers).size == prices.bytes(scheme)))
      decoding = time(() => check(varints.decode(scheme, bytes).size == count))
      batches = time(() => check(read_pieces(scheme, bytes, false) == total))
      singly = time(() => check(read_pieces(scheme, bytes, true) == total))
      name = scheme.name.pad_end(12)
      Console.print(
        "  {name} encode {encoding}, decode {decoding}, read_into {batches}, next {singly}"
      )

      write_all = time(() => check(write_batches(scheme, numbers, false) == bytes.size))
      write = time(() => check(write_batches(scheme, numbers, true) == bytes.size))
      Console.print("  {name} write_all {write_all}, write {write}")
    }
  }

  time_layouts()
}
