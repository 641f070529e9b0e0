import varints { Scheme, Writer, decode, encode, unzigzag }
import ./model
import ./samples { Sample }

test "a short group is held back until the writer is finished" {
  var writer = Writer.new(:grouped)
  writer.write_all([1])
  expect writer.take_bytes().is_empty()
  expect writer.held_back() == 1
  writer.write_all([2])
  expect writer.take_bytes().is_empty()
  expect writer.held_back() == 2
  bytes = writer.finish()
  expect bytes == [0, 1, 2]
  expect decode(:grouped, bytes) == [1, 2]
}

test "a group is ready with its fourth number, and is handed out once" {
  var writer = Writer.new(:grouped)
  writer.write_all([20_000, 30_000])
  writer.write_all([])
  writer.write_all([40_000])
  expect writer.take_bytes().is_empty()
  expect writer.held_back() == 3
  writer.write(50_000)
  expect writer.take_bytes() == [0x55, 0x20, 0x4e, 0x30, 0x75, 0x40, 0x9c, 0x50, 0xc3]
  expect writer.held_back() == 0
  expect writer.take_bytes().is_empty()
  expect writer.finish().is_empty()
}

test "a short last group keeps nothing of the group before it" {
  var writer = Writer.new(:grouped)
  writer.write_all([1, 300, 70_000, 4_294_967_296, 5])
  expect writer.take_bytes() == [0xe4, 1, 0x2c, 1, 0x70, 0x11, 1, 0, 0, 0, 0, 0, 1, 0, 0, 0]
  expect writer.held_back() == 1
  expect writer.finish() == [0, 5]
}

test "continuation bytes are ready as soon as their number is given" {
  var writer = Writer.new(:continuation)
  writer.write(1)
  expect writer.held_back() == 0
  expect writer.take_bytes() == [1]
  writer.write_all([300, u64.max_value()])
  expect writer.held_back() == 0
  expect writer.take_bytes() == [0xac, 2, 0xff, 0xff, 0xff, 0xff, 0xff, 0xff, 0xff, 0xff, 0xff, 1]
  expect writer.finish().is_empty()
}

test "finishing hands out all that wasn't taken" {
  var writer = Writer.new(:prefix)
  writer.write_all([7, 200])
  writer.write_all([248, 50_000])
  expect writer.finish() == [7, 0xc8, 0xf8, 0xf8, 0xf9, 0xc3, 0x50]
}

test "signed and unsigned numbers share a group" {
  var writer = Writer.new(:grouped)
  writer.write_signed(-1)
  writer.write(1)
  writer.write_all_signed([Int.min_value(), 64])
  expect writer.take_bytes() == [0x30, 1, 1, 0xff, 0xff, 0xff, 0xff, 0xff, 0xff, 0xff, 0xff, 0x80]
}

test "a writer with no numbers gives no bytes" {
  expect Writer.new(each(Scheme.all)).finish().is_empty()
}

test "the edges are written as the model writes them, in batches of each size" {
  scheme = each(Scheme.all)
  var writer = Writer.new(scheme), sent = List<u8>()
  for batch in samples.edges().chunks(each(1..=9)) {
    writer.write_all(batch)
    sent.extend(writer.take_bytes())
  }

  expect sent + writer.finish() == model.encode(scheme, samples.edges())
}

type BatchSize = Int where 0 <= it <= 20
type Call = write | write_signed | write_all(BatchSize) | write_all_signed(BatchSize) | take_bytes

test "neither batches nor takes change the bytes" (sample: Sample, calls: List<Call>) {
  numbers = sample.numbers()
  for scheme in Scheme.all {
    var writer = Writer.new(scheme), sent = List<u8>(), given = 0
    for call in calls.repeat(8) {
      batch = numbers[given..].first_items(match call {
        :write | :write_signed => 1
        :write_all(size) | :write_all_signed(size) => size
        :take_bytes => 0
      })

      given += batch.size
      held = if scheme == :grouped { given % 4 } else { 0 }
      match call {
        :write => for n in batch { writer.write(n) }
        :write_signed => for n in batch { writer.write_signed(unzigzag(n)) }
        :write_all(_) => writer.write_all(batch)
        :write_all_signed(_) => writer.write_all_signed(batch.map(unzigzag))
        :take_bytes => {
          sent.extend(writer.take_bytes())
          expect decode(scheme, sent) == numbers[..given - held]
        }
      }

      expect writer.held_back() == held
    }

    sent.extend(writer.finish())
    expect sent == encode(scheme, numbers[..given])
    expect sent == model.encode(scheme, numbers[..given])
  }
}
