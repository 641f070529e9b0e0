import varints { Encoding, Fall, LayoutWriter, Scheme, encode, encode_signed, unzigzag }
import ../kinds { Kind, Order, list_of, model_bytes }
import ./samples { Sample, encodings, hex }

test "differences and gaps, worked by hand" {
  numbers: List<u64> = [1000, 1005, 1005, 1105]
  expect Encoding { layout: :differences, scheme: :continuation }.encode(numbers)
    == hex("e8 07 0a 00 c8 01")
  expect Encoding { layout: :gaps, scheme: :continuation }.encode(numbers) == hex("e8 07 05 00 64")
}

test "a list that falls is written by differences, and refused by gaps" {
  numbers = [-300, -298, -301]
  expect Encoding { layout: :differences, scheme: :prefix }.encode_signed(numbers)
    == hex("f9 02 57 04 05")
  expect Encoding { layout: :gaps, scheme: each(Scheme.all) }.encode_signed(numbers) fails Fall {
    index: 2,
  }

  expect "{Fall { index: 2 }}" == "number 2 is less than the one before it"
}

test "a difference wraps, and a gap can span the whole range" {
  differences = Encoding { layout: :differences, scheme: :continuation }
  expect differences.encode([0, u64.max_value(), 0]) == hex("00 01 02")
  expect differences.encode_signed([0, Int.min_value(), Int.max_value()])
    == hex("00 ff ff ff ff ff ff ff ff ff 01 01")
  gaps = Encoding { layout: :gaps, scheme: :prefix }
  expect gaps.encode_signed([Int.min_value(), Int.max_value()]) == List.filled(18, u8(0xff))
}

test "the plain layout is what encode writes" (scheme: Scheme, sample: Sample) {
  (plain, numbers) = (Encoding { layout: :plain, scheme }, sample.numbers())
  expect plain.encode(numbers) == encode(scheme, numbers)
  expect plain.encode_signed(numbers.map(unzigzag)) == encode_signed(scheme, numbers.map(unzigzag))
}

test "a writer carries on as if a refused batch had never been offered" {
  var writer = LayoutWriter<u64>.new(Encoding { layout: :gaps, scheme: :grouped })
  writer.write_all([10, 20])
  expect writer.held_back() == 2
  expect writer.write_all([30, 25]) fails Fall { index: 3 }
  expect writer.held_back() == 2
  writer.write_all([20, 320, 321])
  expect writer.take_bytes() == hex("40 0a 0a 00 2c 01")
  expect writer.held_back() == 1
  expect writer.write(320) fails Fall { index: 5 }
  expect writer.finish() == hex("00 01")
}

test "after a refused first batch, the next number is still the first" {
  var writer = LayoutWriter<Int>.new(Encoding { layout: :gaps, scheme: :continuation })
  expect writer.write_all([5, 6, -1, -2]) fails Fall { index: 2 }
  writer.write_all([])
  writer.write_all([-2, 1])
  expect writer.finish() == [3, 3]
}

fn check_whole_list<T: Kind>(encoding: Encoding, numbers: [T]) {
  expected = model_bytes(encoding, numbers) catch fall {
    expect T.encode(encoding, numbers) fails (fall)
    return
  }

  expect T.encode(encoding, numbers) == expected
}

test "any list is written or refused as the model says" (sample: Sample, order: Order) {
  for encoding in encodings() {
    check_whole_list(encoding, list_of<u64>(sample, order))
    check_whole_list(encoding, list_of<Int>(sample, order))
  }
}

type BatchSize = Int where 0 <= it <= 20
type Call = write | write_all(BatchSize) | take_bytes

fn check_calls<T: Kind>(encoding: Encoding, numbers: [T], calls: [Call]) {
  var writer = LayoutWriter<T>.new(encoding), sent = List<u8>(), given = List<T>(), offered = 0
  for call in calls {
    batch = numbers[offered..].first_items(match call {
      :write => 1
      :write_all(size) => size
      :take_bytes => 0
    })

    offered += batch.size
    {
      match call {
        :write => for n in batch { writer.write(n) }
        :write_all(_) => writer.write_all(batch)
        :take_bytes => sent.extend(writer.take_bytes())
      }

      given.extend(batch)
    } catch fall {
      expect model_bytes(encoding, given + batch) fails (fall)
    }

    held = if encoding.scheme == :grouped { given.size % 4 } else { 0 }
    expect writer.held_back() == held
    if call == :take_bytes {
      expect sent == model_bytes(encoding, given[..given.size - held])
    }
  }

  expect sent + writer.finish() == model_bytes(encoding, given)
}

test "neither batches, takes nor refusals change the bytes" (
  encoding: Encoding,
  sample: Sample,
  order: Order,
  calls: List<Call>,
) {
  check_calls(encoding, list_of<u64>(sample, order), calls.repeat(4))
  check_calls(encoding, list_of<Int>(sample, order), calls.repeat(4))
}
