import varints { Cut, Encoding, Error, Fall, Layout, LayoutWriter, ShortGroup }
import ../kinds { Kind, Order, list_of, model_bytes }
import ./model
import ./samples { Damage, Sample, encodings, gaps, grouped_gaps, hex }

test "by gaps, a list is carried on from its last number, twice" {
  var writer = LayoutWriter<u64>.carry_on(gaps, hex("e8 07 05"))
  writer.write(1010)
  expect writer.take_bytes() == hex("05")
  writer.write(1300)
  expect writer.finish() == hex("a2 02")

  var later = LayoutWriter<u64>.carry_on(gaps, hex("e8 07 05 05 a2 02"))
  expect later.write(1299) fails Fall { index: 4 }
  later.write(1300)
  expect later.finish() == hex("00")
}

fn append(edit file: List<u8>, numbers: [u64]) {
  var writer = LayoutWriter<u64>.carry_on(gaps, file)
  writer.write_all(numbers)
  file.extend(writer.finish())
}

test "a list grows on each run, refuses a fall, and grows again once a cut end is mended" {
  var file = List<u8>()
  append(edit file, [1000, 1005])
  expect file.size == 3 and gaps.decode(file) == [1000, 1005]
  append(edit file, [1010])
  expect file.size == 4 and gaps.decode(file) == [1000, 1005, 1010]
  append(edit file, [1300, 1300])
  expect file.size == 7 and gaps.decode(file) == [1000, 1005, 1010, 1300, 1300]
  expect append(edit file, [1299]) fails Fall { index: 5 }

  file.push(0x85)
  expect append(edit file, [1400]) fails Error { problem: :truncated, offset: 7, index: 5 }
  file.truncate(Cut<u64>.find(gaps, file).size)
  append(edit file, [1400])
  expect gaps.decode(file) == [1000, 1005, 1010, 1300, 1300, 1400]
}

test "a signed list is carried on by differences" {
  differences = Encoding { layout: :differences, scheme: :prefix }
  var writer = LayoutWriter<Int>.carry_on(differences, hex("f9 02 57 04"))
  writer.write_all([-301, 0])
  expect writer.finish() == hex("05 f9 02 5a")
}

test "a grouped list is carried on after a full group" {
  var writer = LayoutWriter<u64>.carry_on(grouped_gaps, hex("40 0a 0a 00 2c 01"))
  expect writer.held_back() == 0
  expect writer.take_bytes().is_empty()
  expect writer.write_all([321, 319]) fails Fall { index: 5 }
  writer.write_all([321, 1000])
  expect writer.held_back() == 2
  expect writer.finish() == hex("04 01 a7 02")
}

test "a plain list is carried on, and no new numbers are no bytes" {
  plain = Encoding { layout: :plain, scheme: :prefix }
  expect LayoutWriter<u64>.carry_on(plain, hex("07 c8")).finish().is_empty()

  var writer = LayoutWriter<u64>.carry_on(plain, hex("07 c8"))
  writer.write_all([50_000, 3])
  expect writer.finish() == hex("f9 c3 50 03")
}

test "no bytes are an empty list" {
  var writer = LayoutWriter<u64>.carry_on(gaps, [])
  writer.write_all([1000, 1005])
  expect writer.finish() == hex("e8 07 05")
}

test "stored bytes that reading refuses give no writer" {
  (bytes, error) = each(
    ("e8 07 85", Error { problem: :truncated, offset: 2, index: 1 }),
    ("e8 07 85 00", Error { problem: :padded, offset: 2, index: 1 }),
    ("ff ff ff ff ff ff ff ff ff 01 01", Error { problem: :overflow, offset: 10, index: 1 }),
  )

  expect LayoutWriter<u64>.carry_on(gaps, hex(bytes)) fails Error((error))
}

test "the first new step can wrap, or span the whole range" {
  differences = Encoding { layout: :differences, scheme: :continuation }
  var writer = LayoutWriter<u64>.carry_on(differences, hex("00 01"))
  writer.write(0)
  expect writer.finish() == hex("02")

  nine_ffs = List.filled(9, u8(0xff))
  var signed = LayoutWriter<Int>.carry_on(Encoding { layout: :gaps, scheme: :prefix }, nine_ffs)
  signed.write(Int.max_value())
  expect signed.finish() == nine_ffs
}

test "a short last group is refused, since a large number would change its control byte" {
  encoding = Encoding { layout: each(Layout.all), scheme: :grouped }
  count = each(1, 2, 3, 5, 6, 7)
  numbers = List.filled(count, u64(7))
  stored = encoding.encode(numbers)
  expect not encoding.encode(numbers + [1000]).starts_with(stored)
  expect LayoutWriter<u64>.carry_on(encoding, stored) fails (ShortGroup { count })
  expect LayoutWriter<Int>.carry_on(encoding, stored) fails (ShortGroup { count })
}

test "a short group says which number can't be added" {
  expect "{ShortGroup { count: 6 }}"
    == "number 6 can't be added, since the stored list ends in a short group"
}

test "a short group that promises another number is truncated" {
  expect LayoutWriter<u64>.carry_on(grouped_gaps, hex("04 01")) fails Error {
    problem: :truncated,
    offset: 2,
    index: 1,
  }
}

fn check_start<T: Kind>(encoding: Encoding, stored: [u8]) {
  read = model.decode_layout(encoding, T.is_signed, stored, :strict)
  count = read.numbers.size
  if read.error is some(error) {
    expect LayoutWriter<T>.carry_on(encoding, stored) fails Error((error))
  } else if encoding.scheme == :grouped and count % 4 != 0 {
    expect LayoutWriter<T>.carry_on(encoding, stored) fails (ShortGroup { count })
  } else {
    expect LayoutWriter<T>.carry_on(encoding, stored).finish().is_empty()
  }
}

test "damaged bytes are refused as the model says" (sample: Sample, damage: Damage) {
  for encoding in encodings() {
    check_start<u64>(encoding, sample.damaged(encoding.scheme, damage))
    check_start<Int>(encoding, sample.damaged(encoding.scheme, damage))
  }
}

type RunSize = Int where 0 <= it <= 12

// Each run of a program starts from the file, and offers the next few numbers.
fn check_runs<T: Kind>(encoding: Encoding, numbers: [T], runs: [RunSize]) {
  var file = List<u8>(), stored = List<T>(), offered = 0
  for size in runs {
    // Under `:grouped`, a run that left a short group would be the last.
    batch =
      numbers[offered..].first_items(if encoding.scheme == :grouped { size * 4 } else { size })
    offered += batch.size
    var writer = LayoutWriter<T>.carry_on(encoding, file)
    {
      writer.write_all(batch)
      stored.extend(batch)
    } catch fall {
      expect model_bytes(encoding, stored + batch) fails (fall)
    }

    file.extend(writer.finish())
    expect file == model_bytes(encoding, stored)
    if offered == numbers.size { return }
  }
}

test "a file that's added to in many runs is the whole list's bytes" (
  encoding: Encoding,
  sample: Sample,
  order: Order,
  runs: List<RunSize>,
) {
  check_runs(encoding, list_of<u64>(sample, order), runs.repeat(4))
  check_runs(encoding, list_of<Int>(sample, order), runs.repeat(4))
}
