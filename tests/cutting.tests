import varints { Cut, Encoding, Error, LayoutWriter }
import ../kinds { Kind, Order, list_of, model_bytes }
import ./model
import ./samples { Damage, Sample, encodings, gaps, grouped_gaps, hex }

test "a grouped file whose append was cut short can be mended" {
  stored = hex("40 0a 0a 00 2c 01 04")
  size = Cut<u64>.find(grouped_gaps, stored).size
  expect LayoutWriter<u64>.carry_on(grouped_gaps, stored[..size]).finish().is_empty()
  expect size == 6
}

test "the whole numbers after the last full group are handed back" {
  (end, count) = each(("", 0), ("04", 0), ("04 01 a7", 1), ("04 01 a7 02", 2))
  appended: List<u64> = [321, 1000]
  expect Cut<u64>.find(grouped_gaps, hex("40 0a 0a 00 2c 01 {end}"))
    == Cut { size: 6, count: 4, after: appended[..count] }
}

test "a short group is cut off, given again and added to" {
  stored = hex("40 0a 0a 00 2c 01 04 01 a7 02")
  cut = Cut<u64>.find(grouped_gaps, stored)
  var writer = LayoutWriter<u64>.carry_on(grouped_gaps, stored[..cut.size])
  writer.write_all(cut.after + [70_000])
  expect writer.finish() == hex("24 01 a7 02 88 0d 01 00")
}

test "the other schemes are cut after the last whole number" {
  expect Cut<u64>.find(gaps, hex("e8 07 05 85")) == Cut { size: 3, count: 2, after: [] }
  expect Cut<u64>.find(Encoding { layout: :gaps, scheme: :prefix }, hex("f9 03 e8 05 f9 01"))
    == Cut { size: 4, count: 2, after: [] }
}

test "no bytes are cut at 0" {
  encoding = each(encodings())
  expect Cut<u64>.find(encoding, []) == Cut { size: 0, count: 0, after: [] }
  expect Cut<Int>.find(encoding, []) == Cut { size: 0, count: 0, after: [] }
}

test "a signed list with no full group is all handed back" {
  encoding = Encoding { layout: :differences, scheme: :grouped }
  expect Cut<Int>.find(encoding, hex("41 57 02 04 05 5a"))
    == Cut { size: 0, count: 0, after: [-300, -298, -301] }
}

test "padding or an overflow leaves no place to cut" {
  (bytes, error) = each(
    ("e8 07 85 00 05", Error { problem: :padded, offset: 2, index: 1 }),
    ("ff ff ff ff ff ff ff ff ff 01 01 85", Error { problem: :overflow, offset: 10, index: 1 }),
  )

  expect Cut<u64>.find(gaps, hex(bytes)) fails (error)
}

fn can_carry_on<T: Kind>(encoding: Encoding, stored: [u8]) -> Bool {
  _ = LayoutWriter<T>.carry_on(encoding, stored) catch _ { return false }
  true
}

// It finds the place by trying every front, from the longest down.
fn check_cut<T: Kind>(encoding: Encoding, stored: [u8]) {
  whole = model.decode_layout(encoding, T.is_signed, stored, :strict)
  if whole.error is some(error) and error.problem != :truncated {
    expect Cut<T>.find(encoding, stored) fails (error)
    return
  }

  var size = stored.size
  while not can_carry_on<T>(encoding, stored[..size]) { size -= 1 }
  front = model.decode_layout(encoding, T.is_signed, stored[..size], :strict).numbers
  cut = Cut<T>.find(encoding, stored)
  expect cut.size == size and cut.count == front.size
  expect front + cut.after.map(n => n.exact()) == whole.numbers
}

test "damaged bytes are cut after the longest front that can be carried on" (
  sample: Sample,
  damage: Damage,
) {
  for encoding in encodings() {
    check_cut<u64>(encoding, sample.damaged(encoding.scheme, damage))
    check_cut<Int>(encoding, sample.damaged(encoding.scheme, damage))
  }
}

fn check_mending<T: Kind>(encoding: Encoding, numbers: [T]) {
  bytes = model_bytes(encoding, numbers) catch _ { return }
  for size in 0..=bytes.size {
    cut = Cut<T>.find(encoding, bytes[..size])
    var writer = LayoutWriter<T>.carry_on(encoding, bytes[..cut.size])
    writer.write_all(cut.after)
    writer.write_all(numbers[cut.count + cut.after.size..])
    expect bytes[..cut.size] + writer.finish() == bytes
  }
}

test "a list that's cut at any byte can be mended and finished" (
  encoding: Encoding,
  sample: Sample,
  order: Order,
) {
  check_mending(encoding, list_of<u64>(sample, order).last_items(14))
  check_mending(encoding, list_of<Int>(sample, order).last_items(14))
}
