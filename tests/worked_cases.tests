// Cases that were worked by hand, each of which puts the same input through several calls.
import varints {
  Cut, Encoding, Error, Fall, LayoutReader, LayoutWriter, Prices, encode_signed, price_layouts,
  price_layouts_signed, price_signed,
}
import ./samples { hex }

test "both calls give the same prices for the plain layout" {
  sample = [-124, 123, -65, 64]
  prices = Prices { continuation: 8, prefix: 4, grouped: 5 }
  expect price_signed(sample) == prices
  expect price_layouts_signed(sample).for_layout(:plain) == prices
  expect encode_signed(:prefix, sample) == hex("f7 f6 81 80")
  expect Encoding { layout: :plain, scheme: :prefix }.encode_signed(sample) == hex("f7 f6 81 80")
}

test "both kinds of advice pass over gaps for a sample that falls" {
  prices = price_layouts([100_000, 99_900, 100_000, 99_900])
  best = Encoding { layout: :differences, scheme: :prefix }
  expect prices.for_layout(:gaps) is none
  expect prices.recommended() == best
  expect prices.recommended_for_growing() == best
  expect prices.bytes(best) == 7
}

test "padding that lenient reading accepts stops strict reading, carrying on and cutting" {
  (encoding, bytes) = (Encoding { layout: :differences, scheme: :grouped }, hex("05 e8 03 0a 00"))
  padded = Error { problem: :padded, offset: 3, index: 1 }
  expect encoding.decode(bytes, :lenient) == [1000, 1005]
  expect encoding.decode(bytes) fails (padded)
  expect LayoutWriter<u64>.carry_on(encoding, bytes) fails Error((padded))
  expect Cut<u64>.find(encoding, bytes) fails (padded)
}

test "the same bytes have a place to cut as unsigned numbers, and overflow as signed ones" {
  encoding = Encoding { layout: :gaps, scheme: :prefix }
  bytes = hex("ff ff ff ff ff ff ff ff fe 01")
  expect Cut<u64>.find(encoding, bytes) == Cut { size: 10, count: 2, after: [] }
  expect Cut<Int>.find(encoding, bytes) fails Error { problem: :overflow, offset: 9, index: 1 }
}

test "a group that has no number, or lacks its last, is cut before its control byte" {
  encoding = Encoding { layout: :plain, scheme: :grouped }
  expect Cut<u64>.find(encoding, hex("00 01 02 03 04 00")) == Cut { size: 5, count: 4, after: [] }
  expect Cut<u64>.find(encoding, hex("00 01 02 03 04 40 05 06 07 2c"))
    == Cut { size: 5, count: 4, after: [5, 6, 7] }
}

test "a reader can go on after a finish that succeeded" {
  var reader = LayoutReader<u64>.new(Encoding { layout: :gaps, scheme: :grouped })
  reader.push(hex("00 05"))
  expect reader.next() == :value(5)
  reader.finish()
  reader.push(hex("06"))
  expect reader.finish() fails Error { problem: :unread, offset: 2, index: 1 }
  expect reader.next() == :value(11)
  reader.finish()
  expect reader.offset() == 3
}

test "a signed grouped list is carried on after a fall is refused" {
  (encoding, stored) = (Encoding { layout: :gaps, scheme: :grouped }, hex("40 09 00 05 2c 01"))
  expect encoding.decode_signed(stored) == [-5, -5, 0, 300]

  var writer = LayoutWriter<Int>.carry_on(encoding, stored)
  expect writer.write(-1) fails Fall { index: 4 }
  writer.write_all([300, 70_300])
  expect writer.held_back() == 2
  expect writer.take_bytes().is_empty()
  expect writer.finish() == hex("08 00 70 11 01 00")
}
