// Examples of the advice for a growing list. layout_advice.tests tries it on generated samples.
import varints { Encoding, Layout, LayoutWriter, Scheme, price_layouts, price_layouts_signed }

test "a file that follows the advice can have one timestamp added on each run" {
  timestamps = List.filled_by(100, i => u64(1_800_000_000_000 + 60_000 * i))
  prices = price_layouts(timestamps)
  expect prices.recommended() == Encoding { layout: :gaps, scheme: :grouped }
  expect prices.bytes(prices.recommended()) == 231

  encoding = prices.recommended_for_growing()
  expect encoding == Encoding { layout: :differences, scheme: :continuation }
  expect prices.bytes(encoding) == 303
  expect prices.bytes(Encoding { layout: :gaps, scheme: :continuation }) == 303

  var file = List<u8>()
  for timestamp in timestamps {
    var writer = LayoutWriter<u64>.carry_on(encoding, file)
    writer.write(timestamp)
    file.extend(writer.finish())
  }

  expect file.size == 303
  expect encoding.decode(file) == timestamps
}

test "where grouped is smallest, a growing list gets the next best pair" {
  (prices, layout, scheme, size) = each(
    (price_layouts([200, 60200, 120200, 180200]), Layout.gaps, Scheme.prefix, 10),
    (price_layouts([60000, 20000, 60000, 20000]), Layout.plain, Scheme.continuation, 12),
    (price_layouts_signed([-30000, 30000, -30000, 100]), Layout.plain, Scheme.prefix, 10),
  )

  expect prices.recommended().scheme == :grouped
  expect prices.recommended_for_growing() == Encoding { layout, scheme }
  expect prices.bytes(Encoding { layout, scheme }) == size
}

test "an empty sample gets plain with continuation" {
  prices = each(price_layouts([]), price_layouts_signed([]))
  expect prices.recommended_for_growing() == Encoding { layout: :plain, scheme: :continuation }
}
