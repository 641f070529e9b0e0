import varints {
  Encoding, LayoutPrices, Prices, Scheme, price, price_layouts, price_layouts_signed,
}
import ../kinds { Kind, Order, list_of }
import ./samples { Sample, encodings }

test "all nine prices, worked by hand" {
  prices = price_layouts([1000, 1005, 1005, 1105])
  expect prices == LayoutPrices {
    plain: Prices { continuation: 8, prefix: 12, grouped: 9 },
    differences: Prices { continuation: 6, prefix: 6, grouped: 6 },
    gaps: Prices { continuation: 5, prefix: 6, grouped: 6 },
  }

  expect prices.recommended() == Encoding { layout: :gaps, scheme: :continuation }
  expect prices.for_layout(:differences)?.recommended() == :continuation
}

test "gaps has no price for a sample that falls" {
  prices = price_layouts_signed([-300, -298, -301])
  expect prices.for_layout(:gaps) is none
  expect prices.bytes(Encoding { layout: :gaps, scheme: each(Scheme.all) }) is none
  expect prices.recommended() == Encoding { layout: :differences, scheme: :continuation }
  expect prices.bytes(prices.recommended()) == 4
}

test "a tie goes to plain, and then to differences" {
  plain = Encoding { layout: :plain, scheme: :continuation }
  expect price_layouts([]).recommended() == plain
  expect price_layouts([5]).recommended() == plain

  prices = price_layouts([1000, 1001, 1002])
  expect prices.recommended() == Encoding { layout: :differences, scheme: :continuation }
  expect prices.bytes(prices.recommended()) == 4
  expect prices.bytes(Encoding { layout: :gaps, scheme: :continuation }) == 4
}

test "the earlier layout wins a tie, even with a later scheme" {
  prices = price_layouts([100, 200])
  expect prices.recommended() == Encoding { layout: :plain, scheme: :prefix }
  expect prices.bytes(Encoding { layout: :gaps, scheme: :continuation }) == prices.plain.prefix
}

test "price still advises on plain alone" {
  sample: List<u64> = [1000, 1200, 1400, 1600]
  prices = price_layouts(sample)
  expect prices.recommended() == Encoding { layout: :gaps, scheme: :prefix }
  expect prices.bytes(prices.recommended()) == 6
  expect price(sample).recommended() == :continuation
  expect price(sample).continuation == 8
}

fn written_size<T: Kind>(encoding: Encoding, sample: [T]) -> Int? {
  T.encode(encoding, sample).size catch _ { none }
}

fn check_advice<T: Kind>(prices: LayoutPrices, sample: [T]) {
  for encoding in encodings() {
    expect prices.bytes(encoding) == written_size(encoding, sample)
  }

  fewest = encodings().filter_map(encoding => written_size(encoding, sample)).min()
  expect encodings().first_where(encoding => written_size(encoding, sample) == fewest)
    == prices.recommended()
}

test "the recommended pair is the first of those that write the fewest bytes" (
  sample: Sample,
  order: Order,
) {
  (unsigned, signed) = (list_of<u64>(sample, order), list_of<Int>(sample, order))
  check_advice(price_layouts(unsigned), unsigned)
  check_advice(price_layouts_signed(signed), signed)
}
