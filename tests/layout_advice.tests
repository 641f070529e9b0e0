import varints {
  Encoding, Fall, LayoutPrices, Prices, Scheme, price, price_layouts, price_layouts_signed,
}
import ../kinds { Order, list_of, model_bytes }
import ./samples { Sample, encodings }

test "all nine prices, worked by hand" {
  prices = price_layouts([1000, 1005, 1005, 1105])
  expect prices == LayoutPrices {
    plain: Prices { continuation: 8, prefix: 12, grouped: 9 },
    differences: Prices { continuation: 6, prefix: 6, grouped: 6 },
    gaps: Prices { continuation: 5, prefix: 6, grouped: 6 },
  }

  expect prices.recommended() == Encoding { layout: :gaps, scheme: :continuation }
  expect prices.for_layout(:differences)?.recommended() == :continuation
}

test "gaps has no price for a sample that falls" {
  prices = price_layouts_signed([-300, -298, -301])
  expect prices.for_layout(:gaps) is none
  expect prices.bytes(Encoding { layout: :gaps, scheme: each(Scheme.all) }) is none
  expect prices.recommended() == Encoding { layout: :differences, scheme: :continuation }
  expect prices.bytes(prices.recommended()) == 4
}

test "a tie goes to plain, and then to differences" {
  plain = Encoding { layout: :plain, scheme: :continuation }
  expect price_layouts([]).recommended() == plain
  expect price_layouts([5]).recommended() == plain

  prices = price_layouts([1000, 1001, 1002])
  expect prices.recommended() == Encoding { layout: :differences, scheme: :continuation }
  expect prices.bytes(prices.recommended()) == 4
  expect prices.bytes(Encoding { layout: :gaps, scheme: :continuation }) == 4
}

test "the earlier layout wins a tie, even with a later scheme" {
  prices = price_layouts([100, 200])
  expect prices.recommended() == Encoding { layout: :plain, scheme: :prefix }
  expect prices.bytes(Encoding { layout: :gaps, scheme: :continuation }) == prices.plain.prefix
}

test "price still advises on plain alone" {
  sample: List<u64> = [1000, 1200, 1400, 1600]
  prices = price_layouts(sample)
  expect prices.recommended() == Encoding { layout: :gaps, scheme: :prefix }
  expect prices.bytes(prices.recommended()) == 6
  expect price(sample).recommended() == :continuation
  expect price(sample).continuation == 8
}

// Each price is the size of what `write` gives, and each kind of advice is the first pair that
// writes the fewest bytes, of those that it may choose from.
fn check_advice(prices: LayoutPrices, write: fn(Encoding) -> List<u8> fails Fall) {
  for encoding in encodings() {
    size: Int? = write(encoding).size catch _ { none }
    expect prices.bytes(encoding) == size
  }

  accepted = encodings().filter(encoding => prices.bytes(encoding) is not none)
  growing = accepted.filter(encoding => encoding.scheme != :grouped)
  expect accepted.min_by(encoding => write(encoding).size) == prices.recommended()
  expect growing.min_by(encoding => write(encoding).size) == prices.recommended_for_growing()
}

test "the prices and the advice agree with the real bytes" (sample: Sample, order: Order) {
  (unsigned, signed) = (list_of<u64>(sample, order), list_of<Int>(sample, order))
  check_advice(price_layouts(unsigned), encoding => encoding.encode(unsigned))
  check_advice(price_layouts_signed(signed), encoding => encoding.encode_signed(signed))
}

test "the prices and the advice agree with the model's bytes" (sample: Sample, order: Order) {
  (unsigned, signed) = (list_of<u64>(sample, order), list_of<Int>(sample, order))
  check_advice(price_layouts(unsigned), encoding => model_bytes(encoding, unsigned))
  check_advice(price_layouts_signed(signed), encoding => model_bytes(encoding, signed))
}
