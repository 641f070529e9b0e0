part of varints

// How many bytes each layout takes to write a sample, under each scheme. `gaps` is none if the
// sample falls anywhere.
pub data LayoutPrices { plain: Prices, differences: Prices, gaps: Prices? }

// Prices all nine pairs, without writing anything. Each price is the size of what `Encoding.encode`
// returns.
pub fn price_layouts(sample: [u64]) -> LayoutPrices { price_layouts_as(sample) }

// Like `price_layouts`, for what `Encoding.encode_signed` returns.
pub fn price_layouts_signed(sample: [Int]) -> LayoutPrices { price_layouts_as(sample) }

fn price_layouts_as<T: Integer>(sample: [T]) -> LayoutPrices {
  is_refused = Chain<T> { layout: :gaps }.find_fall(sample) is not none
  LayoutPrices {
    plain: price_steps(:plain, sample),
    differences: price_steps(:differences, sample),
    gaps: if is_refused { none } else { price_steps(:gaps, sample) },
  }
}

inline fn price_steps<T: Integer>(layout: Layout, sample: [T]) -> Prices {
  var chain = Chain<T> { layout }
  var prices = Prices { continuation: 0, prefix: 0, grouped: sample.size.ceil_div(group_size) }
  for n in sample {
    step = chain.step_to(n)
    prices.continuation += continuation.size_of(step)
    prices.prefix += prefix.size_of(step)
    prices.grouped += grouped.size_of(step)
  }

  prices
}

// One layout's prices, or none if it refuses the sample. Their `recommended` is its best scheme.
pub fn LayoutPrices.for_layout(self, layout: Layout) -> Prices? {
  match layout {
    :plain => @plain
    :differences => @differences
    :gaps => @gaps
  }
}

pub fn LayoutPrices.bytes(self, encoding: Encoding) -> Int? {
  @for_layout(encoding.layout)?.bytes(encoding.scheme)
}

// The pair that takes the fewest bytes. A tie goes to plain, and then to differences, since it
// takes any list. Within a layout, it's settled as `Prices.recommended` settles it.
pub fn LayoutPrices.recommended(self) -> Encoding {
  if @gaps is some(gaps) and gaps.fewest() < min(@plain.fewest(), @differences.fewest()) {
    Encoding { layout: :gaps, scheme: gaps.recommended() }
  } else if @differences.fewest() < @plain.fewest() {
    Encoding { layout: :differences, scheme: @differences.recommended() }
  } else {
    Encoding { layout: :plain, scheme: @plain.recommended() }
  }
}

fn Prices.fewest(self) -> Int { @bytes(@recommended()) }
