part of varints

// How many bytes each layout takes to write a sample, under each scheme. `gaps` is none if the
// sample falls anywhere.
pub data LayoutPrices { plain: Prices, differences: Prices, gaps: Prices? }

// Whether these are the sizes of a sample's spellings, in just the layouts that allow it.
internal spec fn LayoutPrices.are_for<T: Integer>(self, sample: [T]) -> Bool {
  gaps = Chain<T> { layout: :gaps }
  @plain.are_for(Chain<T> { layout: :plain }.steps(sample))
    and @differences.are_for(Chain<T> { layout: :differences }.steps(sample))
    and if @gaps is some(prices) {
      gaps.allows_all(sample) and prices.are_for(gaps.steps(sample))
    } else {
      not gaps.allows_all(sample)
    }
}

// Prices all nine pairs, without writing anything. Each price is the size of what `Encoding.encode`
// returns.
pub fn price_layouts(sample: [u64]) -> LayoutPrices {
  claim result.are_for(sample)
  claim never panics

  price_layouts_as(sample)
}

// Like `price_layouts`, for what `Encoding.encode_signed` returns.
pub fn price_layouts_signed(sample: [Int]) -> LayoutPrices {
  claim result.are_for(sample)
  claim never panics

  price_layouts_as(sample)
}

fn price_layouts_as<T: Integer>(sample: [T]) -> LayoutPrices {
  claim result.are_for(sample)

  is_refused = Chain<T> { layout: :gaps }.find_fall(sample) is not none
  LayoutPrices {
    plain: price_steps(:plain, sample),
    differences: price_steps(:differences, sample),
    gaps: if is_refused { none } else { price_steps(:gaps, sample) },
  }
}

// One layout's prices, or none if it refuses the sample. Their `recommended` is its best scheme.
pub fn LayoutPrices.for_layout(self, layout: Layout) -> Prices? {
  match layout {
    :plain => @plain
    :differences => @differences
    :gaps => @gaps
  }
}

pub fn LayoutPrices.bytes(self, encoding: Encoding) -> Int? {
  @for_layout(encoding.layout)?.bytes(encoding.scheme)
}

// The pair that takes the fewest bytes. A tie goes to plain, and then to differences, since it
// takes any list. Within a layout, it's settled as `Prices.recommended` settles it. For a list
// that will be carried on, use `recommended_for_growing`.
pub fn LayoutPrices.recommended(self) -> Encoding {
  claim @bytes(result) is not none
  claim every other: Encoding {
    if @bytes(other) is some(size) { @bytes(result) is some(best) and best <= size }
  }

  @cheapest(prices => prices.recommended())
}

// The pair that takes the fewest bytes, of those that `LayoutWriter.carry_on` accepts at any count.
// Ties are settled as `recommended` settles them.
pub fn LayoutPrices.recommended_for_growing(self) -> Encoding {
  claim never panics

  @cheapest(prices => if prices.continuation <= prices.prefix { :continuation } else { :prefix })
}

// The pair that takes the fewest bytes, if each layout uses the scheme that's chosen for it.
fn LayoutPrices.cheapest(self, scheme_for: pure fn(Prices) -> Scheme) -> Encoding {
  plain = @plain.bytes(scheme_for(@plain))
  differences = @differences.bytes(scheme_for(@differences))
  if @gaps is some(gaps) and gaps.bytes(scheme_for(gaps)) < min(plain, differences) {
    Encoding { layout: :gaps, scheme: scheme_for(gaps) }
  } else if differences < plain {
    Encoding { layout: :differences, scheme: scheme_for(@differences) }
  } else {
    Encoding { layout: :plain, scheme: scheme_for(@plain) }
  }
}
