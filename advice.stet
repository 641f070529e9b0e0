part of varints

// How many bytes each scheme takes to write a sample.
pub data Prices { continuation: Int, prefix: Int, grouped: Int }

// Whether these are the sizes of the spellings of some steps.
internal spec fn Prices.are_for(self, steps: [u64]) -> Bool {
  every scheme: Scheme { @bytes(scheme) == format.spelling(scheme, steps).size }
}

// Prices every scheme, without writing anything. Each price is the size of what `encode` returns.
pub fn price(sample: [u64]) -> Prices {
  claim result.are_for(sample)
  claim never panics

  price_steps(:plain, sample)
}

// Like `price`, for what `encode_signed` returns.
pub fn price_signed(sample: [Int]) -> Prices {
  claim result.are_for(sample.map(zigzag))
  claim never panics

  price_steps(:plain, sample)
}

// Prices the steps that a layout writes for a sample. The answer means nothing if it's refused.
inline fn price_steps<T: Integer>(layout: Layout, sample: [T]) -> Prices {
  spec start = Chain<T> { layout }
  spec steps = start.steps(sample)
  claim if start.allows_all(sample) { result.are_for(steps) }

  var chain = Chain<T> { layout }
  var prices = Prices { continuation: 0, prefix: 0, grouped: sample.size.ceil_div(group_size) }
  for index, n in sample {
    invariant chain == start.after(sample, index)
    invariant if start.allows_all(sample) {
      prices.continuation == steps[..index].sum(continuation.size_of)
        and prices.prefix == steps[..index].sum(prefix.size_of)
        and prices.grouped == sample.size.ceil_div(group_size) + steps[..index].sum(grouped.size_of)
    }

    step = chain.step_to(n)
    prices.continuation += continuation.size_of(step)
    prices.prefix += prefix.size_of(step)
    prices.grouped += grouped.size_of(step)
  }

  proof format.sizes_add_up(steps)
  prices
}

pub fn Prices.bytes(self, scheme: Scheme) -> Int {
  match scheme {
    :continuation => @continuation
    :prefix => @prefix
    :grouped => @grouped
  }
}

// The scheme that takes the fewest bytes. A tie goes to the one that's first in `Scheme.all`, since
// more programs can read it.
pub fn Prices.recommended(self) -> Scheme {
  claim every other: Scheme { @bytes(result) <= @bytes(other) }

  if @continuation <= min(@prefix, @grouped) { return :continuation }
  if @prefix <= @grouped { :prefix } else { :grouped }
}
