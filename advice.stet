part of varints

// How many bytes each scheme takes to write a sample.
pub data Prices { continuation: Int, prefix: Int, grouped: Int }

// Prices every scheme, without writing anything. Each price is the size of what `encode` returns.
pub fn price(sample: [u64]) -> Prices {
  claim never panics

  price_by(sample, n => n)
}

// Like `price`, for what `encode_signed` returns.
pub fn price_signed(sample: [Int]) -> Prices {
  claim never panics

  price_by(sample, zigzag)
}

fn price_by<T>(sample: [T], to_unsigned: pure fn(T) -> u64) -> Prices {
  claim result.continuation == sample.sum(n => continuation.size_of(to_unsigned(n)))
  claim result.prefix == sample.sum(n => prefix.size_of(to_unsigned(n)))
  claim result.grouped
    == sample.size.ceil_div(group_size) + sample.sum(n => grouped.size_of(to_unsigned(n)))

  control_bytes = sample.size.ceil_div(group_size)
  var prices = Prices { continuation: 0, prefix: 0, grouped: control_bytes }
  for item in sample {
    n = to_unsigned(item)
    prices.continuation += continuation.size_of(n)
    prices.prefix += prefix.size_of(n)
    prices.grouped += grouped.size_of(n)
  }

  prices
}

pub fn Prices.bytes(self, scheme: Scheme) -> Int {
  match scheme {
    :continuation => @continuation
    :prefix => @prefix
    :grouped => @grouped
  }
}

// The scheme that takes the fewest bytes. A tie goes to the one that's first in `Scheme.all`, since
// more programs can read it.
pub fn Prices.recommended(self) -> Scheme {
  claim every other: Scheme { @bytes(result) <= @bytes(other) }

  if @continuation <= min(@prefix, @grouped) { return :continuation }
  if @prefix <= @grouped { :prefix } else { :grouped }
}
