import varints { Prices, Scheme, encode, encode_signed, price, price_signed, unzigzag }
import ./samples { Sample }

test "each scheme is the best for some sample" {
  expect price([300; 4]) == Prices { continuation: 8, prefix: 12, grouped: 9 }
  expect price([300; 4]).recommended() == :continuation
  expect price([200; 4]).recommended() == :prefix
  expect price([50_000; 4]).recommended() == :grouped
}

test "a last group pays for a whole control byte" {
  expect price([50_000; 5]).grouped == 12
  expect price([u64.max_value()]) == Prices { continuation: 10, prefix: 9, grouped: 9 }
}

test "a tie goes to the earlier scheme" {
  expect price([]) == Prices { continuation: 0, prefix: 0, grouped: 0 }
  expect price([]).recommended() == :continuation
  expect price([50_000]).recommended() == :continuation
  expect price([u64.max_value()]).recommended() == :prefix
}

fn check_advice(prices: Prices, written: fn(Scheme) -> List<u8>) {
  for scheme in Scheme.all {
    expect prices.bytes(scheme) == written(scheme).size
    expect written(prices.recommended()).size <= written(scheme).size
  }
}

test "each edge is priced at what's really written" {
  numbers = List.filled(each(1, 4), each(samples.edges()))
  check_advice(price(numbers), scheme => encode(scheme, numbers))
}

test "nothing writes a sample in fewer bytes than the recommended scheme" (sample: Sample) {
  numbers = sample.numbers()
  check_advice(price(numbers), scheme => encode(scheme, numbers))
  signed = numbers.map(unzigzag)
  check_advice(price_signed(signed), scheme => encode_signed(scheme, signed))
}
