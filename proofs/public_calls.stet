// Gives the unsigned and the signed public calls one set of names, so that a law or a test can be
// written once for both kinds. Each member must be the real call and nothing more.
import ../layout_chain { Integer }
import ../varints { Encoding, Error, Fall, LayoutPrices, Prices, Scheme, Strictness }

pub trait PublicCalls: Integer {
  encode_plain(scheme: Scheme, numbers: [Self]) -> List<u8>
  decode_plain(scheme: Scheme, bytes: [u8], strictness: Strictness) -> List<Self> fails Error
  decode_plain_by_default(scheme: Scheme, bytes: [u8]) -> List<Self> fails Error
  price_plain(sample: [Self]) -> Prices
  encode(encoding: Encoding, numbers: [Self]) -> List<u8> fails Fall
  decode(encoding: Encoding, bytes: [u8], strictness: Strictness) -> List<Self> fails Error
  price_layouts(sample: [Self]) -> LayoutPrices
}

u64 is PublicCalls {
  fn encode_plain(scheme: Scheme, numbers: [u64]) -> List<u8> { varints.encode(scheme, numbers) }

  fn decode_plain(scheme: Scheme, bytes: [u8], strictness: Strictness) -> List<u64> {
    varints.decode(scheme, bytes, strictness)
  }

  fn decode_plain_by_default(scheme: Scheme, bytes: [u8]) -> List<u64> {
    varints.decode(scheme, bytes)
  }

  fn price_plain(sample: [u64]) -> Prices { varints.price(sample) }
  fn encode(encoding: Encoding, numbers: [u64]) -> List<u8> { encoding.encode(numbers) }

  fn decode(encoding: Encoding, bytes: [u8], strictness: Strictness) -> List<u64> {
    encoding.decode(bytes, strictness)
  }

  fn price_layouts(sample: [u64]) -> LayoutPrices { varints.price_layouts(sample) }
}

Int is PublicCalls {
  fn encode_plain(scheme: Scheme, numbers: [Int]) -> List<u8> {
    varints.encode_signed(scheme, numbers)
  }

  fn decode_plain(scheme: Scheme, bytes: [u8], strictness: Strictness) -> List<Int> {
    varints.decode_signed(scheme, bytes, strictness)
  }

  fn decode_plain_by_default(scheme: Scheme, bytes: [u8]) -> List<Int> {
    varints.decode_signed(scheme, bytes)
  }

  fn price_plain(sample: [Int]) -> Prices { varints.price_signed(sample) }
  fn encode(encoding: Encoding, numbers: [Int]) -> List<u8> { encoding.encode_signed(numbers) }

  fn decode(encoding: Encoding, bytes: [u8], strictness: Strictness) -> List<Int> {
    encoding.decode_signed(bytes, strictness)
  }

  fn price_layouts(sample: [Int]) -> LayoutPrices { varints.price_layouts_signed(sample) }
}
