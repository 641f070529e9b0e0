part of varints

// Goes through a whole stored list strictly, one number at a time, and remembers only the last.
// It's how `LayoutWriter.carry_on` and `Cut.find` read, so neither needs memory for the numbers.
type Walk<T: Integer> { stored: [u8], decoder: Decoder, chain: Chain<T> }

spec fn Walk.reading(self) -> Reading<T> { @decoder.reading(@stored, @chain) }

inline fn Walk.new(encoding: Encoding, stored: [u8]) -> Walk<T> {
  Walk {
    stored,
    decoder: Decoder { scheme: encoding.scheme, is_strict: true },
    chain: Chain { layout: encoding.layout },
  }
}

// Returns the next number, or none if the bytes end before it does.
inline fn Walk.next(edit self) -> T? fails Error { @decoder.next_in_chain(@stored, edit @chain) }
