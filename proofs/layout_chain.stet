part of layout_chain

// Adding a difference back, with a sum that wraps, gives the one number that has that difference.
proof fn one_number_has_difference<T: Integer>(last: T, step: u64) {
  spec sum = T.from_bits(last.bits() +% unzigzag(step).bits())
  claim every n: T {
    (sum == n) == (zigzag(into_signed_range(n.value() - last.value())) == step)
  } by {
    zigzag_pairs_off(into_signed_range(n.value() - last.value()), step)
  }
}

proof fn zigzag_pairs_off(signed: Int, unsigned: u64) {
  claim (zigzag(signed) == unsigned) == (signed == unzigzag(unsigned))
}
