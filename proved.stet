// Laws that relate several of the package's calls. Users can't import this file.
import ./varints { Scheme, encode, encode_signed, price, price_signed, unzigzag, zigzag }

// Signed and unsigned numbers pair off exactly, so signed ones are as safe as the others.
pub proof fn zigzag_loses_nothing(signed: Int, unsigned: u64) {
  claim unzigzag(zigzag(signed)) == signed
  claim zigzag(unzigzag(unsigned)) == unsigned
}

pub proof fn prices_are_exact(scheme: Scheme, sample: [u64], signed: [Int]) {
  claim price(sample).bytes(scheme) == encode(scheme, sample).size
  claim price_signed(signed).bytes(scheme) == encode_signed(scheme, signed).size
}

pub proof fn no_scheme_beats_the_advice(other: Scheme, sample: [u64], signed: [Int]) {
  claim encode(price(sample).recommended(), sample).size <= encode(other, sample).size
  claim encode_signed(price_signed(signed).recommended(), signed).size
    <= encode_signed(other, signed).size
}
