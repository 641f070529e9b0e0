// A layout turns each number of a list into a step, which is the unsigned number that a scheme
// writes for it, and turns the steps back into numbers.
import ./varints { Layout, unzigzag, zigzag }

// The two kinds of number, u64 and Int. Users can't name this, so there are no others.
pub trait Integer: Plain + Ordered {
  to_unsigned(self) -> u64  // The step for a number that's written whole.
  bits(self) -> u64         // In two's complement, where both kinds add and subtract alike.
  from_unsigned(step: u64) -> Self
  pure from_bits(bits: u64) -> Self
}

u64 is Integer {
  fn to_unsigned(self) -> u64 { self }
  fn bits(self) -> u64 { self }
  fn from_unsigned(step: u64) -> u64 { step }
  fn from_bits(bits: u64) -> u64 { bits }
}

Int is Integer {
  fn to_unsigned(self) -> u64 { zigzag(self) }
  fn bits(self) -> u64 { u64.wrap(self) }
  fn from_unsigned(step: u64) -> Int { unzigzag(step) }
  fn from_bits(bits: u64) -> Int { Int.wrap(bits) }
}

// All that the next step depends on. `last` is none at the start of a list.
pub data Chain<T: Integer> { layout: Layout, last: T? = none }

// Returns where the first number is that the layout refuses, if these come next.
pub inline fn Chain.find_fall(self, numbers: [T]) -> Size? {
  if @layout != :gaps { return none }
  var last = @last
  for index, n in numbers {
    if last is some(before) and n < before { return index }
    last = n
  }

  none
}

// Moves on to a number that isn't refused, and returns its step.
pub inline fn Chain.step_to(edit self, n: T) -> u64 {
  last = replace(edit @last, n) else return n.to_unsigned()
  match @layout {
    :plain => n.to_unsigned()
    :differences => zigzag(Int.wrap(n.bits() -% last.bits()))
    :gaps => n.bits() -% last.bits()
  }
}

// Returns the number that a step leads to, or none for a gap that goes past the largest number.
pub inline fn Chain.number_after(self, step: u64) -> T? {
  last = @last else return T.from_unsigned(step)
  match @layout {
    :plain => T.from_unsigned(step)
    :differences => T.from_bits(last.bits() +% unzigzag(step).bits())
    :gaps => {
      // A gap is less than 2^64, so a sum that wraps ends up below where it started.
      n = T.from_bits(last.bits() +% step)
      if n < last { none } else { n }
    }
  }
}
