// A layout turns each number of a list into a step, which is the unsigned number that a scheme
// writes for it, and turns the steps back into numbers.
part proofs/layout_chain

import ./varints { Layout, unzigzag, zigzag }

// The two kinds of number, u64 and Int. Users can't name this, so there are no others. Its claims
// are all that the proofs need to know of a kind.
pub trait Integer: Plain + Ordered {
  spec largest() -> Int

  // For arithmetic that never wraps.
  spec value(self) -> Int
    claim Self.largest() - (1 << 64) < result <= Self.largest()

  // The step for a number that's written whole.
  to_unsigned(self) -> u64

  from_unsigned(step: u64) -> Self
    claim every n: Self { (result == n) == (n.to_unsigned() == step) }

  // In two's complement, where both kinds add and subtract alike.
  bits(self) -> u64
    claim result == @value().floor_mod(1 << 64)
    claim every other: Self { (self < other) == (@value() < other.value()) }
    claim every other: Self { (self == other) == (@value() == other.value()) }

  pure from_bits(bits: u64) -> Self
    claim result.bits() == bits
}

u64 is Integer {
  fn to_unsigned(self) -> u64 { self }
  fn bits(self) -> u64 { self }
  fn from_unsigned(step: u64) -> u64 { step }
  fn from_bits(bits: u64) -> u64 { bits }
  spec fn value(self) -> Int { Int(self) }
  spec fn largest() -> Int { (1 << 64) - 1 }
}

Int is Integer {
  fn to_unsigned(self) -> u64 { zigzag(self) }
  fn bits(self) -> u64 { u64.wrap(self) }
  fn from_unsigned(step: u64) -> Int { unzigzag(step) }
  fn from_bits(bits: u64) -> Int { Int.wrap(bits) }
  spec fn value(self) -> Int { self }
  spec fn largest() -> Int { (1 << 63) - 1 }
}

// All that the next step depends on. `last` is none at the start of a list.
pub data Chain<T: Integer> { layout: Layout, last: T? = none }

// The layouts, in plain terms: whether n may come next, and the step that's written for it.
pub spec fn Chain.allows(self, n: T) -> Bool {
  last = @last else return true
  @layout != :gaps or n.value() >= last.value()
}

pub spec fn Chain.step(self, n: T) -> u64 {
  last = @last else return n.to_unsigned()
  change = n.value() - last.value()
  match @layout {
    :plain => n.to_unsigned()
    :differences => zigzag(into_signed_range(change))
    :gaps => u64(change.abs())
  }
}

spec fn into_signed_range(n: Int) -> Int {
  if n < -(1 << 63) { n + (1 << 64) } else if n >= 1 << 63 { n - (1 << 64) } else { n }
}

// The chain once the first `count` of these numbers have come.
pub spec fn Chain.after(self, numbers: [T], count: Int) -> Chain<T> {
  if 0 < count <= numbers.size { Chain { ..self, last: numbers[count - 1] } } else { self }
}

pub spec fn Chain.allows_all(self, numbers: [T]) -> Bool {
  every i in 0..numbers.size { @after(numbers, i).allows(numbers[i]) }
}

pub spec fn Chain.first_falls_at(self, numbers: [T], at: Int) -> Bool {
  0 <= at < numbers.size
    and @allows_all(numbers[..at])
    and not @after(numbers, at).allows(numbers[at])
}

pub spec fn Chain.steps(self, numbers: [T]) -> List<u64> {
  claim result.size == numbers.size
  claim every i in 0..numbers.size { result[i] == @after(numbers, i).step(numbers[i]) }

  range_list(0, numbers.size)
    .map(i => if 0 <= i < numbers.size { @after(numbers, i).step(numbers[i]) } else { 0 })
}

// Returns where the first number is that the layout refuses, if these come next.
pub inline fn Chain.find_fall(self, numbers: [T]) -> Size? {
  claim (result is none) == @allows_all(numbers)
  claim if result is some(at) { @first_falls_at(numbers, at) }

  if @layout != :gaps { return none }
  var last = @last
  for index, n in numbers {
    invariant last == @after(numbers, index).last and @allows_all(numbers[..index])

    // `stet add` proves this for any Integer, and knows how one is ordered only from `bits`.
    prove n.bits() == n.value().floor_mod(1 << 64)
    if last is some(before) and n < before { return index }
    last = n
  }

  none
}

// Moves on to a number that isn't refused, and returns its step.
pub inline fn Chain.step_to(edit self, n: T) -> u64 {
  claim if (old self).allows(n) { result == (old self).step(n) }
  claim self == Chain { ..old self, last: n }

  last = replace(edit @last, n) else return n.to_unsigned()
  match @layout {
    :plain => n.to_unsigned()
    :differences => zigzag(Int.wrap(n.bits() -% last.bits()))
    :gaps => n.bits() -% last.bits()
  }
}

// Returns the number that a step leads to, or none for a gap that goes past the largest number.
pub inline fn Chain.number_after(self, step: u64) -> T? {
  // It's the one number that would be written as this step.
  claim every n: T { (result == n) == (@allows(n) and @step(n) == step) }
  claim (result is none)
    == (@layout == :gaps and @last is some(before) and before.value() + step > T.largest())

  last = @last else return T.from_unsigned(step)
  match @layout {
    :plain => T.from_unsigned(step)
    :differences => {
      proof one_number_has_difference(last, step)
      T.from_bits(last.bits() +% unzigzag(step).bits())
    }
    :gaps => {
      // A gap is less than 2^64, so a sum that wraps ends up below where it started.
      n = T.from_bits(last.bits() +% step)
      if n < last { none } else { n }
    }
  }
}
