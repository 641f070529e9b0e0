// Lets one test of layouts serve both kinds of number. It's outside tests/ because it has to name
// `PublicCalls`, which users can't.
import ./varints { Encoding, Fall, unzigzag }
import ./proofs/public_calls { PublicCalls }
import ./tests/model
import ./tests/samples { Sample }

pub trait Kind: PublicCalls + Shown {
  const is_signed: Bool
  exact(self) -> i128
  drawn(n: u64) -> Self
}

u64 is Kind {
  is_signed = false
  fn exact(self) -> i128 { i128(self) }
  fn drawn(n: u64) -> u64 { n }
}

Int is Kind {
  is_signed = true
  fn exact(self) -> i128 { i128(self) }
  fn drawn(n: u64) -> Int { unzigzag(n) }
}

// A list that was drawn at random nearly always falls, and early.
pub type Order = as_drawn | sorted | sorted_but_for(u8)

pub fn list_of<T: Kind>(sample: Sample, order: Order) -> List<T> {
  var numbers = sample.numbers().map(n => T.drawn(n))
  if order != :as_drawn { numbers.sort() }
  if order is :sorted_but_for(at) and numbers.size > 0 {
    numbers.swap(Int(at) % numbers.size, numbers.size - 1)
  }

  numbers
}

pub fn model_bytes<T: Kind>(encoding: Encoding, numbers: [T]) -> List<u8> fails Fall {
  model.encode(
    encoding.scheme,
    model.steps(encoding.layout, T.is_signed, numbers.map(n => n.exact())),
  )
}
