// Inputs that several test files share.
import random

// The numbers on both sides of every place where some scheme changes size.
pub fn edges() -> List<u64> {
  var numbers: List<u64> = [247, 248, u64.max_value()]
  for bit in 0..64 { numbers.extend([(u64(1) << bit) - 1, u64(1) << bit]) }
  numbers
}

// Generated lists are short, and their numbers are mostly tiny or huge. This makes a longer one,
// with every width up to a limit.
pub data Sample { seed: u32, count: u8, max_bits: Int } where 1 <= max_bits <= 64

pub fn Sample.numbers(self) -> List<u64> {
  var rng = random.new(Int(@seed))
  List.filled_by(@count, _ => rng.next() >> (63 - rng.below(@max_bits)))
}
