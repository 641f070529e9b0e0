// Inputs that several test files share.
import codec
import random
import varints { Encoding, Layout, Scheme }
import ./model

pub const gaps = Encoding { layout: :gaps, scheme: :continuation }
pub const grouped_gaps = Encoding { layout: :gaps, scheme: :grouped }

// The nine pairs, in the order that settles a tie.
pub fn encodings() -> List<Encoding> {
  Layout.all.flat_map(layout => Scheme.all.map(scheme => Encoding { layout, scheme }))
}

pub fn hex(text: Str) -> List<u8> { codec.from_hex(text.replace(" ", "")) else panic("it's hex") }

// The numbers on both sides of every place where some scheme changes size.
pub fn edges() -> List<u64> {
  var numbers: List<u64> = [247, 248, u64.max_value()]
  for bit in 0..64 { numbers.extend([(u64(1) << bit) - 1, u64(1) << bit]) }
  numbers
}

// Generated lists are short, and their numbers are mostly tiny or huge. This makes a longer one,
// with every width up to a limit.
pub data Sample { seed: u32, count: u8, max_bits: Int } where 1 <= max_bits <= 64

pub fn Sample.numbers(self) -> List<u64> {
  var rng = random.new(Int(@seed))
  List.filled_by(@count, _ => rng.next() >> (63 - rng.below(@max_bits)))
}

pub type Damage = none_at_all | cut(u16) | set(u16, u8) | zero(u16) | fill(u16, u8)

// A sample's bytes, with one fault somewhere in them. Random bytes would seldom get that far.
pub fn Sample.damaged(self, scheme: Scheme, damage: Damage) -> List<u8> {
  var bytes = model.encode(scheme, @numbers())
  size = bytes.size
  if size == 0 { return bytes }
  match damage {
    :none_at_all => {}
    :cut(at) => bytes.truncate(Int(at) % size)
    :set(at, byte) => bytes[Int(at) % size] = byte
    :zero(at) => bytes[Int(at) % size] = 0
    :fill(at, count) => bytes[Int(at) % size..min(Int(at) % size + Int(count), size)].fill(0xff)
  }

  bytes
}
