// Gives ten million numbers to a writer and takes nothing until it's finished. If a call's cost
// grew with the bytes that are waiting, this would take hours, and not seconds.
import random
import varints { Scheme, Writer, encode }

fn main() {
  var rng = random.new(1)
  numbers = List.filled_by(10_000_001, _ => rng.next() >> rng.below(64))
  for scheme in Scheme.all {
    var writer = Writer.new(scheme)
    for batch in numbers.chunks(3) { writer.write_all(batch) }
    if writer.finish() != encode(scheme, numbers) { panic("{scheme.name} gave the wrong bytes") }
  }
}
