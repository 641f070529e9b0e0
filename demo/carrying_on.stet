// Adds timestamps to a stored list on each of several runs. A list stands in for the file, and is
// only ever appended to. A real file needs a lock too, as appending.stet shows.
import varints { Encoding, LayoutWriter }

// Not `:grouped`, which can't be carried on once a run has left a short group.
const encoding = Encoding { layout: :gaps, scheme: :continuation }

// One run of the program. If it fails, the file is as it was.
fn append(edit file: List<u8>, timestamps: [u64]) {
  var writer = LayoutWriter<u64>.carry_on(encoding, file)
  writer.write_all(timestamps)
  file.extend(writer.finish())
}

fn main() {
  var file = List<u8>()  // No bytes are an empty list, so the first run is like the others.
  runs: List<List<u64>> = [[1000, 1005], [1010], [1300, 1300]]
  for timestamps in runs {
    append(edit file, timestamps)
    Console.print("{file.size} bytes: {encoding.decode(file)}")
  }

  append(edit file, [1299]) catch e { Console.print("with the clock set back: {e}") }

  file.push(0x85)  // As if a crash had cut an append short.
  append(edit file, [1400]) catch e { Console.print("with a damaged file: {e}") }
}
