// Adds numbers to the list in a real file, which is made if it's missing. Runs at the same time
// take turns, and each mends any end that a crash has cut short. It keeps no checksum, so it can't
// notice bytes that were changed, or that a power cut has zeroed.
//
//     stet run demo/appending.stet -- FILE NUMBER...
import cli
import io
import varints { Cut, Encoding, LayoutWriter }

// Not `:grouped`, where each run would cut off a short last group and write it again. A crash in
// between would lose those numbers.
const encoding = Encoding { layout: :gaps, scheme: :continuation }

// Adds numbers to a stored list.
data Options { file: cli.File, numbers: List<u64> }

Options is cli.Cli { file as "FILE", numbers as "NUMBER" }

// To retry after a failure, call this again. Never append the same bytes twice, since they're steps
// from what the file held when they were made.
fn append(path: Path, numbers: [u64]) {
  var log = io.open_appender(path)  // This locks the file until the function ends.
  stored = log.file.read_all()
  cut = Cut<u64>.find(encoding, stored)

  // The bytes are made before the file is touched, so a fall leaves it as it was.
  var writer = LayoutWriter<u64>.carry_on(encoding, stored[..cut.size])
  writer.write_all(cut.after)
  writer.write_all(numbers)

  if cut.size < stored.size {
    log.cut_to(cut.size)
    log.sync()  // Or a power cut could bring back the old end in place of the first new bytes.
  }

  log.add(writer.finish())
  log.sync()
}

fn main() {
  options = cli.read<Options>("appending")
  append(options.file.path(), options.numbers)
}
