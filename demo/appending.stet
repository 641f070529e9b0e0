// Adds numbers to the list in a real file, which is made if it's missing.
//
//     stet run demo/appending.stet -- FILE NUMBER...
import cli
import io
import varints { Encoding, LayoutWriter }

const encoding = Encoding { layout: :gaps, scheme: :continuation }

// Adds numbers to a stored list.
data Options { file: cli.File, numbers: List<u64> }

Options is cli.Cli { file as "FILE", numbers as "NUMBER" }

fn append(path: Path, numbers: [u64]) {
  file = io.open_to_write(path)
  var writer = LayoutWriter<u64>.carry_on(encoding, file.read_all())
  writer.write_all(numbers)
  file.add(writer.finish())
  file.sync()
}

fn main() {
  options = cli.read<Options>("appending")
  append(options.file.path(), options.numbers)
}
