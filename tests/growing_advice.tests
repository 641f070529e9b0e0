import varints { LayoutWriter, price_layouts }

test "a file that follows the advice can have one timestamp added on each run" {
  timestamps = List.filled_by(100, i => u64(1_800_000_000_000 + 60_000 * i))
  encoding = price_layouts(timestamps).recommended()
  var file = List<u8>()
  for timestamp in timestamps {
    var writer = LayoutWriter<u64>.carry_on(encoding, file)
    writer.write(timestamp)
    file.extend(writer.finish())
  }

  expect file.size == 303
  expect encoding.decode(file) == timestamps
}
