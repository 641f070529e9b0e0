test "a reader that keeps up holds little more than one piece" {
  scheme = each(Scheme.all)
  var reader = Reader.new(scheme)
  for piece in encode(scheme, List.filled(2_000, u64.max_value())).chunks(64) {
    reader.push(piece)
    expect reader.buffer.size <= 2 * (64 + 10)
    while reader.next() is :value(_) {}
  }
}

test "a reader that lags behind moves no more bytes than it has read" {
  scheme = each(Scheme.all)
  var reader = Reader.new(scheme), moved = 0
  for piece in encode(scheme, List.filled(2_000, u64(1))).chunks(4) {
    before = reader.decoder.dropped
    reader.push(piece)
    if reader.decoder.dropped > before { moved += reader.buffer.size - piece.size }
    expect reader.next() == :value(1)
    expect moved <= reader.offset()
  }
}

test "a writer keeps no bytes that have been taken" {
  var writer = Writer.new(each(Scheme.all))
  for batch in List.filled(2_000, u64.max_value()).chunks(7) {
    writer.write_all(batch)
    _ = writer.take_bytes()
    expect writer.ready.is_empty()
  }
}
