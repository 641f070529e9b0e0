test "a reader that keeps up holds little more than one piece" {
  scheme = each(Scheme.all)
  var reader = Reader.new(scheme)
  for piece in encode(scheme, List.filled(2_000, u64.max_value())).chunks(64) {
    reader.push(piece)
    expect reader.buffer.size <= 2 * (64 + 10)
    while reader.next() is :value(_) {}
  }
}
