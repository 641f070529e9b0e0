part of varints

// The calls that `Decoder.next` makes find what the format says comes next.
proof fn scan_is_next(decoder: Decoder, bytes: [u8]) {
  require decoder.at <= bytes.size

  spec start = decoder.next_start(bytes)
  spec control = if start > decoder.at { bytes[decoder.at] } else { decoder.control }
  spec slot = decoder.slot()
  spec cursor = decoder.progress(bytes).cursor
  claim cursor.opened().rest == bytes[start..]
  claim cursor.scan() == match decoder.scheme {
    :continuation => continuation.read(bytes, start, decoder.is_strict)
    :prefix => prefix.read(bytes, start, decoder.is_strict)
    :grouped => grouped.read(bytes, start, control, slot, decoder.is_strict)
  }

  continuation.read_is_scan(bytes, start, decoder.is_strict)
  prefix.read_is_scan(bytes, start, decoder.is_strict)
  grouped.read_is_scan(bytes, start, control, slot, decoder.is_strict)
}
