part of proved

// Whether the front can be carried on, and its numbers and then those that are handed back are all
// that a strict reader gets from the stored bytes.
fn cut_loses_nothing<T: Integer>(encoding: Encoding, stored: [u8]) -> Bool {
  claim result

  cut = Cut<T>.find(encoding, stored) catch _ { return true }
  front = stored[..cut.size]
  var whole = List<T>(), kept = List<T>()
  read_layout_by([], encoding, :strict, stored, edit whole) catch _ {}
  proof layout_format.front_is_spelled<T>(encoding, stored, cut.count)
  proof layout_format.spelling_is_read(encoding, true, front, whole[..cut.count])
  read_layout_by([], encoding, :strict, front, edit kept) catch _ { return false }
  refusal_of<T>(encoding, front) == :none_at_all
    and kept.size == cut.count
    and kept + cut.after == whole
    and cut.after.size <= if encoding.scheme == :grouped { 3 } else { 0 }
}

// Whether the cut keeps the first `size` bytes, if those can be carried on.
fn cut_keeps_front<T: Integer>(encoding: Encoding, stored: [u8], size: Size) -> Bool {
  require size <= stored.size

  claim result

  cut = Cut<T>.find(encoding, stored) catch _ { return true }
  if refusal_of<T>(encoding, stored[..size]) != :none_at_all { return true }
  spec start = layout_format.start<T>(encoding, true, stored)
  spec front = layout_format.start<T>(encoding, true, stored[..size])
  spec (numbers, early) = (start.numbers(), front.numbers())
  prove front.pushed(stored[size..]) == start
  proof layout_format.more_keeps_numbers(front, stored[size..])
  proof layout_format.only_spelling_is_read<T>(encoding, stored[..size])
  proof layout_format.spellings_join(encoding, early, numbers[early.size..cut.count])
  size <= cut.size
}

// Whether finding the cut fails just when reading meets a bad number, and with the same error.
fn cut_fails_as_reading<T: Integer>(encoding: Encoding, stored: [u8]) -> Bool {
  claim result

  var numbers = List<T>(), bad: Error? = none
  read_layout_by([], encoding, :strict, stored, edit numbers) catch error {
    if error.problem != :truncated { bad = error }
  }

  _ = Cut<T>.find(encoding, stored) catch error { return bad == error }
  bad is none
}
