part of varints

// Writes a list whose numbers arrive a few at a time. Give it numbers, take the bytes that are
// ready whenever you like, and call `finish` when the list ends. Together, those bytes are what
// `encode` gives for the whole list. Without `finish`, the numbers that are held back are lost.
//
// It's unique so that `finish` uses it up. Otherwise `finish` would be given a copy, and its caller
// could write on after a short group.
pub unique type Writer {
  scheme: Scheme,
  ready: List<u8> = [],  // The bytes that haven't been taken.
  group: [u64; group_size] = [0; group_size],
  held: grouped.Slot = 0,  // How many numbers at the start of `group` are waiting for it to fill.
}
  claim @scheme == :grouped or @held == 0

pub fn Writer.new(scheme: Scheme) -> Writer { Writer { scheme } }

// Adds the next number.
pub inline fn Writer.write(edit self, n: u64) {
  match @scheme {
    :continuation => continuation.write(edit @ready, n)
    :prefix => prefix.write(edit @ready, n)
    :grouped => {
      @group[@held] = n
      @held = (@held + 1) % group_size
      if @held == 0 { grouped.write(edit @ready, @group, group_size) }
    }
  }
}

// Like `write`, for a signed number. Signed and unsigned numbers may be mixed.
pub fn Writer.write_signed(edit self, n: Int) { @write(zigzag(n)) }

// Adds a batch of any size.
pub fn Writer.write_all(edit self, numbers: [u64]) {
  for n in numbers { @write(n) }
}

// Like `write_all`, for signed numbers.
pub fn Writer.write_all_signed(edit self, numbers: [Int]) {
  for n in numbers { @write(zigzag(n)) }
}

// Hands out the bytes that are ready, which may be none. They're final, and aren't given again.
pub fn Writer.take_bytes(edit self) -> List<u8> { @ready.take() }

// How many numbers have no bytes yet, because their group isn't full. That's 0 to 3 in the grouped
// scheme, and always 0 in the others.
pub fn Writer.held_back(self) -> Int { @held }

// Hands out all that hasn't been taken, with any short last group. A program that uses the writer
// after this doesn't compile.
pub fn Writer.finish(take self) -> List<u8> {
  var bytes = take @ready
  if @held > 0 { grouped.write(edit bytes, @group, @held) }
  bytes
}
