part of varints

// Writes a list whose numbers arrive a few at a time. Give it numbers, take the bytes that are
// ready whenever you like, and call `finish` when the list ends. Together, those bytes are what
// `encode` gives for the whole list. Without `finish`, the numbers that are held back are lost.
//
// It's unique so that `finish` uses it up. Otherwise `finish` would be given a copy, and its caller
// could write on after a short group.
pub unique type Writer {
  scheme: Scheme,
  ready: List<u8> = [],  // The bytes that haven't been taken.
  group: [u64; group_size] = [0; group_size],
  held: grouped.Slot = 0,  // How many numbers at the start of `group` are waiting for it to fill.
}
  claim @scheme == :grouped or @held == 0

// What a writer stands for. Each method claims what it does to this.
internal spec fn Writer.backlog(self) -> Backlog {
  Backlog { scheme: @scheme, ready: @ready, held: @group[..@held] }
}

pub fn Writer.new(scheme: Scheme) -> Writer {
  claim result.backlog() == Backlog { scheme, ready: [], held: [] }
  claim never panics

  Writer { scheme }
}

// Adds the next number.
pub inline fn Writer.write(edit self, n: u64) {
  claim @backlog() == (old self).backlog().given([n])
  claim never panics

  spec all = @backlog().held + [n]
  proof format.group_is_spelled(all, all)
  match @scheme {
    :continuation => continuation.write(edit @ready, n)
    :prefix => prefix.write(edit @ready, n)
    :grouped => {
      @group[@held] = n
      @held = (@held + 1) % group_size
      if @held == 0 { grouped.write(edit @ready, @group, group_size) }
    }
  }
}

// Like `write`, for a signed number. Signed and unsigned numbers may be mixed.
pub fn Writer.write_signed(edit self, n: Int) {
  claim @backlog() == (old self).backlog().given([zigzag(n)])
  claim never panics

  @write(zigzag(n))
}

// Adds a batch of any size.
pub fn Writer.write_all(edit self, numbers: [u64]) {
  claim @backlog() == (old self).backlog().given(numbers)
  claim never panics

  @write_by(numbers, n => n)
}

// Like `write_all`, for signed numbers.
pub fn Writer.write_all_signed(edit self, numbers: [Int]) {
  claim @backlog() == (old self).backlog().given(numbers.map(zigzag))
  claim never panics

  @write_by(numbers, zigzag)
}

fn Writer.write_by<T>(edit self, numbers: [T], to_unsigned: pure fn(T) -> u64) {
  spec before = (old self).backlog()
  spec all = numbers.map(to_unsigned)
  claim @backlog() == before.given(all)

  for index, n in numbers {
    invariant @backlog() == before.given(all[..index])

    proof format.batches_join(before, all[..index], [all[index]])
    @write(to_unsigned(n))
  }
}

// Hands out the bytes that are ready, which may be none. They're final, and aren't given again.
pub fn Writer.take_bytes(edit self) -> List<u8> {
  claim result == (old self).backlog().ready
  claim @backlog() == Backlog { ..(old self).backlog(), ready: [] }
  claim never panics

  @ready.take()
}

// How many numbers have no bytes yet, because their group isn't full. That's 0 to 3 in the grouped
// scheme, and always 0 in the others.
pub fn Writer.held_back(self) -> Int {
  claim result == @backlog().held.size
  claim never panics

  @held
}

// Hands out all that hasn't been taken, with any short last group. A program that uses the writer
// after this doesn't compile.
pub fn Writer.finish(take self) -> List<u8> {
  spec before = (old self).backlog()
  claim result == before.ready + format.spelling(before.scheme, before.held)
  claim never panics

  var bytes = take @ready
  if @held > 0 {
    proof format.group_is_spelled(before.held, before.held)
    grouped.write(edit bytes, @group, @held)
  }

  bytes
}
