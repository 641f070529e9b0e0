part of varints

// Reads a whole input, which has to end where a number does.
pub fn decode(scheme: Scheme, bytes: [u8], strictness: Strictness = :strict) -> List<u64>
    fails Error {
  spec start = format.start(scheme, strictness == :strict, bytes)
  claim succeeds == (start.last().cursor.problem() is none)
  claim if succeeds { result == start.cursor.numbers() }
  claim if fails error { start.last().has_error(error) }
  claim never panics except [add_count]

  decode_by(scheme, bytes, strictness, n => n)
}

// Like `decode`, for what `encode_signed` wrote.
pub fn decode_signed(scheme: Scheme, bytes: [u8], strictness: Strictness = :strict) -> List<Int>
    fails Error {
  spec start = format.start(scheme, strictness == :strict, bytes)
  claim succeeds == (start.last().cursor.problem() is none)
  claim if succeeds { result == start.cursor.numbers().map(unzigzag) }
  claim if fails error { start.last().has_error(error) }
  claim never panics except [add_count]

  decode_by(scheme, bytes, strictness, unzigzag)
}

fn decode_by<T: Plain>(
  scheme: Scheme,
  bytes: [u8],
  strictness: Strictness,
  from_unsigned: pure fn(u64) -> T,
) -> List<T> fails Error {
  var decoder = Decoder { scheme, is_strict: strictness == :strict }, numbers = List<T>()
  decoder.read_all(bytes, edit numbers, from_unsigned)
  decoder.check_end(bytes)
  numbers
}

// A place between two numbers. It moves only when a whole number has been read, so a read that ran
// out of bytes can be tried again when there are more.
type Decoder {
  scheme: Scheme,
  is_strict: Bool,
  dropped: Count = 0,  // How many bytes of the input came before those that it's given now.
  at: Size = 0,
  count: Count = 0,  // How many numbers have been read.
  control: u8 = 0,   // The latest control byte. It stays 0 in a scheme that has none.
}
  claim @scheme == :grouped or @control == 0

// What a decoder stands for, given the bytes after those that it dropped.
spec fn Decoder.progress(self, bytes: [u8]) -> Progress {
  slot = @count % group_size
  cursor = Cursor {
    scheme: @scheme,
    is_strict: @is_strict,
    rest: bytes[min(@at, bytes.size)..],
    codes: if @scheme == :grouped and slot > 0 { grouped.codes_in(@control)[slot..] } else { [] },
  }

  Progress { cursor, size: @dropped + bytes.size, count: @count }
}

// Under `:grouped`, the next number's place in its group.
inline fn Decoder.slot(self) -> grouped.Slot { @count % group_size }

// Whether the numbers so far end in a short group, which a writer can't carry on from.
inline fn Decoder.is_inside_group(self) -> Bool { @scheme == :grouped and @slot() != 0 }

// Appends numbers until the bytes run out, or one is refused.
fn Decoder.read_all<T: Plain>(
  edit self,
  bytes: [u8],
  edit out: List<T>,
  from_unsigned: pure fn(u64) -> T,
) fails Error {
  require @at <= bytes.size

  claim terminates
  claim never panics except [add_count]

  spec start = (old self).progress(bytes)
  spec all = old out + start.cursor.numbers().map(from_unsigned)
  claim identical(out, all)
  claim @progress(bytes) == start.last() and @at <= bytes.size
  claim fails == start.last().cursor.is_refused()
  claim if fails error { start.last().has_error(error) }

  loop {
    decreases bytes.size - @at
    invariant @at <= bytes.size
    invariant identical(out + @progress(bytes).cursor.numbers().map(from_unsigned), all)
    invariant @progress(bytes).last() == start.last()

    // A scheme's fast loop does most of the work, and `next` does what it leaves.
    before = out.size
    match @scheme {
      :continuation => @at = continuation.read_run(bytes, @at, @is_strict, edit out, from_unsigned)
      :prefix => @at = prefix.read_run(bytes, @at, @is_strict, edit out, from_unsigned)
      :grouped => if not @is_inside_group() {
        @at = grouped.read_run(bytes, @at, @is_strict, edit out, from_unsigned)
      }
    }

    @count = add_count(@count, out.size - before)
    prove identical(out + @progress(bytes).cursor.numbers().map(from_unsigned), all)
    prove @progress(bytes).last() == start.last()
    n = @next(bytes) else return
    out.push(from_unsigned(n))
  }
}

// Returns the next number, or none if the bytes end before it does.
inline fn Decoder.next(edit self, bytes: [u8]) -> u64? fails Error {
  require @at <= bytes.size

  claim if succeeds and result is not none { @at > old @at } else { identical(self, old self) }

  spec before = (old self).progress(bytes)
  claim @progress(bytes) == before.next()
  claim fails == before.cursor.is_refused()
  claim if fails error { before.has_error(error) }
  claim if succeeds { result == before.cursor.numbers().first() }

  start = @next_start(bytes)
  control = if start > @at { bytes[@at] } else { @control }
  scan: Scan = match @scheme {
    :continuation => continuation.read(bytes, start, @is_strict)
    :prefix => prefix.read(bytes, start, @is_strict)
    :grouped => grouped.read(bytes, start, control, @slot(), @is_strict)
  }

  proof scan_is_next(self, bytes)
  prove scan == before.cursor.scan()
  match scan {
    :number(n, size) => {
      @at = start + size
      @count = add_count(@count, 1)
      @control = control
      n
    }
    :short => none
    :padded => fail @error(:padded, bytes)
    :overflow => fail @error(:overflow, bytes)
  }
}

// Where the next number's own bytes start, which is past a control byte if one comes first.
inline fn Decoder.next_start(self, bytes: [u8]) -> Size {
  is_at_control = @scheme == :grouped and not @is_inside_group() and @at < bytes.size
  if is_at_control { @at + 1 } else { @at }
}

// Fails unless the input may end here. It's for when `next` has returned none.
fn Decoder.check_end(self, bytes: [u8]) fails Error {
  spec here = @progress(bytes)
  proved require @at <= bytes.size and here.cursor.scan() == :short

  claim succeeds == (here.cursor.problem() is none)
  claim if fails error { here.has_error(error) }

  is_number_promised = @is_inside_group() and grouped.codes_from(@control, @slot()) != 0
  if @at < bytes.size or is_number_promised { fail @error(:truncated, bytes) }
}

fn Decoder.error(self, problem: Problem, bytes: [u8]) -> Error {
  Error { problem, offset: add_count(@dropped, @next_start(bytes)), index: @count }
}

// What a decoder and a chain stand for together.
spec fn Decoder.reading<T: Integer>(self, bytes: [u8], chain: Chain<T>) -> Reading<T> {
  Reading { progress: @progress(bytes), chain }
}

// Like `next`, for the number that the next step leads to. It doesn't move past a gap that
// overflows.
inline fn Decoder.next_in_chain<T: Integer>(edit self, bytes: [u8], edit chain: Chain<T>) -> T?
    fails Error {
  require @at <= bytes.size

  claim @at <= bytes.size
  claim if succeeds and result is not none { @at > old @at }

  spec before = (old self).reading(bytes, old chain)
  claim @reading(bytes, chain) == before.next()
  claim fails == before.is_refused()
  claim if fails error { before.has_error(error) }
  claim if succeeds { result == before.number() }

  var ahead = copy self
  step = try ahead.next(bytes)
  n = chain.number_after(step) else fail @error(:overflow, bytes)
  self = ahead
  chain.last = n
  n
}

// Like `read_all`, for the numbers that the steps lead to.
fn Decoder.read_chain<T: Integer>(edit self, bytes: [u8], edit chain: Chain<T>, edit out: List<T>)
    fails Error {
  require @at <= bytes.size

  spec start = (old self).reading(bytes, old chain)
  spec all = old out + start.numbers()
  claim out == all
  claim @reading(bytes, chain) == start.last() and @at <= bytes.size
  claim fails == start.last().is_refused()
  claim if fails error { start.last().has_error(error) }

  // One number goes first, so that reading again after an overflow doesn't go over all the bytes.
  first = @next_in_chain(bytes, edit chain) else return
  out.push(first)
  @try_chain_run(bytes, edit chain, edit out)
  while @next_in_chain(bytes, edit chain) is some(n) {
    decreases bytes.size - @at
    invariant @at <= bytes.size
    invariant out + @reading(bytes, chain).numbers() == all
    invariant @reading(bytes, chain).last() == start.last()

    out.push(n)
  }
}

// Reads every good step with the schemes' fast loops, and turns them into numbers in place. If a
// gap overflows, it changes nothing, since only `next_in_chain` can tell where that gap's bytes
// are.
fn Decoder.try_chain_run<T: Integer>(
  edit self,
  bytes: [u8],
  edit chain: Chain<T>,
  edit out: List<T>,
) {
  require @at <= bytes.size

  // What it appends, and what it leaves, are all that reading one number at a time would give.
  spec before = (old self).reading(bytes, old chain)
  claim out + @reading(bytes, chain).numbers() == old out + before.numbers()
  claim @reading(bytes, chain).last() == before.last() and @at <= bytes.size

  var ahead = copy self, later = copy chain
  start = out.size

  // It stops before a step that's refused, so the next read reports that.
  ahead.read_all(bytes, edit out, step => T.from_bits(step)) catch _ {}
  spec steps = before.progress.cursor.numbers()
  for at in start..out.size {
    // From `at` on, the list still holds steps. Before it, they've been turned into numbers.
    invariant every i in at..out.size { out[i].bits() == steps[i - start] }
    invariant later == chain.after(out[start..], at - start)
    invariant every i in 0..at - start {
      chain.after(out[start..], i).number_after(steps[i]) == out[start + i]
    }

    n = later.number_after(out[at].bits()) else {
      out.truncate(start)
      return
    }

    out[at] = n
    later.last = n
  }

  proof layout_format.steps_are_read(before, out[start..])
  self = ahead
  chain = later
}
