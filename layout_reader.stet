part of varints

// Reads a whole input, which has to end where a number does.
pub fn Encoding.decode(self, bytes: [u8], strictness: Strictness = :strict) -> List<u64>
    fails Error {
  spec start = layout_format.start<u64>(self, strictness == :strict, bytes)
  claim succeeds == (start.last().problem() is none)
  claim if succeeds { result == start.numbers() }
  claim if fails error { start.last().has_error(error) }
  claim never panics except [add_count]

  @decode_as<u64>(bytes, strictness)
}

// Like `decode`, for what `encode_signed` wrote.
pub fn Encoding.decode_signed(self, bytes: [u8], strictness: Strictness = :strict) -> List<Int>
    fails Error {
  spec start = layout_format.start<Int>(self, strictness == :strict, bytes)
  claim succeeds == (start.last().problem() is none)
  claim if succeeds { result == start.numbers() }
  claim if fails error { start.last().has_error(error) }
  claim never panics except [add_count]

  @decode_as<Int>(bytes, strictness)
}

fn Encoding.decode_as<T: Integer>(self, bytes: [u8], strictness: Strictness) -> List<T>
    fails Error {
  var decoder = Decoder { scheme: @scheme, is_strict: strictness == :strict }
  var chain = Chain<T> { layout: @layout }, numbers = List<T>()
  decoder.read_chain(bytes, edit chain, edit numbers)
  decoder.check_end(bytes)
  numbers
}

// Like a `Reader`, in any layout. It's a `LayoutReader<u64>` or a `LayoutReader<Int>`, and gives
// only that kind of number.
pub type LayoutReader<T: Integer> {
  reader: Reader,  // It gives the steps.
  chain: Chain<T>,
}

// What a reader stands for. Each method claims what it does to this.
internal spec fn LayoutReader.reading(self) -> Reading<T> {
  Reading { progress: @reader.progress(), chain: @chain }
}

pub fn LayoutReader.new(encoding: Encoding, strictness: Strictness = :strict) -> LayoutReader<T> {
  claim result.reading() == layout_format.start<T>(encoding, strictness == :strict, [])
  claim never panics

  LayoutReader {
    reader: Reader.new(encoding.scheme, strictness),
    chain: Chain { layout: encoding.layout },
  }
}

// Adds the next piece of the input. The reader keeps a copy until its numbers have been taken.
pub fn LayoutReader.push(edit self, piece: [u8]) {
  claim @reading() == (old self).reading().pushed(piece)
  claim never panics except [add_count]

  @reader.push(piece)
}

// Returns the next number as soon as its last byte has been pushed.
pub fn LayoutReader.next(edit self) -> Step<T> fails Error {
  spec before = (old self).reading()
  claim @reading() == before.next()
  claim fails == before.is_refused()
  claim if fails error { before.has_error(error) }
  claim if succeeds {
    if before.number() is some(n) { result == :value(n) } else { result == :need_more }
  }

  claim never panics except [add_count]

  n = @reader.decoder.next_in_chain(@reader.buffer, edit @chain) else return :need_more
  :value(n)
}

// Appends every number that's ready, which is faster than calling `next` for each. If it fails, it
// has appended the numbers before the bad one.
pub fn LayoutReader.read_into(edit self, edit out: List<T>) fails Error {
  spec before = (old self).reading()
  claim @reading() == before.last()
  claim out == old out + before.numbers()
  claim fails == before.last().is_refused()
  claim if fails error { before.last().has_error(error) }
  claim never panics except [add_count]

  @reader.decoder.read_chain(@reader.buffer, edit @chain, edit out)
}

// How many bytes of the input the numbers that were taken have used.
pub fn LayoutReader.offset(self) -> Int {
  claim result == @reading().progress.offset()
  claim never panics except [add_count]

  @reader.offset()
}

// Call this when there's no more input. It fails unless the numbers that were taken are all of it.
pub fn LayoutReader.finish(self) fails Error {
  claim succeeds == (@reading().problem() is none)
  claim if fails error { @reading().has_error(error) }
  claim never panics except [add_count]

  // A gap that overflows is a bad number, and not one that was left unread.
  var ahead = copy @reader.decoder, chain = copy @chain
  _ = ahead.next_in_chain(@reader.buffer, edit chain)
  @reader.finish()
}

spec fn Decoder.reading<T: Integer>(self, bytes: [u8], chain: Chain<T>) -> Reading<T> {
  Reading { progress: @progress(bytes), chain }
}

// Like `next`, for the number that the next step leads to. It doesn't move past a gap that
// overflows.
inline fn Decoder.next_in_chain<T: Integer>(edit self, bytes: [u8], edit chain: Chain<T>) -> T?
    fails Error {
  require @at <= bytes.size

  claim @at <= bytes.size
  claim if succeeds and result is not none { @at > old @at }

  spec before = (old self).reading(bytes, old chain)
  claim @reading(bytes, chain) == before.next()
  claim fails == before.is_refused()
  claim if fails error { before.has_error(error) }
  claim if succeeds { result == before.number() }

  var ahead = copy self
  step = try ahead.next(bytes)
  n = chain.number_after(step) else fail @error(:overflow, bytes)
  self = ahead
  chain.last = n
  n
}

// Like `read_all`, for the numbers that the steps lead to.
fn Decoder.read_chain<T: Integer>(edit self, bytes: [u8], edit chain: Chain<T>, edit out: List<T>)
    fails Error {
  require @at <= bytes.size

  spec start = (old self).reading(bytes, old chain)
  spec all = old out + start.numbers()
  claim out == all
  claim @reading(bytes, chain) == start.last() and @at <= bytes.size
  claim fails == start.last().is_refused()
  claim if fails error { start.last().has_error(error) }

  // One number goes first, so that reading again after an overflow doesn't go over all the bytes.
  first = @next_in_chain(bytes, edit chain) else return
  out.push(first)
  @try_chain_run(bytes, edit chain, edit out)
  while @next_in_chain(bytes, edit chain) is some(n) {
    decreases bytes.size - @at
    invariant @at <= bytes.size
    invariant out + @reading(bytes, chain).numbers() == all
    invariant @reading(bytes, chain).last() == start.last()

    out.push(n)
  }
}

// Reads every good step with the schemes' fast loops, and turns them into numbers in place. If a
// gap overflows, it changes nothing, since only `next_in_chain` can tell where that gap's bytes
// are.
fn Decoder.try_chain_run<T: Integer>(
  edit self,
  bytes: [u8],
  edit chain: Chain<T>,
  edit out: List<T>,
) {
  require @at <= bytes.size

  // What it appends, and what it leaves, are all that reading one number at a time would give.
  spec before = (old self).reading(bytes, old chain)
  claim out + @reading(bytes, chain).numbers() == old out + before.numbers()
  claim @reading(bytes, chain).last() == before.last() and @at <= bytes.size

  var ahead = copy self, later = copy chain
  start = out.size

  // It stops before a step that's refused, so the next read reports that.
  ahead.read_all(bytes, edit out, step => T.from_bits(step)) catch _ {}
  spec steps = before.progress.cursor.numbers()
  for at in start..out.size {
    // From `at` on, the list still holds steps. Before it, they've been turned into numbers.
    invariant every i in at..out.size { out[i].bits() == steps[i - start] }
    invariant later == chain.after(out[start..], at - start)
    invariant every i in 0..at - start {
      chain.after(out[start..], i).number_after(steps[i]) == out[start + i]
    }

    n = later.number_after(out[at].bits()) else {
      out.truncate(start)
      return
    }

    out[at] = n
    later.last = n
  }

  proof layout_format.steps_are_read(before, out[start..])
  self = ahead
  chain = later
}
