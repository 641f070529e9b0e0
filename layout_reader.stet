part of varints

// Reads a whole input, which has to end where a number does.
pub fn Encoding.decode(self, bytes: [u8], strictness: Strictness = :strict) -> List<u64>
    fails Error {
  @decode_as<u64>(bytes, strictness)
}

// Like `decode`, for what `encode_signed` wrote.
pub fn Encoding.decode_signed(self, bytes: [u8], strictness: Strictness = :strict) -> List<Int>
    fails Error {
  @decode_as<Int>(bytes, strictness)
}

fn Encoding.decode_as<T: Integer>(self, bytes: [u8], strictness: Strictness) -> List<T>
    fails Error {
  var decoder = Decoder { scheme: @scheme, is_strict: strictness == :strict }
  var chain = Chain<T> { layout: @layout }, numbers = List<T>()
  decoder.read_chain(bytes, edit chain, edit numbers)
  decoder.check_end(bytes)
  numbers
}

// Like a `Reader`, in any layout. It's a `LayoutReader<u64>` or a `LayoutReader<Int>`, and gives
// only that kind of number.
pub type LayoutReader<T: Integer> { steps: Reader, chain: Chain<T> }

pub fn LayoutReader.new(encoding: Encoding, strictness: Strictness = :strict) -> LayoutReader<T> {
  LayoutReader {
    steps: Reader.new(encoding.scheme, strictness),
    chain: Chain { layout: encoding.layout },
  }
}

// Adds the next piece of the input. The reader keeps a copy until its numbers have been taken.
pub fn LayoutReader.push(edit self, piece: [u8]) { @steps.push(piece) }

// Returns the next number as soon as its last byte has been pushed.
pub fn LayoutReader.next(edit self) -> Step<T> fails Error {
  n = @steps.decoder.next_in_chain(@steps.buffer, edit @chain) else return :need_more
  :value(n)
}

// Appends every number that's ready, which is faster than calling `next` for each. If it fails, it
// has appended the numbers before the bad one.
pub fn LayoutReader.read_into(edit self, edit out: List<T>) fails Error {
  @steps.decoder.read_chain(@steps.buffer, edit @chain, edit out)
}

// How many bytes of the input the numbers that were taken have used.
pub fn LayoutReader.offset(self) -> Int { @steps.offset() }

// Call this when there's no more input. It fails unless the numbers that were taken are all of it.
pub fn LayoutReader.finish(self) fails Error {
  // A gap that overflows is a bad number, and not one that was left unread.
  var ahead = copy @steps.decoder, chain = copy @chain
  _ = ahead.next_in_chain(@steps.buffer, edit chain)
  @steps.finish()
}

// Like `next`, for the number that the next step leads to. It doesn't move past a gap that
// overflows.
inline fn Decoder.next_in_chain<T: Integer>(edit self, bytes: [u8], edit chain: Chain<T>) -> T?
    fails Error {
  require @at <= bytes.size

  var ahead = copy self
  step = try ahead.next(bytes)
  n = chain.number_after(step) else fail @error(:overflow, bytes)
  self = ahead
  chain.last = n
  n
}

// Like `read_all`, for the numbers that the steps lead to.
fn Decoder.read_chain<T: Integer>(edit self, bytes: [u8], edit chain: Chain<T>, edit out: List<T>)
    fails Error {
  require @at <= bytes.size

  // One number goes first, so that reading again after an overflow doesn't go over all the bytes.
  first = @next_in_chain(bytes, edit chain) else return
  out.push(first)
  @try_chain_run(bytes, edit chain, edit out)
  while @next_in_chain(bytes, edit chain) is some(n) {
    decreases bytes.size - @at
    invariant @at <= bytes.size

    out.push(n)
  }
}

// Reads every good step with the schemes' fast loops, and turns them into numbers in place. If a
// gap overflows, it changes nothing, since only `next_in_chain` can tell where that gap's bytes
// are.
fn Decoder.try_chain_run<T: Integer>(
  edit self,
  bytes: [u8],
  edit chain: Chain<T>,
  edit out: List<T>,
) {
  require @at <= bytes.size

  var ahead = copy self, later = copy chain
  start = out.size

  // It stops before a step that's refused, so the next read reports that.
  ahead.read_all(bytes, edit out, step => T.from_bits(step)) catch _ {}
  for at in start..out.size {
    n = later.number_after(out[at].bits()) else {
      out.truncate(start)
      return
    }

    out[at] = n
    later.last = n
  }

  self = ahead
  chain = later
}
