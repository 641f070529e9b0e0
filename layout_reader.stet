part of varints

// Reads a whole input, which has to end where a number does.
pub fn Encoding.decode(self, bytes: [u8], strictness: Strictness = :strict) -> List<u64>
    fails Error {
  spec start = layout_format.start<u64>(self, strictness == :strict, bytes)
  claim succeeds == (start.last().problem() is none)
  claim if succeeds { result == start.numbers() }
  claim if fails error { start.last().has_error(error) }
  claim never panics except [add_count]

  @decode_as<u64>(bytes, strictness)
}

// Like `decode`, for what `encode_signed` wrote.
pub fn Encoding.decode_signed(self, bytes: [u8], strictness: Strictness = :strict) -> List<Int>
    fails Error {
  spec start = layout_format.start<Int>(self, strictness == :strict, bytes)
  claim succeeds == (start.last().problem() is none)
  claim if succeeds { result == start.numbers() }
  claim if fails error { start.last().has_error(error) }
  claim never panics except [add_count]

  @decode_as<Int>(bytes, strictness)
}

fn Encoding.decode_as<T: Integer>(self, bytes: [u8], strictness: Strictness) -> List<T>
    fails Error {
  var decoder = Decoder { scheme: @scheme, is_strict: strictness == :strict }
  var chain = Chain<T> { layout: @layout }, numbers = List<T>()
  decoder.read_chain(bytes, edit chain, edit numbers)
  decoder.check_end(bytes)
  numbers
}

// Like a `Reader`, in any layout. It's a `LayoutReader<u64>` or a `LayoutReader<Int>`, and gives
// only that kind of number.
pub type LayoutReader<T: Integer> {
  reader: Reader,  // It gives the steps.
  chain: Chain<T>,
}

// What a reader stands for. Each method claims what it does to this.
internal spec fn LayoutReader.reading(self) -> Reading<T> {
  Reading { progress: @reader.progress(), chain: @chain }
}

pub fn LayoutReader.new(encoding: Encoding, strictness: Strictness = :strict) -> LayoutReader<T> {
  claim result.reading() == layout_format.start<T>(encoding, strictness == :strict, [])
  claim never panics

  LayoutReader {
    reader: Reader.new(encoding.scheme, strictness),
    chain: Chain { layout: encoding.layout },
  }
}

// Adds the next piece of the input. The reader keeps a copy until its numbers have been taken.
pub fn LayoutReader.push(edit self, piece: [u8]) {
  claim @reading() == (old self).reading().pushed(piece)
  claim never panics except [add_count]

  @reader.push(piece)
}

// Returns the next number as soon as its last byte has been pushed.
pub fn LayoutReader.next(edit self) -> Step<T> fails Error {
  spec before = (old self).reading()
  claim @reading() == before.next()
  claim fails == before.is_refused()
  claim if fails error { before.has_error(error) }
  claim if succeeds {
    if before.number() is some(n) { result == :value(n) } else { result == :need_more }
  }

  claim never panics except [add_count]

  n = @reader.decoder.next_in_chain(@reader.buffer, edit @chain) else return :need_more
  :value(n)
}

// Appends every number that's ready, which is faster than calling `next` for each. If it fails, it
// has appended the numbers before the bad one.
pub fn LayoutReader.read_into(edit self, edit out: List<T>) fails Error {
  spec before = (old self).reading()
  claim @reading() == before.last()
  claim out == old out + before.numbers()
  claim fails == before.last().is_refused()
  claim if fails error { before.last().has_error(error) }
  claim never panics except [add_count]

  @reader.decoder.read_chain(@reader.buffer, edit @chain, edit out)
}

// How many bytes of the input the numbers that were taken have used.
pub fn LayoutReader.offset(self) -> Int {
  claim result == @reading().progress.offset()
  claim never panics except [add_count]

  @reader.offset()
}

// Call this when there's no more input. It fails unless the numbers that were taken are all of it.
pub fn LayoutReader.finish(self) fails Error {
  claim succeeds == (@reading().problem() is none)
  claim if fails error { @reading().has_error(error) }
  claim never panics except [add_count]

  // A gap that overflows is a bad number, and not one that was left unread.
  var ahead = copy @reader.decoder, chain = copy @chain
  _ = ahead.next_in_chain(@reader.buffer, edit chain)
  @reader.finish()
}
