part of varints

// Reads an input that arrives in pieces, which may be cut anywhere. Push a piece, take numbers
// until it asks for more, and call `finish` when the input ends. Only `finish` can tell that the
// last number was cut short, and a cut between two numbers can go unnoticed. A reader never moves
// past a bad number, so every later read fails in the same way.
pub type Reader { decoder: Decoder, buffer: List<u8> }
  claim @decoder.at <= @buffer.size

pub type Step<T> = value(T) | need_more

// What a reader stands for. Each method claims what it does to this, so none depends on the buffer.
internal spec fn Reader.progress(self) -> Progress { @decoder.progress(@buffer) }

pub fn Reader.new(scheme: Scheme, strictness: Strictness = :strict) -> Reader {
  claim result.progress() == format.start(scheme, strictness == :strict, [])

  Reader { decoder: Decoder { scheme, is_strict: strictness == :strict }, buffer: [] }
}

// Adds the next piece of the input. The reader keeps a copy until its numbers have been taken.
pub fn Reader.push(edit self, piece: [u8]) {
  claim @progress() == (old self).progress().pushed(piece)
  claim never panics except [add_count]

  // If it drops any bytes, and so moves the others down, it moves no more than it drops.
  claim @decoder.dropped == old @decoder.dropped
    or @buffer.size - piece.size <= @decoder.dropped - old @decoder.dropped

  // Waiting until half has been read keeps the cost linear, if the caller's reads lag behind.
  used = @decoder.at
  if used >= @buffer.size - used {
    @buffer.remove_range(0, used)
    @decoder.dropped = add_count(@decoder.dropped, used)
    @decoder.at = 0
  }

  @buffer.extend(piece)
}

// Returns the next number as soon as its last byte has been pushed.
pub fn Reader.next(edit self) -> Step<u64> fails Error {
  spec before = (old self).progress()
  claim @progress() == before.next()
  claim fails == before.cursor.is_refused()
  claim if fails error { before.has_error(error) }
  claim if succeeds {
    if before.cursor.scan() is :number(n, _) { result == :value(n) } else { result == :need_more }
  }

  claim never panics except [add_count]

  if @decoder.next(@buffer) is some(n) { :value(n) } else { :need_more }
}

// Like `next`, for a signed number.
pub fn Reader.next_signed(edit self) -> Step<Int> fails Error {
  spec before = (old self).progress()
  claim @progress() == before.next()
  claim fails == before.cursor.is_refused()
  claim if fails error { before.has_error(error) }
  claim if succeeds {
    if before.cursor.scan() is :number(n, _) {
      result == :value(unzigzag(n))
    } else {
      result == :need_more
    }
  }

  claim never panics except [add_count]

  if @decoder.next(@buffer) is some(n) { :value(unzigzag(n)) } else { :need_more }
}

// Appends every number that's ready, which is faster than calling `next` for each. If it fails, it
// has appended the numbers before the bad one.
pub fn Reader.read_into(edit self, edit out: List<u64>) fails Error {
  spec before = (old self).progress()
  claim @progress() == before.last()
  claim out == old out + before.cursor.numbers()
  claim fails == before.last().cursor.is_refused()
  claim if fails error { before.last().has_error(error) }
  claim never panics except [add_count]

  @decoder.read_all(@buffer, edit out, n => n)
}

// Like `read_into`, for signed numbers.
pub fn Reader.read_signed_into(edit self, edit out: List<Int>) fails Error {
  spec before = (old self).progress()
  claim @progress() == before.last()
  claim out == old out + before.cursor.numbers().map(unzigzag)
  claim fails == before.last().cursor.is_refused()
  claim if fails error { before.last().has_error(error) }
  claim never panics except [add_count]

  @decoder.read_all(@buffer, edit out, unzigzag)
}

// How many bytes of the input the numbers that were taken have used.
pub fn Reader.offset(self) -> Int {
  claim result == @progress().offset()
  claim never panics except [add_count]

  add_count(@decoder.dropped, @decoder.at)
}

// Call this when there's no more input. It fails unless the numbers that were taken are all of it.
pub fn Reader.finish(self) fails Error {
  claim succeeds == (@progress().cursor.problem() is none)
  claim if fails error { @progress().has_error(error) }
  claim never panics except [add_count]

  var ahead = copy @decoder
  if ahead.next(@buffer) is not none { fail @decoder.error(:unread, @buffer) }
  @decoder.check_end(@buffer)
}
