// What a whole input means, in plain terms. The code's claims say that it follows this, and none of
// it is compiled. Each scheme's `scan` and `spelling` say the same of one number.
part proofs/format

import ./schemes/continuation
import ./schemes/grouped { Code, group_size }
import ./schemes/prefix
import ./schemes/words { Scan }
import ./varints { Error, Problem, Scheme }

// The bytes for a list.
pub spec fn spelling(scheme: Scheme, numbers: [u64]) -> List<u8> { spelling_in(scheme, numbers, 0) }

// The same, where the latest control byte has codes for `open_slots` more numbers.
spec fn spelling_in(scheme: Scheme, numbers: [u64], open_slots: Int) -> List<u8> {
  decreases numbers.size

  if numbers.size == 0 { return [] }
  (n, later) = (numbers[0], numbers[1..])
  match scheme {
    :continuation => continuation.spelling(n) + spelling_in(scheme, later, 0)
    :prefix => prefix.spelling(n) + spelling_in(scheme, later, 0)
    :grouped => if open_slots > 0 {
      grouped.spelling(n) + spelling_in(scheme, later, open_slots - 1)
    } else {
      [grouped.control_for(numbers)] + grouped.spelling(n) + spelling_in(scheme, later, 3)
    }
  }
}

// How many of the last numbers in a list of this size are in a group that isn't full.
pub spec fn held_count(scheme: Scheme, size: Int) -> Int {
  if scheme == :grouped { size % group_size } else { 0 }
}

// The part of a list that's been given to a writer, and hasn't been handed out.
pub spec data Backlog {
  scheme: Scheme,
  ready: List<u8>,  // Bytes that no later number can change.
  held: List<u64>,  // The numbers after those, which are waiting for their group to fill.
}

pub spec fn Backlog.given(self, numbers: [u64]) -> Backlog {
  all = @held + numbers
  end = all.size - held_count(@scheme, all.size)
  Backlog { ..self, ready: @ready + spelling(@scheme, all[..end]), held: all[end..] }
}

// A place between two numbers.
pub spec data Cursor {
  scheme: Scheme,
  is_strict: Bool,
  rest: List<u8>,     // The bytes that come after it.
  codes: List<Code>,  // What's left of the latest control byte.
}

// The cursor at a place in some bytes where a number starts, or in the grouped scheme, a group.
pub spec fn cursor_at(scheme: Scheme, is_strict: Bool, bytes: [u8], at: Int) -> Cursor {
  require 0 <= at <= bytes.size

  Cursor { scheme, is_strict, rest: bytes[at..], codes: [] }
}

pub spec fn Cursor.pushed(self, piece: [u8]) -> Cursor { Cursor { ..self, rest: @rest + piece } }

// Moves past a control byte, if one comes next.
pub spec fn Cursor.opened(self) -> Cursor {
  if @scheme != :grouped or @codes.size > 0 or @rest.size == 0 { return self }
  Cursor { ..self, rest: @rest[1..], codes: grouped.codes_in(@rest[0]) }
}

// What comes next.
pub spec fn Cursor.scan(self) -> Scan {
  claim if result is :number(_, size) { size <= @opened().rest.size }

  here = @opened()
  match @scheme {
    :continuation => continuation.scan(here.rest, @is_strict)
    :prefix => prefix.scan(here.rest, @is_strict)
    :grouped =>
      grouped.scan(here.rest, if here.codes.size > 0 { here.codes[0] } else { 0 }, @is_strict)
  }
}

// Moves past the next number, if there is one.
pub spec fn Cursor.next(self) -> Cursor {
  :number(_, size) = @scan() else return self
  here = @opened()
  Cursor { ..here, rest: here.rest[size..], codes: here.codes[min(1, here.codes.size)..] }
}

// All the numbers from here, until the bytes run out or one is refused.
pub spec fn Cursor.numbers(self) -> List<u64> {
  decreases @rest.size

  if @scan() is :number(n, _) { [n] + @next().numbers() } else { [] }
}

// Moves past all of those.
pub spec fn Cursor.last(self) -> Cursor {
  decreases @rest.size

  claim result.scan() is not :number(_, _) and result.rest.size <= @rest.size

  if @scan() is :number(_, _) { @next().last() } else { self }
}

// Moves past the first `count` of them.
pub spec fn Cursor.skipped(self, count: Int) -> Cursor {
  decreases count

  if count <= 0 { self } else { @next().skipped(count - 1) }
}

// Whether reading on from here gives these numbers, and then does what reading from `later` does.
pub spec fn Cursor.leads_to(self, later: Cursor, numbers: [u64]) -> Bool {
  @numbers() == numbers + later.numbers() and @last() == later.last()
}

// Whether the next number is one that no more bytes could put right.
pub spec fn Cursor.is_refused(self) -> Bool { @scan() is :padded | :overflow }

// Why the input can't end here, or none if it can.
pub spec fn Cursor.problem(self) -> Problem? {
  match @scan() {
    :number(_, _) => :unread
    :padded => :padded
    :overflow => :overflow
    :short => if @rest.size == 0 and every code in @codes { code == 0 } { none } else { :truncated }
  }
}

// A cursor, and how far into its input it is.
pub spec data Progress {
  cursor: Cursor,
  size: Int,   // How many bytes the input has had so far, on both sides of the cursor.
  count: Int,  // How many numbers come before the cursor.
}

pub spec fn start(scheme: Scheme, is_strict: Bool, bytes: [u8]) -> Progress {
  Progress {
    cursor: Cursor { scheme, is_strict, rest: bytes, codes: [] },
    size: bytes.size,
    count: 0,
  }
}

pub spec fn Progress.offset(self) -> Int { @size - @cursor.rest.size }

pub spec fn Progress.pushed(self, piece: [u8]) -> Progress {
  Progress { ..self, cursor: @cursor.pushed(piece), size: @size + piece.size }
}

pub spec fn Progress.next(self) -> Progress {
  if @cursor.scan() is not :number(_, _) { return self }
  Progress { ..self, cursor: @cursor.next(), count: @count + 1 }
}

pub spec fn Progress.last(self) -> Progress {
  Progress { ..self, cursor: @cursor.last(), count: @count + @cursor.numbers().size }
}

// Whether this error says why the input can't end here, and where the next number starts.
pub spec fn Progress.has_error(self, error: Error) -> Bool {
  @cursor.problem() == error.problem
    and error.offset == @size - @cursor.opened().rest.size
    and error.index == @count
}
