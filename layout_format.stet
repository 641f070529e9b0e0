// What format.stet says of a list, for one that has a layout. None of it is compiled.
part proofs/layout_format

import ./format { Backlog, Progress }
import ./layout_chain { Chain, Integer }
import ./varints { Encoding, Error, Problem }

// A list that's being written: its steps that haven't been handed out, and where it's got to.
pub spec data Draft<T: Integer> { backlog: Backlog, chain: Chain<T>, count: Int }

pub spec fn new_draft<T: Integer>(encoding: Encoding) -> Draft<T> {
  Draft {
    backlog: Backlog { scheme: encoding.scheme, ready: [], held: [] },
    chain: Chain { layout: encoding.layout },
    count: 0,
  }
}

pub spec fn Draft.given(self, numbers: [T]) -> Draft<T> {
  Draft {
    backlog: @backlog.given(@chain.steps(numbers)),
    chain: @chain.after(numbers, numbers.size),
    count: @count + numbers.size,
  }
}

// A list whose numbers so far are all stored, so that none of their bytes are left to hand out.
pub spec fn draft_after<T: Integer>(encoding: Encoding, stored: [T]) -> Draft<T> {
  empty = new_draft<T>(encoding)
  Draft { ..empty, chain: empty.chain.after(stored, stored.size), count: stored.size }
}

// A list that's being read: a place between two steps, and the number before it.
pub spec data Reading<T: Integer> { progress: Progress, chain: Chain<T> }

pub spec fn start<T: Integer>(encoding: Encoding, is_strict: Bool, bytes: [u8]) -> Reading<T> {
  Reading {
    progress: format.start(encoding.scheme, is_strict, bytes),
    chain: Chain { layout: encoding.layout },
  }
}

pub spec fn Reading.pushed(self, piece: [u8]) -> Reading<T> {
  Reading { ..self, progress: @progress.pushed(piece) }
}

// The next number, if a good step comes next and leads to one.
pub spec fn Reading.number(self) -> T? {
  if @progress.cursor.scan() is :number(step, _) { @chain.number_after(step) } else { none }
}

// Moves past that number, if there is one.
pub spec fn Reading.next(self) -> Reading<T> {
  n = @number() else return self
  Reading { progress: @progress.next(), chain: Chain { ..@chain, last: n } }
}

// All the numbers from here, until the bytes run out or one is refused.
pub spec fn Reading.numbers(self) -> List<T> {
  decreases @progress.cursor.rest.size

  if @number() is some(n) { [n] + @next().numbers() } else { [] }
}

// Moves past all of those.
pub spec fn Reading.last(self) -> Reading<T> {
  decreases @progress.cursor.rest.size

  claim result.number() is none

  if @number() is none { self } else { @next().last() }
}

// Why the input can't end here, or none if it can. A step's own problem comes first.
pub spec fn Reading.problem(self) -> Problem? {
  is_too_far = @progress.cursor.scan() is :number(_, _) and @number() is none
  if is_too_far { :overflow } else { @progress.cursor.problem() }
}

// Whether the next number is one that no more bytes could put right.
pub spec fn Reading.is_refused(self) -> Bool { @problem() is some(:padded | :overflow) }

// Whether this error says why the input can't end here, and where the next step starts.
pub spec fn Reading.has_error(self, error: Error) -> Bool {
  @problem() == error.problem
    and error.offset == @progress.size - @progress.cursor.opened().rest.size
    and error.index == @progress.count
}
