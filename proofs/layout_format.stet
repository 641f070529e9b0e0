// A lemma here that shares its name with one in proofs/format.stet says the same of a layout.
part of layout_format

// Giving two batches is the same as giving one that has the numbers of both.
pub proof fn batches_join<T: Integer>(draft: Draft<T>, first: [T], second: [T]) {
  require draft.chain.allows_all(first)

  spec later = draft.given(first)
  claim later.given(second) == draft.given(first + second)
  claim later.chain.allows_all(second) == draft.chain.allows_all(first + second)

  format.batches_join(draft.backlog, draft.chain.steps(first), later.chain.steps(second))
}

// If all the good steps from here lead to numbers, then those are what's read.
pub proof fn steps_are_read<T: Integer>(here: Reading<T>, numbers: [T]) {
  spec steps = here.progress.cursor.numbers()

  require numbers.size == steps.size
  require every i in 0..numbers.size {
    here.chain.after(numbers, i).number_after(steps[i]) == numbers[i]
  }

  decreases numbers.size

  claim here.numbers() == numbers
  claim here.last()
    == Reading { progress: here.progress.last(), chain: here.chain.after(numbers, numbers.size) }

  if numbers.size > 0 {
    prove here.number() == numbers[0]
    steps_are_read(here.next(), numbers[1..])
  }
}

// A list's spelling is read as that list, with nothing left over.
pub proof fn spelling_is_read<T: Integer>(
  encoding: Encoding,
  is_strict: Bool,
  bytes: [u8],
  numbers: [T],
) {
  spec here = start<T>(encoding, is_strict, bytes)

  require here.chain.allows_all(numbers)
  require bytes == format.spelling(encoding.scheme, here.chain.steps(numbers))

  claim here.numbers() == numbers and here.last().problem() is none

  format.spelling_is_read(here.progress.cursor, here.chain.steps(numbers))
  steps_are_read(here, numbers)
}

// What's read is a list that the layout allows. Unless there's a problem, it has used every step.
pub proof fn only_steps_are_read<T: Integer>(here: Reading<T>) {
  decreases here.progress.cursor.rest.size

  spec cursor = here.progress.cursor
  claim here.chain.allows_all(here.numbers())
  claim if here.last().problem() is none {
    cursor.last().problem() is none and here.chain.steps(here.numbers()) == cursor.numbers()
  }

  if here.number() is some(n) {
    later = here.next()
    only_steps_are_read(later)
  }
}

// Where reading stops, it has counted all of its numbers, and remembers the last.
pub proof fn reading_ends_after_numbers<T: Integer>(here: Reading<T>) {
  decreases here.progress.cursor.rest.size

  spec numbers = here.numbers()
  claim here.last().chain == here.chain.after(numbers, numbers.size)
  claim here.last().progress.count == here.progress.count + numbers.size

  if here.number() is not none { reading_ends_after_numbers(here.next()) }
}

// Unless it ends in a short group, a list's spelling can be followed by that of the later steps.
pub proof fn spellings_join<T: Integer>(encoding: Encoding, stored: [T], more: [T]) {
  spec first = new_draft<T>(encoding).chain
  spec later = draft_after(encoding, stored).chain

  require format.held_count(encoding.scheme, stored.size) == 0

  claim format.spelling(encoding.scheme, first.steps(stored + more))
    == format.spelling(encoding.scheme, first.steps(stored))
      + format.spelling(encoding.scheme, later.steps(more))

  // The later steps depend on the stored list only through its last number.
  prove first.steps(stored + more) == first.steps(stored) + later.steps(more)
  format.spellings_join(encoding.scheme, first.steps(stored), later.steps(more))
}

// Bytes that strict reading accepts are the spelling of a list that the layout allows.
pub proof fn only_spelling_is_read<T: Integer>(encoding: Encoding, bytes: [u8]) {
  spec here = start<T>(encoding, true, bytes)

  require here.last().problem() is none, bytes.size <= Size.max_items()

  claim here.chain.allows_all(here.numbers())
  claim bytes == format.spelling(encoding.scheme, here.chain.steps(here.numbers()))

  only_steps_are_read(here)
  format.only_spelling_is_read(here.progress.cursor)
}

// The numbers that are read are those of the first steps, however the bytes end.
proof fn first_steps_are_read<T: Integer>(here: Reading<T>) {
  decreases here.progress.cursor.rest.size

  spec (numbers, steps) = (here.numbers(), here.progress.cursor.numbers())
  claim numbers.size <= steps.size and here.chain.steps(numbers) == steps[..numbers.size]

  if here.number() is not none { first_steps_are_read(here.next()) }
}

// Whatever comes later, the bytes up to the end of a group are the spelling of the numbers so far.
pub proof fn front_is_spelled<T: Integer>(encoding: Encoding, bytes: [u8], count: Int) {
  spec here = start<T>(encoding, true, bytes)

  require bytes.size <= Size.max_items()
  require 0 <= count <= here.numbers().size, format.held_count(encoding.scheme, count) == 0

  spec front = here.numbers()[..count]
  claim here.chain.allows_all(front)
  claim bytes
    == format.spelling(encoding.scheme, here.chain.steps(front))
      + here.progress.cursor.skipped(count).rest

  only_steps_are_read(here)
  first_steps_are_read(here)
  prove here.chain.steps(front) == here.progress.cursor.numbers()[..count]
  format.front_is_spelled(here.progress.cursor, count)
}

// More bytes can end a wait, but can't change a number or a refusal.
pub proof fn more_keeps_next<T: Integer>(here: Reading<T>, more: [u8]) {
  require here.progress.cursor.scan() != :short

  claim here.pushed(more).number() == here.number()
    and here.pushed(more).problem() == here.problem()
  claim here.pushed(more).next() == here.next().pushed(more)
  claim here.pushed(more).progress.cursor.opened() == here.progress.cursor.opened().pushed(more)

  format.more_keeps_next(here.progress.cursor, more)
}

// So reading can stop where the bytes do, and go on from there when there are more.
pub proof fn more_keeps_numbers<T: Integer>(here: Reading<T>, more: [u8]) {
  decreases here.progress.cursor.rest.size

  claim here.pushed(more).numbers() == here.numbers() + here.last().pushed(more).numbers()
  claim here.pushed(more).last() == here.last().pushed(more).last()

  if here.number() is not none {
    more_keeps_next(here, more)
    more_keeps_numbers(here.next(), more)
  }
}

// Whether pushing `more` and reading on would end as reading the whole input does.
pub spec fn Reading.is_on_course(self, taken: [T], more: [u8], whole: Reading<T>) -> Bool {
  taken + @pushed(more).numbers() == whole.numbers() and @pushed(more).last() == whole.last()
}

pub proof fn reads_stay_on_course<T: Integer>(
  here: Reading<T>,
  taken: [T],
  more: [u8],
  whole: Reading<T>,
) {
  require here.is_on_course(taken, more, whole)

  spec ready = here.numbers()
  claim here.next().is_on_course(taken + ready[..min(1, ready.size)], more, whole)
  claim here.last().is_on_course(taken + ready, more, whole)

  if here.number() is not none { more_keeps_next(here, more) }
  more_keeps_numbers(here, more)
}

pub proof fn refusal_is_final<T: Integer>(
  here: Reading<T>,
  taken: [T],
  more: [u8],
  whole: Reading<T>,
  error: Error,
) {
  require here.is_on_course(taken, more, whole), here.is_refused(), here.has_error(error)

  claim taken == whole.numbers() and whole.last().has_error(error)

  more_keeps_next(here, more)
}
