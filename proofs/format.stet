part of format

// Whether a cursor has the codes of the numbers that come next.
spec fn Cursor.has_codes_of(self, numbers: [u64]) -> Bool {
  (@scheme == :grouped or @codes.size == 0)
    and every slot in 0..@codes.size { @codes[slot] == grouped.code_at(numbers, slot) }
}

// Whether a cursor reads strictly, and has no group open, as at the start of an input.
spec fn Cursor.is_at_strict_start(self) -> Bool {
  @is_strict and @codes.size == 0 and @rest.size <= Size.max_items()
}

// A list's spelling is read as that list, with nothing left over.
pub proof fn spelling_is_read(cursor: Cursor, numbers: [u64]) {
  require cursor.has_codes_of(numbers)
  require cursor.rest == spelling_in(cursor.scheme, numbers, cursor.codes.size)
  decreases numbers.size

  claim cursor.numbers() == numbers and cursor.last().problem() is none

  if numbers.size > 0 {
    open_slots = max(cursor.opened().codes.size - 1, 0)
    more = spelling_in(cursor.scheme, numbers[1..], open_slots)
    match cursor.scheme {
      :continuation => continuation.spelling_is_scanned(numbers[0], more, cursor.is_strict)
      :prefix => prefix.spelling_is_scanned(numbers[0], more, cursor.is_strict)
      :grouped => grouped.spelling_is_scanned(numbers[0], more, cursor.is_strict)
    }

    prove cursor.scan() is :number(n, _) and n == numbers[0]
    prove cursor.next().rest == more
    spelling_is_read(cursor.next(), numbers[1..])
  }
}

// The bytes that strict reading uses for its first `count` numbers are their spelling, except that
// the last control byte may also have codes for later numbers. The next three lemmas are cases of
// this one.
proof fn used_bytes_are_spelling(cursor: Cursor, count: Int) {
  require cursor.is_strict, cursor.rest.size <= Size.max_items()
  require cursor.codes.size < group_size, cursor.scheme == :grouped or cursor.codes.size == 0
  require 0 <= count <= cursor.numbers().size
  decreases count

  spec (front, end) = (cursor.numbers()[..count], cursor.skipped(count))
  spec spelled = spelling_in(cursor.scheme, front, cursor.codes.size)
  claim cursor.rest.size == spelled.size + end.rest.size
  claim if every code in end.codes { code == 0 } {
    cursor.has_codes_of(front) and cursor.rest == spelled + end.rest
  }

  // Where that leaves the cursor.
  claim end.scheme == cursor.scheme and end.codes.size < group_size
  claim cursor.scheme == :grouped or end.codes.size == 0
  claim held_count(cursor.scheme, count + end.codes.size) == cursor.codes.size
  claim if count == cursor.numbers().size { end == cursor.last() }

  if count > 0 {
    here = cursor.opened()
    match cursor.scheme {
      :continuation => continuation.only_spelling_is_scanned(here.rest)
      :prefix => prefix.only_spelling_is_scanned(here.rest)
      :grouped => grouped.only_spelling_is_scanned(here.rest, here.codes[0])
    }

    used_bytes_are_spelling(cursor.next(), count - 1)
    prove front[1..] == cursor.next().numbers()[..count - 1]
    prove if every code in end.codes { code == 0 } { here.has_codes_of(front) }
  }
}

// Bytes that strict reading accepts are the spelling of their numbers.
pub proof fn only_spelling_is_read(cursor: Cursor) {
  require cursor.is_at_strict_start(), cursor.last().problem() is none

  claim cursor.rest == spelling(cursor.scheme, cursor.numbers())

  used_bytes_are_spelling(cursor, cursor.numbers().size)
}

// Whatever comes later, the bytes that strict reading has used by the end of a group are the
// spelling of the numbers so far.
pub proof fn front_is_spelled(cursor: Cursor, count: Int) {
  require cursor.is_at_strict_start()
  require 0 <= count <= cursor.numbers().size, held_count(cursor.scheme, count) == 0

  claim cursor.rest
    == spelling(cursor.scheme, cursor.numbers()[..count]) + cursor.skipped(count).rest

  used_bytes_are_spelling(cursor, count)
}

// Strict reading stops just past the spelling of the numbers that it has read.
pub proof fn reading_stops_after_spelling(cursor: Cursor) {
  require cursor.is_at_strict_start()

  spec (numbers, last) = (cursor.numbers(), cursor.last())
  claim cursor.rest.size - last.rest.size == spelling(cursor.scheme, numbers).size
  claim last.scheme == cursor.scheme
  claim (last.codes.size == 0) == (held_count(cursor.scheme, numbers.size) == 0)

  used_bytes_are_spelling(cursor, numbers.size)
}

// The grouped scheme can be written a group at a time.
pub proof fn group_is_spelled(numbers: [u64], group: [u64]) {
  require numbers.size > 0, group == numbers[..min(group_size, numbers.size)]

  claim spelling(:grouped, numbers)
    == [grouped.control_for(group)]
      + grouped.spellings(group)
      + spelling(:grouped, numbers[group.size..])

  slots_are_spelled(numbers[1..], group_size - 1)
}

proof fn slots_are_spelled(numbers: [u64], open_slots: Int) {
  require open_slots >= 0
  decreases open_slots

  spec count = min(open_slots, numbers.size)
  claim spelling_in(:grouped, numbers, open_slots)
    == grouped.spellings(numbers[..count]) + spelling(:grouped, numbers[count..])

  if count > 0 { slots_are_spelled(numbers[1..], open_slots - 1) }
}

// Spellings can be joined, unless the first ends in a short group.
pub proof fn spellings_join(scheme: Scheme, first: [u64], second: [u64]) {
  require held_count(scheme, first.size) == 0
  decreases first.size

  claim spelling(scheme, first + second) == spelling(scheme, first) + spelling(scheme, second)

  if first.size > 0 {
    step = if scheme == :grouped { group_size } else { 1 }
    if scheme == :grouped {
      group_is_spelled(first, first[..step])
      group_is_spelled(first + second, first[..step])
    }

    spellings_join(scheme, first[step..], second)
  }
}

// Giving two batches is the same as giving one that has the numbers of both.
pub proof fn batches_join(backlog: Backlog, first: [u64], second: [u64]) {
  claim backlog.given(first).given(second) == backlog.given(first + second)

  all = backlog.held + first
  end = all.size - held_count(backlog.scheme, all.size)
  later = all[end..] + second
  later_end = later.size - held_count(backlog.scheme, later.size)
  spellings_join(backlog.scheme, all[..end], later[..later_end])
}

// More bytes can end a wait, but can't change a number or a refusal.
pub proof fn more_keeps_next(cursor: Cursor, more: [u8]) {
  require cursor.scan() != :short

  claim cursor.pushed(more).scan() == cursor.scan()
  claim cursor.pushed(more).opened() == cursor.opened().pushed(more)
  claim cursor.pushed(more).next() == cursor.next().pushed(more)

  here = cursor.opened()
  match cursor.scheme {
    :continuation => continuation.scan_ignores_more(here.rest, more, cursor.is_strict)
    :prefix => prefix.scan_ignores_more(here.rest, more, cursor.is_strict)
    :grouped => grouped.scan_ignores_more(here.rest, more, here.codes[0], cursor.is_strict)
  }
}

// So reading can stop where the bytes do, and go on from there when there are more.
pub proof fn more_keeps_numbers(cursor: Cursor, more: [u8]) {
  decreases cursor.rest.size

  claim cursor.pushed(more).leads_to(cursor.last().pushed(more), cursor.numbers())

  if cursor.scan() is :number(_, _) {
    more_keeps_next(cursor, more)
    more_keeps_numbers(cursor.next(), more)
  }
}

// Whether pushing `more` and reading on would end as reading the whole input does.
pub spec fn Progress.is_on_course(self, taken: [u64], more: [u8], whole: Progress) -> Bool {
  taken + @pushed(more).cursor.numbers() == whole.cursor.numbers()
    and @pushed(more).last() == whole.last()
}

pub proof fn reads_stay_on_course(here: Progress, taken: [u64], more: [u8], whole: Progress) {
  require here.is_on_course(taken, more, whole)

  spec ready = here.cursor.numbers()
  claim here.next().is_on_course(taken + ready[..min(1, ready.size)], more, whole)
  claim here.last().is_on_course(taken + ready, more, whole)

  if here.cursor.scan() != :short { more_keeps_next(here.cursor, more) }
  more_keeps_numbers(here.cursor, more)
}

pub proof fn refusal_is_final(
  here: Progress,
  taken: [u64],
  more: [u8],
  whole: Progress,
  error: Error,
) {
  require here.is_on_course(taken, more, whole), here.cursor.is_refused(), here.has_error(error)

  claim taken == whole.cursor.numbers() and whole.last().has_error(error)

  more_keeps_next(here.cursor, more)
}

// A spelling's size is the sum of its numbers' sizes, and any control bytes.
pub proof fn sizes_add_up(numbers: [u64]) {
  claim spelling(:continuation, numbers).size == numbers.sum(continuation.size_of)
  claim spelling(:prefix, numbers).size == numbers.sum(prefix.size_of)
  claim spelling(:grouped, numbers).size
    == numbers.size.ceil_div(group_size) + numbers.sum(grouped.size_of)

  sizes_add_up_in(numbers, 0)
}

proof fn sizes_add_up_in(numbers: [u64], open_slots: Int) {
  require 0 <= open_slots < group_size
  decreases numbers.size

  claim spelling(:continuation, numbers).size == numbers.sum(continuation.size_of)
  claim spelling(:prefix, numbers).size == numbers.sum(prefix.size_of)
  claim spelling_in(:grouped, numbers, open_slots).size
    == (numbers.size + 3 - open_slots) / group_size + numbers.sum(grouped.size_of)

  if numbers.size > 0 { sizes_add_up_in(numbers[1..], (open_slots + 3) % group_size) }
}
