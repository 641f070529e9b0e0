part of varints

// Returns the one spelling of these numbers that strict reading accepts. Only gaps can fail. Bytes
// that were written separately by differences or gaps can't be joined, in any scheme, and would be
// read as wrong numbers with no error. To write a list in batches, use a `LayoutWriter`, and to add
// to one that's stored, `LayoutWriter.carry_on`.
pub fn Encoding.encode(self, numbers: [u64]) -> List<u8> fails Fall {
  spec start = Chain<u64> { layout: @layout }
  claim succeeds == start.allows_all(numbers)
  claim if succeeds { result == format.spelling(@scheme, start.steps(numbers)) }
  claim if fails fall { start.first_falls_at(numbers, fall.index) }
  claim never panics except [add_count]

  @encode_as(numbers)
}

// Like `encode`, for signed numbers.
pub fn Encoding.encode_signed(self, numbers: [Int]) -> List<u8> fails Fall {
  spec start = Chain<Int> { layout: @layout }
  claim succeeds == start.allows_all(numbers)
  claim if succeeds { result == format.spelling(@scheme, start.steps(numbers)) }
  claim if fails fall { start.first_falls_at(numbers, fall.index) }
  claim never panics except [add_count]

  @encode_as(numbers)
}

fn Encoding.encode_as<T: Integer>(self, numbers: [T]) -> List<u8> fails Fall {
  spec start = Chain<T> { layout: @layout }
  claim succeeds == start.allows_all(numbers)
  claim if succeeds { result == format.spelling(@scheme, start.steps(numbers)) }
  claim if fails fall { start.first_falls_at(numbers, fall.index) }

  var writer = LayoutWriter<T>.new(self)
  writer.write_all(numbers)
  spec steps = start.steps(numbers)
  spec end = steps.size - writer.held_back()
  proof format.spellings_join(@scheme, steps[..end], steps[end..])
  writer.finish()
}

// Like a `Writer`, in any layout. It's a `LayoutWriter<u64>` or a `LayoutWriter<Int>`, and takes
// only that kind of number.
pub unique type LayoutWriter<T: Integer> {
  writer: Writer,  // It's given the steps.
  chain: Chain<T>,
  count: Count = 0,  // How many numbers the list has, with any that were stored.
}

// What a writer stands for. Each method claims what it does to this.
internal spec fn LayoutWriter.draft(self) -> Draft<T> {
  Draft { backlog: @writer.backlog(), chain: @chain, count: @count }
}

pub fn LayoutWriter.new(encoding: Encoding) -> LayoutWriter<T> {
  claim result.draft() == layout_format.new_draft<T>(encoding)
  claim never panics

  LayoutWriter { writer: Writer.new(encoding.scheme), chain: Chain { layout: encoding.layout } }
}

// Starts at the end of a stored list, and hands out only the bytes to put after it. `stored` is the
// whole list, which is read strictly and isn't kept. A grouped list can be carried on only if its
// count is a multiple of four, so for a file that keeps growing, use the pair that
// `LayoutPrices.recommended_for_growing` gives. If bytes are truncated or end in a short group,
// `Cut.find` says how much of them can be carried on.
//
// Careful: the new bytes are right only straight after `stored`, and anywhere else may read as
// wrong numbers. So hold a lock on a file from the read to the append, and start afresh for a
// retry.
pub fn LayoutWriter.carry_on(encoding: Encoding, stored: [u8]) -> LayoutWriter<T>
    fails Error | ShortGroup {
  spec start = layout_format.start<T>(encoding, true, stored)
  spec numbers = start.numbers()
  spec is_read = start.last().problem() is none
  claim succeeds == (is_read and format.held_count(encoding.scheme, numbers.size) == 0)
  claim if succeeds {
    result.draft() == layout_format.draft_after(encoding, numbers)
  }

  claim if fails Error(error) { start.last().has_error(error) }
  claim if fails ShortGroup(short) { is_read and short.count == numbers.size }
  claim never panics except [add_count]
  claim never allocates

  var walk = Walk<T>.new(encoding, stored)
  while walk.next() is not none {
    decreases stored.size - walk.decoder.at
    invariant walk.decoder.at <= walk.stored.size
    invariant walk.reading().last() == start.last()
  }

  proof layout_format.reading_ends_after_numbers(start)
  walk.decoder.check_end(stored)
  count = walk.decoder.count
  if walk.decoder.is_inside_group() { fail ShortGroup { count } }
  LayoutWriter { writer: Writer.new(encoding.scheme), chain: walk.chain, count }
}

// Adds the next number. If it's refused, nothing changes.
pub inline fn LayoutWriter.write(edit self, n: T) fails Fall {
  spec before = (old self).draft()
  claim succeeds == before.chain.allows_all([n])
  claim @draft() == if succeeds { before.given([n]) } else { before }
  claim if fails fall { before.chain.first_falls_at([n], fall.index - before.count) }
  claim never panics except [add_count]

  if @chain.find_fall([n]) is not none { fail Fall { index: @count } }
  @writer.write(@chain.step_to(n))
  @count = add_count(@count, 1)
}

// Adds a batch of any size. If one of its numbers is refused, all are, and nothing changes.
pub fn LayoutWriter.write_all(edit self, numbers: [T]) fails Fall {
  spec before = (old self).draft()
  claim succeeds == before.chain.allows_all(numbers)
  claim @draft() == if succeeds { before.given(numbers) } else { before }
  claim if fails fall {
    before.chain.first_falls_at(numbers, fall.index - before.count)
  }

  claim never panics except [add_count]

  if @chain.find_fall(numbers) is some(at) { fail Fall { index: add_count(@count, at) } }
  spec steps = before.chain.steps(numbers)
  for index, n in numbers {
    invariant @chain == before.chain.after(numbers, index)
    invariant @writer.backlog() == before.backlog.given(steps[..index])

    proof format.batches_join(before.backlog, steps[..index], [steps[index]])
    @writer.write(@chain.step_to(n))
  }

  @count = add_count(@count, numbers.size)
}

// Hands out the bytes that are ready, which may be none. They're final, and aren't given again.
pub fn LayoutWriter.take_bytes(edit self) -> List<u8> {
  spec before = (old self).draft()
  claim result == before.backlog.ready
  claim @draft() == Draft { ..before, backlog: Backlog { ..before.backlog, ready: [] } }
  claim never panics

  @writer.take_bytes()
}

// How many numbers have no bytes yet, because their group isn't full.
pub fn LayoutWriter.held_back(self) -> Int {
  claim result == @draft().backlog.held.size
  claim never panics

  @writer.held_back()
}

// Hands out all that hasn't been taken, with any short last group, and uses the writer up.
pub fn LayoutWriter.finish(take self) -> List<u8> {
  spec before = (old self).draft().backlog
  claim result == before.ready + format.spelling(before.scheme, before.held)
  claim never panics

  (take @writer).finish()
}
