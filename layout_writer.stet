part of varints

// Returns the one spelling of these numbers that strict reading accepts. Only gaps can fail. Bytes
// that were written separately by differences or gaps can't be joined, in any scheme, and would be
// read as wrong numbers with no error. To write a list in batches, use a `LayoutWriter`.
pub fn Encoding.encode(self, numbers: [u64]) -> List<u8> fails Fall { @encode_as(numbers) }

// Like `encode`, for signed numbers.
pub fn Encoding.encode_signed(self, numbers: [Int]) -> List<u8> fails Fall { @encode_as(numbers) }

fn Encoding.encode_as<T: Integer>(self, numbers: [T]) -> List<u8> fails Fall {
  var writer = LayoutWriter<T>.new(self)
  writer.write_all(numbers)
  writer.finish()
}

// Like a `Writer`, in any layout. It's a `LayoutWriter<u64>` or a `LayoutWriter<Int>`, and takes
// only that kind of number.
pub unique type LayoutWriter<T: Integer> {
  steps: Writer,
  chain: Chain<T>,
  count: Count = 0,  // How many numbers have been accepted.
}

pub fn LayoutWriter.new(encoding: Encoding) -> LayoutWriter<T> {
  LayoutWriter { steps: Writer.new(encoding.scheme), chain: Chain { layout: encoding.layout } }
}

// Adds the next number. If it's refused, nothing changes.
pub inline fn LayoutWriter.write(edit self, n: T) fails Fall {
  if @chain.find_fall([n]) is not none { fail Fall { index: @count } }
  @steps.write(@chain.step_to(n))
  @count = add_count(@count, 1)
}

// Adds a batch of any size. If one of its numbers is refused, all are, and nothing changes.
pub fn LayoutWriter.write_all(edit self, numbers: [T]) fails Fall {
  if @chain.find_fall(numbers) is some(at) { fail Fall { index: add_count(@count, at) } }
  for n in numbers { @steps.write(@chain.step_to(n)) }
  @count = add_count(@count, numbers.size)
}

// Hands out the bytes that are ready, which may be none. They're final, and aren't given again.
pub fn LayoutWriter.take_bytes(edit self) -> List<u8> { @steps.take_bytes() }

// How many numbers have no bytes yet, because their group isn't full.
pub fn LayoutWriter.held_back(self) -> Int { @steps.held_back() }

// Hands out all that hasn't been taken, with any short last group, and uses the writer up.
pub fn LayoutWriter.finish(take self) -> List<u8> { (take @steps).finish() }
