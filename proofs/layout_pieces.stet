part of proved

// `push` takes up to this many more bytes of the input.
pub type LayoutCall = push(Size) | read(LayoutRead, OnError)
pub type LayoutRead = next | read_into
pub type OnError = stop | carry_on

// Makes the calls on a new reader, and then pushes and reads whatever they left.
fn read_layout_by<T: Integer>(
  calls: [LayoutCall],
  encoding: Encoding,
  strictness: Strictness,
  bytes: [u8],
  edit taken: List<T>,
) fails Error {
  require taken.is_empty()

  spec whole = layout_format.start<T>(encoding, strictness == :strict, bytes)
  claim taken == whole.numbers()
  claim succeeds == (whole.last().problem() is none)
  claim if fails error { whole.last().has_error(error) }

  var reader = LayoutReader<T>.new(encoding, strictness), at: Size = 0
  for call in calls {
    invariant at <= bytes.size and reader.reading().is_on_course(taken, bytes[at..], whole)

    match call {
      :push(size) => {
        end = min(at + size, bytes.size)
        reader.push(bytes[at..end])
        at = end
      }
      :read(how, on_error) => {
        proof layout_format.reads_stay_on_course(reader.reading(), taken, bytes[at..], whole)
        read_layout(how, edit reader, edit taken) catch error {
          proof layout_format.refusal_is_final(reader.reading(), taken, bytes[at..], whole, error)
          if on_error == :stop { fail error }
        }
      }
    }
  }

  reader.push(bytes[at..])
  reader.read_into(edit taken)
  reader.finish()
}

// Makes one call that reads.
fn read_layout<T: Integer>(call: LayoutRead, edit reader: LayoutReader<T>, edit taken: List<T>)
    fails Error {
  spec before = (old reader).reading()
  spec ready = before.numbers()
  claim reader.reading() == if call == :next { before.next() } else { before.last() }
  claim taken == old taken + if call == :next { ready[..min(1, ready.size)] } else { ready }
  claim if fails error {
    reader.reading().is_refused() and reader.reading().has_error(error)
  }

  match call {
    :next => if reader.next() is :value(n) { taken.push(n) }
    :read_into => reader.read_into(edit taken)
  }
}
