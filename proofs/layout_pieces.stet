part of proved

// Makes the calls on a new reader, and then pushes and reads whatever they left.
fn read_layout_by<T: Integer>(
  calls: [LayoutCall],
  encoding: Encoding,
  strictness: Strictness,
  bytes: [u8],
  edit taken: List<T>,
) fails Error {
  require taken.is_empty()

  spec whole = layout_format.start<T>(encoding, strictness == :strict, bytes)
  claim taken == whole.numbers()
  claim succeeds == (whole.last().problem() is none)
  claim if fails error { whole.last().has_error(error) }

  var reader = LayoutReader<T>.new(encoding, strictness), at: Size = 0
  for call in calls {
    invariant at <= bytes.size and keeps_course(reader.reading(), taken, bytes[at..], whole)

    match call {
      :push(size) => {
        end = min(at + size, bytes.size)
        reader.push(bytes[at..end])
        at = end
      }
      :read(how, on_error) => {
        proof reads_keep_course(reader.reading(), taken, bytes[at..], whole)
        read_layout(how, edit reader, edit taken) catch error {
          proof refusal_ends_course(reader.reading(), taken, bytes[at..], whole, error)
          if on_error == :stop { fail error }
        }
      }
    }
  }

  reader.push(bytes[at..])
  reader.read_into(edit taken)
  reader.finish()
}

fn read_layout<T: Integer>(call: LayoutRead, edit reader: LayoutReader<T>, edit taken: List<T>)
    fails Error {
  spec before = (old reader).reading()
  spec ready = before.numbers()
  claim reader.reading() == if call == :next { before.next() } else { before.last() }
  claim taken == old taken + if call == :next { ready[..min(1, ready.size)] } else { ready }
  claim if fails error {
    reader.reading().is_refused() and reader.reading().has_error(error)
  }

  match call {
    :next => if reader.next() is :value(n) { taken.push(n) }
    :read_into => reader.read_into(edit taken)
  }
}

// Whether pushing `more` and reading on would end as reading the whole input does.
spec fn keeps_course<T: Integer>(
  here: Reading<T>,
  taken: [T],
  more: [u8],
  whole: Reading<T>,
) -> Bool {
  taken + here.pushed(more).numbers() == whole.numbers()
    and here.pushed(more).last() == whole.last()
}

proof fn reads_keep_course<T: Integer>(
  here: Reading<T>,
  taken: [T],
  more: [u8],
  whole: Reading<T>,
) {
  require keeps_course(here, taken, more, whole)

  spec ready = here.numbers()
  claim keeps_course(here.next(), taken + ready[..min(1, ready.size)], more, whole)
  claim keeps_course(here.last(), taken + ready, more, whole)

  if here.number() is not none { layout_format.more_keeps_next(here, more) }
  layout_format.more_keeps_numbers(here, more)
}

proof fn refusal_ends_course<T: Integer>(
  here: Reading<T>,
  taken: [T],
  more: [u8],
  whole: Reading<T>,
  error: Error,
) {
  require keeps_course(here, taken, more, whole), here.is_refused(), here.has_error(error)

  claim taken == whole.numbers() and whole.last().has_error(error)

  layout_format.more_keeps_next(here, more)
}
