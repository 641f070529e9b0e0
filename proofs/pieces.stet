part of proved

// `push` takes up to this many more bytes of the input.
pub type Call = push(Size) | read(Read)
pub type Read = next | next_signed | read_into | read_signed_into

// Makes the calls on a new reader, and then pushes and reads whatever they left.
fn read_by(
  calls: [Call],
  scheme: Scheme,
  strictness: Strictness,
  bytes: [u8],
  edit taken: List<u64>,
) fails Error {
  require taken.is_empty()

  spec whole = format.start(scheme, strictness == :strict, bytes)
  claim taken == whole.cursor.numbers()
  claim succeeds == (whole.last().cursor.problem() is none)
  claim if fails error { whole.last().has_error(error) }

  var reader = Reader.new(scheme, strictness), at: Size = 0
  for call in calls {
    invariant at <= bytes.size and reader.progress().is_on_course(taken, bytes[at..], whole)

    match call {
      :push(size) => {
        end = min(at + size, bytes.size)
        reader.push(bytes[at..end])
        at = end
      }
      :read(how) => {
        proof format.reads_stay_on_course(reader.progress(), taken, bytes[at..], whole)
        read(how, edit reader, edit taken) catch error {
          proof format.refusal_is_final(reader.progress(), taken, bytes[at..], whole, error)
          fail error
        }
      }
    }
  }

  reader.push(bytes[at..])
  reader.read_into(edit taken)
  reader.finish()
}

// Makes one call that reads, and keeps its numbers as unsigned ones.
fn read(call: Read, edit reader: Reader, edit taken: List<u64>) fails Error {
  spec before = (old reader).progress()
  spec ready = before.cursor.numbers()
  spec is_single = call is :next | :next_signed
  claim reader.progress() == if is_single { before.next() } else { before.last() }
  claim taken == old taken + if is_single { ready[..min(1, ready.size)] } else { ready }
  claim if fails error {
    reader.progress().cursor.is_refused() and reader.progress().has_error(error)
  }

  match call {
    :next => if reader.next() is :value(n) { taken.push(n) }
    :next_signed => if reader.next_signed() is :value(n) {
      proof zigzag_loses_nothing(0, ready[0])
      taken.push(zigzag(n))
    }
    :read_into => reader.read_into(edit taken)
    :read_signed_into => {
      var signed = List<Int>()
      prove ready.map(unzigzag).map(zigzag) == ready
      reader.read_signed_into(edit signed) catch error {
        taken.extend(signed.map(zigzag))
        fail error
      }

      taken.extend(signed.map(zigzag))
    }
  }
}
