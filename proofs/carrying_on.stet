part of proved

// Makes the calls on a writer that carries on from the stored bytes, and finishes it.
fn carry_on_by<T: Integer>(
  calls: [LayoutWriterCall<T>],
  encoding: Encoding,
  stored: [u8],
  edit given: List<T>,
) -> List<u8> fails Error | ShortGroup {
  require given.is_empty()

  spec start = layout_format.start<T>(encoding, true, stored)
  spec numbers = start.numbers()
  claim if succeeds {
    start.last().problem() is none
      and start.chain.allows_all(numbers + given)
      and stored + result == format.spelling(encoding.scheme, start.chain.steps(numbers + given))
  }

  sent = write_layout_by(calls, LayoutWriter<T>.carry_on(encoding, stored), edit given)
  proof layout_format.only_spelling_is_read<T>(encoding, stored)
  proof layout_format.spellings_join(encoding, numbers, given)
  sent
}

type Refusal = none_at_all | unreadable(Error) | short(Int)

fn refusal_of<T: Integer>(encoding: Encoding, stored: [u8]) -> Refusal {
  _ = LayoutWriter<T>.carry_on(encoding, stored) catch e {
    return match e {
      Error(error) => :unreadable(error)
      ShortGroup { count } => :short(count)
    }
  }

  :none_at_all
}
