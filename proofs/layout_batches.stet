part of proved

pub type LayoutWriterCall<T> = write(T) | write_all(List<T>) | take_bytes

// Makes the calls on a writer that's new or has just carried on, and finishes it. It records the
// numbers that are accepted, and returns all the bytes that come out.
fn write_layout_by<T: Integer>(
  calls: [LayoutWriterCall<T>],
  take writer: LayoutWriter<T>,
  edit given: List<T>,
) -> List<u8> {
  spec start = (old writer).draft()
  proved require start.backlog.ready.size == 0 and start.backlog.held.size == 0
  require given.is_empty()

  claim start.chain.allows_all(given)
  claim result == format.spelling(start.backlog.scheme, start.chain.steps(given))

  var sent = List<u8>()
  give_by(calls, edit writer, edit given, edit sent)
  spec steps = start.chain.steps(given)
  spec end = steps.size - writer.held_back()
  proof format.spellings_join(start.backlog.scheme, steps[..end], steps[end..])
  sent + writer.finish()
}

// Makes the calls on a new writer, and then only takes the bytes that are ready. It returns how
// many numbers are held back.
fn take_layout_by<T: Integer>(
  calls: [LayoutWriterCall<T>],
  encoding: Encoding,
  edit given: List<T>,
  edit sent: List<u8>,
) -> Int {
  require given.is_empty(), sent.is_empty()

  spec start = layout_format.new_draft<T>(encoding)
  claim result == format.held_count(encoding.scheme, given.size)
  claim start.chain.allows_all(given[..given.size - result])
  claim sent == format.spelling(encoding.scheme, start.chain.steps(given[..given.size - result]))

  var writer = LayoutWriter<T>.new(encoding)
  give_by(calls, edit writer, edit given, edit sent)
  sent.extend(writer.take_bytes())
  spec end = given.size - writer.held_back()
  prove start.chain.steps(given[..end]) == start.chain.steps(given)[..end]
  writer.held_back()
}

// Makes the calls on a writer that has nothing ready or held back.
fn give_by<T: Integer>(
  calls: [LayoutWriterCall<T>],
  edit writer: LayoutWriter<T>,
  edit given: List<T>,
  edit sent: List<u8>,
) {
  spec start = (old writer).draft()
  proved require start.backlog.ready.size == 0 and start.backlog.held.size == 0
  require given.is_empty(), sent.is_empty()

  claim start.chain.allows_all(given)
  claim Draft { ..writer.draft(), backlog: untaken(writer.draft().backlog, sent) }
    == start.given(given)

  for call in calls {
    invariant Draft { ..writer.draft(), backlog: untaken(writer.draft().backlog, sent) }
      == start.given(given)

    match call {
      :write(n) => {
        proof layout_format.batches_join(start, given, [n])
        writer.write(n) catch _ { continue }
        given.push(n)
      }
      :write_all(batch) => {
        proof layout_format.batches_join(start, given, batch)
        writer.write_all(batch) catch _ { continue }
        given.extend(batch)
      }
      :take_bytes => sent.extend(writer.take_bytes())
    }
  }
}
