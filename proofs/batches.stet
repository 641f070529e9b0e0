part of proved

pub type WriterCall =
  | write(u64)
  | write_signed(Int)
  | write_all(List<u64>)
  | write_all_signed(List<Int>)
  | take_bytes

// Makes the calls on a new writer, and records the numbers that go in and the bytes that come out.
fn write_by(calls: [WriterCall], edit writer: Writer, edit given: List<u64>, edit sent: List<u8>) {
  spec start = (old writer).backlog()
  proved require start.ready.size == 0 and start.held.size == 0
  require given.is_empty(), sent.is_empty()

  claim untaken(writer.backlog(), sent) == start.given(given)

  for call in calls {
    invariant untaken(writer.backlog(), sent) == start.given(given)

    match call {
      :write(n) => {
        proof format.batches_join(start, given, [n])
        writer.write(n)
        given.push(n)
      }
      :write_signed(n) => {
        proof format.batches_join(start, given, [zigzag(n)])
        writer.write_signed(n)
        given.push(zigzag(n))
      }
      :write_all(batch) => {
        proof format.batches_join(start, given, batch)
        writer.write_all(batch)
        given.extend(batch)
      }
      :write_all_signed(batch) => {
        proof format.batches_join(start, given, batch.map(zigzag))
        writer.write_all_signed(batch)
        given.extend(batch.map(zigzag))
      }
      :take_bytes => sent.extend(writer.take_bytes())
    }
  }
}

// What a backlog would be if the bytes that were sent had never been taken.
spec fn untaken(backlog: Backlog, sent: [u8]) -> Backlog {
  Backlog { ..backlog, ready: sent + backlog.ready }
}
