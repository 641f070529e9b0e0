// Asks which layout and scheme suit some timestamps, writes them in batches, and reads them back
// from small packets. Nothing here depends on which pair is recommended.
import varints { Encoding, Layout, LayoutReader, LayoutWriter }

const timestamps: List<u64> = [
  1_800_000_000, 1_800_000_200, 1_800_000_410, 1_800_000_410, 1_800_000_605,
]

const batch_size = 2
const packet_size = 3

// All the batches go to one writer. Bytes that were written separately couldn't be joined.
fn send(encoding: Encoding, numbers: [u64]) -> List<u8> {
  var writer = LayoutWriter<u64>.new(encoding), sent = List<u8>()
  for batch in numbers.chunks(batch_size) {
    writer.write_all(batch)
    sent.extend(writer.take_bytes())
  }

  sent + writer.finish()
}

fn receive(encoding: Encoding, bytes: [u8]) -> List<u64> {
  var reader = LayoutReader<u64>.new(encoding), received = List<u64>()
  for packet in bytes.chunks(packet_size) {
    reader.push(packet)
    reader.read_into(edit received)
  }

  reader.finish()
  received
}

fn main() {
  prices = varints.price_layouts(timestamps)
  for layout in Layout.all {
    by_scheme = prices.for_layout(layout) else continue  // Gaps has no price if the sample falls.
    scheme = by_scheme.recommended()
    Console.print("{layout.name}: {by_scheme.bytes(scheme)} bytes under {scheme.name}")
  }

  encoding = prices.recommended()
  bytes = send(encoding, timestamps)
  Console.print(
    "sent as {encoding.layout.name} with {encoding.scheme.name}: {receive(encoding, bytes)}"
  )

  // The sample never fell, but a clock can be set back.
  _ = send(encoding, timestamps + [1_800_000_600]) catch fall {
    Console.print("with the clock set back: {fall}")
  }
}
