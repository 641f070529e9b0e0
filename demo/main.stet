// Packs a sensor's readings under the scheme that suits them, and reads them back from small
// packets.
import varints { Reader, Scheme }

const readings = [12, -3, 110, -98, 75, 0, -120, 101, 9_000_000_000, -64]
const packet_size = 5

fn receive(scheme: Scheme, bytes: [u8]) -> List<Int> {
  var reader = Reader.new(scheme), received = List<Int>()
  for packet in bytes.chunks(packet_size) {
    reader.push(packet)
    while reader.next_signed() is :value(reading) { received.push(reading) }
  }

  reader.finish()  // Without this, a number that was cut short would go unnoticed.
  received
}

fn main() {
  prices = varints.price_signed(readings)
  Console.print("{readings.size} readings take {8 * readings.size} bytes at full width")
  for scheme in Scheme.all {
    Console.print("  {scheme.name}: {prices.bytes(scheme)} bytes")
  }

  scheme = prices.recommended()
  bytes = varints.encode_signed(scheme, readings)
  Console.print("sent as {scheme.name}: {receive(scheme, bytes)}")

  _ = receive(scheme, bytes[..bytes.size - 2]) catch error {
    Console.print("with two bytes lost: {error}")
  }
}
