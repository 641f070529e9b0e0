import varints { Encoding, LayoutWriter }
import ../kinds { hex }

const grouped_gaps = Encoding { layout: :gaps, scheme: :grouped }

test "a grouped file whose append was cut short can be mended" {
  stored = hex("40 0a 0a 00 2c 01 04")
  size = {
    _ = grouped_gaps.decode(stored)
    stored.size
  } catch error {
    error.offset
  }

  expect LayoutWriter<u64>.carry_on(grouped_gaps, stored[..size]).finish().is_empty()
  expect size == 6
}
