import varints { Encoding, LayoutWriter }
import ../kinds { Kind, encodings, hex }
import ./model
import ./samples { Damage, Sample }

const grouped_gaps = Encoding { layout: :gaps, scheme: :grouped }

test "a grouped file whose append was cut short can be mended" {
  stored = hex("40 0a 0a 00 2c 01 04")
  size = {
    _ = grouped_gaps.decode(stored)
    stored.size
  } catch error {
    error.offset
  }

  expect LayoutWriter<u64>.carry_on(grouped_gaps, stored[..size]).finish().is_empty()
  expect size == 6
}

fn can_carry_on<T: Kind>(encoding: Encoding, stored: [u8]) -> Bool {
  _ = LayoutWriter<T>.carry_on(encoding, stored) catch _ { return false }
  true
}

// It finds the place by trying every front, from the longest down.
fn check_cut<T: Kind>(encoding: Encoding, stored: [u8]) {
  whole = model.decode_layout(encoding, T.is_signed, stored, :strict)
  if whole.error is some(error) and error.problem != :truncated { return }

  var size = stored.size
  while not can_carry_on<T>(encoding, stored[..size]) { size -= 1 }
  expect (whole.error?.offset else stored.size) == size
}

test "damaged bytes are cut after the longest front that can be carried on" (
  sample: Sample,
  damage: Damage,
) {
  for encoding in encodings() {
    check_cut<u64>(encoding, sample.damaged(encoding.scheme, damage))
    check_cut<Int>(encoding, sample.damaged(encoding.scheme, damage))
  }
}
