import varints { Error, Problem, Scheme, Strictness, decode, encode }
import ./model
import ./samples { Damage, Sample }

test "the edges come back exactly, from every slot of a group" {
  scheme = each(Scheme.all)
  numbers = samples.edges()[each(0..4)..]
  expect decode(scheme, encode(scheme, numbers)) == numbers
}

test "any sample comes back exactly" (scheme: Scheme, strictness: Strictness, sample: Sample) {
  expect decode(scheme, encode(scheme, sample.numbers()), strictness) == sample.numbers()
}

test "padding is refused and located, unless reading is lenient" {
  cases: List<(Scheme, List<u8>, Int)> = [
    (:continuation, [0xac, 2, 0x85, 0], 2),
    (:prefix, [249, 1, 0x2c, 248, 5], 3),
    (:grouped, [0b01_01, 0x2c, 1, 5, 0], 3),
  ]

  (scheme, bytes, offset) = each(cases)
  expect decode(scheme, bytes) fails Error { problem: :padded, offset, index: 1 }
  expect decode(scheme, bytes, :lenient) == [300, 5]
}

test "overflow is refused and located, even by lenient reading" {
  bytes = [u8(7)] + List.filled(9, u8(0xff)) + [2]
  expect decode(:continuation, bytes, each(Strictness.all)) fails Error {
    problem: :overflow,
    offset: 1,
    index: 1,
  }
}

test "input that ends inside a number is refused and located" {
  expect decode(:continuation, [1, 0x80]) fails Error { problem: :truncated, offset: 1, index: 1 }
  expect decode(:prefix, [1, 249, 1]) fails Error { problem: :truncated, offset: 1, index: 1 }
  expect decode(:grouped, [1, 9]) fails Error { problem: :truncated, offset: 1, index: 0 }
}

test "a last group can't be empty, or have a code for a number that isn't there" {
  expect decode(:grouped, [0, 1, 2, 3, 4, 0]) fails Error {
    problem: :truncated,
    offset: 6,
    index: 4,
  }

  expect decode(:grouped, [0b01_00_00_00, 9], each(Strictness.all)) fails Error {
    problem: :truncated,
    offset: 2,
    index: 1,
  }
}

fn message(problem: Problem) -> Text { "{Error { problem, offset: 7, index: 3 }}" }

test message {
  :truncated => "number 3, at byte 7, is cut short"
  :padded    => "number 3, at byte 7, takes more bytes than it needs"
  :overflow  => "number 3, at byte 7, runs past 64 bits"
  :unread    => "number 3, at byte 7, was left unread"
}

// Also checks the harm itself: that strict reading accepted a second spelling.
fn check_against_model(scheme: Scheme, bytes: [u8], strictness: Strictness) {
  expected = model.decode(scheme, bytes, strictness)
  numbers = decode(scheme, bytes, strictness) catch error {
    expect expected.error == error
    return
  }

  expect expected == model.Outcome { numbers, error: none }
  if strictness == :strict { expect encode(scheme, numbers) == bytes }
}

test "every short input of telling bytes is read as the model reads it" {
  scheme = each(Scheme.all)
  strictness = each(Strictness.all)
  telling: List<u8> = [0, 1, 4, 127, 128, 247, 248, 249, 255]
  for a in telling {
    for b in telling {
      for c in telling {
        for size in 0..=3 { check_against_model(scheme, [a, b, c][..size], strictness) }
      }
    }
  }
}

test "any bytes are read as the model reads them" (bytes: List<u8>, strictness: Strictness) {
  for scheme in Scheme.all { check_against_model(scheme, bytes, strictness) }
}

test "damaged bytes are read as the model reads them" (sample: Sample, damage: Damage) {
  for scheme in Scheme.all {
    bytes = sample.damaged(scheme, damage)
    for strictness in Strictness.all { check_against_model(scheme, bytes, strictness) }
  }
}

// The largest number that would fit in fewer bytes, padded to each size, and some that overflow. In
// the grouped scheme, each is a whole group.
fn bad_spellings(scheme: Scheme) -> List<List<u8>> {
  ones = List.filled(80, u8(0xff))
  match scheme {
    :continuation =>
      (List.filled_by(9, i => ones[..=i] + [0]) + [ones[..9] + [2], ones[..10] + [0], ones + [1]])
    :prefix => List.filled_by(7, i => [u8(249 + i), 0] + ones[..=i]) + [[u8(248), 247]]
    :grouped => List.filled_by(12, i => {
      (slot, code) = (i % 4, 1 + i / 4)
      half = 2.pow(code - 1)
      [u8(code * 4.pow(slot))] + ones[..slot + half] + List.filled(half, u8(0)) + ones[..3 - slot]
    })
  }
}

test "the fast loops find each bad spelling, wherever it falls in a block" {
  scheme = each(Scheme.all)
  bad = each(bad_spellings(scheme))
  after = model.encode(scheme, List.filled(80, u64(1)))
  for count in 0..=66 by if scheme == :grouped { 32 } else { 1 } {
    bytes = model.encode(scheme, List.filled(count, u64(1))) + bad + after
    expect decode(scheme, bytes) fails Error { .. }
    for strictness in Strictness.all { check_against_model(scheme, bytes, strictness) }
  }
}
