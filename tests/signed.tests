import varints { Error, Scheme, decode_signed, encode_signed, unzigzag, zigzag }
import ./samples { Sample }

test "signed numbers are numbered as protobuf's sint64 numbers them" {
  expect [0, -1, 1, -2, 0x7fff_ffff].map(zigzag) == [0, 1, 2, 3, 0xffff_fffe]
  expect zigzag(Int.max_value()) == u64.max_value() - 1
  expect zigzag(Int.min_value()) == u64.max_value()
  expect encode_signed(:continuation, [-1, 63, -64, 64]) == [1, 126, 127, 0x80, 1]
}

test "signed LEB128 and protobuf's int64 read as other numbers" {
  // An assembler's bytes for [1, -1, 2, 63].
  expect decode_signed(:continuation, [0x01, 0x7f, 0x02, 0x3f]) == [-1, -64, 1, -32]

  // The int64 -1.
  expect decode_signed(:continuation, List.filled(9, u8(0xff)) + [0x01]) == [Int.min_value()]
}

test "the signed extremes come back exactly" {
  scheme = each(Scheme.all)
  numbers = [Int.min_value(), Int.max_value(), -1, 0, Int.min_value() + 1]
  expect decode_signed(scheme, encode_signed(scheme, numbers)) == numbers
}

test "any signed sample comes back exactly" (scheme: Scheme, sample: Sample, more: List<Int>) {
  numbers = sample.numbers().map(unzigzag) + more
  expect decode_signed(scheme, encode_signed(scheme, numbers)) == numbers
}

test "signed reading is strict unless it's told otherwise" {
  expect decode_signed(:prefix, [248, 1]) fails Error { problem: :padded, offset: 0, index: 0 }
  expect decode_signed(:prefix, [248, 1], :lenient) == [-1]
}
