import varints { Scheme, encode }
import ./model
import ./samples { Sample }

test "lists, worked by hand" {
  numbers: List<u64> = [1, 200, 300, 70_000, 5]
  expect encode(:continuation, numbers) == [1, 0xc8, 1, 0xac, 2, 0xf0, 0xa2, 4, 5]
  expect encode(:prefix, numbers) == [1, 200, 249, 1, 0x2c, 250, 1, 0x11, 0x70, 5]
  expect encode(:grouped, numbers) == [0b10_01_00_00, 1, 200, 0x2c, 1, 0x70, 0x11, 1, 0, 0, 5]
}

test "no numbers take no bytes" { expect encode(each(Scheme.all), []).is_empty() }

test "the edges are written as the model writes them" {
  scheme = each(Scheme.all)
  numbers = samples.edges()[each(0..4)..]
  expect encode(scheme, numbers) == model.encode(scheme, numbers)
}

test "any sample is written as the model writes it" (scheme: Scheme, sample: Sample) {
  expect encode(scheme, sample.numbers()) == model.encode(scheme, sample.numbers())
}

test "batches of a multiple of four can be joined" (scheme: Scheme, sample: Sample, groups: u8) {
  numbers = sample.numbers()
  batches = numbers.chunks(4 * (1 + Int(groups) % 8)).list()
  expect batches.flat_map(batch => encode(scheme, batch)) == encode(scheme, numbers)
}
