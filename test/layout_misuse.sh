#!/bin/sh
# A program mustn't compile if it mixes signed and unsigned numbers in a layout's writer or reader,
# or if it uses that writer after finishing it.
set -eu
. test/helpers/refusals.sh

# A program that has a writer and a reader of type $1, a list of type $2, and then line $3.
program() {
  cat <<END
import varints { Encoding, LayoutReader, LayoutWriter }

fn main() {
  encoding = Encoding { layout: :differences, scheme: :grouped }
  var writer = LayoutWriter<$1>.new(encoding), reader = LayoutReader<$1>.new(encoding)
  var numbers: List<$2> = [1, 2]
  $3
}
END
}

# Takes the error's code and a line. The line compiles with one kind of number, so it's the mixing
# that's refused.
expect_no_mixing() {
  expect_to_compile u64 u64 "$2"
  expect_refusal "$1" u64 Int "$2"
  expect_refusal "$1" Int u64 "$2"
}

expect_no_mixing lossy-conversion 'writer.write(numbers[0])'
expect_no_mixing type-mismatch 'writer.write_all(numbers)'
expect_no_mixing edit-exact 'reader.read_into(edit numbers)'

expect_refusal use-after-move u64 u64 '_ = writer.finish(); writer.write(5)'
expect_refusal unmet-trait u64 u64 '_ = (copy writer).finish()'
