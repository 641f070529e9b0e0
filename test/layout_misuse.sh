#!/bin/sh
# A program mustn't compile if it mixes signed and unsigned numbers in a layout's writer or reader,
# or if it uses that writer after finishing it.
set -eu

mkdir -p tmp
folder=$(mktemp -d tmp/layout_misuse_XXXXXX)
trap 'rm -r "$folder"' EXIT

# Checks a program that has a writer and a reader of type $1, a list of type $2, and then line $3.
check() {
  cat > "$folder/main.stet" <<END
import varints { Encoding, LayoutReader, LayoutWriter }

fn main() {
  encoding = Encoding { layout: :differences, scheme: :grouped }
  var writer = LayoutWriter<$1>.new(encoding), reader = LayoutReader<$1>.new(encoding)
  var numbers: List<$2> = [1, 2]
  $3
}
END
  stet check "$folder/main.stet" > "$folder/report" 2>&1
}

# Takes the error's code, and then the arguments for `check`.
expect_refusal() {
  code=$1
  shift
  if check "$@" || ! grep -q "error: $code:" "$folder/report"; then
    echo "expected $code for: $*"
    cat "$folder/report"
    exit 1
  fi
}

# Takes the error's code and a line. The line compiles with one kind of number, so it's the mixing
# that's refused.
expect_no_mixing() {
  check u64 u64 "$2" || { cat "$folder/report"; exit 1; }
  expect_refusal "$1" u64 Int "$2"
  expect_refusal "$1" Int u64 "$2"
}

expect_no_mixing lossy-conversion 'writer.write(numbers[0])'
expect_no_mixing type-mismatch 'writer.write_all(numbers)'
expect_no_mixing edit-exact 'reader.read_into(edit numbers)'

expect_refusal use-after-move u64 u64 '_ = writer.finish(); writer.write(5)'
expect_refusal unmet-trait u64 u64 '_ = (copy writer).finish()'
