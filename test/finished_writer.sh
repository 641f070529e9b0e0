#!/bin/sh
# A program that uses a writer after finishing it mustn't compile, in any scheme.
set -eu
. test/helpers/refusals.sh

# A program that gives [1, 2, 3, 4] to a writer for scheme $1, and then runs lines $2 and $3.
program() {
  cat <<END
import varints { Writer }

fn main() {
  var writer = Writer.new(:$1)
  writer.write_all([1, 2, 3, 4])
  $2
  $3
}
END
}

finish='_ = writer.finish()'
for scheme in continuation prefix grouped; do
  # The same lines compile in the right order, so it's the order that's refused.
  expect_to_compile $scheme 'writer.write(5)' "$finish"
  expect_refusal use-after-move $scheme "$finish" 'writer.write(5)'
done

expect_refusal use-after-move grouped "$finish" "$finish"
expect_refusal unmet-trait grouped '_ = (copy writer).finish()' 'writer.write(5)'
