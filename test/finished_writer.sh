#!/bin/sh
# A program that uses a writer after finishing it mustn't compile, in any scheme.
set -eu

mkdir -p tmp
folder=$(mktemp -d tmp/finished_writer_XXXXXX)
trap 'rm -r "$folder"' EXIT

# Checks a program that gives [1, 2, 3, 4] to a writer for scheme $1, and then runs lines $2 and $3.
check() {
  cat > "$folder/main.stet" <<END
import varints { Writer }

fn main() {
  var writer = Writer.new(:$1)
  writer.write_all([1, 2, 3, 4])
  $2
  $3
}
END
  stet check "$folder/main.stet" > "$folder/report" 2>&1
}

# Takes the error's code, and then the arguments for `check`.
expect_refusal() {
  code=$1
  shift
  if check "$@" || ! grep -q "error: $code:" "$folder/report"; then
    echo "expected $code for: $*"
    cat "$folder/report"
    exit 1
  fi
}

finish='_ = writer.finish()'
for scheme in continuation prefix grouped; do
  # The same lines compile in the right order, so it's the order that's refused.
  check $scheme 'writer.write(5)' "$finish" || { cat "$folder/report"; exit 1; }
  expect_refusal use-after-move $scheme "$finish" 'writer.write(5)'
done

expect_refusal use-after-move grouped "$finish" "$finish"
expect_refusal unmet-trait grouped '_ = (copy writer).finish()' 'writer.write(5)'
