#!/bin/sh
# Runs demo/appending.stet on real files, since only real processes try the system's own lock.
set -eu

mkdir -p tmp
folder=$(mktemp -d "$PWD/tmp/appending_XXXXXX")
trap 'rm -r "$folder"' EXIT
stet build demo/appending.stet --dev -o "$folder/append"
cd "$folder"

expect_bytes() {
  found=$(od -An -v -tx1 list | tr -d ' \n')
  [ "$found" = "$1" ] || { echo "expected $1, but the file holds $found"; exit 1; }
}

# Two runs start from [1000, 1005]. If 1020 comes first, 1010 is refused as a fall.
for _ in $(seq 100); do
  printf '\350\007\005' > list
  ./append list 1020 &
  other=$!
  if ./append list 1010 2> complaint; then
    wait "$other"
    expect_bytes e80705050a
  else
    wait "$other"
    grep -q 'number 3 is less than the one before it' complaint
    expect_bytes e807050f
  fi
done

# The last append was cut short.
printf '\350\007\005\205' > list
./append list 1010
expect_bytes e8070505
