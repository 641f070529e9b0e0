# varints

Most numbers that a program stores are small, yet each usually takes eight bytes. This Stet package
writes lists of 64-bit integers, signed or unsigned, in as few bytes as their size needs, and reads
them back exactly. It has several formats, and tells you which is smallest for a sample of your
numbers. It touches no file and needs no permissions.

## Getting started

Add it with `stet add PATH_TO_THIS_FOLDER local/varints`. This program picks a format, writes four
numbers and reads them back. Its comments show what it prints.

```stet
import local/varints

fn main() {
  numbers: List<u64> = [7, 200, 240, 50_000]
  scheme = varints.price(numbers).recommended()
  bytes = varints.encode(scheme, numbers)
  Console.print("{scheme.name}: {bytes.size} bytes")  // prefix: 6 bytes
  Console.print("{varints.decode(scheme, bytes)}")  // [7, 200, 240, 50000]
}
```

Before you rely on it, read [the mistakes that give no error](#mistakes-that-give-no-error).

## Choosing your calls

A *scheme* says how one number becomes bytes. A *layout* says whether it's the number itself that's
written, or the step from the one before. An `Encoding { layout, scheme }` names a pair of them.

Use the **plain calls**, which take just a scheme, if your numbers are unrelated to their
neighbours, or if one list mixes signed and unsigned numbers. Use the **calls for layouts** if each
number is near the one before, as timestamps and sorted ids are, or if you'll add to a list once
it's stored. If you aren't sure, ask `price_layouts`, which prices the plain layout too.

| To | Plain calls | Calls for layouts |
|-|-|-|
| Price a sample | `price(sample)` | `price_layouts(sample)` |
| Write a whole list | `encode(scheme, numbers)` | `encoding.encode(numbers)` |
| Read a whole input | `decode(scheme, bytes)` | `encoding.decode(bytes)` |
| Write in batches | `Writer.new(scheme)` | `LayoutWriter<u64>.new(encoding)` |
| Read in pieces | `Reader.new(scheme)` | `LayoutReader<u64>.new(encoding)` |
| Add to a stored list | | `LayoutWriter<u64>.carry_on(encoding, stored)` |
| Mend a cut end | | `Cut<u64>.find(encoding, stored)` |

Those are for `u64`. For `Int`, write `<Int>` in place of `<u64>`, and add `_signed` to the calls
that price, encode or decode. A `Writer` has `write_signed` and `write_all_signed`, and a `Reader`
has `next_signed` and `read_signed_into`. Mixing kinds in a `LayoutWriter` or a `LayoutReader`
doesn't compile. Signed 0, -1, 1, -2 are written as 0, 1, 2, 3, as `zigzag` and `unzigzag` convert
them.

Both sets of prices have `recommended()`, and `bytes(…)` for the size under one scheme or pair. For
one layout's prices, call `for_layout(layout)`. If the sample falls anywhere, gaps has no price, and
those calls give none for it.

| Scheme | Format | A number takes | Best for numbers such as |
|-|-|-|-|
| `:continuation` | Unsigned LEB128, as in protobuf. Each byte has seven bits, lowest first, and its top bit says that more follow. | 1 to 10 bytes | 256 to 16,383 |
| `:prefix` | VarU64. A first byte below 248 is the number. 248 to 255 say that 1 to 8 bytes follow, highest first. | 1 to 9 bytes | 128 to 247 |
| `:grouped` | A control byte has two bits for each of four numbers, lowest first, for 1, 2, 4 or 8 bytes, also lowest first. The last group may be short, and its unused bits are 0. | 1¼ to 8¼ bytes | 16,384 to 65,535 |

| Layout | Takes | The first number is written whole, and each later one as |
|-|-|-|
| `:plain` | Any list | Itself, just as the plain calls write it. |
| `:differences` | Any list | A signed number: itself less the one before, wrapped to 64 bits. |
| `:gaps` | A list that never falls | An unsigned number: itself less the one before, which may be 0. |

## Writing in batches and reading in pieces

This example uses a layout. A `Writer` and a `Reader` have the same methods.

```stet
import local/varints

fn main() {
  ids: List<u64> = [1000, 1200, 1400, 1600]
  encoding = varints.price_layouts(ids).recommended()
  Console.print("{encoding.layout.name}, {encoding.scheme.name}")  // gaps, prefix

  var writer = varints.LayoutWriter<u64>.new(encoding), sent = List<u8>()
  for batch in ids.chunks(3) {
    writer.write_all(batch)
    sent.extend(writer.take_bytes())
  }

  sent.extend(writer.finish())

  var reader = varints.LayoutReader<u64>.new(encoding), received = List<u64>()
  for piece in sent.chunks(2) {
    reader.push(piece)
    reader.read_into(edit received)
  }

  reader.finish()
  Console.print("{sent.size} bytes: {received}")  // 6 bytes: [1000, 1200, 1400, 1600]
}
```

A writer takes one number by `write`, or a batch of any size by `write_all`. `take_bytes` hands out
the bytes that are ready, which are final. A number's bytes are ready at once, except that
`:grouped` waits for a group's fourth number, and `held_back` counts those that are waiting.
`finish` hands out the rest and uses the writer up, so a program that writes after it, or copies a
writer, doesn't compile.

A reader's `next` returns `:value(n)` or `:need_more`. `read_into` is faster, and appends every
number that's ready. `offset` says how many bytes those numbers have used, and `finish` fails unless
they were the whole input.

demo/main.stet and demo/layouts.stet are longer examples.

## Adding to a stored list

`carry_on` starts a writer from all of a list's bytes, and hands out only the bytes to put after
them. No bytes are an empty list. If a crash has cut the last append short, `Cut.find` says what to
keep. Both read strictly, in linear time, and with no memory that grows with the bytes.

```stet
import local/varints

fn main() {
  encoding = varints.Encoding { layout: :gaps, scheme: :continuation }
  var file = encoding.encode([1000, 1005, 1300])
  file.truncate(file.size - 1)  // The 1300 is now cut short.

  cut = varints.Cut<u64>.find(encoding, file)
  var writer = varints.LayoutWriter<u64>.carry_on(encoding, file[..cut.size])
  writer.write_all(cut.after)
  writer.write(1400)
  file.truncate(cut.size)
  file.extend(writer.finish())
  Console.print("{encoding.decode(file)}")  // [1000, 1005, 1400]
}
```

A cut's `size` is that of the longest front that can be carried on, which may be all of the bytes,
and `count` is how many numbers it holds. `after` has the whole numbers beyond it: at most three,
and none except under `:grouped`. Don't cut at an error's `offset`, which is wrong under `:grouped`.

**A `:grouped` list can be carried on only if its count is a multiple of four,** since its last
control byte already gives the missing numbers one byte each. So for a list that keeps growing, ask
for `price_layouts(sample).recommended_for_growing()`, which is the best pair that isn't `:grouped`.

For a real file, copy demo/appending.stet, which locks the file and mends a cut end. In your copy,
change `import varints` to `import local/varints`. It also needs permission to edit its file, so add
`may edit $1` to your program's limits in package.stet, as `stet needs --fix` does.

## Errors

Bad bytes fail with an `Error`. Its `offset` is where the bad number's own bytes start, after any
control byte, and its `index` counts the numbers before it. Both count from 0 in the whole input.

| `problem` | Meaning |
|-|-|
| `:truncated` | The input ends inside a number. |
| `:padded` | A number takes more bytes than it needs. |
| `:overflow` | A number runs past 64 bits, or a gap leads past the largest `u64` or `Int`. |
| `:unread` | A reader was finished before a number was taken. |

Reading is strict unless you pass `:lenient` to a `decode` or a reader's `new`. That accepts
padding, and nothing else. A reader gives the numbers before a padded or overflowing one, and then
every read fails in the same way.

Writing by gaps fails with a `Fall` at the first number that's less than the one before. Its `index`
counts from 0 in the whole list, including any stored numbers. A writer refuses that whole batch,
and goes on as if it had never been offered.

`carry_on` fails with the `Error` that strict reading gives, or else with a `ShortGroup`, which has
the list's `count`, if its last group isn't full. `Cut.find` mends a short group as it does a cut
end, and fails only with the `Error` for padding or an overflow.

## Mistakes that give no error

Each of these can lose numbers or give wrong ones, and the package can't tell.

- **Remember the scheme, the layout and whether the numbers are signed.** The bytes record none of
  them. With the wrong ones you can read or store wrong numbers, or be told to cut good bytes.
- **Don't join bytes that were written separately.** By differences or gaps, the second list's first
  number is read as a step. After a short group, the bytes for `[1]` and then `[2]` are read as
  `[1, 0, 2]`. Give all the batches to one writer, or carry on the stored list.
- **Always call `finish`.** You may drop a writer to give up, but what it hadn't handed out is lost.
  A reader can't tell that the last number was cut short until it's finished.
- **Keep the count or the size, if you need to notice a missing end.** No scheme stores a count, so
  input that's cut between two numbers can read as a shorter list.
- **Keep a checksum, if you need to notice changed or zeroed bytes.** The count and the size may
  stay the same, and `Cut.find` doesn't help. By gaps under `:prefix`, f9 03 e8 05 f9 01 2c is
  `[1000, 1005, 1305]`. If a power cut zeroes the last byte, it reads as `[1000, 1005, 1261]`.
- **Lock a file from your read to your append, and start afresh for a retry.** The new bytes are
  steps from what you read, so they go wrong if another run appends first, or if you append them
  twice. To retry, take the lock, read again and make a new writer. The failed try may have stored
  some or all of its numbers, so look for them if a repeat would matter.
- **Give a cut's `after` to the new writer.** Once the file is cut, those numbers are only in
  memory, and a crash before the append loses them. If there are any, it's safer to replace the
  whole file, as `io.update` does.
- **Don't read signed LEB128 or protobuf's `int64` as signed numbers.** Only protobuf's `sint64`
  matches. An assembler writes `[1, -1, 2, 63]` as 01 7f 02 3f, which `decode_signed` reads as
  `[-1, -64, 1, -32]`.

## Speed

These are nanoseconds for each number, from bench/main.stet, on one core of a Xeon. It uses ten
million numbers whose widths vary at random from 1 to 32 bits. Pricing all three schemes takes 1.6.

| | `encode` | `write_all` | `decode` | `read_into` | `next` |
|-|-:|-:|-:|-:|-:|
| `:continuation` | 5 | 6 | 5 | 3.5 | 7 |
| `:prefix` | 5 | 6 | 6.5 | 5.5 | 7.5 |
| `:grouped` | 4 | 4.5 | 3.5 | 2 | 5 |

By differences or gaps, writing or reading its timestamps took 3 to 13, in a noisier run. Pricing
all nine pairs took 13.

## What's proved, and what's only tested

The code is proved to follow a simple definition of the formats, which is in format.stet,
layout_format.stet, layout_chain.stet and each scheme's `scan` and `spelling`. The laws that relate
several calls are in proved.stet. These are proved for every input, in every scheme and layout,
signed or unsigned:

- Any list that's accepted comes back exactly, and strict reading accepts no other bytes for it.
  Only gaps refuses a list, and just when it falls. A batch that's refused changes nothing.
- On any bytes, decoding gives just the numbers or the error that the definition does, including
  where the error is. The numbers that are read by gaps never fall.
- However the input is cut into pieces, a reader that's read to the end and finished agrees with
  decoding it whole. It gives each number as soon as its bytes are there, and never moves past a bad
  one.
- However the numbers are batched, a finished writer has handed out what encoding them at once
  gives. Before that, once all its ready bytes have been taken, they read as all of its numbers but
  those of a short last group.
- Each price is the size of what's really written, and nothing that was priced is smaller than
  what's recommended. The pair for growing can always be carried on, and no pair that's smaller
  always can.
- The stored bytes and then those from a writer that carried on are the whole list's bytes. By gaps,
  it accepts no number below the last stored one. Starting allocates nothing.
- A cut keeps the longest front that can be carried on, and every whole number is in that front or
  in `after`. `carry_on` and `Cut.find` fail just as [Errors](#errors) says.
- Every call ends, and no bytes or numbers can make one panic, though for `LayoutPrices.recommended`
  that's only tested. Memory can still run out, and a reader panics at 2^63 bytes, as a
  `LayoutWriter` does at 2^63 numbers. Those limits are checked at run time, and the proofs take the
  checks on trust.

The proofs know only what you pass in, so they don't rule out
[the mistakes above](#mistakes-that-give-no-error). These things are only tested:

- The definition matches the formats and layouts on this page, and `zigzag` matches `sint64`. The
  tests use published and hand-worked examples, and a separate slow model on extreme, generated and
  damaged input.
- Readers and the calls for layouts are strict by default, ties in price are settled as NOTES.md
  says, and errors are worded as expected.
- Time stays linear on long lists, even if bytes pile up, and writers and readers hold little when
  you keep up with them.
- Using a finished writer, or mixing kinds in a layout's writer or reader, doesn't compile.
- A list that's cut at any byte can be mended and finished as if it never had been, and plain lists
  of a multiple of four numbers can be joined.
- Runs of demo/appending.stet take turns. After a kill, a disk error or a power cut that tears no
  write, a retry stores only numbers that were given.
