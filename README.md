# varints

A Stet package that writes 64-bit integers, signed or unsigned, in as few bytes as their size needs.
It has three schemes and three layouts, writes numbers that arrive in any batches, reads bytes that
arrive in any pieces, and says which scheme and layout suit a sample.

Add it with `stet add PATH_TO_THIS_FOLDER local/varints`, and then:

```stet
import local/varints

fn main() {
  numbers: List<u64> = [7, 200, 240, 50_000]
  prices = varints.price(numbers)
  scheme = prices.recommended()
  bytes = varints.encode(scheme, numbers)
  Console.print("{scheme.name}: {prices.bytes(scheme)} bytes")  // prefix: 6 bytes
  Console.print("{varints.decode(scheme, bytes)}")  // [7, 200, 240, 50000]

  // The same bytes, as they might come from a socket.
  var reader = varints.Reader.new(scheme)
  for piece in bytes.chunks(2) {
    reader.push(piece)
    while reader.next() is :value(n) { Console.print("{n}") }
  }

  reader.finish()  // This fails if the input ended inside a number.
}
```

demo/main.stet is a longer example, with signed numbers and an error.

## Writing in batches

If your numbers come a few at a time, use a `Writer`. Don't encode each batch and join the bytes,
which goes wrong under the grouped scheme.

```stet
import local/varints

fn main() {
  var writer = varints.Writer.new(:grouped), sent = List<u8>()
  batches: List<List<u64>> = [[1], [2, 300], [4, 5]]
  for batch in batches {
    writer.write_all(batch)
    sent.extend(writer.take_bytes())  // These are final, so they can go to a socket or a file.
  }

  Console.print("{sent.size} bytes, {writer.held_back()} held back")  // 6 bytes, 1 held back
  sent.extend(writer.finish())  // Without this, the 5 would be lost.
  Console.print("{varints.decode(:grouped, sent)}")  // [1, 2, 300, 4, 5]
}
```

A number's bytes are ready as soon as it's given, except that the grouped scheme waits for a group's
fourth number. So always call `finish`, whichever the scheme. It uses the writer up, and a program
that writes after it doesn't compile. For the same reason, a writer can't be copied. To give up on a
list, just drop its writer.

## Differences and gaps

If each number is near the one before, as timestamps and sorted ids are, write the steps between
them. An `Encoding` is a layout and a scheme, and `price_layouts` finds the best pair. If you'll
add to the list once it's stored, ask for `recommended_for_growing()` in place of `recommended()`.

```stet
import local/varints

fn main() {
  ids: List<u64> = [1000, 1200, 1400, 1600]
  encoding = varints.price_layouts(ids).recommended()
  Console.print("{encoding.layout.name}, {encoding.scheme.name}")  // gaps, prefix
  bytes = encoding.encode(ids)  // By gaps, this fails if the list falls.
  Console.print("{bytes.size}: {encoding.decode(bytes)}")  // 6: [1000, 1200, 1400, 1600]

  // The same list, in batches and in pieces.
  var writer = varints.LayoutWriter<u64>.new(encoding)
  for batch in ids.chunks(3) { writer.write_all(batch) }

  var reader = varints.LayoutReader<u64>.new(encoding)
  for piece in writer.finish().chunks(2) {
    reader.push(piece)
    while reader.next() is :value(id) { Console.print("{id}") }
  }

  reader.finish()
}
```

demo/layouts.stet is a longer example, with each layout's best scheme and a list that's refused.

| Layout | Takes | The first number is written whole, and each later one as |
|-|-|-|
| `:plain` | Any list | Itself, just as `encode` writes it. |
| `:differences` | Any list | A signed number: itself less the one before, wrapped to 64 bits. |
| `:gaps` | A list that never falls | An unsigned number: itself less the one before, which may be 0. |

**Bytes that were written separately by differences or gaps can't be joined, in any scheme.** The
second list's first number would be read as a step, so you can get wrong numbers with no error. Give
all the batches to one `LayoutWriter`, or [carry on the stored list](#carrying-on-a-stored-list), as
demo/appending.stet does. The bytes don't record their layout either.

Writing by gaps fails with a `Fall`, whose `index` is that of the first number that's less than the
one before, from 0 in the whole list. A writer refuses that whole batch, and carries on as if it had
never been offered. In reading, a gap that leads past the largest `u64` or `Int` is an `:overflow`.

## Carrying on a stored list

To add to a list that's already stored, start a `LayoutWriter` from all of its bytes. The writer
hands out only the bytes to put after them, so your file can be open just for appending.

```stet
import local/varints

fn main() {
  encoding = varints.Encoding { layout: :gaps, scheme: :continuation }
  var file = encoding.encode([1000, 1005])  // A real file needs a lock, as below.
  var writer = varints.LayoutWriter<u64>.carry_on(encoding, file)  // This fails on bad bytes.
  writer.write(1010)
  file.extend(writer.finish())
  Console.print("{encoding.decode(file)}")  // [1000, 1005, 1010]
}
```

**On a real file, hold a lock from your read to your append, and start afresh for a retry.** The new
bytes are steps from what you read. If another run appends in between, or you append the same bytes
twice, the file can read as numbers that nobody gave, with no error. So to retry, take the lock, read
the file again and make a new writer. The failed try may have stored some or all of its numbers, so
look for them first if a repeat would matter.

demo/appending.stet is the example to copy for a file. It holds a lock, by `io.open_appender`, and
[mends a cut end](#mending-a-cut-end). The package itself touches no file.

Give the layout, the scheme and the kind of number that the list was written with, since its bytes
don't record them. Starting reads them strictly, in linear time and with no memory of its own, and
fails with the `Error` that `decode` would. No bytes are an empty list. The first new number is a
step from the last stored one, and a `Fall`'s index counts the stored numbers too.

**A `:grouped` list can be carried on only if its count is a multiple of four.** Otherwise starting
fails with `ShortGroup`, which has that `count`. The last control byte already gives the missing
numbers one byte each, so a larger one couldn't be added without changing it. For a file that keeps
growing, ask for `price_layouts(sample).recommended_for_growing()`. That's the pair with the fewest
bytes among those that can be carried on at any count, so it's never `:grouped`.

## Mending a cut end

If a crash cuts an append short, starting from that file may fail as `:truncated`. `Cut.find` says
where to cut it, in any pair. Don't cut at the error's `offset`, which is wrong under `:grouped`.

```stet
import local/varints

fn main() {
  encoding = varints.Encoding { layout: :gaps, scheme: :grouped }
  var file = encoding.encode([10, 20, 20, 320, 321, 1000])
  file.truncate(file.size - 1)  // The 1000 is now cut short.

  cut = varints.Cut<u64>.find(encoding, file)
  Console.print("{cut.size} bytes, {cut.count} numbers, {cut.after}")  // 6 bytes, 4 numbers, [321]
  var writer = varints.LayoutWriter<u64>.carry_on(encoding, file[..cut.size])
  writer.write_all(cut.after)  // Without this, the 321 would be lost.
  writer.write(1000)
  file.truncate(cut.size)
  file.extend(writer.finish())
  Console.print("{encoding.decode(file)}")  // [10, 20, 20, 320, 321, 1000]
}
```

`size` is that of the longest front that can be carried on, which may be all of the bytes, and
`count` is how many numbers it holds. `after` has the whole numbers that lie beyond it: at most
three, and none except under `:grouped`. Good bytes that end in a short group are treated in the same
way. If strict reading finds padding or an overflow, you get its `Error` and no place. The time is
linear, and no memory grows with the bytes.

Once you cut a file, the numbers in `after` are only in memory, and a crash before the append loses
them. So if there are any, it's safer to replace the whole file, as `io.update` does. And as with
starting, give the right layout, scheme and kind, or you may be told to cut good bytes. A cut is
the only damage that this mends. Changed or zeroed bytes [take a checksum](#damage) to catch.

## Calls

| Call | What it does |
|-|-|
| `encode(scheme, numbers)` | Returns the bytes. |
| `decode(scheme, bytes)` | Returns the numbers, or fails with an `Error`. |
| `price(sample)` | Returns `Prices`, which has `bytes(scheme)` and `recommended()`. |
| `Writer.new(scheme)` | Starts writing. |
| `writer.write(n)`, `write_all(numbers)` | Add one number, or a batch of any size. |
| `writer.take_bytes()` | Hands out the bytes that are ready, which may be none. |
| `writer.held_back()` | Says how many numbers are waiting for their group to fill, from 0 to 3. |
| `writer.finish()` | Hands out all that hasn't been taken, with any short last group. |
| `Reader.new(scheme)`, `push(piece)` | Start reading, and add the next piece of the input. |
| `reader.next()` | Returns `:value(n)` or `:need_more`, or fails with an `Error`. |
| `reader.read_into(edit list)` | Appends every number that's ready, and is faster than `next`. |
| `reader.offset()` | Says how many bytes the numbers that were taken have used. |
| `reader.finish()` | Fails unless the numbers that were taken are the whole input. |

Those are for `u64`. For `Int`, use `encode_signed`, `decode_signed`, `price_signed`,
`write_signed`, `write_all_signed`, `next_signed` and `read_signed_into`. They write 0, -1, 1, -2 as
0, 1, 2, 3, as `zigzag` and `unzigzag` convert them, and a writer can be given both kinds. The bytes
don't record their scheme or whether they're signed.

All of those use the plain layout. These are for any layout:

| Call | What it does |
|-|-|
| `Encoding { layout, scheme }` | Names a pair. |
| `encoding.encode(numbers)` | Returns the bytes, or fails with a `Fall`. |
| `encoding.decode(bytes)` | Returns the numbers, or fails with an `Error`. |
| `price_layouts(sample)` | Returns `LayoutPrices`. Gaps has no price if the sample falls. |
| `prices.bytes(encoding)` | Returns one pair's size, or none. |
| `prices.for_layout(layout)` | Returns its `Prices`, whose `recommended()` is its best scheme, or none. |
| `prices.recommended()` | Returns the best `Encoding`. A tie goes to plain, and then differences. |
| `prices.recommended_for_growing()` | The same, among the pairs that can be carried on at any count. |
| `LayoutWriter<u64>.new(encoding)` | Has `write`, `write_all`, `take_bytes`, `held_back` and `finish`. |
| `LayoutWriter<u64>.carry_on(encoding, stored)` | Starts one after a stored list, or fails with an `Error` or a `ShortGroup`. |
| `Cut<u64>.find(encoding, stored)` | Returns the `size` to cut to, the `count` before it and the numbers `after` it, or fails with an `Error`. |
| `LayoutReader<u64>.new(encoding)` | Has `push`, `next`, `read_into`, `offset` and `finish`. |

For `Int`, use `encoding.encode_signed`, `encoding.decode_signed`, `price_layouts_signed`,
`Cut<Int>`, `LayoutWriter<Int>` and `LayoutReader<Int>`. Mixing kinds in one of the last two doesn't
compile.

An `Error` has the bad number's byte `offset` and its `index`, both from 0 in the whole input, and a
`problem`: `:truncated`, `:padded`, `:overflow` or, from `finish`, `:unread`. Reading is strict
unless you pass `:lenient` to a `decode` or a reader's `new`. That accepts padding, but never
overflow.

## Damage

No scheme stores a count, so input that's cut between two numbers can read as a shorter list, with
no error. If you need to notice that, send the count or the size too.

**Bytes that are changed or zeroed can read as other numbers, and catching that takes a checksum.**
The count and the size may not change. By gaps under `:prefix`, f9 03 e8 05 f9 01 2c is
`[1000, 1005, 1305]`. If a power cut zeroes the last byte, it reads as `[1000, 1005, 1261]`, with no
error. The package stores no checksum, so keep one of your own beside the bytes.

## Schemes

| Scheme | Format | A number takes | Best for numbers such as |
|-|-|-|-|
| `:continuation` | Unsigned LEB128, as in protobuf. Each byte has seven bits, lowest first, and its top bit says that more follow. Signed numbers match protobuf's `sint64`, and neither its `int64` nor signed LEB128. | 1 to 10 bytes | 256 to 16,383 |
| `:prefix` | VarU64. A first byte below 248 is the number. 248 to 255 say that 1 to 8 bytes follow, highest first. | 1 to 9 bytes | 128 to 247 |
| `:grouped` | A control byte has two bits for each of four numbers, lowest first, for 1, 2, 4 or 8 bytes, also lowest first. The last group may be short, and its unused bits are 0. | 1¼ to 8¼ bytes | 16,384 to 65,535 |

**Signed LEB128 and protobuf's `int64` can read as wrong numbers, with no error.** An assembler writes
signed `[1, -1, 2, 63]` as 01 7f 02 3f, which `decode_signed` reads as `[-1, -64, 1, -32]`.

Finished grouped bytes, from `encode` or from a writer, can't be added to after a short group, and
reading may not notice: the bytes for `[1]` and then those for `[2]` are read as `[1, 0, 2]`. To
write a list in batches, give them all to one [`Writer`](#writing-in-batches).

## Speed

These are nanoseconds for each number, from bench/main.stet, on one core of a Xeon. It uses ten
million numbers whose widths vary at random from 1 to 32 bits. Pricing all three schemes takes 1.6.

| | `encode` | `write_all` | `decode` | `read_into` | `next` |
|-|-:|-:|-:|-:|-:|
| `:continuation` | 5 | 6 | 5 | 3.5 | 7 |
| `:prefix` | 5 | 6 | 6.5 | 5.5 | 7.5 |
| `:grouped` | 4 | 4.5 | 3.5 | 2 | 5 |

On its timestamps, in a noisier run, the pairs with differences or gaps took 6 to 13 to encode, 4.5
to 11 to decode, 3 to 7 by `read_into` and 6 to 12 by `next`. Pricing all nine pairs took 13.

## What's proved, and what's tested

The code is proved to follow a simple definition of the formats. For schemes, that's format.stet and
each scheme's `scan` and `spelling`. For layouts, it's layout_chain.stet and layout_format.stet. The
rules that relate several calls are in proved.stet.

Proved of the calls that take just a scheme, for every input, signed or unsigned:
- Any list that's encoded is decoded without an error, and comes back exactly.
- If strict decoding accepts some bytes, they're the ones that encoding its numbers would write.
- On any bytes, strict or lenient, `decode` gives just the numbers or the error that the definition
  does, including which problem is reported, and where.
- However the input is cut, and in whatever order `push` and the four reads are called, a reader
  that's then read to the end and finished gives the same numbers or the same error as `decode`.
- A reader gives each number as soon as its bytes are there, and never moves past a padded or
  overflowing one. `read_into` keeps what its list held, and appends every number before that one.
  `offset` counts just the bytes that were used, and `finish` succeeds just when no bytes are left
  and, under `:grouped`, the last control byte's unused bits are 0.
- In strict reading, an error for bad bytes has the count of good numbers before them as its `index`.
  Its `offset` is just past those numbers, and any control byte that comes next. Strict or lenient,
  if the input starts with an encoded list, the `offset` is never inside it or past the input's end.
- However the numbers are batched, and whenever the bytes are taken, what a finished writer has
  handed out is exactly what `encode` gives for the whole list.
- Once all its ready bytes have been taken, what a writer has handed out reads strictly as all the
  numbers that it was given, less those held back. Those are just the numbers of a short last group
  under `:grouped`, and none otherwise, and `held_back` counts them.
- Each price is the size of what `encode` or `encode_signed` returns, and no scheme writes the
  sample in fewer bytes than the recommended one.
- Every signed number has its own unsigned one, and converts back exactly.
- Writing, reading and pricing always end, and no bytes or numbers can make them panic.

Proved of the calls for layouts, for every input, in each of the nine pairs, signed or unsigned:
- Whatever the bytes, strict or lenient, the numbers that are read by gaps never fall. That includes
  those before an error, and a reader that's used after one.
- Only gaps refuses a list, and just when it falls. The error's index is that of the first fall,
  from a writer too, and a batch that's refused changes nothing.
- Any list that's accepted comes back exactly. If strict decoding accepts some bytes, they're the
  ones that encoding its numbers would write. The plain layout writes what `encode` does.
- However the numbers are batched, a finished writer has handed out what `encoding.encode` gives for
  those that it accepted. Before that, once all its ready bytes have been taken, they read strictly
  as those numbers, less any short last group under `:grouped`.
- However the input is cut and read, a reader that's then read to the end and finished gives the
  same numbers or the same error as `encoding.decode`.
- A gap that's written correctly is an overflow just when it leads past the largest `u64` or `Int`.
  The error has that gap's offset and index. A reader gives the numbers before it, and never moves
  past it.
- A pair has a price just when it accepts the sample, and that's the size of what it writes. The
  recommended pair accepts the sample, and no pair writes it in fewer bytes.
- These calls too always end. No bytes or numbers can make them panic, though for
  `LayoutPrices.recommended` that's only tested.

Proved of carrying on, for any stored bytes, in each of the nine pairs, signed or unsigned:
- However the new numbers are batched, the stored bytes and then those that a finished writer has
  handed out are what `encoding.encode` gives for the stored numbers and then the accepted ones. So
  no stored byte has to change, and none is handed out again.
- By gaps, it never accepts a number that's less than the last stored one. It refuses only a fall,
  and the error's index counts the stored numbers.
- Starting fails just when strict decoding does, with the same error, or else when a grouped list
  ends in a short group. A writer that starts has nothing ready or held back.
- Starting always ends, and no bytes can make it panic. The compiler also checks that it allocates
  nothing.
- The pair that's recommended for growing accepts the sample, and every list that it writes can be
  carried on. That isn't so of any pair that writes the sample in fewer bytes.

Proved of `Cut.find`, for any stored bytes, in each of the nine pairs, signed or unsigned:
- The first `size` bytes can be carried on, and no longer front can.
- They hold `count` numbers. Those and then `after` are all the numbers that a strict reader gets
  from the stored bytes. `after` has at most three, and none except under `:grouped`.
- It fails just when strict reading finds padding or an overflow, and with the same error.
- It always ends, and no bytes can make it panic.

These proofs know only what you give `carry_on` or `Cut.find`. If you name the wrong layout, scheme or
kind of number, or the file changes before you append, you can store wrong numbers with no error.

All the rules about panics have two exceptions. Memory can run out, and a reader panics once its
input passes 2^63 bytes, as a `LayoutWriter` does at 2^63 numbers. Those limits are checked at run
time, and the proofs take the checks on trust.

Only tested:
- That the definition matches the formats and layouts described above, and that `zigzag` numbers as
  protobuf's `sint64` does, unlike its `int64` or signed LEB128. The tests use published and
  hand-worked examples, and a separate slow model on extreme, generated and damaged input.
- That readers, `encoding.decode` and `encoding.decode_signed` are strict by default.
- That plain lists of a multiple of four numbers can be joined, how a tie in price is settled, and
  how an error is worded.
- That a reader's cost is linear when reads lag behind, and that it holds little when they keep up.
- That a writer keeps no bytes that have been taken, that it stays fast when none are taken, and
  that a program that writes after `finish` doesn't compile.
- That a layout's writer and reader stay fast when bytes pile up, or when an overflow is read again
  and again, and that mixing signed and unsigned numbers in one doesn't compile.
- That carrying on and `Cut.find` are quick on a long list, and how a `ShortGroup` is worded.
- That a list that's cut at any byte can be mended, and then finished as if it never had been.
- That runs of demo/appending.stet take turns, and that after a kill, a disk error or a power cut
  that tears no write, a retry stores only numbers that were given.
