# varints

A Stet package that writes 64-bit integers, signed or unsigned, in as few bytes as their size needs.
It has three schemes, reads bytes that arrive in any pieces, and says which scheme suits a sample.

Add it with `stet add PATH_TO_THIS_FOLDER local/varints`, and then:

```stet
import local/varints

fn main() {
  numbers: List<u64> = [7, 200, 240, 50_000]
  prices = varints.price(numbers)
  scheme = prices.recommended()
  bytes = varints.encode(scheme, numbers)
  Console.print("{scheme.name}: {prices.bytes(scheme)} bytes")  // prefix: 6 bytes
  Console.print("{varints.decode(scheme, bytes)}")  // [7, 200, 240, 50000]

  // The same bytes, as they might come from a socket.
  var reader = varints.Reader.new(scheme)
  for piece in bytes.chunks(2) {
    reader.push(piece)
    while reader.next() is :value(n) { Console.print("{n}") }
  }

  reader.finish()  // This fails if the input ended inside a number.
}
```

demo/main.stet is a longer example, with signed numbers and an error.

## Calls

| Call | What it does |
|-|-|
| `encode(scheme, numbers)` | Returns the bytes. |
| `decode(scheme, bytes)` | Returns the numbers, or fails with an `Error`. |
| `price(sample)` | Returns `Prices`, which has `bytes(scheme)` and `recommended()`. |
| `Reader.new(scheme)`, `push(piece)` | Start reading, and add the next piece of the input. |
| `reader.next()` | Returns `:value(n)` or `:need_more`, or fails with an `Error`. |
| `reader.read_into(edit list)` | Appends every number that's ready, and is faster than `next`. |
| `reader.offset()` | Says how many bytes the numbers that were taken have used. |
| `reader.finish()` | Fails unless the numbers that were taken are the whole input. |

Those are for `u64`. For `Int`, use `encode_signed`, `decode_signed`, `price_signed`, `next_signed`
and `read_signed_into`. They write 0, -1, 1, -2 as 0, 1, 2, 3, as `zigzag` and `unzigzag` convert
them. The bytes don't record their scheme or whether they're signed.

An `Error` has the bad number's byte `offset` and its `index`, both from 0 in the whole input, and a
`problem`: `:truncated`, `:padded`, `:overflow` or, from `finish`, `:unread`. Reading is strict
unless you pass `:lenient` to `decode` or `Reader.new`. That accepts padding, but never overflow.

No scheme stores a count, so input that's cut between two numbers can read as a shorter list, with
no error. If you need to notice that, send the count or the size too.

## Schemes

| Scheme | Format | A number takes | Best for numbers such as |
|-|-|-|-|
| `:continuation` | LEB128, as in protobuf. Each byte has seven bits, lowest first, and its top bit says that more follow. | 1 to 10 bytes | 256 to 16,383 |
| `:prefix` | VarU64. A first byte below 248 is the number. 248 to 255 say that 1 to 8 bytes follow, highest first. | 1 to 9 bytes | 128 to 247 |
| `:grouped` | A control byte has two bits for each of four numbers, lowest first, for 1, 2, 4 or 8 bytes, also lowest first. The last group may be short, and its unused bits are 0. | 1¼ to 8¼ bytes | 16,384 to 65,535 |

To write a long list in batches, give each but the last a multiple of four numbers. The grouped
scheme can't carry on after a short group, and reading may not notice: the bytes for `[1]` and then
those for `[2]` are read as `[1, 0, 2]`.

## Speed

These are nanoseconds for each number, from bench/main.stet, on one core of a Xeon. It uses ten
million numbers whose widths vary at random from 1 to 32 bits. Pricing all three schemes takes 1.6.

| | `encode` | `decode` | `read_into` | `next` |
|-|-:|-:|-:|-:|
| `:continuation` | 5 | 5 | 3.5 | 7 |
| `:prefix` | 5 | 6.5 | 5.5 | 7.5 |
| `:grouped` | 4 | 3.5 | 2 | 5 |

## What's proved, and what's tested

The code's claims say that it follows a plain statement of the formats, which is format.stet and
each scheme's `scan` and `spelling`. proved.stet has the laws that follow for the calls above.

Proved for every input, in each scheme, signed or unsigned:
- Any list that's encoded is decoded without an error, and comes back exactly.
- If strict decoding accepts some bytes, they're the ones that encoding its numbers would write.
- On any bytes, strict or lenient, `decode` gives just the numbers or the error that the plain
  statement does. That covers the fast loops, which problem is reported, and where.
- However the input is cut, and in whatever order `push` and the four reads are called, a reader
  that's then read to the end and finished gives the same numbers or the same error as `decode`.
- A reader gives each number as soon as its bytes are there, and never moves past a padded or
  overflowing one. `read_into` keeps what its list held, and appends every number before that one.
  `offset` counts just the bytes that were used, and `finish` succeeds just when no bytes are left
  and no number is promised.
- In strict reading, the error for bad bytes counts the good numbers before them, and points just
  past their encoding and any control byte that comes next. Strict or lenient, it never points into
  an encoded list that the input starts with, or past the input's end.
- Each price is the size of what `encode` or `encode_signed` returns, and no scheme writes the
  sample in fewer bytes than the recommended one.
- Every signed number has its own unsigned one, and converts back exactly.
- Writing, reading and pricing always end, and no bytes or numbers can make them panic.

There are two exceptions. Memory can run out, and a reader panics once its input passes 2^63 bytes.
That limit is checked at run time, and the proofs take the check on trust.

Only tested:
- That the plain statement is the formats described above, and that `zigzag` numbers as protobuf
  does. The tests use published and hand-worked examples, and a separate slow model on extreme,
  generated and damaged input.
- That reading is strict by default in `Reader.new`, that batches can be joined, how a tie in price
  is settled, and how an error is worded.
- That a reader's cost is linear when reads lag behind, and that it holds little when they keep up.
