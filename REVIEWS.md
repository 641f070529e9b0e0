# Reviews

## 2027-01-06, of da392af
**No bug was found.**

### What was tried
The callers were in a separate project, which added the package by `stet add`.
- 220,000 generated inputs against a model written afresh in Python, in all nine pairs, signed and
  unsigned, strict and lenient. They had every size's edges, the extremes, equal neighbours, padding,
  cuts, changed bytes, long runs of 00, 80 or ff, and the same list twice. Each was decoded whole,
  read in random pieces (with copied readers, early `finish` calls and reads after an error), and
  given to `carry_on`, followed by batches with falls among them. Those batches were also priced and
  encoded. Every number, byte, error, offset, price and recommendation agreed.
- 2 and 20 million numbers in each pair, read a byte at a time, and by gaps with an overflow at the
  very end that was read 100,000 times. Ten times the input took about ten times as long.
- 5.4 GB by gaps in each scheme, nearly all zeros. Carrying on took 12 to 33 s, and a fall's index
  and a reader's error were right past 2^32.
- README.md's four examples print what it says. The one for carrying on also passes `stet release`
  under `must only panic explicitly`.

### For the owner to decide
None of these breaks a stated rule, but each could hurt a user. All were seen. The worst is first.
1. **The advice can pick a pair that can't be carried on.** For 100 timestamps a minute apart, in
   milliseconds from 1,800,000,000,000, it's gaps with grouped. A program that follows it, and appends
   one timestamp on each run, stores 03 00 50 5c 18 a3 01 00 00 on its first run. Starting from that
   fails with `ShortGroup`, so the file can't grow until it's rewritten. README.md warns of this, and
   it's the open question in NOTES.md, but it's the very use that the ticket describes. Is a warning
   enough?
2. **Carrying on with the wrong layout or kind stores a wrong number, with no error.** e8 07 05 is
   unsigned [1000, 1005] by gaps under continuation. Carry it on as signed and give 1010, and the file
   reads as [1000, 1005, 1510]. Carry it on by differences, and it reads as [1000, 1005, 1031].
   README.md says to give the right ones, and the bytes can't show them. Is that enough?
3. **A writer can't tell that the file has changed since it started.** Start two from e8 07 05, give
   one 1010 and the other 1020, and append both: the file reads as [1000, 1005, 1010, 1025]. Append
   the first one's bytes twice, as a retry might, and it reads as [1000, 1005, 1010, 1015]. Should the
   example show a lock that's held from the read to the append?

The gaps that the owner has already settled behave as described: a cut between two numbers, a writer
that's dropped unfinished, and grouped bytes that are joined after a short group.

## 2027-01-07, of dbc2d61
**No bug was found.** This review looked where the one above didn't.

### What was tried
The callers were again in a separate project.
- Other builds, since the fast loops differ by target. 40,000 inputs, with runs that end around those
  loops' block sizes, were decoded, read in pieces, encoded, priced and carried on. A plain build,
  `--dev`, `--min`, `--no-avx512`, JavaScript and Wasm all agreed with a new Python model. valgrind
  reported no memory error on 1,500 of them. A `const` that uses the package matched a run.
- Another program's bytes. A million numbers from Go's `encoding/binary`, signed and unsigned, with
  every power of two and its neighbours, read correctly and were written back byte for byte.
- Real files, in all nine pairs, with an append cut at each byte, and with zeros from each byte on.
  No cut gave a wrong number, but see 4 and 5 below. Twenty processes that appended at once lost
  nothing when each held `io.open_appender` from its read to its append. That's one answer to 3 above.
- Time and memory, at 1 and 10 million numbers: a writer piped into a reader, a reader that stays
  1,000 behind, a huge piece and then tiny ones, many short lists, and writers and readers in maps.
  Time was linear, as it was in JavaScript on smaller inputs. The first two stayed within 13 MB, and
  so did carrying on from 50 MB of zeros that the system hadn't yet given pages to.
- The ticket's "same speed". The benchmark from before the ticket runs 95 billion instructions on
  the package as it was then, and 94 billion now.
- Misuse. Eleven indirect ways to copy a writer or finish one and keep it, such as through a field, a
  list, a closure or `Frozen`, don't compile. Nor does a reader of a ranged type, such as `Size`.

### For the owner to decide
These follow 1 to 3 above, which are still open. None breaks a stated rule, and all were seen.

4. **Zeros that a power cut leaves in a file can read as numbers, and carrying on builds on them.**
   An append that wasn't synced may end up as zeros. By gaps under prefix, f9 03 e8 05 f9 01 2c is
   [1000, 1005, 1305]. With its last byte zeroed it reads as [1000, 1005, 1261], with no error. Under
   continuation, e8 07 05 00 00 reads as [1000, 1005, 1005, 1005]. README.md's advice to keep the
   count or the size wouldn't catch the first, since both are unchanged. Should it advise a checksum?
5. **A grouped file whose append was cut short can't be mended from the error's `offset`.** Under
   continuation and prefix, cutting the file at that offset always let it be carried on. Under
   grouped it never did. By gaps, 40 0a 0a 00 2c 01 04 is truncated at offset 7, which is its size,
   so a program that cuts there and retries gets the same error forever. It has to cut at 6, before
   the control byte, and no error gives that place. Should README.md say how to recover?
6. **Signed LEB128 from other tools reads as wrong numbers, with no error.** The assembler's
   `.sleb128 1, -1, 2, 63` is 01 7f 02 3f, which `decode_signed` reads as [-1, -64, 1, -32]. README.md
   does say that signed numbers are zigzagged, but it calls the scheme LEB128, and the comment on
   `Strictness` mentions linkers. Should it say that their signed form is a different one?
