# Reviews

## 2027-01-06, of da392af
**No bug was found.**

### What was tried
The callers were in a separate project, which added the package by `stet add`.
- 220,000 generated inputs against a model written afresh in Python, in all nine pairs, signed and
  unsigned, strict and lenient. They had every size's edges, the extremes, equal neighbours, padding,
  cuts, changed bytes, long runs of 00, 80 or ff, and the same list twice. Each was decoded whole,
  read in random pieces (with copied readers, early `finish` calls and reads after an error), and
  given to `carry_on`, followed by batches with falls among them. Those batches were also priced and
  encoded. Every number, byte, error, offset, price and recommendation agreed.
- 2 and 20 million numbers in each pair, read a byte at a time, and by gaps with an overflow at the
  very end that was read 100,000 times. Ten times the input took about ten times as long.
- 5.4 GB by gaps in each scheme, nearly all zeros. Carrying on took 12 to 33 s, and a fall's index
  and a reader's error were right past 2^32.
- README.md's four examples print what it says. The one for carrying on also passes `stet release`
  under `must only panic explicitly`.

### For the owner to decide
None of these breaks a stated rule, but each could hurt a user. All were seen. The worst is first.
1. **The advice can pick a pair that can't be carried on.** For 100 timestamps a minute apart, in
   milliseconds from 1,800,000,000,000, it's gaps with grouped. A program that follows it, and appends
   one timestamp on each run, stores 03 00 50 5c 18 a3 01 00 00 on its first run. Starting from that
   fails with `ShortGroup`, so the file can't grow until it's rewritten. README.md warns of this, and
   it's the open question in NOTES.md, but it's the very use that the ticket describes. Is a warning
   enough?
2. **Carrying on with the wrong layout or kind stores a wrong number, with no error.** e8 07 05 is
   unsigned [1000, 1005] by gaps under continuation. Carry it on as signed and give 1010, and the file
   reads as [1000, 1005, 1510]. Carry it on by differences, and it reads as [1000, 1005, 1031].
   README.md says to give the right ones, and the bytes can't show them. Is that enough?
3. **A writer can't tell that the file has changed since it started.** Start two from e8 07 05, give
   one 1010 and the other 1020, and append both: the file reads as [1000, 1005, 1010, 1025]. Append
   the first one's bytes twice, as a retry might, and it reads as [1000, 1005, 1010, 1015]. Should the
   example show a lock that's held from the read to the append?

The gaps that the owner has already settled behave as described: a cut between two numbers, a writer
that's dropped unfinished, and grouped bytes that are joined after a short group.
