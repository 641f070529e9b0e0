# Notes

## Open questions about the spec
- **Should there be a writer that takes numbers in batches?** The spec asks only for resumable
  reading, so there's none. Under `:grouped`, a batch that isn't a multiple of four spoils what's
  joined after it, sometimes with no error: `[1]` and then `[2]` read as `[1, 0, 2]`. The other
  schemes join freely, so a caller who appends may first meet this when the advice changes. A writer
  that held back a short group would prevent it.
- **Should a cut between two numbers be an error?** No scheme stores a count, so such input reads as
  a shorter list, unless a control byte has a code other than 0 for a number that's missing. A count
  would catch it, but adds bytes, and the output would no longer be plain LEB128 or VarU64.
- **Which bytes does each scheme write?** The spec names three families and no formats. We chose
  LEB128 for continuation bits, and VarU64 for a length in the first byte. A group's lengths are 1,
  2, 4 or 8 bytes, since the usual 1 to 4 can't hold 64 bits. With these, each scheme is the
  smallest for some sample.
- **How large is a "whole number"?** We take 64 bits, signed or unsigned, since the spec speaks of
  eight bytes.
- **What is reading that isn't strict?** We take it to accept padding, and nothing else. Strict
  reading is the default.

## Rules that must always hold
1. Every integer that I write comes back exactly, including the extremes.
2. Strict reading accepts only the bytes that the writer would write, so a list of numbers has one
   spelling. Padding and overflow are refused.
3. How my bytes are cut into pieces changes neither the numbers nor the error.
4. Bad bytes never crash my program. I get an error that says where they are.
5. A scheme's price is the number of bytes that it really writes, and no scheme writes my sample in
   fewer bytes than the recommended one.

## Other rules
- A tie in price goes to `:continuation`, then `:prefix`. So an empty sample gets `:continuation`.
- An empty list is no bytes. A control byte with no number after it is `:truncated`.
- A tenth continuation byte above 1 is `:overflow`, so lenient padding stops at ten bytes.
- An error's offset is that of the number's own first byte, after any control byte.
- A reader's `offset` counts a control byte only once its group's first number has been taken.
- A reader never moves past a padded or overflowing number: every later read fails in the same way.
  `read_into` has by then appended the numbers before it.
- A reader keeps every byte that it hasn't read, with no limit, even after a bad number. So stop
  pushing once a read has failed.
- `finish` changes nothing, so a reader can still be given more after it.
