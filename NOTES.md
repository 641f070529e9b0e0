# Notes

## Rules that must always hold
1. Every integer that I write comes back exactly, including the extremes.
2. Strict reading accepts only the bytes that the writer would write, so a list of numbers has one
   spelling. Padding and overflow are refused.
3. How my bytes are cut into pieces changes neither the numbers nor the error.
4. Bad bytes never crash my program. I get an error that says where they are.
5. A scheme's price is the number of bytes that it really writes, and no scheme writes my sample in
   fewer bytes than the recommended one.
6. However I batch my numbers, and whenever I take the bytes, what a finished writer has handed out
   is exactly what encoding the whole list at once gives.
7. The bytes that I've taken so far, once I've taken all that are ready, read strictly as all the
   numbers that I've given, less those held back.
8. Whatever the bytes, the numbers that I read by gaps never fall.
9. In each layout, any list that's accepted comes back exactly and has one strict spelling, however
   I batch the numbers or cut the bytes.
10. Each price of a layout and a scheme is the number of bytes really written, and no pair writes my
    sample in fewer than the recommended one.
11. A writer that carries on never changes a stored byte, or hands one out again.
12. By gaps, it never accepts a number that's less than the last stored one.
13. The pair that's advised for a growing list can be carried on at any count, and no such pair
    writes my sample in fewer bytes.
14. Cutting where I'm told leaves bytes that can be carried on, and every whole number is either in
    them or handed back to me.
15. The package touches no file, and needs no grant or trust from its users. Only a demo may.

## Other rules
- The formats are unsigned LEB128, VarU64, and groups of four whose numbers take 1, 2, 4 or 8 bytes.
- Numbers have 64 bits, signed or unsigned.
- Reading is strict by default. Lenient reading accepts padding, and nothing else.
- No scheme stores a count, since the bytes must remain plain LEB128 and VarU64. So input that's cut
  between two numbers reads as a shorter list, unless a control byte has a code other than 0 for a
  number that's missing.
- A tie in price goes to `:continuation`, then `:prefix`. So an empty sample gets `:continuation`.
- An empty list is no bytes. A control byte with no number after it is `:truncated`.
- A tenth continuation byte above 1 is `:overflow`, so lenient padding stops at ten bytes.
- An error's offset is that of the number's own first byte, after any control byte.
- A reader's `offset` counts a control byte only once its group's first number has been taken.
- A reader never moves past a padded or overflowing number: every later read fails in the same way.
  `read_into` has by then appended the numbers before it.
- A reader keeps every byte that it hasn't read, with no limit, even after a bad number. So stop
  pushing once a read has failed.
- `finish` changes nothing, so a reader can still be given more after it.
- A writer takes numbers singly or in batches of any size. An empty batch changes nothing.
- A `Writer` or a `Reader` is always plain, and may mix signed and unsigned numbers. One that's given
  a layout is for one kind throughout, even if that layout is plain, and mixing doesn't compile.
- A writer hands out each byte once and in order, and never revises one.
- A number's bytes are ready as soon as it's given. Under `:grouped`, a group's bytes are ready when
  its fourth number is given, and not before, so 0 to 3 numbers are held back.
- Finishing hands out all that hasn't been taken, with any short last group. In every scheme, a
  program that then writes, takes or finishes again doesn't compile. Nor can a writer be copied.
- A writer may be dropped unfinished, so that a program can give up. What it hadn't handed out is
  then lost, with no error.
- A writer's memory doesn't grow with the stream if its bytes keep being taken. Its time is linear
  in the count of numbers, however seldom they're taken.
- The bytes don't record their layout, and in every layout the first number is written as plain.
- By differences, each later number is written as a signed one: itself less the one before, brought
  into the signed 64-bit range by adding or taking away 2^64. So no list is refused, and no sum is
  an overflow.
- By gaps, each later number is written as an unsigned one: itself less the one before. Neighbours
  may be equal, and signed lists are ordered as signed numbers.
- Writing by gaps refuses a number that's less than the one before, and gives the first such
  number's index in the whole list, from 0. A writer refuses the whole batch, and carries on as if
  it had never been offered, so its numbers don't count toward a later index.
- A gap that would carry a number past the largest of its kind is `:overflow`, strict or lenient, at
  the gap's own offset and index. It's like any other overflow, so it's reported ahead of any later
  problem, and `finish` reports it in place of `:unread`. If it's also padded, strict reading says
  `:padded`.
- If a sample falls anywhere, gaps has no price and no best scheme, and is never recommended.
- A tie between layouts goes to plain, then differences, then gaps, whichever schemes they use.
- `price` and `price_signed` advise on plain alone.
- The rules for writers and readers, including those on time and memory, hold in every layout.
- A `LayoutWriter` can carry on a stored list, in any layout, and hands out only the bytes to append.
  For it, rules 6, 7 and 9 are about the stored bytes and numbers followed by the new ones.
- Starting reads the stored bytes strictly. If that fails, there's no writer, and the error is the
  one that reading gives. It comes ahead of `ShortGroup`. No bytes are an empty list.
- A short last group is refused at the start, even if no numbers or only small ones would follow.
- By differences or gaps, the first new number is a step from the last stored one, and a fall's index
  counts the stored numbers too.
- A writer that carries on starts with nothing ready or held back, so finishing at once gives nothing.
- Starting, or finding where to cut, takes time that's linear in the stored bytes, and no memory that
  grows with them.
