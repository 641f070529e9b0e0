# Notes

## Rules that must always hold
These hold in every scheme and layout, for signed and unsigned numbers.
1. Any list that's accepted comes back exactly, including the extremes, and has one spelling.
   However I batch the numbers, and whenever I take the bytes, a finished writer has handed out that
   spelling. Strict reading accepts no other, so it refuses padding and overflow. How the bytes are
   cut into pieces changes neither the numbers nor the error.
2. Once I've taken all the bytes that are ready, those that I've taken so far read strictly as all
   the numbers that I've given, less those held back.
3. Bad bytes never crash my program. I get an error that says where they are.
4. Whatever the bytes, the numbers that I read by gaps never fall.
5. Each price is the number of bytes that are really written, and nothing that was priced writes my
   sample in fewer bytes than the recommended scheme or pair.
6. The pair that's advised for a growing list can be carried on at any count, and no such pair
   writes my sample in fewer bytes.
7. A writer that carries on never changes a stored byte, or hands one out again. By gaps, it never
   accepts a number that's less than the last stored one. For it, rules 1 and 2 are about the stored
   bytes and numbers followed by the new ones.
8. Cutting where I'm told leaves bytes that can be carried on, and every whole number is either in
   them or handed back to me.
9. The package touches no file, and needs no grant or trust from its users. Only a demo may.

## Other rules
- A tie in price goes to the earliest of plain, differences and gaps, whichever schemes they use,
  and then to the earliest of `:continuation`, `:prefix` and `:grouped`. So an empty sample gets
  plain with `:continuation`.
- A control byte is `:truncated` if no number comes after it, or if it has a code other than 0 for a
  number that's missing.
- A tenth continuation byte above 1 is `:overflow`, so lenient padding stops at ten bytes.
- A gap that overflows is reported ahead of any later problem, and `finish` reports it in place of
  `:unread`. If it's also padded, strict reading says `:padded`.
- A reader's `offset` counts a control byte only once its group's first number has been taken.
- A reader keeps every byte that it hasn't read, with no limit, even after a bad number. So stop
  pushing once a read has failed.
- A reader's `finish` changes nothing, so the reader can still be given more after it.
- An empty batch changes nothing.
- A writer's memory doesn't grow with the stream if its bytes keep being taken. Its time is linear
  in the count of numbers, however seldom they're taken.
- `carry_on` refuses a short last group at the start, even if no numbers or only small ones would
  follow.
