# Notes

## Open questions about the spec
- **Should a writer that's never finished be refused?** We let a program drop one, so that it can
  give up when its socket or file fails. So a program that takes the bytes but forgets `finish`
  works under the other schemes, and under `:grouped` loses up to three numbers with no error.
  Declaring the type `must finish` would stop that compiling, but every caller would then have to
  catch each failure just to finish its writer.

## Rules that must always hold
1. Every integer that I write comes back exactly, including the extremes.
2. Strict reading accepts only the bytes that the writer would write, so a list of numbers has one
   spelling. Padding and overflow are refused.
3. How my bytes are cut into pieces changes neither the numbers nor the error.
4. Bad bytes never crash my program. I get an error that says where they are.
5. A scheme's price is the number of bytes that it really writes, and no scheme writes my sample in
   fewer bytes than the recommended one.
6. However I batch my numbers, and whenever I take the bytes, what a finished writer has handed out
   is exactly what encoding the whole list at once gives.
7. The bytes that I've taken so far, once I've taken all that are ready, read strictly as all the
   numbers that I've given, less those held back.

## Other rules
- The formats are LEB128, VarU64, and groups of four whose numbers take 1, 2, 4 or 8 bytes.
- Numbers have 64 bits, signed or unsigned.
- Reading is strict by default. Lenient reading accepts padding, and nothing else.
- No scheme stores a count, since the bytes must remain plain LEB128 and VarU64. So input that's cut
  between two numbers reads as a shorter list, unless a control byte has a code other than 0 for a
  number that's missing.
- A tie in price goes to `:continuation`, then `:prefix`. So an empty sample gets `:continuation`.
- An empty list is no bytes. A control byte with no number after it is `:truncated`.
- A tenth continuation byte above 1 is `:overflow`, so lenient padding stops at ten bytes.
- An error's offset is that of the number's own first byte, after any control byte.
- A reader's `offset` counts a control byte only once its group's first number has been taken.
- A reader never moves past a padded or overflowing number: every later read fails in the same way.
  `read_into` has by then appended the numbers before it.
- A reader keeps every byte that it hasn't read, with no limit, even after a bad number. So stop
  pushing once a read has failed.
- `finish` changes nothing, so a reader can still be given more after it.
- A writer takes numbers singly or in batches of any size, and signed and unsigned ones may be
  mixed. An empty batch changes nothing.
- A writer hands out each byte once and in order, and never revises one.
- A number's bytes are ready as soon as it's given. Under `:grouped`, a group's bytes are ready when
  its fourth number is given, and not before, so 0 to 3 numbers are held back.
- Finishing hands out all that hasn't been taken, with any short last group. In every scheme, a
  program that then writes, takes or finishes again doesn't compile. Nor can a writer be copied.
- A writer's memory doesn't grow with the stream if its bytes keep being taken. Its time is linear
  in the count of numbers, however seldom they're taken.
