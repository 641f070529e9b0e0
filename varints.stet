// Writes 64-bit integers in as few bytes as their size needs, under one of three schemes.
//
//     bytes = varints.encode(:continuation, [1, 300])
//     numbers = varints.decode(:continuation, bytes)
//
// The calls that take a `Scheme` write each number whole. Those that take an `Encoding` also have a
// layout, which can write the step from one number to the next instead. Both can write in batches,
// read in pieces and price a sample. To add to a stored list, use `LayoutWriter.carry_on`, and to
// mend one whose end was cut short, `Cut.find`.

pub module

must only panic explicitly
must terminate

part encoding
part writer
part decoding
part reader
part advice
part layout_writer
part layout_reader
part layout_advice
part cutting
part walk
part counts
part proofs/decoding

import ./format { Backlog, Cursor, Progress }
import ./layout_format { Draft, Reading }
import ./schemes/continuation
import ./schemes/grouped { group_size }
import ./schemes/prefix
import ./schemes/words { Scan }
import ./layout_chain { Chain, Integer }

// The bytes don't say which scheme wrote them, so store its `name` if their reader won't know.
pub type Scheme =
  | continuation  // Unsigned LEB128: seven bits in each byte, and one that says if more follow.
  | prefix        // VarU64: the first byte is a number below 248, or says how many bytes follow.
  | grouped       // One control byte says whether each of the next four takes 1, 2, 4 or 8 bytes.

// What's written for each number after the first, which every layout writes whole.
pub type Layout =
  | plain        // The number itself.
  | differences  // The number less the one before, as a signed number that wraps at 64 bits.
  | gaps         // The number less the one before, as an unsigned number. The list mustn't fall.

// How a list is written. The bytes record neither part.
pub data Encoding { layout: Layout, scheme: Scheme }

// Writing by gaps met a number that's less than the one before. `index` is its place in the whole
// list, from 0.
pub data Fall { index: Int }

Fall is Shown {
  fn text(self) -> Text { "number {@index} is less than the one before it" }
}

// A stored list can't be carried on, because it's grouped and its last group isn't full. That
// group's control byte already gives the next numbers one byte each, so a larger one can't follow.
// The stored bytes are good, and `count` is how many numbers they hold. The pair that
// `LayoutPrices.recommended_for_growing` gives never fails in this way.
pub data ShortGroup { count: Int }

ShortGroup is Shown {
  fn text(self) -> Text {
    "number {@count} can't be added, since the stored list ends in a short group"
  }
}

// Lenient reading also accepts a number that takes more bytes than it needs, as some linkers and
// protobuf writers leave them. Don't use it on bytes that you hash, sign or compare.
pub type Strictness = strict | lenient

pub type Problem =
  | truncated  // The input ends inside the number, or before one that a control byte promised.
  | padded     // The number takes more bytes than it needs.
  | overflow   // The number runs past 64 bits, or is a gap that leads past the largest number.
  | unread     // A `Reader` or a `LayoutReader` was finished before this number was taken.

// `offset` is where the bad number's own bytes start, after any control byte, and `index` counts
// the numbers before it. Both count from 0, at the start of the whole input. To mend bytes that are
// truncated, cut them where `Cut.find` says, and not at `offset`.
pub data Error { problem: Problem, offset: Int, index: Int }

Error is Shown {
  fn text(self) -> Text {
    complaint = match @problem {
      :truncated => "is cut short"
      :padded => "takes more bytes than it needs"
      :overflow => "runs past 64 bits"
      :unread => "was left unread"
    }

    "number {@index}, at byte {@offset}, {complaint}"
  }
}

// Numbers 0, -1, 1, -2 and so on as 0, 1, 2, 3. It's how every scheme writes a signed number.
// That matches protobuf's sint64, and neither its int64 nor signed LEB128.
pub inline fn zigzag(n: Int) -> u64 { (u64.wrap(n) <<% 1) ^ u64.wrap(n >> 63) }

// Undoes `zigzag`.
pub inline fn unzigzag(n: u64) -> Int { Int(n >> 1) ^ -Int(n & 1) }
