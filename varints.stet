// Writes 64-bit integers in as few bytes as their size needs, under one of three schemes.
//
//     bytes = varints.encode(:continuation, [1, 300])
//     numbers = varints.decode(:continuation, bytes)

pub module

part writing

import ./schemes/continuation
import ./schemes/grouped { group_size }
import ./schemes/prefix

// The bytes don't say which scheme wrote them, so store its `name` if their reader won't know.
pub type Scheme =
  | continuation  // LEB128: seven bits in each byte, and a bit that says whether more follow.
  | prefix        // VarU64: the first byte is a number below 248, or says how many bytes follow.
  | grouped       // One control byte says whether each of the next four takes 1, 2, 4 or 8 bytes.
