// Laws that relate several of the package's calls, in the order of the rules in NOTES.md. Users
// can't import this file.
//
// A law makes the real calls, and is proved to return true. One that takes a T is proved for u64
// and for Int, through `laws_hold` at the bottom. The others are about a `Writer` or a `Reader`,
// whose calls mix both kinds.
part proofs/pieces, proofs/batches, proofs/layout_batches, proofs/layout_pieces, proofs/carrying_on

import ./format { Backlog }
import ./layout_chain { Chain, Integer }
import ./layout_format { Draft }
import ./proofs/public_calls { PublicCalls }
import ./varints {
  Cut, Encoding, Error, Fall, LayoutReader, LayoutWriter, Reader, Scheme, ShortGroup, Strictness,
  Writer, decode, encode, unzigzag, zigzag,
}

// Rule 1, for whole lists.
fn every_list_comes_back<T: PublicCalls>(
  scheme: Scheme,
  numbers: [T],
  strictness: Strictness,
) -> Bool {
  claim succeeds and result

  bytes = T.encode_plain(scheme, numbers)
  spec steps = numbers.map(n => n.to_unsigned())
  proof format.spelling_is_read(format.start(scheme, strictness == :strict, bytes).cursor, steps)
  prove every i in 0..numbers.size { T.from_unsigned(steps[i]) == numbers[i] }

  T.decode_plain(scheme, bytes, strictness) == numbers
}

fn every_accepted_list_comes_back<T: PublicCalls>(
  encoding: Encoding,
  numbers: [T],
  strictness: Strictness,
) -> Bool {
  claim succeeds and result

  bytes = T.encode(encoding, numbers) catch _ { return true }
  proof layout_format.spelling_is_read(encoding, strictness == :strict, bytes, numbers)
  T.decode(encoding, bytes, strictness) == numbers
}

// Only gaps refuses a list, and only one that falls. The error says where it first does.
fn only_a_fall_is_refused<T: PublicCalls>(encoding: Encoding, numbers: [T]) -> Bool {
  claim result

  _ = T.encode(encoding, numbers) catch Fall { index } {
    return encoding.layout == :gaps
      and numbers[..index].is_sorted()
      and numbers[index] < numbers[index - 1]
  }

  encoding.layout != :gaps or numbers.is_sorted()
}

// The plain layout accepts any list, and writes what the plain calls do.
fn the_plain_layout_is_unchanged<T: PublicCalls>(scheme: Scheme, numbers: [T]) -> Bool {
  claim succeeds and result

  prove Chain<T> { layout: :plain }.steps(numbers) == numbers.map(n => n.to_unsigned())
  T.encode(Encoding { layout: :plain, scheme }, numbers) == T.encode_plain(scheme, numbers)
}

// Signed and unsigned numbers pair off exactly. It's a lemma, so that other proofs can use it.
pub proof fn zigzag_loses_nothing(signed: Int, unsigned: u64) {
  claim unzigzag(zigzag(signed)) == signed
  claim zigzag(unzigzag(unsigned)) == unsigned
}

// Rule 1. Strict reading, which is the default, accepts just one spelling.
fn a_list_has_one_spelling<T: PublicCalls>(scheme: Scheme, bytes: [u8]) -> Bool {
  claim result

  numbers = T.decode_plain_by_default(scheme, bytes) catch _ { return true }
  spec cursor = format.start(scheme, true, bytes).cursor
  proof format.only_spelling_is_read(cursor)
  prove numbers.map(n => n.to_unsigned()) == cursor.numbers()
  T.encode_plain(scheme, numbers) == bytes
}

fn a_list_has_one_spelling_in_any_layout<T: PublicCalls>(encoding: Encoding, bytes: [u8]) -> Bool {
  claim succeeds and result

  numbers = T.decode(encoding, bytes, :strict) catch _ { return true }
  proof layout_format.only_spelling_is_read<T>(encoding, bytes)
  T.encode(encoding, numbers) == bytes
}

// Rule 1, for a writer. However it's fed and emptied, it hands out what `encode` gives for the
// whole list.
pub fn batches_change_nothing(scheme: Scheme, calls: [WriterCall]) -> Bool {
  claim result

  var writer = Writer.new(scheme), given = List<u64>(), sent = List<u8>()
  write_by(calls, edit writer, edit given, edit sent)
  spec end = given.size - writer.held_back()
  proof format.spellings_join(scheme, given[..end], given[end..])

  sent + writer.finish() == encode(scheme, given)
}

// Whatever a writer refuses along the way, that holds of the numbers that it accepted.
fn batches_change_nothing_in_any_layout<T: PublicCalls>(
  encoding: Encoding,
  calls: [LayoutWriterCall<T>],
) -> Bool {
  claim succeeds and result

  var given = List<T>()
  sent = write_layout_by(calls, LayoutWriter<T>.new(encoding), edit given)
  sent == T.encode(encoding, given)
}

// Rule 1, for a reader. However it's fed and read, it ends as `decode` does on the whole input.
pub fn pieces_change_nothing(
  scheme: Scheme,
  strictness: Strictness,
  bytes: [u8],
  calls: [Call],
) -> Bool {
  claim result

  var taken = List<u64>()
  read_by(calls, scheme, strictness, bytes, edit taken) catch error {
    _ = decode(scheme, bytes, strictness) catch whole_error { return error == whole_error }
    return false
  }

  numbers = decode(scheme, bytes, strictness) catch _ { return false }
  taken == numbers
}

fn pieces_change_nothing_in_any_layout<T: PublicCalls>(
  encoding: Encoding,
  strictness: Strictness,
  bytes: [u8],
  calls: [LayoutCall],
) -> Bool {
  claim result

  var taken = List<T>()
  read_layout_by(calls, encoding, strictness, bytes, edit taken) catch error {
    _ = T.decode(encoding, bytes, strictness) catch whole_error { return error == whole_error }
    return false
  }

  numbers = T.decode(encoding, bytes, strictness) catch _ { return false }
  taken == numbers
}

// Rule 2. It also says how many numbers are held back, or a writer could hold back all of them.
pub fn taken_bytes_can_be_read(scheme: Scheme, calls: [WriterCall]) -> Bool {
  claim succeeds and result

  var writer = Writer.new(scheme), given = List<u64>(), sent = List<u8>()
  write_by(calls, edit writer, edit given, edit sent)
  sent.extend(writer.take_bytes())
  held = if scheme == :grouped { given.size % 4 } else { 0 }
  written = given[..given.size - held]
  proof format.spelling_is_read(format.start(scheme, true, sent).cursor, written)
  writer.held_back() == held and decode(scheme, sent, :strict) == written
}

fn taken_bytes_can_be_read_in_any_layout<T: PublicCalls>(
  encoding: Encoding,
  calls: [LayoutWriterCall<T>],
) -> Bool {
  claim succeeds and result

  var given = List<T>(), sent = List<u8>()
  held = take_layout_by(calls, encoding, edit given, edit sent)
  written = given[..given.size - held]
  proof layout_format.spelling_is_read(encoding, true, sent, written)
  held == (if encoding.scheme == :grouped { given.size % 4 } else { 0 })
    and T.decode(encoding, sent, :strict) == written
}

// Rule 3. A strict error points just past the good numbers, and any control byte after them.
pub fn an_error_is_where_the_good_numbers_end(scheme: Scheme, bytes: [u8], calls: [Call]) -> Bool {
  claim result

  var good = List<u64>()
  proof format.reading_stops_after_spelling(format.start(scheme, true, bytes).cursor)
  read_by(calls, scheme, :strict, bytes, edit good) catch error {
    control_bytes = Int(scheme == :grouped and good.size % 4 == 0)
    return error.index == good.size and error.offset == encode(scheme, good).size + control_bytes
  }

  true
}

// Whatever comes after a list's bytes, the error isn't laid on that list, or outside the input.
fn good_numbers_are_never_blamed<T: PublicCalls>(
  scheme: Scheme,
  strictness: Strictness,
  good: [T],
  junk: [u8],
) -> Bool {
  claim result

  written = T.encode_plain(scheme, good)
  spec cursor = format.start(scheme, strictness == :strict, written).cursor
  proof format.spelling_is_read(cursor, good.map(n => n.to_unsigned()))
  proof format.more_keeps_numbers(cursor, junk)
  _ = T.decode_plain(scheme, written + junk, strictness) catch error {
    return error.index >= good.size
      and written.size <= error.offset <= written.size + junk.size
      and error.problem != :unread
  }

  true
}

// Rule 4. It covers the numbers that come before an error, and any reads that come after one.
fn gaps_never_fall<T: PublicCalls>(
  scheme: Scheme,
  strictness: Strictness,
  bytes: [u8],
  calls: [LayoutCall],
) -> Bool {
  claim result

  var taken = List<T>()
  gaps = Encoding { layout: :gaps, scheme }
  proof layout_format.only_steps_are_read(
    layout_format.start<T>(gaps, strictness == :strict, bytes)
  )
  read_layout_by(calls, gaps, strictness, bytes, edit taken) catch _ {}
  whole = T.decode(gaps, bytes, strictness) catch _ { [] }
  taken.is_sorted() and whole.is_sorted()
}

// Rule 5.
fn prices_are_exact<T: PublicCalls>(scheme: Scheme, sample: [T]) -> Bool {
  claim result

  T.price_plain(sample).bytes(scheme) == T.encode_plain(scheme, sample).size
}

// A pair has a price just when it writes the sample, and that's the size of what it writes.
fn layout_prices_are_exact<T: PublicCalls>(encoding: Encoding, sample: [T]) -> Bool {
  claim result

  size: Int? = T.encode(encoding, sample).size catch _ { none }
  T.price_layouts(sample).bytes(encoding) == size
}

fn no_scheme_beats_the_advice<T: PublicCalls>(other: Scheme, sample: [T]) -> Bool {
  claim result

  best = T.encode_plain(T.price_plain(sample).recommended(), sample)
  best.size <= T.encode_plain(other, sample).size
}

// The recommended pair never refuses its sample, and no other writes it in fewer bytes.
fn no_pair_beats_the_advice<T: PublicCalls>(other: Encoding, sample: [T]) -> Bool {
  claim succeeds and result

  best = T.encode(T.price_layouts(sample).recommended(), sample)
  bytes = T.encode(other, sample) catch _ { return true }
  best.size <= bytes.size
}

// Rule 6. Whatever list the pair that's advised for growing has written, it can carry that on.
fn the_advice_for_growing_never_gets_stuck<T: PublicCalls>(sample: [T], numbers: [T]) -> Bool {
  claim result

  encoding = T.price_layouts(sample).recommended_for_growing()
  stored = T.encode(encoding, numbers) catch _ { return true }
  proof layout_format.spelling_is_read(encoding, true, stored, numbers)
  refusal_of<T>(encoding, stored) == :none_at_all
}

// That pair never refuses its sample, and any that writes it in fewer bytes can get stuck.
fn no_pair_that_can_grow_beats_the_advice<T: PublicCalls>(other: Encoding, sample: [T]) -> Bool {
  claim succeeds and result

  best = T.encode(T.price_layouts(sample).recommended_for_growing(), sample)
  bytes = T.encode(other, sample) catch _ { return true }
  zero = T.from_bits(0)
  one_number = T.encode(other, [zero])
  proof layout_format.spelling_is_read<T>(other, true, one_number, [zero])
  best.size <= bytes.size or refusal_of<T>(other, one_number) != :none_at_all
}

// Rule 7. However a writer that carries on is fed and emptied, the stored bytes and then those
// that it hands out are what `encode` gives for the stored numbers and then those that it accepted.
fn carrying_on_writes_the_whole_list<T: PublicCalls>(
  encoding: Encoding,
  stored: [u8],
  calls: [LayoutWriterCall<T>],
) -> Bool {
  claim succeeds and result

  var given = List<T>()
  sent = carry_on_by(calls, encoding, stored, edit given) catch _ { return true }
  stored + sent == T.encode(encoding, T.decode(encoding, stored, :strict) + given)
}

fn gaps_never_go_below_the_stored_list<T: PublicCalls>(
  scheme: Scheme,
  stored: [u8],
  calls: [LayoutWriterCall<T>],
) -> Bool {
  claim succeeds and result

  var given = List<T>()
  gaps = Encoding { layout: :gaps, scheme }
  _ = carry_on_by(calls, gaps, stored, edit given) catch _ { return true }
  last = T.decode(gaps, stored, :strict).last() else return true
  given.all(n => n >= last)
}

// Starting fails just as strict reading does, or else just when a grouped list ends in a short
// group.
fn only_bytes_that_cannot_grow_are_refused<T: PublicCalls>(
  encoding: Encoding,
  stored: [u8],
) -> Bool {
  claim result

  refusal = refusal_of<T>(encoding, stored)
  numbers = T.decode(encoding, stored, :strict) catch error { return refusal == :unreadable(error) }
  is_short = encoding.scheme == :grouped and numbers.size % 4 != 0
  refusal == if is_short { :short(numbers.size) } else { :none_at_all }
}

// Rule 8. The front can be carried on, and its numbers and then those that are handed back are all
// that a strict reader gets from the stored bytes.
fn cutting_loses_nothing<T: PublicCalls>(encoding: Encoding, stored: [u8]) -> Bool {
  claim result

  cut = Cut<T>.find(encoding, stored) catch _ { return true }
  front = stored[..cut.size]
  var whole = List<T>(), kept = List<T>()
  read_layout_by([], encoding, :strict, stored, edit whole) catch _ {}
  proof layout_format.front_is_spelled<T>(encoding, stored, cut.count)
  proof layout_format.spelling_is_read(encoding, true, front, whole[..cut.count])
  read_layout_by([], encoding, :strict, front, edit kept) catch _ { return false }
  refusal_of<T>(encoding, front) == :none_at_all
    and kept.size == cut.count
    and kept + cut.after == whole
    and cut.after.size <= if encoding.scheme == :grouped { 3 } else { 0 }
}

// No more is cut off than has to be: the first `size` bytes are kept, if they can be carried on.
fn no_longer_front_can_be_carried_on<T: PublicCalls>(
  encoding: Encoding,
  stored: [u8],
  size: Size,
) -> Bool {
  require size <= stored.size

  claim result

  cut = Cut<T>.find(encoding, stored) catch _ { return true }
  if refusal_of<T>(encoding, stored[..size]) != :none_at_all { return true }
  spec start = layout_format.start<T>(encoding, true, stored)
  spec front = layout_format.start<T>(encoding, true, stored[..size])
  spec (numbers, early) = (start.numbers(), front.numbers())
  prove front.pushed(stored[size..]) == start
  proof layout_format.more_keeps_numbers(front, stored[size..])
  proof layout_format.only_spelling_is_read<T>(encoding, stored[..size])
  proof layout_format.spellings_join(encoding, early, numbers[early.size..cut.count])
  size <= cut.size
}

// There's no place to cut just when strict reading finds padding or an overflow, and the error is
// the same.
fn only_bad_numbers_leave_no_place_to_cut<T: PublicCalls>(
  encoding: Encoding,
  stored: [u8],
) -> Bool {
  claim result

  var numbers = List<T>(), bad: Error? = none
  read_layout_by([], encoding, :strict, stored, edit numbers) catch error {
    if error.problem != :truncated { bad = error }
  }

  _ = Cut<T>.find(encoding, stored) catch error { return bad == error }
  bad is none
}

// A generic law is proved for the kinds that it's called with, so add each new one to `laws_hold`.
// Until then its proof can't see the real calls, and fails.
pub fn laws_hold_for_both_kinds(unsigned: Inputs<u64>, signed: Inputs<Int>) -> Bool {
  claim succeeds and result

  laws_hold(unsigned) and laws_hold(signed)
}

pub data Inputs<T: Integer> {
  encoding: Encoding,
  strictness: Strictness,
  numbers: List<T>,
  sample: List<T>,
  bytes: List<u8>,
  size: Size,
  reads: List<LayoutCall>,
  writes: List<LayoutWriterCall<T>>,
}

fn laws_hold<T: PublicCalls>(inputs: Inputs<T>) -> Bool {
  claim succeeds and result

  Inputs { encoding, strictness, numbers, sample, bytes, size, reads, writes } = inputs
  scheme = encoding.scheme
  every_list_comes_back(scheme, numbers, strictness)
    and every_accepted_list_comes_back(encoding, numbers, strictness)
    and only_a_fall_is_refused(encoding, numbers)
    and the_plain_layout_is_unchanged(scheme, numbers)
    and a_list_has_one_spelling<T>(scheme, bytes)
    and a_list_has_one_spelling_in_any_layout<T>(encoding, bytes)
    and batches_change_nothing_in_any_layout(encoding, writes)
    and pieces_change_nothing_in_any_layout<T>(encoding, strictness, bytes, reads)
    and taken_bytes_can_be_read_in_any_layout(encoding, writes)
    and good_numbers_are_never_blamed(scheme, strictness, numbers, bytes)
    and gaps_never_fall<T>(scheme, strictness, bytes, reads)
    and prices_are_exact(scheme, sample)
    and layout_prices_are_exact(encoding, sample)
    and no_scheme_beats_the_advice(scheme, sample)
    and no_pair_beats_the_advice(encoding, sample)
    and the_advice_for_growing_never_gets_stuck(sample, numbers)
    and no_pair_that_can_grow_beats_the_advice(encoding, sample)
    and carrying_on_writes_the_whole_list(encoding, bytes, writes)
    and gaps_never_go_below_the_stored_list(scheme, bytes, writes)
    and only_bytes_that_cannot_grow_are_refused<T>(encoding, bytes)
    and cutting_loses_nothing<T>(encoding, bytes)
    and (size > bytes.size or no_longer_front_can_be_carried_on<T>(encoding, bytes, size))
    and only_bad_numbers_leave_no_place_to_cut<T>(encoding, bytes)
}
