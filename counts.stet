part of varints

// How many bytes or numbers have gone through a reader or a writer, which can be more than any list
// holds.
type Count = Int where it >= 0

inline fn add_count(count: Count, more: Size) -> Count {
  count.checked_add(more) else panic("an input has fewer than 2^63 bytes")
}
