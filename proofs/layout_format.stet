part of layout_format

// Giving two batches is the same as giving one that has the numbers of both.
pub proof fn batches_join<T: Integer>(draft: Draft<T>, first: [T], second: [T]) {
  require draft.chain.allows_all(first)

  spec later = draft.given(first)
  claim later.given(second) == draft.given(first + second)
  claim later.chain.allows_all(second) == draft.chain.allows_all(first + second)

  prove every i in 0..second.size {
    later.chain.after(second, i) == draft.chain.after(first + second, first.size + i)
  }

  prove draft.chain.steps(first + second) == draft.chain.steps(first) + later.chain.steps(second)
  format.batches_join(draft.backlog, draft.chain.steps(first), later.chain.steps(second))
}
