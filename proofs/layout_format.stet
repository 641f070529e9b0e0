part of layout_format

// Giving two batches is the same as giving one that has the numbers of both.
pub proof fn batches_join<T: Integer>(draft: Draft<T>, first: [T], second: [T]) {
  require draft.chain.allows_all(first)

  spec later = draft.given(first)
  claim later.given(second) == draft.given(first + second)
  claim later.chain.allows_all(second) == draft.chain.allows_all(first + second)

  prove every i in 0..second.size {
    later.chain.after(second, i) == draft.chain.after(first + second, first.size + i)
  }

  prove draft.chain.steps(first + second) == draft.chain.steps(first) + later.chain.steps(second)
  format.batches_join(draft.backlog, draft.chain.steps(first), later.chain.steps(second))
}

// If all the good steps from here lead to numbers, then those are what's read.
pub proof fn steps_are_read<T: Integer>(here: Reading<T>, numbers: [T]) {
  spec steps = here.progress.cursor.numbers()

  require numbers.size == steps.size
  require every i in 0..numbers.size {
    here.chain.after(numbers, i).number_after(steps[i]) == numbers[i]
  }

  decreases numbers.size

  claim here.numbers() == numbers
  claim here.last()
    == Reading { progress: here.progress.last(), chain: here.chain.after(numbers, numbers.size) }

  if numbers.size > 0 {
    prove here.number() == numbers[0]
    prove here.next().progress.cursor.numbers() == steps[1..]
    prove every i in 0..numbers.size - 1 {
      here.next().chain.after(numbers[1..], i) == here.chain.after(numbers, i + 1)
    }

    steps_are_read(here.next(), numbers[1..])
  }
}
