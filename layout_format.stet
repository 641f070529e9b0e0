// What format.stet says of a list, for one that has a layout. None of it is compiled.
part proofs/layout_format

import ./format { Backlog }
import ./steps { Chain, Integer }
import ./varints { Encoding }

// A list that's being written: its steps that haven't been handed out, and where it's got to.
pub spec data Draft<T: Integer> { backlog: Backlog, chain: Chain<T>, count: Int }

pub spec fn new_draft<T: Integer>(encoding: Encoding) -> Draft<T> {
  Draft {
    backlog: Backlog { scheme: encoding.scheme, ready: [], held: [] },
    chain: Chain { layout: encoding.layout },
    count: 0,
  }
}

pub spec fn Draft.given(self, numbers: [T]) -> Draft<T> {
  Draft {
    backlog: @backlog.given(@chain.steps(numbers)),
    chain: @chain.after(numbers, numbers.size),
    count: @count + numbers.size,
  }
}
