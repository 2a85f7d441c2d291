// Orders functions so that each comes before those that it calls, or finds a cycle that prevents
// it. The package graph has the same search, but claims nothing of the cycle that it fails with.
import ./firmware { Function, FunctionId }

// `ids` lists the functions in order, and `positions` says where each of them is in that list.
pub data Order { ids: List<FunctionId>, positions: List<Size> }

// Each function calls the next, and the last calls the first.
pub data Cycle { ids: List<FunctionId> }

pub spec fn calls(functions: [Function], caller: Int, callee: Int) -> Bool {
  0 <= caller < functions.size and any call in functions[caller].calls { call.callee == callee }
}

pub spec fn is_cycle(functions: [Function], ids: [FunctionId]) -> Bool {
  ids.size > 0
    and calls(functions, ids[ids.size - 1], ids[0])
    and every at in 1..ids.size { calls(functions, ids[at - 1], ids[at]) }
}

// The order has each function just once, and has it before all those that it calls.
pub spec fn is_callers_first(functions: [Function], order: Order) -> Bool {
  order.positions.size == functions.size
    and every at, id in order.ids { order.positions.get(id) == at }
    and every id, at in order.positions {
      order.ids.get(at) == id and every call in functions[id].calls {
        call.callee < functions.size and at < order.positions[call.callee]
      }
    }
}

// Positions rise along any chain of calls, so none leads back to where it began.
pub proof fn order_rules_out_cycle(functions: [Function], order: Order, ids: [FunctionId]) {
  require is_callers_first(functions, order)

  claim not is_cycle(functions, ids)
}

pub fn callers_first(functions: [Function]) -> Order {
  claim if succeeds { is_callers_first(functions, result) }
  claim if fails Cycle { ids } { is_cycle(functions, ids) }
  claim terminates

  var search = Search { functions, marks: List.filled(functions.size, Mark.unseen) }
  for root in 0..functions.size {
    // Each search runs to its end, so the functions before this one are all finished.
    invariant search.path.is_empty() and every id in 0..root { search.marks[id] is :finished(_) }

    if search.marks[root] is :unseen { search.finish(root) }
  }

  last = search.finished.size - 1
  positions = search.marks.map(mark => {
    :finished(at) = mark else panic("every function was a root, or was reached from one")
    Size(last - at)
  })

  Order { ids: search.finished.reversed(), positions }
}

// A function's position in the search's path, or in its finished list.
type Mark = unseen | on_path(Size) | finished(Size)

// A function on the path, and how many of its calls are known to lead to finished functions.
data Visit { id: FunctionId, calls_done: Size = 0 }

// A depth-first search. It keeps its own path, so that a long chain of calls can't overflow the
// stack. A function is finished once all those that it calls are.
type Search {
  functions: [Function],
  marks: List<Mark>,
  path: List<Visit> = [],
  finished: List<FunctionId> = [],
}
  claim @marks.size == @functions.size
  claim every id, mark in @marks {
    match mark {
      :unseen => true
      :on_path(at) => at < @path.size and @path[at].id == id
      :finished(at) => at < @finished.size and @finished[at] == id
    }
  }

  claim every at, id in @finished {
    id < @marks.size
      and @marks[id] == :finished(at)
      and every call in @functions[id].calls { is_finished_before(@marks, call.callee, at) }
  }

  claim every at, visit in @path {
    visit.id < @marks.size
      and @marks[visit.id] == :on_path(at)
      and every done, call in @functions[visit.id].calls {
        if done < visit.calls_done { is_finished_before(@marks, call.callee, @finished.size) }
      }
  }

  claim every at in 1..@path.size { calls(@functions, @path[at - 1].id, @path[at].id) }

spec fn is_finished_before(marks: [Mark], id: FunctionId, count: Int) -> Bool {
  id < marks.size and marks[id] is :finished(at) and at < count
}

// Nothing that was seen is forgotten, and nothing that was finished is taken up again.
spec fn only_advances(before: [Mark], after: [Mark]) -> Bool {
  before.size == after.size and every id, mark in before {
    (mark is :unseen or after[id] is not :unseen)
      and (mark is not :finished(_) or after[id] is :finished(_))
  }
}

// Finishes the function, and so all that it can reach.
fn Search.finish(edit self, root: FunctionId) {
  proved require @path.is_empty(), root < @marks.size, @marks[root] is :unseen
  claim identical(@functions, old @functions) and only_advances(old @marks, @marks)
  claim if succeeds { @path.is_empty() and @marks[root] is :finished(_) }
  claim if fails Cycle { ids } { is_cycle(@functions, ids) }

  @marks[root] = :on_path(0)
  @path.push(Visit { id: root })
  while not @path.is_empty() {
    invariant identical(@functions, old @functions) and only_advances(old @marks, @marks)
    invariant @marks[root] is not :unseen
    decreases (
      @marks.count(mark => mark is not :finished(_)),
      @marks.count(mark => mark is :unseen),
      @calls_left(),
    )

    @step()
  }
}

spec fn Search.calls_left(self) -> Int {
  visit = @path.last() else return 0
  max(@functions[visit.id].calls.size - visit.calls_done, 0)
}

// Looks at the next call of the last function on the path.
fn Search.step(edit self) {
  proved require not @path.is_empty()
  claim identical(@functions, old @functions) and only_advances(old @marks, @marks)
  claim if fails Cycle { ids } { is_cycle(@functions, ids) }

  top = @path.size - 1
  visit = @path[top]
  call = @functions[visit.id].calls.get(visit.calls_done) else {
    @marks[visit.id] = :finished(@finished.size)
    @finished.push(visit.id)
    @path.truncate(top)
    return
  }

  match @marks[call.callee] {
    :finished(_) => @path[top].calls_done += 1
    :on_path(at) => fail Cycle { ids: @path[at..].map(caller => caller.id) }
    :unseen => {
      @marks[call.callee] = :on_path(@path.size)
      @path.push(Visit { id: call.callee })
    }
  }
}
