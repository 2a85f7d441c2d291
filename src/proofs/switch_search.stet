// The search misses nothing: each link is settled or is due to be followed again, and once they're
// all settled, any stack that can be in progress at a switch is allowed in its new mode. It makes
// nothing up either: all that it finds is true of any graph that's ready for the switches.
part of switch_search

import ../switches { Stack, calls_of, can_switch, declares, is_linked, permits, runs }
import ./as_declared { Activation, can_begin, can_come_next }
import ./guarantees
import ./needed_modes { carries_callers, obeys_rules, runs_carried }

pub spec fn has_shape(graph: CallGraph, function_count: Size, priorities: [Int]) -> Bool {
  graph.functions.size == function_count
    and graph.levels.size == priorities.size
    and every at, level in graph.levels { level.priority == priorities[at] }
}

// These are the same links, and none has lost a mode.
pub spec fn only_gain(before: [Link], after: [Link]) -> Bool {
  after.size == before.size and every id, link in before {
    (after[id].caller, after[id].at, after[id].callee) == (link.caller, link.at, link.callee)
      and every mode: Mode {
        if link.modes.has(mode) { after[id].modes.has(mode) }
      }
  }
}

spec fn Changes.has_switch(self, switch: Switch) -> Bool {
  every from: Mode {
    if switch.from.has(from) { @has(switch.function, from, switch.to) }
  }
}

spec fn Search.knows(self, switches: [Switch]) -> Bool {
  every switch in switches { @by_calls.has_switch(switch) }
}

spec fn grows(before: Changes, after: Changes) -> Bool {
  every node: Node {
    every from: Mode {
      every to: Mode {
        if before.has(node, from, to) { after.has(node, from, to) }
      }
    }
  }
}

spec fn agree_at(before: Changes, after: Changes, node: Node, from: Mode) -> Bool {
  every to: Mode { after.has(node, from, to) == before.has(node, from, to) }
}

// What was stale still is, and so is whatever has changed.
spec fn marks_gains(before: Changes, after: Changes) -> Bool {
  every node: Node {
    every from: Mode {
      after.stale.has((node, from))
        or (not before.stale.has((node, from)) and agree_at(before, after, node, from))
    }
  }
}

spec fn changes_only(before: Changes, after: Changes, changed: Node, mode: Mode) -> Bool {
  grows(before, after) and marks_gains(before, after) and every node: Node {
    every from: Mode {
      (node == changed and from == mode) or agree_at(before, after, node, from)
    }
  }
}

spec fn advances(before: Search, after: Search) -> Bool {
  after.function_count == before.function_count
    and after.priorities == before.priorities
    and identical(after.links_from, before.links_from)
    and identical(after.links_to, before.links_to)
    and only_gain(before.links, after.links)
    and grows(before.by_calls, after.by_calls)
}

// All that the search has found is true of the graph.
spec fn Search.is_true_of(self, graph: CallGraph) -> Bool {
  has_shape(graph, @function_count, @priorities)
    and has_links(graph, @links)
    and every link in @links { link.callee < @function_count }
    and calls_are_true(@by_calls, graph)
    and interrupts_are_true(@by_interrupts, graph)
}

spec fn calls_are_true(by_calls: Changes, graph: CallGraph) -> Bool {
  every function in 0..graph.functions.size {
    every from: Mode {
      every to: Mode {
        if by_calls.has(function, from, to) { carries_callers(graph, function, from, to) }
      }
    }
  }
}

spec fn interrupts_are_true(by_interrupts: Changes, graph: CallGraph) -> Bool {
  every node: Node {
    every from: Mode {
      every to: Mode {
        if by_interrupts.has(node, from, to) { runs_carried(graph, node, from, to) }
      }
    }
  }
}

spec fn stays_true(before: Search, after: Search) -> Bool {
  every graph: CallGraph {
    if before.is_true_of(graph) { after.is_true_of(graph) }
  }
}

// No work is dropped, and each gain has left some.
spec fn notes_gains(before: Search, after: Search) -> Bool {
  marks_gains(before.by_calls, after.by_calls)
    and marks_gains(before.by_interrupts, after.by_interrupts)
    and grows(before.by_interrupts, after.by_interrupts)
    and every item in before.to_follow { after.to_follow.has(item) }
    and after.links.size == before.links.size
    and every id, link in after.links {
      every mode: Mode {
        if link.modes.has(mode) {
          before.links[id].modes.has(mode) or after.to_follow.has((id, mode))
        }
      }
    }
}

// The hardware runs, and each lower level among the first `count` finds what the handler switches
// to.
spec fn Search.has_entered(self, hardware: Node, handler: Node, mode: Mode, count: Int) -> Bool {
  @by_interrupts.has(hardware, mode, mode) and every level, priority in @priorities {
    if level < count
        and @priorities.get(hardware - @function_count) is some(own)
        and priority < own {
      every to: Mode {
        if @by_calls.has(handler, mode, to) {
          @by_interrupts.has(@function_count + level, mode, to)
        }
      }
    }
  }
}

// Following the link in the mode would change nothing.
spec fn Search.is_settled(self, link: Link, mode: Mode) -> Bool {
  if not link.modes.has(mode) { return true }
  (link.caller < @function_count or @has_entered(link.caller, link.callee, mode, @priorities.size))
    and (not @by_interrupts.has(link.caller, mode, mode) or every to: Mode {
      (if @by_calls.has(link.callee, mode, to) {
        @by_calls.has(link.caller, mode, to) and link.modes.has(to)
      })
        and (if @by_interrupts.has(link.caller, mode, to) {
          @by_interrupts.has(link.callee, mode, to) and link.modes.has(to)
        })
    })
}

// The link is settled, or is going to be followed again.
spec fn Search.is_in_hand(self, id: Int, mode: Mode) -> Bool {
  link = @links.get(id) else return false
  @is_settled(link, mode)
    or @to_follow.has((id, mode))
    or @by_interrupts.stale.has((link.caller, mode))
    or @by_calls.stale.has((link.callee, mode))
}

spec fn Search.is_on_track(self) -> Bool {
  every id, link in @links {
    @links_from.get(link.caller) is some(from)
      and from.has(id)
      and @links_to.get(link.callee) is some(to)
      and to.has(id)
  }
    and every id in 0..@links.size {
      every mode: Mode { @is_in_hand(id, mode) }
    }
}

spec fn Search.has_caught_up_from(self, before: Search) -> Bool {
  @is_on_track() and @to_follow.is_empty() and advances(before, self) and stays_true(before, self)
}

spec fn Search.is_finished(self) -> Bool {
  every link in @links {
    every mode: Mode { @is_settled(link, mode) }
  }
}

proof fn stays_on_track(
  before: Search,
  popped: Search,
  after: Search,
  followed: Size,
  its_mode: Mode,
) {
  require before.is_on_track(), identical(popped, Search { ..before, to_follow: popped.to_follow })
  require every item in before.to_follow {
    item == (followed, its_mode) or popped.to_follow.has(item)
  }

  require advances(popped, after), notes_gains(popped, after), after.is_in_hand(followed, its_mode)

  claim after.is_on_track()

  prove every id in 0..after.links.size {
    every mode: Mode { after.is_in_hand(id, mode) }
  } by {
    if popped.is_in_hand(id, mode) { stays_in_hand(popped, after, id, mode) }
  }
}

proof fn stays_in_hand(before: Search, after: Search, id: Size, mode: Mode) {
  require advances(before, after), notes_gains(before, after), before.is_in_hand(id, mode)

  claim after.is_in_hand(id, mode)
}

spec fn Search.is_for(self, graph: CallGraph) -> Bool {
  has_shape(graph, @function_count, @priorities)
    and has_links(graph, @links)
    and has_only(graph, @links)
}

proof fn finished_is_ready(search: Search, graph: CallGraph, switches: [Switch]) {
  require search.is_finished(), search.is_for(graph), search.knows(switches)

  claim is_ready_for(graph, switches)

  prove every stack: Stack {
    every from: Mode {
      every to: Mode {
        if runs(graph, from, stack.frames) and can_switch(switches, stack.frames, from, to) {
          runs(graph, to, stack.frames)
        }
      }
    }
  } by {
    stack_carries_over(search, graph, from, to, stack.frames, stack.frames.size)
  }
}

// Every level up to this priority can be interrupted by a switch between the modes.
spec fn Search.is_interrupted(self, priority: Int, from: Mode, to: Mode) -> Bool {
  every level, lower in @priorities {
    if lower <= priority { @by_interrupts.has(@function_count + level, from, to) }
  }
}

// Finds the node that makes the call or the entry at this position of the stack.
spec fn caller_at(graph: CallGraph, mode: Mode, stack: [Activation], at: Int) -> Int {
  upper = stack.get(at) else return 0
  if stack.get(at - 1) is some(lower) and lower.priority == upper.priority { return lower.function }
  graph.functions.size
    + (graph.levels.find_where(level => {
      level.priority == upper.priority and guarantees.allows(level.entries, upper.function, mode)
    }) else 0)
}

// What a settled link says of the call or the entry at this position of the stack.
proof fn step_is_settled(
  search: Search,
  graph: CallGraph,
  from: Mode,
  to: Mode,
  stack: [Activation],
  at: Int,
) {
  require search.is_finished(), search.is_for(graph), runs(graph, from, stack), 0 <= at < stack.size

  claim search.step_holds(graph, from, to, stack, at)

  caller = caller_at(graph, from, stack, at)
  callee = stack[at].function
  prove is_linked(search.links, caller, callee, from)
}

spec fn is_call(stack: [Activation], at: Int) -> Bool {
  0 < at < stack.size and stack[at - 1].priority == stack[at].priority
}

spec fn Search.step_holds(
  self,
  graph: CallGraph,
  from: Mode,
  to: Mode,
  stack: [Activation],
  at: Int,
) -> Bool {
  upper = stack.get(at) else return false
  if is_call(stack, at) {
    caller = stack[at - 1].function
    return not @by_interrupts.has(caller, from, from)
      or (@by_interrupts.has(upper.function, from, from)
        and (if @by_calls.has(upper.function, from, to) {
          @by_calls.has(caller, from, to)
            and can_come_next(graph.functions, graph.levels, to, stack[at - 1], upper)
        })
        and (if @by_interrupts.has(caller, from, to) {
          @by_interrupts.has(upper.function, from, to)
            and can_come_next(graph.functions, graph.levels, to, stack[at - 1], upper)
        }))
  }

  @by_interrupts.has(upper.function, from, from)
    and (if @by_calls.has(upper.function, from, to) {
      @is_interrupted(upper.priority - 1, from, to) and can_begin(graph.levels, to, upper)
    })
    and (if @is_interrupted(upper.priority, from, to) {
      @by_interrupts.has(upper.function, from, to) and can_begin(graph.levels, to, upper)
    })
}

// By induction on the number of frames at the bottom of the stack. The highest of them either leads
// to the switch, or is interrupted by it.
proof fn stack_carries_over(
  search: Search,
  graph: CallGraph,
  from: Mode,
  to: Mode,
  stack: [Activation],
  count: Int,
) {
  require search.is_finished(),
    search.is_for(graph),
    runs(graph, from, stack),
    0 < count <= stack.size
  require search.by_calls.has(stack[count - 1].function, from, to)
    or search.is_interrupted(stack[count - 1].priority, from, to)

  claim runs(graph, to, stack[..count])
  claim search.by_interrupts.has(stack[count - 1].function, from, from)
  claim if search.is_interrupted(stack[count - 1].priority, from, to) {
    search.by_interrupts.has(stack[count - 1].function, from, to)
  }

  step_is_settled(search, graph, from, to, stack, count - 1)
  if count > 1 {
    stack_is_running(search, graph, from, stack, count - 2)
    stack_carries_over(search, graph, from, to, stack, count - 1)
  }
}

proof fn stack_is_running(
  search: Search,
  graph: CallGraph,
  mode: Mode,
  stack: [Activation],
  at: Int,
) {
  require search.is_finished(), search.is_for(graph), runs(graph, mode, stack), 0 <= at < stack.size

  claim search.by_interrupts.has(stack[at].function, mode, mode)

  if at > 0 { stack_is_running(search, graph, mode, stack, at - 1) }
  step_is_settled(search, graph, mode, mode, stack, at)
}

spec fn is_entry(graph: CallGraph, hardware: Node, handler: Node, mode: Mode) -> Bool {
  handler < graph.functions.size <= hardware and permits(graph, hardware, handler, mode)
}

spec fn Changes.is_among(self, switches: [Switch]) -> Bool {
  every function: Node {
    every from: Mode {
      every to: Mode {
        if @has(function, from, to) { declares(switches, function, from, to) }
      }
    }
  }
}
