// The modes that any graph needs, if it's to be ready for the switches. Each rule that
// switch_search.stet follows is true of such a graph, so it never adds a mode that one could lack.
import ../firmware { FunctionId, Mode }
import ../switch_search { Node }
import ../switches { CallGraph, Stack, permits, runs }
import ./as_declared { Activation, can_come_next }

// Every stack that has this function on top in one mode is allowed in the other too.
pub spec fn carries_callers(graph: CallGraph, function: FunctionId, from: Mode, to: Mode) -> Bool {
  opaque
  every stack: Stack {
    if runs(graph, from, stack.frames)
        and stack.frames.last() is some(top)
        and top.function == function {
      runs(graph, to, stack.frames)
    }
  }
}

// Every stack that reaches just this priority in one mode is allowed in the other too.
spec fn carries_priority(graph: CallGraph, priority: Int, from: Mode, to: Mode) -> Bool {
  every stack: Stack {
    if runs(graph, from, stack.frames)
        and stack.frames.last() is some(top)
        and top.priority == priority {
      runs(graph, to, stack.frames)
    }
  }
}

// The node can make a call at this priority on top of the stack. The hardware needs none beneath
// it.
spec fn is_base(graph: CallGraph, node: Node, mode: Mode, priority: Int, stack: Stack) -> Bool {
  if graph.levels.get(node - graph.functions.size) is some(level) {
    return level.priority == priority and stack.frames.is_empty()
  }

  node < graph.functions.size
    and runs(graph, mode, stack.frames)
    and stack.frames.last() is some(top)
    and top.priority == priority
    and top.function == node
}

// The node can run at a priority that's carried from one mode to the other.
pub spec fn runs_carried(graph: CallGraph, node: Node, from: Mode, to: Mode) -> Bool {
  opaque
  any priority: Int {
    any stack: Stack { is_carried_base(graph, node, from, to, priority, stack) }
  }
}

spec fn is_carried_base(
  graph: CallGraph,
  node: Node,
  from: Mode,
  to: Mode,
  priority: Int,
  stack: Stack,
) -> Bool {
  is_base(graph, node, from, priority, stack) and carries_priority(graph, priority, from, to)
}

proof fn base_is_carried(
  graph: CallGraph,
  node: Node,
  from: Mode,
  to: Mode,
  priority: Int,
  stack: Stack,
) {
  require is_carried_base(graph, node, from, to, priority, stack)

  claim runs_carried(graph, node, from, to)
}

// The stack with a call on top is allowed in a mode only if the call is.
proof fn call_on_top(
  graph: CallGraph,
  caller: Node,
  callee: FunctionId,
  from: Mode,
  to: Mode,
  priority: Int,
  stack: Stack,
) {
  require is_base(graph, caller, from, priority, stack), permits(graph, caller, callee, from)

  claim runs(graph, from, stack.frames + [Activation { priority, function: callee }])
  claim if runs(graph, to, stack.frames + [Activation { priority, function: callee }]) {
    runs(graph, to, stack.frames) and permits(graph, caller, callee, to)
  }

  top = Activation { priority, function: callee }
  longer = stack.frames + [top]
  prove every at in 0..stack.frames.size { longer[at] == stack.frames[at] }
}

// A call that can be interrupted by a switch needs its mode, and so do the callee's calls.
pub proof fn interrupts_reach_callee(
  graph: CallGraph,
  caller: Node,
  callee: FunctionId,
  from: Mode,
  to: Mode,
) {
  require permits(graph, caller, callee, from), callee < graph.functions.size
  require runs_carried(graph, caller, from, to)

  claim permits(graph, caller, callee, to) and runs_carried(graph, callee, from, to)

  prove every priority: Int {
    every stack: Stack {
      if is_carried_base(graph, caller, from, to, priority, stack) {
        permits(graph, caller, callee, to) and runs_carried(graph, callee, from, to)
      }
    }
  } by {
    call_on_top(graph, caller, callee, from, to, priority, stack)
  }
}

// A call that leads to a switch needs its mode, if the caller can run.
pub proof fn switch_reaches_call(
  graph: CallGraph,
  caller: Node,
  callee: FunctionId,
  from: Mode,
  to: Mode,
) {
  require permits(graph, caller, callee, from), carries_callers(graph, callee, from, to)
  require runs_carried(graph, caller, from, from)

  claim permits(graph, caller, callee, to)

  prove every priority: Int {
    every stack: Stack {
      if is_carried_base(graph, caller, from, from, priority, stack) {
        permits(graph, caller, callee, to)
      }
    }
  } by {
    call_on_top(graph, caller, callee, from, to, priority, stack)
  }
}

pub proof fn switch_reaches_caller(
  graph: CallGraph,
  caller: FunctionId,
  callee: FunctionId,
  from: Mode,
  to: Mode,
) {
  require permits(graph, caller, callee, from), carries_callers(graph, callee, from, to)
  require caller < graph.functions.size

  claim carries_callers(graph, caller, from, to)

  prove every stack: Stack {
    if runs(graph, from, stack.frames)
        and stack.frames.last() is some(top)
        and top.function == caller {
      runs(graph, to, stack.frames)
    }
  } by {
    priority = stack.frames[stack.frames.size - 1].priority
    call_on_top(graph, caller, callee, from, to, priority, stack)
    longer = Stack { frames: stack.frames + [Activation { priority, function: callee }] }
    prove runs(graph, to, longer.frames)
  }
}

pub proof fn hardware_runs(graph: CallGraph, hardware: Node, mode: Mode) {
  require 0 <= hardware - graph.functions.size < graph.levels.size

  claim runs_carried(graph, hardware, mode, mode)

  priority = graph.levels[hardware - graph.functions.size].priority
  base_is_carried(graph, hardware, mode, mode, priority, Stack { frames: [] })
}

// A handler that leads to a switch can interrupt any stack of a lower priority.
pub proof fn switch_reaches_lower_level(
  graph: CallGraph,
  hardware: Node,
  handler: FunctionId,
  lower: Node,
  from: Mode,
  to: Mode,
) {
  require permits(graph, hardware, handler, from), carries_callers(graph, handler, from, to)
  require 0 <= hardware - graph.functions.size < graph.levels.size
  require 0 <= lower - graph.functions.size < graph.levels.size
  require graph.levels[lower - graph.functions.size].priority
    < graph.levels[hardware - graph.functions.size].priority

  claim runs_carried(graph, lower, from, to)

  priority = graph.levels[lower - graph.functions.size].priority
  entry = Activation {
    priority: graph.levels[hardware - graph.functions.size].priority,
    function: handler,
  }

  prove every stack: Stack {
    if runs(graph, from, stack.frames)
        and stack.frames.last() is some(top)
        and top.priority == priority {
      runs(graph, to, stack.frames)
    }
  } by {
    longer = Stack { frames: stack.frames + [entry] }
    prove runs(graph, from, longer.frames)
  }

  base_is_carried(graph, lower, from, to, priority, Stack { frames: [] })
}

// All of that together, for a call or an entry that the graph allows.
pub spec fn obeys_rules(graph: CallGraph, caller: Node, callee: FunctionId, from: Mode) -> Bool {
  every to: Mode {
    (if runs_carried(graph, caller, from, to) {
      permits(graph, caller, callee, to) and runs_carried(graph, callee, from, to)
    })
      and (if carries_callers(graph, callee, from, to) {
        (not runs_carried(graph, caller, from, from) or permits(graph, caller, callee, to))
          and (caller >= graph.functions.size or carries_callers(graph, caller, from, to))
      })
  }
}

pub proof fn rules_hold(graph: CallGraph, caller: Node, callee: FunctionId, from: Mode) {
  require permits(graph, caller, callee, from), callee < graph.functions.size

  claim obeys_rules(graph, caller, callee, from)

  prove every to: Mode {
    (if runs_carried(graph, caller, from, to) {
      permits(graph, caller, callee, to) and runs_carried(graph, callee, from, to)
    })
      and (if carries_callers(graph, callee, from, to) {
        (not runs_carried(graph, caller, from, from) or permits(graph, caller, callee, to))
          and (caller >= graph.functions.size or carries_callers(graph, caller, from, to))
      })
  } by {
    if runs_carried(graph, caller, from, to) {
      interrupts_reach_callee(graph, caller, callee, from, to)
    }

    if carries_callers(graph, callee, from, to) {
      if runs_carried(graph, caller, from, from) {
        switch_reaches_call(graph, caller, callee, from, to)
      }

      if caller < graph.functions.size { switch_reaches_caller(graph, caller, callee, from, to) }
    }
  }
}
