// Gives calls and entries the modes that the firmware can switch to while they're in progress. What
// comes out is a description that needs no switches, so the layout knows nothing of them.
//
// Begin with `widen`, which has switch_search.stet find those modes. The other files on switches
// only prove, and proofs/across_switches.stet has their conclusion: frames still never share a
// byte.
import bitset { BitSet }
import ./firmware { Call, Function, FunctionId, Level, Mode }
import ./proofs/as_declared { Activation, can_begin, can_run }
import ./proofs/guarantees { allows }
import ./switch_search { Link, Node }

// The function may change the mode from any of `from` to `to`.
pub data Switch { function: FunctionId, from: BitSet, to: Mode }

// The functions and the levels in the order of their declaration. There may be cycles.
pub data CallGraph { functions: List<Function>, levels: List<Level> }

pub spec data Stack { frames: List<Activation> }

pub spec fn runs(graph: CallGraph, mode: Mode, stack: [Activation]) -> Bool {
  can_run(graph.functions, graph.levels, mode, stack)
}

// The function on top of the stack may make this change of mode.
pub spec fn can_switch(switches: [Switch], stack: [Activation], from: Mode, to: Mode) -> Bool {
  stack.last() is some(top) and declares(switches, top.function, from, to)
}

pub spec fn declares(switches: [Switch], function: FunctionId, from: Mode, to: Mode) -> Bool {
  any switch in switches {
    switch.function == function and switch.from.has(from) and switch.to == to
  }
}

// Whatever can be in progress at a switch is allowed in the new mode too.
pub spec fn is_ready_for(graph: CallGraph, switches: [Switch]) -> Bool {
  every stack: Stack {
    every from: Mode {
      every to: Mode {
        if runs(graph, from, stack.frames) and can_switch(switches, stack.frames, from, to) {
          runs(graph, to, stack.frames)
        }
      }
    }
  }
}

// These are the same calls in the same order, and none has lost a mode.
pub spec fn are_widened(declared: [Call], widened: [Call]) -> Bool {
  widened.size == declared.size and every at, call in declared {
    widened[at].callee == call.callee and every mode: Mode {
      if call.modes.has(mode) { widened[at].modes.has(mode) }
    }
  }
}

// Nothing has changed, but that calls and entries may have more modes.
pub spec fn is_widened(declared: CallGraph, widened: CallGraph) -> Bool {
  widened.functions.size == declared.functions.size
    and widened.levels.size == declared.levels.size
    and every id, function in declared.functions {
      kept = widened.functions[id]
      (kept.name, kept.size, kept.alignment) == (function.name, function.size, function.alignment)
        and kept.fixed_address == function.fixed_address
        and are_widened(function.calls, kept.calls)
    }
    and every at, level in declared.levels {
      widened.levels[at].priority == level.priority
        and are_widened(level.entries, widened.levels[at].entries)
    }
}

// The first graph has the second's functions and priorities, and allows all that the second does.
pub spec fn includes(wide: CallGraph, narrow: CallGraph) -> Bool {
  wide.functions.size == narrow.functions.size
    and wide.levels.size == narrow.levels.size
    and every at, level in narrow.levels { wide.levels[at].priority == level.priority }
    and every caller: Node {
      every call in calls_of(narrow, caller) {
        every mode: Mode {
          if call.modes.has(mode) { permits(wide, caller, call.callee, mode) }
        }
      }
    }
}

pub fn widen(take graph: CallGraph, switches: [Switch]) -> CallGraph {
  claim is_widened(old graph, result)
  claim is_ready_for(result, switches)

  // Nothing gains a mode unless the switches call for it: any other way to be ready has it too.
  claim every other: CallGraph {
    if includes(other, old graph) and is_ready_for(other, switches) { includes(other, result) }
  }

  if switches.is_empty() { return graph }

  priorities = graph.levels.map(level => level.priority)
  links = switch_search.spread_modes(graph.functions.size, priorities, links_of(graph), switches)
  with_modes_of(graph, links)
}

// A function's calls, or a level's entries.
pub spec fn calls_of(graph: CallGraph, node: Int) -> [Call] {
  if graph.functions.get(node) is some(function) { return function.calls }
  level = graph.levels.get(node - graph.functions.size) else return []
  level.entries
}

pub spec fn permits(graph: CallGraph, caller: Node, callee: FunctionId, mode: Mode) -> Bool {
  if graph.functions.get(caller) is some(function) { return allows(function.calls, callee, mode) }
  level = graph.levels.get(caller - graph.functions.size) else return false
  can_begin(graph.levels, mode, Activation { priority: level.priority, function: callee })
}

// The graph allows all that the links do.
pub spec fn has_links(graph: CallGraph, links: [Link]) -> Bool {
  every link in links {
    every mode: Mode {
      if link.modes.has(mode) { permits(graph, link.caller, link.callee, mode) }
    }
  }
}

// The links allow all that the graph does.
pub spec fn has_only(graph: CallGraph, links: [Link]) -> Bool {
  every caller: Node {
    every call in calls_of(graph, caller) {
      every mode: Mode {
        if call.modes.has(mode) { is_linked(links, caller, call.callee, mode) }
      }
    }
  }
}

pub spec fn is_linked(links: [Link], caller: Node, callee: Node, mode: Mode) -> Bool {
  any link in links {
    link.caller == caller and link.callee == callee and link.modes.has(mode)
  }
}

// Each link stands for the call at its position.
spec fn are_placed(graph: CallGraph, links: [Link]) -> Bool {
  every link in links {
    calls_of(graph, link.caller).get(link.at) is some(call) and call.callee == link.callee
  }
}

// Each link has just the modes of the call at its position.
spec fn are_declared(graph: CallGraph, links: [Link]) -> Bool {
  every link in links {
    calls_of(graph, link.caller).get(link.at) is some(call) and identical(call.modes, link.modes)
  }
}

fn links_of(graph: CallGraph) -> List<Link> {
  claim are_placed(graph, result) and has_only(graph, result) and are_declared(graph, result)

  var links = List<Link>()
  for caller in 0..graph.functions.size + graph.levels.size {
    invariant every earlier in 0..caller { are_linked(links, earlier, calls_of(graph, earlier)) }

    calls = if caller < graph.functions.size {
      graph.functions[caller].calls
    } else {
      graph.levels[caller - graph.functions.size].entries
    }

    add_links(edit links, caller, calls)
  }

  links
}

spec fn are_linked(links: [Link], caller: Node, calls: [Call]) -> Bool {
  every call in calls {
    every mode: Mode {
      if call.modes.has(mode) { is_linked(links, caller, call.callee, mode) }
    }
  }
}

fn add_links(edit links: List<Link>, caller: Node, calls: [Call]) {
  claim links.size == (old links).size + calls.size
  claim every id, link in old links { identical(links[id], link) }
  claim every at, call in calls {
    identical(links[(old links).size + at], Link {
      caller,
      at,
      callee: call.callee,
      modes: call.modes,
    })
  }

  for at, call in calls {
    links.push(Link { caller, at, callee: call.callee, modes: call.modes })
  }
}

fn with_modes_of(take graph: CallGraph, links: [Link]) -> CallGraph {
  proved require are_placed(graph, links), has_only(graph, links)
  claim is_widened(old graph, result) and has_links(result, links) and has_only(result, links)

  for done, link in links {
    invariant is_widened(old graph, graph) and has_only(graph, links)
    invariant are_placed(graph, links)
    invariant has_links(graph, links[..done])

    add_modes(edit graph, link)
  }

  graph
}

fn add_modes(edit graph: CallGraph, link: Link) {
  claim is_widened(old graph, graph)
  claim every caller: Node {
    calls_of(graph, caller).size == calls_of(old graph, caller).size
      and every at, call in calls_of(graph, caller) {
        before = calls_of(old graph, caller)[at]
        call.callee == before.callee and every mode: Mode {
          call.modes.has(mode)
            == (before.modes.has(mode)
              or (caller == link.caller and at == link.at and link.modes.has(mode)))
        }
      }
  }

  count = graph.functions.size
  if link.caller < count {
    graph.functions[link.caller].calls[link.at].modes.add_all(link.modes)
  } else {
    graph.levels[link.caller - count].entries[link.at].modes.add_all(link.modes)
  }
}
