// Gives calls and entries the modes that the firmware can switch to while they're in progress. What
// comes out is a description that needs no switches, so the layout knows nothing of them.
import bitset { BitSet }
import ./firmware { Call, Function, FunctionId, Level, Mode }
import ./spread { Link, Node }

// The function may change the mode from any of `from` to `to`.
pub data Switch { function: FunctionId, from: BitSet, to: Mode }

// The functions and the levels in the order of their declaration. There may be cycles.
pub data CallGraph { functions: List<Function>, levels: List<Level> }

pub fn widen(take graph: CallGraph, switches: [Switch]) -> CallGraph {
  if switches.is_empty() { return graph }

  count = graph.functions.size
  priorities = graph.levels.map(level => level.priority)
  for link in spread.spread_modes(count, priorities, links_of(graph), switches) {
    if link.caller < count {
      graph.functions[link.caller].calls[link.at].modes.add_all(link.modes)
    } else {
      graph.levels[link.caller - count].entries[link.at].modes.add_all(link.modes)
    }
  }

  graph
}

fn links_of(graph: CallGraph) -> List<Link> {
  var links = List<Link>()
  for id, function in graph.functions { add_links(edit links, id, function.calls) }
  for at, level in graph.levels {
    add_links(edit links, graph.functions.size + at, level.entries)
  }

  links
}

fn add_links(edit links: List<Link>, caller: Node, calls: [Call]) {
  for at, call in calls {
    links.push(Link { caller, at, callee: call.callee, modes: call.modes })
  }
}
