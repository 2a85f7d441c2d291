// Finds the modes that switches add to calls and entries. Each gain can lead to others, in a chain
// as long as the firmware, so the search looks again only at the calls that a gain can affect.
import bitset { BitSet }
import ./firmware { Mode }
import ./switches { Switch }

// A function's id. The numbers after those stand for the hardware that begins each level.
pub type Node = Size

// A call or an entry. `at` is its position among those of its caller.
pub data Link { caller: Node, at: Size, callee: Node, modes: BitSet }

const no_modes = BitSet.new()

// For a node and a mode that it's running in, some modes that it can come to be in.
type Changes {
  by_mode: List<List<BitSet>> = [],
  stale: Set<(Node, Mode)> = Set(),  // These have gained a mode that they haven't yet passed on.
}

fn Changes.get(self, node: Node, from: Mode) -> read BitSet {
  if @by_mode.get(from) is some(by_node) and by_node.get(node) is some(modes) { return modes }
  no_modes
}

fn Changes.is_passed_on(self) -> Bool { @stale.is_empty() }

fn Changes.add(edit self, node: Node, from: Mode, modes: BitSet) {
  if @get(node, from).has_all(modes) { return }
  @by_mode.grow_to(from + 1, [])
  @by_mode[from].grow_to(node + 1, BitSet.new())
  @by_mode[from][node].add_all(modes)
  @stale.add((node, from))
}

fn Changes.pass_on(edit self, giver: Node, taker: Node, from: Mode) {
  // `add` would test this too, but only after the giver's modes had been copied.
  if not @get(taker, from).has_all(@get(giver, from)) { @add(taker, from, @get(giver, from)) }
}

type Search {
  function_count: Size,
  priorities: [Int],
  links: List<Link>,
  links_from: List<List<Size>>,
  links_to: List<List<Size>>,

  // What a node may switch to, by itself or in a call. This spreads from callees to callers.
  by_calls: Changes,

  // The modes that a node may find when it resumes after an interrupt. If it can run in a mode at
  // all, that mode is among them. This spreads from callers to callees.
  by_interrupts: Changes = Changes {},

  to_follow: List<(Size, Mode)> = [],
}

// Returns the same links, each with the modes that it has gained. `priorities` are the levels'.
pub fn spread_modes(
  function_count: Size,
  priorities: [Int],
  take links: List<Link>,
  switches: [Switch],
) -> List<Link> {
  node_count = function_count + priorities.size
  var search = Search {
    function_count,
    priorities,
    links_from: index_by(links.map(link => link.caller), node_count),
    links_to: index_by(links.map(link => link.callee), node_count),
    links,
    by_calls: own_changes(switches),
  }

  search.queue_entries()
  search.follow_queued()
  while not (search.by_calls.is_passed_on() and search.by_interrupts.is_passed_on()) {
    search.tell_callees()
    search.tell_callers()
  }

  take search.links
}

// Lists the positions at which each node is found.
fn index_by(nodes: [Node], node_count: Size) -> List<List<Size>> {
  var index = List.filled(node_count, List<Size>())
  for at, node in nodes { index[node].push(at) }
  index
}

fn own_changes(switches: [Switch]) -> Changes {
  var changes = Changes {}
  for switch in switches {
    for from in switch.from.list() { changes.add(switch.function, from, BitSet.of([switch.to])) }
  }

  changes
}

fn Search.queue_entries(edit self) {
  for id, link in @links {
    if link.caller < @function_count { continue }
    for mode in link.modes.list() { @to_follow.push((id, mode)) }
  }
}

// These two take the nodes in rounds, which lets each node pass on several gains at once.
fn Search.tell_callees(edit self) {
  while not @by_interrupts.is_passed_on() {
    for (node, mode) in @by_interrupts.stale.keys() {
      for id in @links_from[node] { @to_follow.push((id, mode)) }
      _ = @by_interrupts.stale.swap_remove((node, mode))
      @follow_queued()
    }
  }
}

fn Search.tell_callers(edit self) {
  while not @by_calls.is_passed_on() {
    for (node, mode) in @by_calls.stale.keys() {
      for id in @links_to[node] { @to_follow.push((id, mode)) }
      _ = @by_calls.stale.swap_remove((node, mode))
      @follow_queued()
    }
  }
}

fn Search.follow_queued(edit self) {
  while @to_follow.pop() is some((id, mode)) { @follow(id, mode) }
}

// If the link can be in progress in the mode, tells each end what's known at the other, and gives
// the link every mode that a switch can lead to meanwhile.
fn Search.follow(edit self, id: Size, mode: Mode) {
  if not @links[id].modes.has(mode) { return }
  caller = @links[id].caller
  callee = @links[id].callee
  if caller >= @function_count { @enter(caller, callee, mode) }
  if not @by_interrupts.get(caller, mode).has(mode) { return }

  @by_calls.pass_on(callee, caller, mode)
  @by_interrupts.pass_on(caller, callee, mode)
  allow(edit @links[id].modes, @by_interrupts.get(caller, mode), id, edit @to_follow)
  allow(edit @links[id].modes, @by_calls.get(callee, mode), id, edit @to_follow)
}

// The hardware runs in every mode, and what a handler switches to is found by every lower level.
fn Search.enter(edit self, hardware: Node, handler: Node, mode: Mode) {
  @by_interrupts.add(hardware, mode, BitSet.of([mode]))
  for level, priority in @priorities {
    if priority < @priorities[hardware - @function_count] {
      @by_interrupts.add(@function_count + level, mode, @by_calls.get(handler, mode))
    }
  }
}

// Adds the modes to those of a link, which then has to be followed in each that's new.
fn allow(edit allowed: BitSet, modes: BitSet, id: Size, edit to_follow: List<(Size, Mode)>) {
  if allowed.has_all(modes) { return }
  for mode in modes.list() {
    if allowed.add(mode) { to_follow.push((id, mode)) }
  }
}
