// Finds the modes that switches add to calls and entries. Each gain can lead to others, in a chain
// as long as the firmware, so the search looks again only at the calls that a gain can affect.
part proofs/switch_search

import bitset { BitSet }
import ./firmware { Mode }
import ./switches { CallGraph, Switch, has_links, has_only, is_ready_for }

// A function's id. The numbers after those stand for the hardware that begins each level.
pub type Node = Size

// A call or an entry. `at` is its position among those of its caller.
pub data Link { caller: Node, at: Size, callee: Node, modes: BitSet }

const no_modes = BitSet.new()

// For a node and a mode that it's running in, some modes that it can come to be in.
type Changes {
  by_mode: List<List<BitSet>> = [],
  stale: Set<(Node, Mode)> = Set(),  // These have gained a mode that they haven't yet passed on.
}

spec fn Changes.has(self, node: Int, from: Mode, to: Mode) -> Bool {
  @by_mode.get(from) is some(by_node) and by_node.get(node) is some(modes) and modes.has(to)
}

fn Changes.get(self, node: Node, from: Mode) -> read BitSet {
  claim every to: Mode { result.has(to) == @has(node, from, to) }

  if @by_mode.get(from) is some(by_node) and by_node.get(node) is some(modes) { return modes }
  no_modes
}

fn Changes.is_passed_on(self) -> Bool { @stale.is_empty() }

fn Changes.add(edit self, node: Node, from: Mode, modes: BitSet) {
  claim changes_only(old self, self, node, from)
  claim every to: Mode {
    @has(node, from, to) == ((old self).has(node, from, to) or modes.has(to))
  }

  if @get(node, from).has_all(modes) { return }
  @by_mode.grow_to(from + 1, [])
  @by_mode[from].grow_to(node + 1, BitSet.new())
  @by_mode[from][node].add_all(modes)
  @stale.add((node, from))
}

fn Changes.pass_on(edit self, giver: Node, taker: Node, from: Mode) {
  claim changes_only(old self, self, taker, from)
  claim every to: Mode {
    @has(taker, from, to) == ((old self).has(taker, from, to) or (old self).has(giver, from, to))
  }

  // `add` would test this too, but only after the giver's modes had been copied.
  if not @get(taker, from).has_all(@get(giver, from)) { @add(taker, from, @get(giver, from)) }
}

type Search {
  function_count: Size,
  priorities: [Int],
  links: List<Link>,
  links_from: List<List<Size>>,
  links_to: List<List<Size>>,

  // What a node may switch to, by itself or in a call. This spreads from callees to callers.
  by_calls: Changes,

  // The modes that a node may find when it resumes after an interrupt. If it can run in a mode at
  // all, that mode is among them. This spreads from callers to callees.
  by_interrupts: Changes = Changes {},

  to_follow: List<(Size, Mode)>,  // Links, by their positions, that have to be followed in a mode.
}

// Returns the same links, each with the modes that it has gained. `priorities` are the levels'.
pub fn spread_modes(
  function_count: Size,
  priorities: [Int],
  take links: List<Link>,
  switches: [Switch],
) -> List<Link> {
  require every link in links { link.callee < function_count }
  claim only_gain(old links, result)

  // No link gains a mode that any graph which is ready for the switches can do without.
  claim every other: CallGraph {
    if has_shape(other, function_count, priorities)
        and has_links(other, old links)
        and is_ready_for(other, switches) {
      has_links(other, result)
    }
  }

  // The gains are enough to make a graph ready.
  claim every graph: CallGraph {
    if has_shape(graph, function_count, priorities)
        and has_links(graph, result)
        and has_only(graph, result) {
      is_ready_for(graph, switches)
    }
  }

  node_count = function_count + priorities.size
  var search = Search {
    function_count,
    priorities,
    links_from: index_by(links.map(link => link.caller), node_count),
    links_to: index_by(links.map(link => link.callee), node_count),
    to_follow: entries_of(links, function_count),
    links,
    by_calls: own_changes(switches),
  }

  spec first = search
  prove every other: CallGraph {
    if has_shape(other, function_count, priorities)
        and has_links(other, first.links)
        and is_ready_for(other, switches) {
      first.is_true_of(other)
    }
  }

  search.follow_queued()
  while not (search.by_calls.is_passed_on() and search.by_interrupts.is_passed_on()) {
    invariant search.has_caught_up_from(first)

    search.tell_callees()
    search.tell_callers()
  }

  prove search.is_finished()
  prove every graph: CallGraph {
    if has_shape(graph, function_count, priorities)
        and has_links(graph, search.links)
        and has_only(graph, search.links) {
      is_ready_for(graph, switches)
    }
  } by {
    finished_is_ready(search, graph, switches)
  }

  take search.links
}

// Lists the positions at which each node is found.
fn index_by(nodes: [Node], node_count: Size) -> List<List<Size>> {
  claim every at, node in nodes { result.get(node) is some(found) and found.has(at) }

  var index = List.filled(node_count, List<Size>())
  for at, node in nodes { index[node].push(at) }
  index
}

fn own_changes(switches: [Switch]) -> Changes {
  claim every switch in switches { result.has_switch(switch) }
  claim result.is_among(switches)

  var changes = Changes {}
  for at, switch in switches {
    modes = switch.from.list()
    for done, from in modes {
      invariant every earlier in switches[..at] { changes.has_switch(earlier) }
      invariant changes.is_among(switches)
      invariant every earlier in modes[..done] { changes.has(switch.function, earlier, switch.to) }

      changes.add(switch.function, from, BitSet.of([switch.to]))
    }
  }

  changes
}

fn entries_of(links: [Link], function_count: Size) -> List<(Size, Mode)> {
  claim every id, link in links {
    every mode: Mode {
      if link.caller >= function_count and link.modes.has(mode) { result.has((id, mode)) }
    }
  }

  var entries = List<(Size, Mode)>()
  for id, link in links {
    if link.caller >= function_count { entries.extend(link.modes.list().map(mode => (id, mode))) }
  }

  entries
}

// These two take the nodes in rounds, which lets each node pass on several gains at once.
fn Search.tell_callees(edit self) {
  proved require @is_on_track(), @to_follow.is_empty()
  claim @has_caught_up_from(old self)

  while not @by_interrupts.is_passed_on() {
    invariant @has_caught_up_from(old self)

    for (node, mode) in @by_interrupts.stale.keys() {
      invariant @has_caught_up_from(old self)

      queue(edit @to_follow, @links_from[node], mode)
      _ = @by_interrupts.stale.swap_remove((node, mode))
      @follow_queued()
    }
  }
}

fn Search.tell_callers(edit self) {
  proved require @is_on_track(), @to_follow.is_empty()
  claim @has_caught_up_from(old self)

  while not @by_calls.is_passed_on() {
    invariant @has_caught_up_from(old self)

    for (node, mode) in @by_calls.stale.keys() {
      queue(edit @to_follow, @links_to[node], mode)
      _ = @by_calls.stale.swap_remove((node, mode))
      @follow_queued()
    }
  }
}

fn queue(edit to_follow: List<(Size, Mode)>, ids: [Size], mode: Mode) {
  claim every item in old to_follow { to_follow.has(item) }
  claim every id in ids { to_follow.has((id, mode)) }

  for id in ids { to_follow.push((id, mode)) }
}

fn Search.follow_queued(edit self) {
  proved require @is_on_track()
  claim @has_caught_up_from(old self)

  while not @to_follow.is_empty() {
    spec before = self
    (id, mode) = @to_follow.pop() else break
    spec popped = self
    @follow(id, mode)
    proof stays_on_track(before, popped, self, id, mode)
  }
}

// If the link can be in progress in the mode, tells each end what's known at the other, and gives
// the link every mode that a switch can lead to meanwhile.
fn Search.follow(edit self, id: Size, mode: Mode) {
  claim advances(old self, self) and notes_gains(old self, self)
  claim stays_true(old self, self)
  claim id < @links.size and @is_in_hand(id, mode)

  if not @links[id].modes.has(mode) { return }
  caller = @links[id].caller
  callee = @links[id].callee
  if caller >= @function_count { @enter(caller, callee, mode) }
  if not @by_interrupts.get(caller, mode).has(mode) { return }

  spec entered = self
  prove every graph: CallGraph {
    if entered.is_true_of(graph) { obeys_rules(graph, caller, callee, mode) }
  } by {
    needed_modes.rules_hold(graph, caller, callee, mode)
  }

  @by_calls.pass_on(callee, caller, mode)
  @by_interrupts.pass_on(caller, callee, mode)
  prove stays_true(entered, self)
  allow(edit @links[id].modes, @by_interrupts.get(caller, mode), id, edit @to_follow)
  allow(edit @links[id].modes, @by_calls.get(callee, mode), id, edit @to_follow)
  prove stays_true(entered, self)
}

// The hardware runs in every mode, and what a handler switches to is found by every lower level.
fn Search.enter(edit self, hardware: Node, handler: Node, mode: Mode) {
  claim identical(self, Search { ..old self, by_interrupts: @by_interrupts })
  claim grows(old @by_interrupts, @by_interrupts)
    and marks_gains(old @by_interrupts, @by_interrupts)
  claim @has_entered(hardware, handler, mode, @priorities.size)
  claim every graph: CallGraph {
    if (old self).is_true_of(graph) and is_entry(graph, hardware, handler, mode) {
      interrupts_are_true(@by_interrupts, graph)
    }
  }

  prove every graph: CallGraph {
    if is_entry(graph, hardware, handler, mode) { runs_carried(graph, hardware, mode, mode) }
  } by {
    needed_modes.hardware_runs(graph, hardware, mode)
  }

  @by_interrupts.add(hardware, mode, BitSet.of([mode]))
  for level, priority in @priorities {
    invariant grows(old @by_interrupts, @by_interrupts)
      and marks_gains(old @by_interrupts, @by_interrupts)

    if priority < @priorities[hardware - @function_count] {
      prove every graph: CallGraph {
        every to: Mode {
          if (old self).is_true_of(graph)
              and is_entry(graph, hardware, handler, mode)
              and @by_calls.has(handler, mode, to) {
            runs_carried(graph, @function_count + level, mode, to)
          }
        }
      } by {
        needed_modes.switch_reaches_lower_level(
          graph,
          hardware,
          handler,
          @function_count + level,
          mode,
          to,
        )
      }

      @by_interrupts.add(@function_count + level, mode, @by_calls.get(handler, mode))
    }
  }
}

// Adds the modes to those of a link, which then has to be followed in each that's new.
fn allow(edit allowed: BitSet, modes: BitSet, id: Size, edit to_follow: List<(Size, Mode)>) {
  claim every mode: Mode {
    allowed.has(mode) == ((old allowed).has(mode) or modes.has(mode))
  }

  claim every mode: Mode {
    if allowed.has(mode) { (old allowed).has(mode) or to_follow.has((id, mode)) }
  }

  claim every item in old to_follow { to_follow.has(item) }

  if allowed.has_all(modes) { return }
  gained = modes.list().filter(mode => not allowed.has(mode))
  to_follow.extend(gained.map(mode => (id, mode)))
  allowed.add_all(modes)
}
