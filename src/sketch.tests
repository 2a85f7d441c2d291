// Small generated descriptions, and a slow model of what they allow. The model follows the spec's
// words, and calls none of the program's code.

const function_count = 6

pub type Index = Int where 0 <= it < function_count
pub type Priority = Int where 0 <= it <= 2
type Bytes = Int where 0 <= it <= 9
type Shift = Int where 0 <= it <= 3
type Offset = Int where 0 <= it <= 60

pub table Guard | suffix: Str | modes: Str {
  always        | ""          | "abc"
  a             | " in a"     | "a"
  b             | " in b"     | "b"
  c             | " in c"     | "c"
  a_or_b        | " in a b"   | "ab"
  a_or_c        | " in a c"   | "ac"
  b_or_c        | " in c b"   | "bc"
}

// A call goes from the lower of two indexes to the higher, so there's no recursion.
data Link { ends: (Index, Index), guard: Guard }
data Entry { function: Index, priority: Priority, guard: Guard }

// Asks for a function to stay this far into the memory, or as near as its alignment allows.
data Pin { function: Index, offset: Offset }

pub type Sketch {
  memory_start: Bytes,
  storage: [(Bytes, Shift); function_count],
  pins: [Pin; 2]?,
  links: List<Link>,
  first_entry: Entry,
  other_entries: List<Entry>,
}

// A sketch with chosen calls and entries, in which every function has 4 bytes.
pub fn Sketch.of(calls: [(Index, Index, Guard)], entries: [(Index, Priority, Guard)]) -> Sketch {
  all_entries = entries.map(((function, priority, guard)) => Entry { function, priority, guard })
  Sketch {
    memory_start: 0,
    storage: [(4, 0); function_count],
    pins: none,
    links: calls.map(((caller, callee, guard)) => Link { ends: (caller, callee), guard }),
    first_entry: all_entries[0],
    other_entries: copy all_entries[1..],
  }
}

// A function that's running at a priority.
pub data Activation { priority: Int, function: Int }

pub fn Sketch.start(self) -> Int { @memory_start }
pub fn Sketch.size(self, function: Int) -> Int { @storage[function].0 }
pub fn Sketch.alignment(self, function: Int) -> Int { 1 << @storage[function].1 }

// The address after the function's `at`, if it has one. A function of 0 bytes can't.
pub fn Sketch.fixed_address(self, function: Int) -> Int? {
  if @size(function) == 0 { return none }
  pins = try @pins
  pin = try pins.first_where(pin => pin.function == function)
  (@start() + pin.offset).round_up(@alignment(function))
}

fn Sketch.entries(self) -> List<Entry> { @other_entries + [@first_entry] }

fn Sketch.calls(self) -> List<(Int, Int, Guard)> {
  @links.filter(link => link.ends.0 != link.ends.1).map(link => {
    (min(link.ends.0, link.ends.1), max(link.ends.0, link.ends.1), link.guard)
  })
}

// The functions are named f0 to f5, and aren't declared in the order of their calls.
pub fn Sketch.text(self) -> Text {
  var text = "memory {@start()} 999\nmodes a b c\n"
  for id in [3, 0, 5, 1, 4, 2] {
    at = @fixed_address(id).map(address => " at {address}") else ""
    text.add("function f{id} {@size(id)} align {@alignment(id)}{at}\n")
  }

  for (caller, callee, guard) in @calls() {
    text.add("call f{caller} -> f{callee}{guard.suffix}\n")
  }

  for entry in @entries() {
    text.add(
      if entry.priority == 0 {
        "start f{entry.function}{entry.guard.suffix}\n"
      } else {
        "interrupt f{entry.function} priority {entry.priority}{entry.guard.suffix}\n"
      }
    )
  }

  text
}

// The entries and calls that one mode allows.
data Allowed { entries: List<Entry>, calls: List<(Int, Int, Guard)> }

fn Sketch.allowed_in(self, mode: u8) -> Allowed {
  Allowed {
    entries: @entries().filter(entry => entry.guard.modes.bytes.has(mode)),
    calls: @calls().filter(((_, _, guard)) => guard.modes.bytes.has(mode)),
  }
}

fn Allowed.on_top_of(self, stack: [Activation]) -> Set<Activation> {
  var next = Set<Activation>()
  for entry in @entries {
    if stack.all(below => below.priority < entry.priority) {
      next.add(Activation { priority: entry.priority, function: entry.function })
    }
  }

  for (caller, callee, _) in @calls {
    if stack.last() is some(top) and top.function == caller {
      next.add(Activation { priority: top.priority, function: callee })
    }
  }

  next
}

// Every stack of activations that can exist in the mode, which is 'a', 'b' or 'c', bottom first.
pub fn Sketch.stacks_in(self, mode: u8) -> List<List<Activation>> {
  allowed = @allowed_in(mode)
  var stacks: List<List<Activation>> = [[]], done = 0
  while done < stacks.size {
    stack = copy stacks[done]
    done += 1
    for activation in allowed.on_top_of(stack) { stacks.push(stack + [activation]) }
  }

  copy stacks[1..]
}

pub fn Sketch.stacks(self) -> List<List<Activation>> {
  "abc".bytes.flat_map(mode => @stacks_in(mode))
}

// Names the modes that pass the test, as in "a c".
fn modes_where(is_wanted: fn(u8) -> Bool) -> Text {
  "abc".bytes.filter(is_wanted).map(mode => "{Char(mode)}").join(" ")
}

// Everything that can run, with the modes in which it can.
pub fn Sketch.modes_that_run(self) -> Map<Activation, Text> {
  var running = Set<(Activation, u8)>()
  for mode in "abc".bytes {
    for stack in @stacks_in(mode) { running.add((stack[stack.size - 1], mode)) }
  }

  Map.of(running.keys(), ((activation, _)) => {
    (activation, modes_where(mode => running.has((activation, mode))))
  })
}

pub fn Sketch.modes_that_enter(self, activation: Activation) -> Text {
  entries = @entries().filter(entry => {
    entry.priority == activation.priority and entry.function == activation.function
  })

  modes_where(mode => entries.any(entry => entry.guard.modes.has(mode)))
}

pub fn Sketch.modes_that_call(self, caller: Int, callee: Int) -> Text {
  modes_where(mode => {
    @calls().any(((from, to, guard)) => (from, to) == (caller, callee) and guard.modes.has(mode))
  })
}

pub fn Sketch.never_called(self) -> List<Int> {
  called = Set.of(@stacks().map(stack => stack[stack.size - 1].function))
  List.filled_by(function_count, function => function).filter(function => not called.has(function))
}

// The lowest addresses at which every stack rises, found by pushing frames up until none moves.
// An empty frame is listed above all that can be beneath it, but pushes nothing up. A frame with
// `at` begins at that address, and is pushed like any other, though the command then refuses it.
pub fn Sketch.lowest_addresses(self) -> Map<Activation, Int> {
  stacks = @stacks()
  var addresses = Map<Activation, Int>(), has_moved = true
  while has_moved {
    has_moved = false
    for stack in stacks {
      var address = @start()
      for activation in stack {
        size = @size(activation.function)
        if @fixed_address(activation.function) is some(fixed) { address = max(address, fixed) }
        while size > 0 and address % @alignment(activation.function) != 0 { address += 1 }
        if not (addresses.get(activation) is some(known) and known >= address) {
          addresses[activation] = address
          has_moved = true
        }

        if size > 0 { address = addresses[activation] + size }
      }
    }
  }

  addresses
}

// Whether every stack can rise with each `at` taken at its word. Here those frames never move.
pub fn Sketch.can_keep_addresses(self) -> Bool {
  stacks = @stacks()
  var addresses = Map<Activation, Int>()
  loop {
    before = copy addresses
    for stack in stacks {
      var end = @start()
      for activation in stack.filter(activation => @size(activation.function) > 0) {
        address = @fixed_address(activation.function)
          else max(end.round_up(@alignment(activation.function)), addresses.get(activation) else 0)
        if address < end { return false }
        addresses[activation] = address
        end = address + @size(activation.function)
      }
    }

    if addresses == before { return true }
  }
}

pub type ModeName = a | b | c
pub data SwitchLine { function: Index, to: ModeName, guard: Guard }

pub fn SwitchLine.text(self) -> Text { "switch f{@function} to {@to.name}{@guard.suffix}\n" }

// A sketch with switches. It has few lines, since with many, everything runs in every mode anyway.
pub type Switching {
  storage: [(Bytes, Shift); function_count],
  pins: [Pin; 2]?,
  links: [Link; 8],
  entries: [Entry; 4],
  pub switches: [SwitchLine; 4],
}

pub fn Switching.sketch(self) -> Sketch {
  Sketch {
    memory_start: 0,
    storage: @storage,
    pins: @pins,
    links: copy @links[..],
    first_entry: @entries[0],
    other_entries: copy @entries[1..],
  }
}

pub fn Switching.text(self) -> Text {
  @sketch().text() + @switches.map(switch => switch.text()).join("")
}

// The same firmware without its switches, and with the modes that they call for added by hand.
pub fn Switching.by_hand(self) -> Sketch { @sketch().edited_for(@switches) }

// The modes that the function on top of the stack may switch to.
fn targets(switches: [SwitchLine], mode: u8, stack: [Activation]) -> List<u8> {
  top = stack.last() else return []
  switches
    .filter(switch => switch.function == top.function and switch.guard.modes.has(mode))
    .map(switch => switch.to.name[0])
}

fn Guard.or_in(self, mode: u8) -> Guard {
  modes = "abc".bytes.filter(other => other == mode or @modes.has(other))
  Guard.all.first_where(guard => guard.modes.bytes == modes) else panic("each set has a guard")
}

// Edits the `in` lists as an engineer would have had to, until no switch calls for anything more.
fn Sketch.edited_for(self, switches: [SwitchLine]) -> Sketch {
  var edited = copy self
  for from in "abc".bytes {
    for stack in @stacks_in(from) {
      for to in targets(switches, from, stack) { edited.allow(stack, from, to) }
    }
  }

  if edited == self { edited } else { edited.edited_for(switches) }
}

// Adds a mode to the lines that can have built the stack.
fn Sketch.allow(edit self, stack: [Activation], from: u8, to: u8) {
  for at, upper in stack {
    if at > 0 and stack[at - 1].priority == upper.priority {
      caller = stack[at - 1].function
      for edit link in @links {
        is_this_call =
          link.ends == (caller, upper.function) or link.ends == (upper.function, caller)
        if is_this_call and link.guard.modes.has(from) { link.guard = link.guard.or_in(to) }
      }
    } else {
      @first_entry.allow(upper, from, to)
      for edit entry in @other_entries { entry.allow(upper, from, to) }
    }
  }
}

fn Entry.allow(edit self, activation: Activation, from: u8, to: u8) {
  is_this_entry = @priority == activation.priority and @function == activation.function
  if is_this_entry and @guard.modes.has(from) { @guard = @guard.or_in(to) }
}

// Every stack that the firmware can come to, by running its lines as they're written. It may make
// a call, take an interrupt, return or switch, in any order and any number of times.
pub fn Sketch.stacks_with(self, switches: [SwitchLine]) -> List<List<Activation>> {
  var to_visit = "abc".bytes.map(mode => (mode, List<Activation>()))
  var seen = Set<(u8, List<Activation>)>()
  while to_visit.pop() is some((mode, stack)) {
    if not seen.add((mode, stack)) { continue }
    for next in @allowed_in(mode).on_top_of(stack) { to_visit.push((mode, stack + [next])) }
    if not stack.is_empty() { to_visit.push((mode, stack[..stack.size - 1])) }
    for to in targets(switches, mode, stack) { to_visit.push((to, stack)) }
  }

  seen.map(((_, stack)) => stack)
}
