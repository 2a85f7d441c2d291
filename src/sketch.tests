// Small generated descriptions, and a slow model of what they allow. The model follows the spec's
// words, and calls none of the program's code.
import ./firmware { Firmware }
import ./layout { FrameId }

const function_count = 6

pub type Index = Int where 0 <= it < function_count
pub type Priority = Int where 0 <= it <= 2
type Bytes = Int where 0 <= it <= 9
type Shift = Int where 0 <= it <= 3

pub table Guard | suffix: Str | modes: Str {
  always        | ""          | "abc"
  a             | " in a"     | "a"
  b             | " in b"     | "b"
  a_or_c        | " in a c"   | "ac"
  b_or_c        | " in c b"   | "bc"
}

// A call goes from the lower of two indexes to the higher, so there's no recursion.
data Link { ends: (Index, Index), guard: Guard }
data Entry { function: Index, priority: Priority, guard: Guard }

pub type Sketch {
  memory_start: Bytes,
  storage: [(Bytes, Shift); function_count],
  links: List<Link>,
  first_entry: Entry,
  other_entries: List<Entry>,
}

// A sketch with chosen calls and entries, in which every function has 4 bytes.
pub fn Sketch.of(calls: [(Index, Index, Guard)], entries: [(Index, Priority, Guard)]) -> Sketch {
  all_entries = entries.map(((function, priority, guard)) => Entry { function, priority, guard })
  Sketch {
    memory_start: 0,
    storage: [(4, 0); function_count],
    links: calls.map(((caller, callee, guard)) => Link { ends: (caller, callee), guard }),
    first_entry: all_entries[0],
    other_entries: copy all_entries[1..],
  }
}

// A function that's running at a priority.
pub data Activation { priority: Int, function: Int }

// Translates a frame of the firmware that was read from a sketch into the model's terms.
pub fn activation_of(firmware: Firmware, id: FrameId) -> Activation {
  name = firmware.functions[id.function].name
  function = name[1..].to_int() else panic("a sketch's functions are named f0 to f5")
  Activation { priority: firmware.levels[id.level].priority, function }
}

pub fn Sketch.start(self) -> Int { @memory_start }
pub fn Sketch.size(self, function: Int) -> Int { @storage[function].0 }
pub fn Sketch.alignment(self, function: Int) -> Int { 1 << @storage[function].1 }

fn Sketch.entries(self) -> List<Entry> { @other_entries + [@first_entry] }

fn Sketch.calls(self) -> List<(Int, Int, Guard)> {
  @links.filter(link => link.ends.0 != link.ends.1).map(link => {
    (min(link.ends.0, link.ends.1), max(link.ends.0, link.ends.1), link.guard)
  })
}

// The functions are named f0 to f5, and aren't declared in the order of their calls.
pub fn Sketch.text(self) -> Text {
  var text = "memory {@start()} 999\nmodes a b c\n"
  for id in [3, 0, 5, 1, 4, 2] {
    text.add("function f{id} {@size(id)} align {@alignment(id)}\n")
  }

  for (caller, callee, guard) in @calls() {
    text.add("call f{caller} -> f{callee}{guard.suffix}\n")
  }

  for entry in @entries() {
    text.add(
      if entry.priority == 0 {
        "start f{entry.function}{entry.guard.suffix}\n"
      } else {
        "interrupt f{entry.function} priority {entry.priority}{entry.guard.suffix}\n"
      }
    )
  }

  text
}

// Every stack of activations that can exist in the mode, which is 'a', 'b' or 'c', bottom first.
pub fn Sketch.stacks_in(self, mode: u8) -> List<List<Activation>> {
  entries = @entries().filter(entry => entry.guard.modes.bytes.has(mode))
  calls = @calls().filter(((_, _, guard)) => guard.modes.bytes.has(mode))
  var stacks: List<List<Activation>> = [[]], done = 0
  while done < stacks.size {
    stack = copy stacks[done]
    done += 1
    var next = Set<Activation>()
    for entry in entries {
      if stack.all(below => below.priority < entry.priority) {
        next.add(Activation { priority: entry.priority, function: entry.function })
      }
    }

    for (caller, callee, _) in calls {
      if stack.last() is some(top) and top.function == caller {
        next.add(Activation { priority: top.priority, function: callee })
      }
    }

    for activation in next { stacks.push(stack + [activation]) }
  }

  copy stacks[1..]
}

pub fn Sketch.stacks(self) -> List<List<Activation>> {
  "abc".bytes.flat_map(mode => @stacks_in(mode))
}

// Names the modes that pass the test, as in "a c".
fn modes_where(is_wanted: fn(u8) -> Bool) -> Text {
  "abc".bytes.filter(is_wanted).map(mode => "{Char(mode)}").join(" ")
}

// Everything that can run, with the modes in which it can.
pub fn Sketch.modes_that_run(self) -> Map<Activation, Text> {
  var running = Set<(Activation, u8)>()
  for mode in "abc".bytes {
    for stack in @stacks_in(mode) { running.add((stack[stack.size - 1], mode)) }
  }

  Map.of(running.keys(), ((activation, _)) => {
    (activation, modes_where(mode => running.has((activation, mode))))
  })
}

pub fn Sketch.modes_that_enter(self, activation: Activation) -> Text {
  entries = @entries().filter(entry => {
    entry.priority == activation.priority and entry.function == activation.function
  })

  modes_where(mode => entries.any(entry => entry.guard.modes.has(mode)))
}

pub fn Sketch.modes_that_call(self, caller: Int, callee: Int) -> Text {
  modes_where(mode => {
    @calls().any(((from, to, guard)) => (from, to) == (caller, callee) and guard.modes.has(mode))
  })
}

pub fn Sketch.never_called(self) -> List<Int> {
  called = Set.of(@stacks().map(stack => stack[stack.size - 1].function))
  List.filled_by(function_count, function => function).filter(function => not called.has(function))
}

// The lowest addresses at which every stack rises, found by pushing frames up until none moves.
// An empty frame is listed above all that can be beneath it, but pushes nothing up.
pub fn Sketch.lowest_addresses(self) -> Map<Activation, Int> {
  stacks = @stacks()
  var addresses = Map<Activation, Int>(), has_moved = true
  while has_moved {
    has_moved = false
    for stack in stacks {
      var address = @start()
      for activation in stack {
        size = @size(activation.function)
        while size > 0 and address % @alignment(activation.function) != 0 { address += 1 }
        if not (addresses.get(activation) is some(known) and known >= address) {
          addresses[activation] = address
          has_moved = true
        }

        if size > 0 { address = addresses[activation] + size }
      }
    }
  }

  addresses
}
