// The firmware that's to be laid out: its functions, who calls whom, and where running can begin.
import bitset { BitSet }
import graph

// Controllers have addresses of at most 32 bits.
pub const address_space = 1 << 32

pub type ByteCount = Int where 0 <= it <= address_space
pub type Alignment = Int where 1 <= it <= address_space

// The addresses that frames may use, up to but not including `end`.
pub data Memory { start: ByteCount = 0, end: ByteCount = address_space } where start < end

pub fn Memory.size(self) -> Int { @end - @start }

// A position in `Firmware.functions`.
pub type FunctionId = Size

// A position in `Firmware.modes`.
pub type Mode = Size

pub data Function { name: Text, size: ByteCount, alignment: Alignment = 1, calls: List<Call> = [] }

// A call that a function may make, or that the hardware may make to begin a level, in these modes.
pub data Call { callee: FunctionId, modes: BitSet }

// The entries of one priority never interrupt each other. Priority 0 is the code outside
// interrupts.
pub data Level { priority: Int, entries: List<Call> }

// Every function comes before those that it calls, so a Firmware can't hold any recursion. A level
// can interrupt those that come before it.
pub type Firmware {
  pub readonly memory: Memory,
  pub readonly modes: List<Text>,
  pub readonly functions: List<Function>,
  pub readonly levels: List<Level>,
} where has_callers_first(functions), has_rising_priorities(levels)

// Each function calls the next, and the last calls the first.
pub data Recursion { cycle: List<Text> }

Recursion is Shown {
  fn text(self) -> Text {
    "recursion isn't allowed: {@cycle.join(" -> ")} -> {@cycle[0]}"
  }
}

fn has_callers_first(functions: [Function]) -> Bool {
  every caller in 0..functions.size {
    functions[caller].calls.all(call => caller < call.callee < functions.size)
  }
}

fn has_rising_priorities(levels: [Level]) -> Bool {
  every at in 1..levels.size { levels[at - 1].priority < levels[at].priority }
}

// Takes the functions and the levels in any order, with ids that are positions in `functions`. It
// sorts both, and renumbers the calls and entries to match.
pub fn Firmware.new(
  memory: Memory,
  take modes: List<Text>,
  take functions: List<Function>,
  take levels: List<Level>,
) -> Firmware {
  var new_ids = List<FunctionId>.filled(functions.size, 0)
  order = callers_first(functions)
  for new_id, old_id in order { new_ids[old_id] = new_id }

  for edit function in functions { renumber(edit function.calls, new_ids) }
  for edit level in levels { renumber(edit level.entries, new_ids) }
  levels.sort_by(level => level.priority)

  Firmware { memory, modes, functions: order.map(old_id => functions[old_id]), levels }
}

fn callers_first(functions: [Function]) -> List<u32> {
  calls = graph.Graph.of(functions, (edges, function) => {
    for call in function.calls { edges.add(call.callee) }
  })

  callees_first = calls.reverse_toposort() catch cycle {
    fail Recursion { cycle: cycle.nodes.map(id => functions[id].name) }
  }

  callees_first.reversed()
}

fn renumber(edit calls: [Call], new_ids: [FunctionId]) {
  for edit call in calls { call.callee = new_ids[call.callee] }
}
