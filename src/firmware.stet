// The firmware that's to be laid out: its functions, who calls whom, and where running can begin.
import bitset { BitSet }
import ./call_order

// Controllers have addresses of at most 32 bits.
pub const address_space = 1 << 32

pub type ByteCount = Int where 0 <= it <= address_space
pub type Address = Int where 0 <= it < address_space
pub type Alignment = Int where 1 <= it <= address_space

// Every report, symbol and message writes an address this way.
pub fn hex(address: Int) -> Text { "0x{address.hex(4)}" }

// The addresses that frames may use, up to but not including `end`.
pub data Memory { start: ByteCount = 0, end: ByteCount = address_space } where start < end

pub fn Memory.size(self) -> Int { @end - @start }

// A position in `Firmware.functions`.
pub type FunctionId = Size

// A position in `Firmware.modes`.
pub type Mode = Size

pub data Function {
  name: Text,
  size: ByteCount,
  alignment: Alignment = 1,
  fixed_address: Address? = none,  // Where its frame has to begin, if the description says.
  calls: List<Call> = [],
}

// A call that a function may make, or that the hardware may make to begin a level, in these modes.
pub data Call { callee: FunctionId, modes: BitSet }

// The entries of one priority never interrupt each other. Priority 0 is the code outside
// interrupts.
pub data Level { priority: Int, entries: List<Call> }

// Every function comes before those that it calls, so a Firmware can't hold any recursion. A level
// can interrupt those that come before it.
pub type Firmware {
  pub readonly memory: Memory,
  pub readonly modes: List<Text>,
  pub readonly functions: List<Function>,
  pub readonly levels: List<Level>,
  pub readonly new_ids: ProofOnly<List<FunctionId>>,  // Where each declared function went.
} where has_callers_first(functions), has_rising_priorities(levels)

// Each function calls the next, and the last calls the first.
pub data Recursion { cycle: List<Text> }

Recursion is Shown {
  fn text(self) -> Text {
    "recursion isn't allowed: {@cycle.join(" -> ")} -> {@cycle[0]}"
  }
}

fn has_callers_first(functions: [Function]) -> Bool {
  every caller in 0..functions.size {
    functions[caller].calls.all(call => caller < call.callee < functions.size)
  }
}

fn has_rising_priorities(levels: [Level]) -> Bool {
  every at in 1..levels.size { levels[at - 1].priority < levels[at].priority }
}

// So they rise between any two levels, and not just between neighbors.
pub proof fn priorities_rise(firmware: Firmware) {
  claim every higher in 0..firmware.levels.size {
    every lower in 0..higher {
      firmware.levels[lower].priority < firmware.levels[higher].priority
    }
  }
}

// Takes the functions and the levels in any order, with ids that are positions in `functions`. It
// sorts both, and renumbers the calls and entries to match.
pub fn Firmware.new(
  memory: Memory,
  take modes: List<Text>,
  take functions: List<Function>,
  take levels: List<Level>,
) -> Firmware {
  // No function, level, call, entry or mode is lost, changed or made up.
  claim if succeeds {
    result.memory == memory
      and result.modes == old modes
      and keeps_functions(result, old functions)
      and keeps_levels(result, old levels)
  }

  // Nothing is refused as recursion but a cycle of calls that's really there, and that's named.
  claim if fails {
    fails Recursion { cycle } and names_a_cycle(old functions, cycle)
  }

  // No cycle gets through.
  claim if succeeds {
    every ids: List<FunctionId> { not call_order.is_cycle(old functions, ids) }
  }

  order = call_order.callers_first(functions) catch cycle {
    fail Recursion { cycle: cycle.ids.map(id => functions[id].name) }
  }

  // There's an order, so there's no cycle.
  prove every ids: List<FunctionId> { not call_order.is_cycle(functions, ids) } by {
    // Every call leads further along the order, so none leads back.
    call_order.order_rules_out_cycle(functions, order, ids)
  }

  for edit function in functions { renumber(edit function.calls, order.positions) }
  for edit level in levels { renumber(edit level.entries, order.positions) }
  levels.sort_by(level => level.priority)

  sorted = order.ids.map(old_id => functions[old_id])
  Firmware { memory, modes, functions: sorted, levels, new_ids: proof_only(order.positions) }
}

// These are the same calls, in the same modes, but for their callees' new ids.
pub spec fn are_renumbered(declared: [Call], kept: [Call], new_ids: [FunctionId]) -> Bool {
  kept.size == declared.size and every at, call in declared {
    new_ids.get(call.callee) == kept[at].callee and identical(kept[at].modes, call.modes)
  }
}

// Each declared function has a place of its own in the firmware, which has no others.
pub spec fn keeps_functions(firmware: Firmware, declared: [Function]) -> Bool {
  new_ids = firmware.new_ids
  new_ids.size == declared.size
    and every id in 0..firmware.functions.size { new_ids.has(id) }
    and every id, function in declared {
      every other in 0..id { new_ids[other] != new_ids[id] }
        and firmware.functions.get(new_ids[id]) is some(kept)
        and (kept.name, kept.size, kept.alignment, kept.fixed_address)
          == (function.name, function.size, function.alignment, function.fixed_address)
        and are_renumbered(function.calls, kept.calls, new_ids)
    }
}

pub spec fn is_same_level(declared: Level, kept: Level, new_ids: [FunctionId]) -> Bool {
  kept.priority == declared.priority and are_renumbered(declared.entries, kept.entries, new_ids)
}

// Each declared level is in the firmware, which has no others.
pub spec fn keeps_levels(firmware: Firmware, declared: [Level]) -> Bool {
  every level in declared {
    any kept in firmware.levels { is_same_level(level, kept, firmware.new_ids) }
  }
    and every kept in firmware.levels {
      any level in declared { is_same_level(level, kept, firmware.new_ids) }
    }
}

spec fn calls_by_name(functions: [Function], caller: Text, callee: Text) -> Bool {
  any function in functions {
    function.name == caller and any call in function.calls {
      call.callee < functions.size and functions[call.callee].name == callee
    }
  }
}

spec fn names_a_cycle(functions: [Function], names: [Text]) -> Bool {
  names.size > 0
    and calls_by_name(functions, names[names.size - 1], names[0])
    and every at in 1..names.size { calls_by_name(functions, names[at - 1], names[at]) }
}

fn renumber(edit calls: [Call], new_ids: [FunctionId]) {
  claim are_renumbered(old calls, calls, new_ids)

  for edit call in calls { call.callee = new_ids[call.callee] }
}
