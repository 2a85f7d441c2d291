// Explains a layout's total, by the chain of calls and interrupts that leads to its highest frame.
import bitset { BitSet }
import ./firmware { Call, Firmware, FunctionId, Mode }
import ./layout { FrameId, Layout, lay_out }
import ./proofs/guarantees { allows, can_be_active, can_follow }
import ./proofs/stacking { size_of }
import ./proofs/tightness { is_held_up, is_tight }

pub data Step {
  id: FrameId,
  is_entry: Bool,  // It begins its level. Any other step is called by the one before.
  padding: Int,    // The bytes that alignment or a fixed address leaves unused below its frame.
  modes: BitSet,   // The modes that allow this call or entry.
}

// The step can be taken on top of the frame below, in just the modes that it names, and it's padded
// by less than its alignment, unless it has a fixed address. With nothing below, it's an entry.
spec fn is_real(firmware: Firmware, below: FrameId?, step: Step) -> Bool {
  function = firmware.functions.get(step.id.function) else return false
  0 <= step.padding
    and (step.padding < function.alignment or function.fixed_address is not none)
    and (function.size > 0 or step.padding == 0)
    and step.is_entry == not (below is some(caller) and caller.level == step.id.level)
    and any mode: Mode { step.modes.has(mode) }
    and every mode: Mode {
      step.modes.has(mode) == can_take(firmware, mode, below, step.id)
    }
}

spec fn can_take(firmware: Firmware, mode: Mode, below: FrameId?, id: FrameId) -> Bool {
  lower = below else return guarantees.is_entry(firmware, mode, id)
  can_follow(firmware, mode, lower, id)
}

spec fn are_real(firmware: Firmware, steps: [Step]) -> Bool {
  (steps.is_empty() or is_real(firmware, none, steps[0]))
    and every at in 1..steps.size { is_real(firmware, steps[at - 1].id, steps[at]) }
}

spec fn bytes_in(firmware: Firmware, steps: [Step]) -> Int {
  steps.sum(step => step.padding + size_of(firmware, step.id.function))
}

// The step's padding reaches from the end of the chain beneath it up to just its frame's address.
spec fn is_padded_from(firmware: Firmware, layout: Layout, step: Step, height: Int) -> Bool {
  size_of(firmware, step.id.function) == 0
    or guarantees.address_of(layout, step.id) == firmware.memory.start + height + step.padding
}

spec fn matches_map(firmware: Firmware, layout: Layout, steps: [Step]) -> Bool {
  every at, step in steps {
    is_padded_from(firmware, layout, step, bytes_in(firmware, steps[..at]))
  }
}

// The chain is made of real calls and interrupts, puts each frame where the map does, and accounts
// for every byte of the total.
pub proof fn chain_explains_total(firmware: Firmware) {
  claim if lay_out(firmware) returns layout {
    if behind_total(firmware, layout) returns steps {
      if layout.total(firmware) returns total {
        are_real(firmware, steps)
          and bytes_in(firmware, steps) == total
          and matches_map(firmware, layout, steps)
      }
    }
  }
}

// It's said to mix modes exactly when no one mode can run all of it.
pub proof fn mixing_is_real(firmware: Firmware, steps: [Step]) {
  require are_real(firmware, steps), not steps.is_empty()

  claim if mixes_modes(steps) returns is_mixed {
    is_mixed == not any mode: Mode { can_be_active(firmware, mode, steps.map(step => step.id)) }
  }

  prove every mode: Mode {
    can_be_active(firmware, mode, steps.map(step => step.id)) == all_allow(steps, mode)
  }
}

spec fn all_allow(steps: [Step], mode: Mode) -> Bool {
  every step in steps { step.modes.has(mode) }
}

// The bytes from the start of the memory to where a frame ends in the mode, or 0 if there's none.
spec fn height_of(firmware: Firmware, layout: Layout, top: FrameId?, mode: Mode) -> Int {
  id = top else return 0
  place = guarantees.place_of(layout, id, mode) else return 0
  place.address + size_of(firmware, id.function) - firmware.memory.start
}

// Returns the steps from the lowest frame up. Their sizes and padding add up to the total.
pub fn behind_total(firmware: Firmware, layout: Layout) -> List<Step> {
  claim if is_tight(firmware, layout.levels) {
    are_real(firmware, result) and bytes_in(firmware, result) == layout.total(firmware)
  }

  claim if is_tight(firmware, layout.levels) { matches_map(firmware, layout, result) }

  top = layout.top(firmware) else return []
  var steps = List<Step>(), next: FrameId? = top
  var mode = layout.frame(top).highest.mode
  spec total = layout.end(firmware, top) - firmware.memory.start
  while next is some(id) {
    invariant if is_tight(firmware, layout.levels) {
      bytes_in(firmware, steps) + height_of(firmware, layout, next, mode) == total
        and (if next is some(current) { guarantees.is_active_in(layout, current, mode) })
        and (steps.is_empty() or is_real(firmware, next, steps[steps.size - 1]))
        and every at in 1..steps.size { is_real(firmware, steps[at].id, steps[at - 1]) }
    }

    invariant if is_tight(firmware, layout.levels) {
      every at, step in steps {
        is_padded_from(firmware, layout, step, total - bytes_in(firmware, steps[..at + 1]))
      }
    }

    place = layout.frame(id).place(mode)
    (is_entry, modes) = if place.rests_on is some(caller) and caller.level == id.level {
      (false, modes_that_call(firmware.functions[caller.function].calls, id.function))
    } else {
      (true, modes_that_call(firmware.levels[id.level].entries, id.function))
    }

    steps.push(Step { id, is_entry, padding: place.padding, modes })
    next = place.rests_on
    mode = place.mode
  }

  // The loop counted each step's height down from the total, and the claim counts it up from 0.
  prove every at in 0..steps.size {
    bytes_in(firmware, steps.reversed()[..at]) + bytes_in(firmware, steps[..steps.size - at])
      == bytes_in(firmware, steps)
  }

  steps.reversed()
}

// A frame keeps its bytes in every mode, so one mode can push up a frame that another builds on.
// Such a chain sets the total though it never runs as a whole.
pub fn mixes_modes(steps: [Step]) -> Bool {
  claim result == (not steps.is_empty() and not any mode: Mode { all_allow(steps, mode) })

  first = steps.first() else return false
  not first.modes.list().any(mode => steps.all(step => step.modes.has(mode)))
}

fn modes_that_call(calls: [Call], callee: FunctionId) -> BitSet {
  claim every mode: Mode { result.has(mode) == allows(calls, callee, mode) }

  var modes = BitSet.new()
  for call in calls {
    if call.callee == callee { modes.add_all(call.modes) }
  }

  modes
}
