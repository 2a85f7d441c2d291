// Explains a layout's total, by the chain of calls and interrupts that leads to its highest frame.
import bitset { BitSet }
import ./firmware { Call, Firmware, FunctionId }
import ./layout { FrameId, Layout }

pub data Step {
  id: FrameId,
  is_entry: Bool,  // It begins its level. Any other step is called by the one before.
  padding: Int,    // The bytes that alignment leaves unused below its frame.
  modes: BitSet,   // The modes that allow this call or entry.
}

// Returns the steps from the lowest frame up. Their sizes and padding add up to the total.
pub fn behind_total(firmware: Firmware, layout: Layout) -> List<Step> {
  var steps = List<Step>(), next = layout.top(firmware)
  while next is some(id) {
    frame = layout.levels[id.level][id.function]
    floor = if frame.rests_on is some(below) {
      layout.end(firmware, below)
    } else {
      firmware.memory.start
    }

    (is_entry, modes) = if frame.rests_on is some(caller) and caller.level == id.level {
      (false, modes_that_call(firmware.functions[caller.function].calls, id.function))
    } else {
      (true, modes_that_call(firmware.levels[id.level].entries, id.function))
    }

    steps.push(Step { id, is_entry, padding: frame.address - floor, modes })
    next = frame.rests_on
  }

  steps.reversed()
}

// A frame keeps its address in every mode, so one mode can push up a frame that another builds on.
// Such a chain sets the total though it never runs as a whole.
pub fn mixes_modes(steps: [Step]) -> Bool {
  first = steps.first() else return false
  not first.modes.list().any(mode => steps.all(step => step.modes.has(mode)))
}

fn modes_that_call(calls: [Call], callee: FunctionId) -> BitSet {
  var modes = BitSet.new()
  for call in calls {
    if call.callee == callee { modes.add_all(call.modes) }
  }

  modes
}
