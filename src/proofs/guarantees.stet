// What every layout guarantees, in terms of the firmware and the frames' addresses alone.
import ../firmware { Call, Firmware, FunctionId, Mode }
import ../layout { FrameId, Layout, Place, lay_out }
import ./stacking { is_stacked, size_of }

pub spec fn allows(calls: [Call], callee: FunctionId, mode: Mode) -> Bool {
  any call in calls { call.callee == callee and call.modes.has(mode) }
}

pub spec fn is_entry(firmware: Firmware, mode: Mode, id: FrameId) -> Bool {
  id.level < firmware.levels.size and allows(firmware.levels[id.level].entries, id.function, mode)
}

// The upper frame can begin while the lower is running, by interrupting it or by a call.
pub spec fn can_follow(firmware: Firmware, mode: Mode, lower: FrameId, upper: FrameId) -> Bool {
  if lower.level < upper.level { return is_entry(firmware, mode, upper) }
  lower.level == upper.level
    and lower.function < firmware.functions.size
    and allows(firmware.functions[lower.function].calls, upper.function, mode)
}

// These frames can all be active at once in the mode, if they begin in this order.
pub spec fn can_be_active(firmware: Firmware, mode: Mode, stack: [FrameId]) -> Bool {
  every at in 0..stack.size {
    if at == 0 {
      is_entry(firmware, mode, stack[0])
    } else {
      can_follow(firmware, mode, stack[at - 1], stack[at])
    }
  }
}

pub spec fn address_of(layout: Layout, id: FrameId) -> Int? {
  if id.level >= layout.levels.size { return none }
  frame = layout.levels[id.level].get(id.function) else return none
  frame.highest.address
}

// Both frames exist, and the first ends before the second begins. An empty frame has no byte to
// share, so it may lie anywhere.
pub spec fn lies_below(firmware: Firmware, layout: Layout, lower: FrameId, upper: FrameId) -> Bool {
  address_of(layout, lower) is some(low)
    and address_of(layout, upper) is some(high)
    and (size_of(firmware, lower.function) == 0
      or size_of(firmware, upper.function) == 0
      or low + size_of(firmware, lower.function) <= high)
}

pub spec fn keeps_apart(firmware: Firmware, layout: Layout, stack: [FrameId]) -> Bool {
  every upper in 0..stack.size {
    address_of(layout, stack[upper]) is not none
      and every lower in 0..upper { lies_below(firmware, layout, stack[lower], stack[upper]) }
  }
}

// Whatever can run has a frame, and two frames that can be active together never share a byte. That
// includes two frames of one function, when it interrupts itself from a higher level.
pub proof fn active_frames_never_share(firmware: Firmware, mode: Mode, stack: [FrameId]) {
  require can_be_active(firmware, mode, stack)

  claim if lay_out(firmware) returns layout { keeps_apart(firmware, layout, stack) }

  stack_rises(firmware, lay_out(firmware), mode, stack, stack.size)
}

pub spec fn is_active_in(layout: Layout, id: FrameId, mode: Mode) -> Bool {
  id.level < layout.levels.size
    and layout.levels[id.level].get(id.function) is some(frame)
    and frame.modes.has(mode)
}

// In this mode, the first frame's place ends before the second's begins, even if they're empty.
spec fn is_beneath(
  firmware: Firmware,
  layout: Layout,
  mode: Mode,
  lower: FrameId,
  upper: FrameId,
) -> Bool {
  place_of(layout, lower, mode) is some(low)
    and place_of(layout, upper, mode) is some(high)
    and low.address + size_of(firmware, lower.function) <= high.address
}

pub spec fn place_of(layout: Layout, id: FrameId, mode: Mode) -> Place? {
  if not is_active_in(layout, id, mode) { return none }
  layout.levels[id.level][id.function].place(mode)
}

// By induction on the number of frames at the bottom of the stack.
pub proof fn stack_rises(
  firmware: Firmware,
  layout: Layout,
  mode: Mode,
  stack: [FrameId],
  count: Int,
) {
  require layout.levels.size == firmware.levels.size, is_stacked(firmware, layout.levels)
  require can_be_active(firmware, mode, stack), 0 <= count <= stack.size

  claim every at in 0..count { is_active_in(layout, stack[at], mode) }
  claim every upper in 0..count {
    every lower in 0..upper {
      is_beneath(firmware, layout, mode, stack[lower], stack[upper])
    }
  }

  if count > 0 { stack_rises(firmware, layout, mode, stack, count - 1) }
  if count > 1 {
    prove can_follow(firmware, mode, stack[count - 2], stack[count - 1])
    prove is_active_in(layout, stack[count - 1], mode)
    prove is_beneath(firmware, layout, mode, stack[count - 2], stack[count - 1])
  }
}
