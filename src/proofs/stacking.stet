// Conditions on neighboring frames, which the layout establishes one level at a time.
// guarantees.stet shows that they keep all the frames of a stack apart.
import ../firmware { Call, Firmware, FunctionId, Mode }
import ../layout { Frame, Frames }

pub spec fn size_of(firmware: Firmware, function: FunctionId) -> Int {
  if function < firmware.functions.size { firmware.functions[function].size } else { 0 }
}

// In this mode, the function has a frame that's active and isn't below the floor.
pub spec fn is_above(frames: Frames, function: FunctionId, mode: Mode, floor: Int) -> Bool {
  frames.get(function) is some(frame)
    and frame.modes.has(mode)
    and frame.place(mode).address >= floor
}

// No frame that's active in the mode reaches past the ceiling.
pub spec fn are_below(firmware: Firmware, frames: Frames, mode: Mode, ceiling: Int) -> Bool {
  every function, frame in frames {
    if frame.modes.has(mode) {
      frame.place(mode).address + size_of(firmware, function) <= ceiling
    }
  }
}

// No frame has a byte at this address or above it. An empty frame has no bytes.
pub spec fn end_by(firmware: Firmware, frames: Frames, address: Int) -> Bool {
  every function, frame in frames {
    size_of(firmware, function) == 0
      or frame.highest.address + size_of(firmware, function) <= address
  }
}

// No frame begins before the memory does, and each that has any bytes is aligned as it asks and
// isn't below its fixed address.
pub spec fn are_aligned(firmware: Firmware, frames: Frames) -> Bool {
  every id, frame in frames {
    firmware.functions.get(id) is some(function)
      and frame.highest.address >= firmware.memory.start
      and (function.size == 0 or frame.highest.address % function.alignment == 0)
      and (function.size == 0 or frame.highest.address >= (function.fixed_address else 0))
  }
}

// Each frame is aligned and can be active. An empty one has a place for each of its modes, and any
// other has one place for them all.
pub spec fn are_well_formed(firmware: Firmware, frames: Frames) -> Bool {
  are_aligned(firmware, frames) and every function, frame in frames {
    frame.modes.has(frame.highest.mode) and every mode: Mode {
      frame.by_mode.has(mode) == (size_of(firmware, function) == 0 and frame.modes.has(mode))
        and frame.place(mode).address >= firmware.memory.start
        and (not frame.by_mode.has(mode) or frame.place(mode).mode == mode)
    }
  }
}

// No frame loses a mode, or moves down in one.
pub spec fn only_grows(before: Frames, after: Frames) -> Bool {
  every function, frame in before {
    after.has(function) and every mode: Mode {
      if frame.modes.has(mode) { is_above(after, function, mode, frame.place(mode).address) }
    }
  }
}

// The functions up to and including `last` have the same frames in both.
pub spec fn agree_up_to(before: Frames, after: Frames, last: FunctionId) -> Bool {
  every function: FunctionId {
    if function <= last { identical(before.get(function), after.get(function)) }
  }
}

// In each mode that allows the call, the callee's frame is above the caller's.
pub spec fn call_is_stacked(
  firmware: Firmware,
  frames: Frames,
  caller: FunctionId,
  call: Call,
) -> Bool {
  frame = frames.get(caller) else return true
  every mode: Mode {
    if frame.modes.has(mode) and call.modes.has(mode) {
      is_above(frames, call.callee, mode, frame.place(mode).address + size_of(firmware, caller))
    }
  }
}

// That holds for every call that the first `count` functions make.
pub spec fn calls_are_stacked(firmware: Firmware, frames: Frames, count: Int) -> Bool {
  every caller, function in firmware.functions {
    if caller < count {
      every call in function.calls { call_is_stacked(firmware, frames, caller, call) }
    }
  }
}

// In each mode that allows an entry of the level, its frame is above those of all lower levels.
pub spec fn entries_are_stacked(firmware: Firmware, levels: [Frames], level: Int) -> Bool {
  0 <= level < min(levels.size, firmware.levels.size)
    and every entry in firmware.levels[level].entries {
      every mode: Mode {
        if entry.modes.has(mode) {
          levels[level].get(entry.callee) is some(frame)
            and frame.modes.has(mode)
            and every lower in 0..level {
              are_below(firmware, levels[lower], mode, frame.place(mode).address)
            }
        }
      }
    }
}

pub spec fn is_stacked(firmware: Firmware, levels: [Frames]) -> Bool {
  every level in 0..levels.size {
    entries_are_stacked(firmware, levels, level)
      and calls_are_stacked(firmware, levels[level], firmware.functions.size)
  }
}
