// Carries the main guarantee back to the functions and levels as they were declared, before
// `Firmware.new` sorted and renumbered them.
import ../firmware { Firmware, Function, FunctionId, Level, Memory, Mode }
import ../firmware { keeps_functions, keeps_levels, priorities_rise }
import ../layout { FrameId, Layout, lay_out }
import ./guarantees { active_frames_never_share, allows, can_be_active, can_follow, is_entry }

// A function that's running at a priority. Its id is its position among the declared functions.
pub data Activation { priority: Int, function: FunctionId }

pub spec fn can_begin(levels: [Level], mode: Mode, entry: Activation) -> Bool {
  any level in levels {
    level.priority == entry.priority and allows(level.entries, entry.function, mode)
  }
}

pub spec fn can_come_next(
  functions: [Function],
  levels: [Level],
  mode: Mode,
  lower: Activation,
  upper: Activation,
) -> Bool {
  if lower.priority < upper.priority { return can_begin(levels, mode, upper) }
  lower.priority == upper.priority
    and lower.function < functions.size
    and allows(functions[lower.function].calls, upper.function, mode)
}

// These can all be running at once in the mode, if they begin in this order.
pub spec fn can_run(
  functions: [Function],
  levels: [Level],
  mode: Mode,
  stack: [Activation],
) -> Bool {
  every at in 0..stack.size {
    if at == 0 {
      can_begin(levels, mode, stack[0])
    } else {
      can_come_next(functions, levels, mode, stack[at - 1], stack[at])
    }
  }
}

// The frame that the map lists under this priority and this function's name.
pub spec fn frame_of(firmware: Firmware, running: Activation) -> FrameId {
  FrameId {
    level: firmware.levels.find_where(level => level.priority == running.priority) else 0,
    function: firmware.new_ids.get(running.function) else 0,
  }
}

// Whatever the declared calls and entries let run has a frame, and two such frames that can be
// active together never share a byte.
pub proof fn declared_frames_never_share(
  memory: Memory,
  modes: List<Text>,
  functions: List<Function>,
  levels: List<Level>,
  mode: Mode,
  stack: [Activation],
) {
  require can_run(functions, levels, mode, stack)

  claim if Firmware(memory, modes, functions, levels) returns firmware {
    if lay_out(firmware) returns layout {
      guarantees.keeps_apart(firmware, layout, stack.map(running => frame_of(firmware, running)))
    }
  }

  if Firmware(memory, modes, functions, levels) returns firmware {
    stack_is_kept(firmware, functions, levels, mode, stack, stack.size)
    active_frames_never_share(firmware, mode, stack.map(running => frame_of(firmware, running)))
  }
}

spec fn has_level(firmware: Firmware, running: Activation) -> Bool {
  firmware.levels.get(frame_of(firmware, running).level) is some(level)
    and level.priority == running.priority
}

// By induction on the number of frames at the bottom of the stack.
proof fn stack_is_kept(
  firmware: Firmware,
  functions: [Function],
  levels: [Level],
  mode: Mode,
  stack: [Activation],
  count: Int,
) {
  require keeps_functions(firmware, functions), keeps_levels(firmware, levels)
  require can_run(functions, levels, mode, stack), 0 <= count <= stack.size

  claim every at in 0..count { has_level(firmware, stack[at]) }
  claim count == 0 or is_entry(firmware, mode, frame_of(firmware, stack[0]))
  claim every at in 1..count {
    can_follow(firmware, mode, frame_of(firmware, stack[at - 1]), frame_of(firmware, stack[at]))
  }

  if count == 0 { return }
  stack_is_kept(firmware, functions, levels, mode, stack, count - 1)
  upper = stack[count - 1]
  if can_begin(levels, mode, upper) { entry_is_kept(firmware, levels, mode, upper) }
  if count > 1 {
    lower = stack[count - 2]
    priorities_rise(firmware)
    prove can_come_next(functions, levels, mode, lower, upper)
    prove has_level(firmware, upper)
    prove can_follow(firmware, mode, frame_of(firmware, lower), frame_of(firmware, upper))
  }
}

proof fn entry_is_kept(firmware: Firmware, levels: [Level], mode: Mode, entry: Activation) {
  require keeps_levels(firmware, levels), can_begin(levels, mode, entry)

  claim has_level(firmware, entry) and is_entry(firmware, mode, frame_of(firmware, entry))

  priorities_rise(firmware)
}
