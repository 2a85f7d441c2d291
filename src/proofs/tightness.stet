// A layout is tight if each frame lies just above one that can be active beneath it. The layout
// establishes that one level at a time, and lowest.stet shows that no frame could then be lower.
import ../firmware { Call, Firmware, FunctionId, Mode }
import ../layout { FrameId, Frames, Place }
import ./guarantees { allows, can_follow, is_entry }
import ./stacking { agree_up_to, are_well_formed, only_grows, size_of }

// The place is at the floor, or at the function's fixed address if that's higher, plus just what
// its alignment needs. Its padding is all that lies between it and the floor.
pub spec fn is_first_fit(firmware: Firmware, id: FunctionId, floor: Int, place: Place) -> Bool {
  function = firmware.functions.get(id) else return false
  address = place.address
  if place.padding != address - floor { return false }
  if function.size == 0 { return address == floor }
  least = if function.fixed_address is some(fixed) and fixed > floor { fixed } else { floor }
  least <= address < least + function.alignment and address % function.alignment == 0
}

pub spec fn has_mode(frames: Frames, function: FunctionId, mode: Mode) -> Bool {
  frames.get(function) is some(frame) and frame.modes.has(mode)
}

// The function had this place before, in one of its modes.
pub spec fn had_place(before: Frames, function: FunctionId, place: Place) -> Bool {
  before.get(function) is some(earlier)
    and earlier.modes.has(place.mode)
    and earlier.place(place.mode) == place
}

// The place is just above that of a caller, which is among the first `count` functions.
pub spec fn rests_on_caller(
  firmware: Firmware,
  frames: Frames,
  id: FrameId,
  place: Place,
  count: Int,
) -> Bool {
  place.rests_on is some(caller)
    and caller.level == id.level
    and caller.function < count
    and frames.get(caller.function) is some(lower)
    and is_first_fit(
      firmware,
      id.function,
      lower.place(place.mode).address + size_of(firmware, caller.function),
      place,
    )
    and is_called_by(firmware, frames, caller.function, id.function, place.mode)
}

pub spec fn is_called_by(
  firmware: Firmware,
  frames: Frames,
  caller: FunctionId,
  callee: FunctionId,
  mode: Mode,
) -> Bool {
  caller < callee
    and caller < firmware.functions.size
    and has_mode(frames, caller, mode)
    and allows(firmware.functions[caller].calls, callee, mode)
}

pub spec fn is_called(firmware: Firmware, frames: Frames, callee: FunctionId, mode: Mode) -> Bool {
  any caller in 0..callee { is_called_by(firmware, frames, caller, callee, mode) }
}

// Whatever has changed since `before` is owed to a call by one of the first `count` functions.
pub spec fn calls_explain(
  firmware: Firmware,
  level: Size,
  before: Frames,
  frames: Frames,
  count: Int,
) -> Bool {
  every function, frame in frames {
    every mode: Mode {
      if frame.modes.has(mode) {
        had_place(before, function, frame.place(mode))
          or rests_on_caller(
            firmware,
            frames,
            FrameId { level, function },
            frame.place(mode),
            count,
          )
      }
    }
  }
    and every function, frame in frames {
      every mode: Mode {
        if frame.modes.has(mode) {
          has_mode(before, function, mode) or is_called(firmware, frames, function, mode)
        }
      }
    }
}

// The place is just above the frame that it rests on, which can be running when this one begins. If
// it rests on none, it's an entry's, at the start of the memory.
pub spec fn is_held_up(firmware: Firmware, levels: [Frames], id: FrameId, place: Place) -> Bool {
  below = place.rests_on
    else return is_first_fit(firmware, id.function, firmware.memory.start, place)
      and is_entry(firmware, place.mode, id)

  below.level < levels.size
    and levels[below.level].get(below.function) is some(lower)
    and is_first_fit(
      firmware,
      id.function,
      lower.place(place.mode).address + size_of(firmware, below.function),
      place,
    )
    and lower.modes.has(place.mode)
    and can_follow(firmware, place.mode, below, id)
}

// In each of its modes, a frame is an entry, or is called by another that has that mode.
pub spec fn modes_are_needed(firmware: Firmware, level: Size, frames: Frames) -> Bool {
  every function, frame in frames {
    every mode: Mode {
      if frame.modes.has(mode) {
        is_entry(firmware, mode, FrameId { level, function })
          or is_called(firmware, frames, function, mode)
      }
    }
  }
}

pub spec fn are_held_up(firmware: Firmware, levels: [Frames], level: Size, frames: Frames) -> Bool {
  every function, frame in frames {
    every mode: Mode {
      if frame.modes.has(mode) {
        is_held_up(firmware, levels, FrameId { level, function }, frame.place(mode))
      }
    }
  }
}

pub spec fn is_tight(firmware: Firmware, levels: [Frames]) -> Bool {
  every level in 0..levels.size {
    are_well_formed(firmware, levels[level])
      and are_held_up(firmware, levels, level, levels[level])
      and modes_are_needed(firmware, level, levels[level])
  }
}

// A caller keeps its frame while its own calls are placed, and so do the functions before it.
pub proof fn explanations_add_up(
  firmware: Firmware,
  caller: FrameId,
  first: Frames,
  second: Frames,
  third: Frames,
) {
  require calls_explain(firmware, caller.level, first, second, caller.function + 1)
  require calls_explain(firmware, caller.level, second, third, caller.function + 1)
  require only_grows(second, third), agree_up_to(second, third, caller.function)

  claim calls_explain(firmware, caller.level, first, third, caller.function + 1)
}
