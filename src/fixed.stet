// Finds out whether a layout has left each function with `at` at its address. The layout never puts
// such a frame any lower, but the frames beneath it can push it up.
import bitset { BitSet }
import ./firmware { Firmware, FunctionId, Mode, hex, priorities_rise }
import ./layout { FrameId, Layout, lay_out }
import ./proofs/guarantees { address_of, is_active_in }
import ./proofs/lowest { can_run_together, is_safe, no_frame_could_be_lower, shared_mode_is_real }

// A function whose frame at this priority can't be at its address, and the frame that's in the way.
pub data Displaced {
  function: Text,
  priority: Int,
  address: Int,
  obstacle: Text,
  obstacle_priority: Int,
  obstacle_end: Int,
}

Displaced is Shown {
  fn text(self) -> Text {
    "`{@function}` can't be at {hex(@address)}: at priority {@priority} it has to lie above "
      + "`{@obstacle}` at priority {@obstacle_priority}, whose last byte is {hex(@obstacle_end - 1)}"
  }
}

// A function with `at` that can interrupt itself, and so would need its address twice over.
pub data Reentered { function: Text, lower_priority: Int, upper_priority: Int }

Reentered is Shown {
  fn text(self) -> Text {
    "`{@function}` can't have one address: "
      + "it can be active at priorities {@lower_priority} and {@upper_priority} together"
  }
}

spec fn is_displaced(firmware: Firmware, layout: Layout, id: FrameId) -> Bool {
  firmware.functions.get(id.function) is some(function)
    and function.fixed_address is some(fixed)
    and address_of(layout, id) is some(address)
    and address != fixed
}

// Each frame of a function with `at` begins at just that address, at every priority.
pub spec fn keeps_addresses(firmware: Firmware, layout: Layout) -> Bool {
  every id: FrameId { not is_displaced(firmware, layout, id) }
}

// One mode has both of these frames, which are one function's at a lower and a higher priority.
spec fn is_twice_in_a_mode(layout: Layout, lower: FrameId, upper: FrameId) -> Bool {
  lower.function == upper.function and lower.level < upper.level and any mode: Mode {
    is_active_in(layout, lower, mode) and is_active_in(layout, upper, mode)
  }
}

// That function has `at`, so no address would do.
spec fn is_reentry(firmware: Firmware, layout: Layout, lower: FrameId, upper: FrameId) -> Bool {
  is_twice_in_a_mode(layout, lower, upper)
    and firmware.functions.get(lower.function) is some(function)
    and function.fixed_address is not none
}

spec fn has_no_reentry(firmware: Firmware, layout: Layout) -> Bool {
  every lower: FrameId {
    every upper: FrameId { not is_reentry(firmware, layout, lower, upper) }
  }
}

spec fn is_named(firmware: Firmware, id: FrameId, name: Text, priority: Int) -> Bool {
  firmware.functions.get(id.function) is some(function)
    and function.name == name
    and firmware.levels.get(id.level) is some(level)
    and level.priority == priority
}

pub fn check(firmware: Firmware, layout: Layout) {
  claim succeeds == keeps_addresses(firmware, layout)

  // Nobody is told to look for a higher address while a function with `at` can interrupt itself.
  claim if fails Displaced { .. } { has_no_reentry(firmware, layout) }

  claim if fails Reentered { function, lower_priority, upper_priority } {
    any lower: FrameId {
      any upper: FrameId {
        is_reentry(firmware, layout, lower, upper)
          and is_named(firmware, lower, function, lower_priority)
          and is_named(firmware, upper, function, upper_priority)
      }
    }
  }

  id = first_displaced(firmware, layout) else return

  // A reentry always displaces a frame, so there's none to look for in a layout that has moved
  // none.
  if first_reentry(firmware, layout) is some((lower, upper)) {
    fail Reentered {
      function: firmware.functions[lower.function].name,
      lower_priority: firmware.levels[lower.level].priority,
      upper_priority: firmware.levels[upper.level].priority,
    }
  }

  function = firmware.functions[id.function]
  obstacle = bytes_beneath(firmware, layout, id)
  fail Displaced {
    function: function.name,
    priority: firmware.levels[id.level].priority,
    address: function.fixed_address else panic("only a frame with an address can be displaced"),
    obstacle: firmware.functions[obstacle.function].name,
    obstacle_priority: firmware.levels[obstacle.level].priority,
    obstacle_end: layout.end(firmware, obstacle),
  }
}

// Lower levels and callers come first, so this one wasn't pushed up by another that's displaced.
fn first_displaced(firmware: Firmware, layout: Layout) -> FrameId? {
  claim if result is some(id) {
    is_displaced(firmware, layout, id)
  } else {
    keeps_addresses(firmware, layout)
  }

  for level, frames in layout.levels {
    for id, function in firmware.functions {
      address = function.fixed_address else continue
      if frames.get(id) is some(frame) and frame.highest.address != address {
        return FrameId { level, function: id }
      }
    }
  }

  none
}

fn first_reentry(firmware: Firmware, layout: Layout) -> (FrameId, FrameId)? {
  claim if result is some((lower, upper)) {
    is_reentry(firmware, layout, lower, upper)
  } else {
    has_no_reentry(firmware, layout)
  }

  for id, function in firmware.functions {
    if function.fixed_address is none { continue }
    if frames_in_one_mode(layout, id) is some(pair) { return pair }
  }

  none
}

// Two of the function's frames that one mode has, with the lower first.
fn frames_in_one_mode(layout: Layout, function: FunctionId) -> (FrameId, FrameId)? {
  claim if result is some((lower, upper)) {
    lower.function == function and is_twice_in_a_mode(layout, lower, upper)
  } else {
    every lower: FrameId {
      every upper: FrameId {
        lower.function != function or not is_twice_in_a_mode(layout, lower, upper)
      }
    }
  }

  var modes_below = BitSet.new()
  for level, frames in layout.levels {
    invariant every below in 0..level {
      every mode: Mode {
        if is_active_in(layout, FrameId { level: below, function }, mode) { modes_below.has(mode) }
      }
    }

    invariant every lower: FrameId {
      every upper: FrameId {
        lower.function != function
          or upper.level >= level
          or not is_twice_in_a_mode(layout, lower, upper)
      }
    }

    frame = frames.get(function) else continue
    if modes_below.has_any(frame.modes) {
      below = layout.levels[..level].find_where(others => {
        others.get(function) is some(other) and other.modes.has_any(frame.modes)
      }) else panic("each of the modes below came from a frame")

      return (FrameId { level: below, function }, FrameId { level, function })
    }

    modes_below.add_all(frame.modes)
  }

  none
}

// The frame that a displaced one rests on, looking through any that are empty.
fn bytes_beneath(firmware: Firmware, layout: Layout, displaced: FrameId) -> FrameId {
  var place = layout.levels[displaced.level][displaced.function].highest
  loop {
    below = place.rests_on else panic("an address is aligned, and isn't before the memory")
    if firmware.functions[below.function].size > 0 { return below }
    place = layout.levels[below.level][below.function].place(place.mode)
  }
}

// An address is refused only if no layout could keep it, with callees above their callers and
// interrupts above what they interrupt. A description can't give an empty function an address.
pub proof fn refusal_is_forced(firmware: Firmware, other: Layout) {
  require is_safe(firmware, other), keeps_addresses(firmware, other)
  require every function in firmware.functions {
    function.size > 0 or function.fixed_address is none
  }

  claim if lay_out(firmware) returns layout { keeps_addresses(firmware, layout) }

  if lay_out(firmware) returns layout {
    prove every id: FrameId { not is_displaced(firmware, layout, id) } by {
      if is_displaced(firmware, layout, id) { no_frame_could_be_lower(firmware, other, id) }
    }
  }
}

// The function has `at`, and a stack that the mode allows has it at a lower and a higher priority.
spec fn interrupts_itself(firmware: Firmware, mode: Mode, lower: FrameId, upper: FrameId) -> Bool {
  lower.function == upper.function
    and lower.level < upper.level
    and firmware.functions.get(lower.function) is some(function)
    and function.fixed_address is not none
    and can_run_together(firmware, mode, lower, upper)
}

// A function is said to be active at two priorities together only if it can be.
pub proof fn reentry_is_real(firmware: Firmware) {
  claim if lay_out(firmware) returns layout {
    if check(firmware, layout) fails Reentered { function, lower_priority, upper_priority } {
      lower_priority < upper_priority and any lower: FrameId {
        any upper: FrameId {
          any mode: Mode { interrupts_itself(firmware, mode, lower, upper) }
            and is_named(firmware, lower, function, lower_priority)
            and is_named(firmware, upper, function, upper_priority)
        }
      }
    }
  }

  priorities_rise(firmware)
  if lay_out(firmware) returns layout {
    prove every lower: FrameId {
      every upper: FrameId {
        every mode: Mode {
          if lower.level < upper.level
              and is_active_in(layout, lower, mode)
              and is_active_in(layout, upper, mode) {
            can_run_together(firmware, mode, lower, upper)
          }
        }
      }
    } by {
      if lower.level < upper.level { shared_mode_is_real(firmware, mode, lower, upper) }
    }
  }
}

// If one can be, the description is neither accepted nor refused for an address that's too low.
pub proof fn reentry_is_reported(firmware: Firmware, mode: Mode, lower: FrameId, upper: FrameId) {
  require interrupts_itself(firmware, mode, lower, upper)
  require firmware.functions[lower.function].size > 0

  claim if lay_out(firmware) returns layout {
    if check(firmware, layout) returns _ { false }
  }

  claim if lay_out(firmware) returns layout {
    if check(firmware, layout) fails Displaced { .. } { false }
  }

  if lay_out(firmware) returns layout {
    shared_mode_is_real(firmware, mode, lower, upper)
    lowest.layout_is_safe(firmware)
    prove is_reentry(firmware, layout, lower, upper)
    prove is_displaced(firmware, layout, lower) or is_displaced(firmware, layout, upper)
  }
}
