// Looks for a *reentry*: a function with `at` that one mode lets run at two priorities. It could
// interrupt itself, and so would need its address twice over.
import bitset { BitSet }
import ./firmware { Firmware, FunctionId, Mode }
import ./layout { FrameId, Layout }
import ./proofs/guarantees { is_active_in }

pub data Reentry { function: Text, lower_priority: Int, upper_priority: Int }

Reentry is Shown {
  fn text(self) -> Text {
    "`{@function}` can't have one address: "
      + "it can be active at priorities {@lower_priority} and {@upper_priority} together"
  }
}

pub fn first_reentry(firmware: Firmware, layout: Layout) -> Reentry? {
  claim if result is some(named) {
    names_a_reentry(firmware, layout, named)
  } else {
    has_no_reentry(firmware, layout)
  }

  for id, function in firmware.functions {
    (lower, upper) = reentry_of(firmware, layout, id) else continue
    return Reentry {
      function: function.name,
      lower_priority: firmware.levels[lower.level].priority,
      upper_priority: firmware.levels[upper.level].priority,
    }
  }

  none
}

// The two frames of the function's first reentry, with the lower first.
fn reentry_of(firmware: Firmware, layout: Layout, function: FunctionId) -> (FrameId, FrameId)? {
  claim if result is some((lower, upper)) {
    lower.function == function and is_reentry(firmware, layout, lower, upper)
  } else {
    every lower: FrameId {
      every upper: FrameId {
        lower.function != function or not is_reentry(firmware, layout, lower, upper)
      }
    }
  }

  if firmware.functions[function].fixed_address is none { return none }

  var modes_below = BitSet.new()
  for level, frames in layout.levels {
    invariant every below in 0..level {
      every mode: Mode {
        if is_active_in(layout, FrameId { level: below, function }, mode) { modes_below.has(mode) }
      }
    }

    invariant every lower: FrameId {
      every upper: FrameId {
        lower.function != function
          or upper.level >= level
          or not is_reentry(firmware, layout, lower, upper)
      }
    }

    frame = frames.get(function) else continue
    if modes_below.has_any(frame.modes) {
      below = layout.levels[..level].find_where(others => {
        others.get(function) is some(other) and other.modes.has_any(frame.modes)
      }) else panic("each of the modes below came from a frame")

      return (FrameId { level: below, function }, FrameId { level, function })
    }

    modes_below.add_all(frame.modes)
  }

  none
}

// These are a lower and a higher frame of one function with `at`, and one mode has both.
pub spec fn is_reentry(firmware: Firmware, layout: Layout, lower: FrameId, upper: FrameId) -> Bool {
  lower.function == upper.function
    and lower.level < upper.level
    and firmware.functions.get(lower.function) is some(function)
    and function.fixed_address is not none
    and any mode: Mode {
      is_active_in(layout, lower, mode) and is_active_in(layout, upper, mode)
    }
}

pub spec fn has_no_reentry(firmware: Firmware, layout: Layout) -> Bool {
  every lower: FrameId {
    every upper: FrameId { not is_reentry(firmware, layout, lower, upper) }
  }
}

pub spec fn names_a_reentry(firmware: Firmware, layout: Layout, named: Reentry) -> Bool {
  any lower: FrameId {
    any upper: FrameId {
      is_reentry(firmware, layout, lower, upper)
        and is_named(firmware, lower, named.function, named.lower_priority)
        and is_named(firmware, upper, named.function, named.upper_priority)
    }
  }
}

pub spec fn is_named(firmware: Firmware, id: FrameId, name: Text, priority: Int) -> Bool {
  firmware.functions.get(id.function) is some(function)
    and function.name == name
    and firmware.levels.get(id.level) is some(level)
    and level.priority == priority
}
