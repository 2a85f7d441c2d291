// The refusals of an `at` are deserved. The claims in fixed.stet are about what the layout
// recorded, and these carry them back to the stacks that the firmware allows.
import ../firmware { Firmware, Mode, priorities_rise }
import ../fixed { TooLow, check, is_displaced, keeps_addresses }
import ../layout { FrameId, Layout, lay_out }
import ../reentry { Reentry, is_named, is_reentry }
import ./guarantees { is_active_in }
import ./lowest { can_run_together, is_safe, no_frame_could_be_lower, shared_mode_is_real }
import ./stacking { size_of }

// An address is refused only if no layout could keep it, with callees above their callers and
// interrupts above what they interrupt. A description can't give an empty function an address.
pub proof fn refusal_is_forced(firmware: Firmware, other: Layout) {
  require is_safe(firmware, other), keeps_addresses(firmware, other)
  require every function in firmware.functions {
    function.size > 0 or function.fixed_address is none
  }

  claim if lay_out(firmware) returns layout { keeps_addresses(firmware, layout) }

  if lay_out(firmware) returns layout {
    prove every id: FrameId { not is_displaced(firmware, layout, id) } by {
      if is_displaced(firmware, layout, id) { no_frame_could_be_lower(firmware, other, id) }
    }
  }
}

// The function has `at`, and a stack that the mode allows has it at a lower and a higher priority.
spec fn can_reenter(firmware: Firmware, mode: Mode, lower: FrameId, upper: FrameId) -> Bool {
  lower.function == upper.function
    and lower.level < upper.level
    and firmware.functions.get(lower.function) is some(function)
    and function.fixed_address is not none
    and can_run_together(firmware, mode, lower, upper)
}

// A function is said to be active at two priorities together only if it can be.
pub proof fn reentry_is_real(firmware: Firmware) {
  claim if lay_out(firmware) returns layout {
    if check(firmware, layout) fails Reentry { function, lower_priority, upper_priority } {
      lower_priority < upper_priority and any lower: FrameId {
        any upper: FrameId {
          any mode: Mode { can_reenter(firmware, mode, lower, upper) }
            and is_named(firmware, lower, function, lower_priority)
            and is_named(firmware, upper, function, upper_priority)
        }
      }
    }
  }

  priorities_rise(firmware)
  if lay_out(firmware) returns layout {
    prove every lower: FrameId {
      every upper: FrameId {
        every mode: Mode {
          if lower.level < upper.level
              and is_active_in(layout, lower, mode)
              and is_active_in(layout, upper, mode) {
            can_run_together(firmware, mode, lower, upper)
          }
        }
      }
    } by {
      if lower.level < upper.level { shared_mode_is_real(firmware, mode, lower, upper) }
    }
  }
}

// If one can be, the description is neither accepted nor refused for an address that's too low.
// Those two are ruled out in turn, since `fails Reentry` would also claim that `check` can't panic.
pub proof fn reentry_is_reported(firmware: Firmware, mode: Mode, lower: FrameId, upper: FrameId) {
  require size_of(firmware, lower.function) > 0

  claim if lay_out(firmware) returns layout {
    if check(firmware, layout) returns _ { not can_reenter(firmware, mode, lower, upper) }
  }

  claim if lay_out(firmware) returns layout {
    if check(firmware, layout) fails TooLow { .. } { not can_reenter(firmware, mode, lower, upper) }
  }

  if not can_reenter(firmware, mode, lower, upper) { return }
  if lay_out(firmware) returns layout {
    shared_mode_is_real(firmware, mode, lower, upper)
    lowest.layout_is_safe(firmware)
    prove is_reentry(firmware, layout, lower, upper)
    prove is_displaced(firmware, layout, lower) or is_displaced(firmware, layout, upper)
  }
}
