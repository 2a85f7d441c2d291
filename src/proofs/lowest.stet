// The layout wastes nothing: it has frames only for what can run, and none could lie any lower.
import ../firmware { Firmware, FunctionId, Mode }
import ../layout { FrameId, Layout, Place, lay_out }
import ./guarantees {
  address_of, can_be_active, can_follow, is_active_in, is_entry, keeps_apart, lies_below, place_of,
}
import ./stacking { are_aligned, size_of }
import ./tightness { is_called_by, is_first_fit, is_held_up, is_tight }

spec data Stack { frames: List<FrameId> }

spec fn leads_to(firmware: Firmware, mode: Mode, stack: Stack, id: FrameId) -> Bool {
  can_be_active(firmware, mode, stack.frames) and stack.frames.last() == id
}

// Some stack of calls and interrupts that the mode allows has this frame on top.
spec fn can_run(firmware: Firmware, mode: Mode, id: FrameId) -> Bool {
  any stack: Stack { leads_to(firmware, mode, stack, id) }
}

// A frame has just the modes in which it can run, and there's no frame that can't run at all.
pub proof fn frames_are_for_what_can_run(firmware: Firmware, mode: Mode, id: FrameId) {
  claim if lay_out(firmware) returns layout {
    is_active_in(layout, id, mode) == can_run(firmware, mode, id)
      and (address_of(layout, id) is none
        or any some_mode: Mode { can_run(firmware, some_mode, id) })
  }

  if lay_out(firmware) returns layout {
    if is_active_in(layout, id, mode) { stack_is_real(firmware, layout, mode, id) }
    prove every stack: Stack {
      if leads_to(firmware, mode, stack, id) { is_active_in(layout, id, mode) }
    } by {
      guarantees.stack_rises(firmware, layout, mode, stack.frames, stack.frames.size)
    }

    if address_of(layout, id) is not none { frame_can_run(firmware, layout, id) }
  }
}

// Some stack of calls and interrupts that the mode allows has both of these frames.
pub spec fn can_run_together(
  firmware: Firmware,
  mode: Mode,
  lower: FrameId,
  upper: FrameId,
) -> Bool {
  any stack: Stack {
    can_be_active(firmware, mode, stack.frames)
      and stack.frames.has(lower)
      and stack.frames.has(upper)
  }
}

// Two frames of different levels both have a mode exactly when they can be active together in it.
pub proof fn shared_mode_is_real(firmware: Firmware, mode: Mode, lower: FrameId, upper: FrameId) {
  require lower.level < upper.level

  claim if lay_out(firmware) returns layout {
    (is_active_in(layout, lower, mode) and is_active_in(layout, upper, mode))
      == can_run_together(firmware, mode, lower, upper)
  }

  if lay_out(firmware) returns layout {
    if is_active_in(layout, lower, mode) and is_active_in(layout, upper, mode) {
      stack_is_real(firmware, layout, mode, lower)
      stack_is_real(firmware, layout, mode, upper)
      below = stack_to(firmware, layout, mode, lower)
      above = stack_to(firmware, layout, mode, upper)
      prove leads_to(firmware, mode, Stack { frames: below + above }, upper)
    }

    prove every stack: Stack {
      if can_be_active(firmware, mode, stack.frames) {
        every id in stack.frames { is_active_in(layout, id, mode) }
      }
    } by {
      guarantees.stack_rises(firmware, layout, mode, stack.frames, stack.frames.size)
    }
  }
}

// The frames are aligned, in the memory and not below their fixed addresses, and each lies above
// all that can be active beneath it.
pub spec fn is_safe(firmware: Firmware, layout: Layout) -> Bool {
  every frames in layout.levels { are_aligned(firmware, frames) } and every mode: Mode {
    every stack: Stack {
      if can_be_active(firmware, mode, stack.frames) { keeps_apart(firmware, layout, stack.frames) }
    }
  }
}

spec fn is_no_higher(layout: Layout, other: Layout, id: FrameId) -> Bool {
  address = address_of(layout, id) else return true
  address_of(other, id) is some(other_address) and address <= other_address
}

// No layout that keeps callees above their callers, and interrupts above what they interrupt, has
// any frame's bytes at a lower address, wherever it puts the empty frames.
pub proof fn no_frame_could_be_lower(firmware: Firmware, other: Layout, id: FrameId) {
  require is_safe(firmware, other), size_of(firmware, id.function) > 0

  claim if lay_out(firmware) returns layout { is_no_higher(layout, other, id) }

  if lay_out(firmware) returns layout {
    if address_of(layout, id) is none { return }
    frame_is_forced(firmware, layout, other, layout.levels[id.level][id.function].highest.mode, id)
  }
}

// So it's the lowest of those layouts, since it's one of them.
pub proof fn layout_is_safe(firmware: Firmware) {
  claim if lay_out(firmware) returns layout { is_safe(firmware, layout) }

  if lay_out(firmware) returns layout {
    prove every mode: Mode {
      every stack: Stack {
        if can_be_active(firmware, mode, stack.frames) {
          keeps_apart(firmware, layout, stack.frames)
        }
      }
    } by {
      guarantees.active_frames_never_share(firmware, mode, stack.frames)
    }
  }
}

// The stack that's found by going back from caller to caller, as far as an entry.
spec fn stack_to(firmware: Firmware, layout: Layout, mode: Mode, id: FrameId) -> [FrameId] {
  decreases id.function

  claim every frame in result { frame.level == id.level }

  caller = caller_of(firmware, layout, mode, id) else return [id]
  stack_to(firmware, layout, mode, FrameId { ..id, function: caller }) + [id]
}

spec fn caller_of(firmware: Firmware, layout: Layout, mode: Mode, id: FrameId) -> FunctionId? {
  frames = layout.levels.get(id.level) else return none
  for caller in 0..id.function {
    if is_called_by(firmware, frames, caller, id.function, mode) { return caller }
  }

  none
}

proof fn stack_is_real(firmware: Firmware, layout: Layout, mode: Mode, id: FrameId) {
  require is_tight(firmware, layout.levels), is_active_in(layout, id, mode)
  decreases id.function

  claim leads_to(firmware, mode, Stack { frames: stack_to(firmware, layout, mode, id) }, id)
  claim can_run(firmware, mode, id)

  if caller_of(firmware, layout, mode, id) is some(function) {
    caller = FrameId { ..id, function }
    stack_is_real(firmware, layout, mode, caller)
  }
}

proof fn stack_grows(firmware: Firmware, mode: Mode, stack: Stack, lower: FrameId, upper: FrameId) {
  require leads_to(firmware, mode, stack, lower), can_follow(firmware, mode, lower, upper)

  claim leads_to(firmware, mode, Stack { frames: stack.frames + [upper] }, upper)
}

proof fn frame_can_run(firmware: Firmware, layout: Layout, id: FrameId) {
  require is_tight(firmware, layout.levels), address_of(layout, id) is not none

  claim any mode: Mode { can_run(firmware, mode, id) }

  stack_is_real(firmware, layout, layout.levels[id.level][id.function].highest.mode, id)
}

// The stack that's found by going down the frames that this one rests on, as far as one that has
// any bytes. From there down, any stack will do.
spec fn stack_under(firmware: Firmware, layout: Layout, mode: Mode, id: FrameId) -> [FrameId] {
  decreases (id.level, id.function)

  if size_of(firmware, id.function) > 0 { return stack_to(firmware, layout, mode, id) }
  place = place_of(layout, id, mode) else return [id]
  below = place.rests_on else return [id]
  if not is_earlier(below, id) { return [id] }
  stack_under(firmware, layout, mode, below) + [id]
}

spec fn is_earlier(lower: FrameId, upper: FrameId) -> Bool {
  lower.level < upper.level or (lower.level == upper.level and lower.function < upper.function)
}

// In the other layout, some frame of the stack has bytes that reach this address, unless it's the
// start of the memory.
spec fn reaches(firmware: Firmware, other: Layout, stack: [FrameId], end: Int) -> Bool {
  end == firmware.memory.start or any id in stack {
    size_of(firmware, id.function) > 0
      and address_of(other, id) is some(address)
      and end <= address + size_of(firmware, id.function)
  }
}

// By induction down the frames that it rests on.
proof fn frame_is_forced(
  firmware: Firmware,
  layout: Layout,
  other: Layout,
  mode: Mode,
  id: FrameId,
) {
  require is_tight(firmware, layout.levels), is_safe(firmware, other)
  require is_active_in(layout, id, mode)
  decreases (id.level, id.function)

  claim size_of(firmware, id.function) == 0 or is_no_higher(layout, other, id)
  claim leads_to(firmware, mode, Stack { frames: stack_under(firmware, layout, mode, id) }, id)
  claim place_of(layout, id, mode) is some(place)
    and reaches(
      firmware,
      other,
      stack_under(firmware, layout, mode, id),
      place.address + size_of(firmware, id.function),
    )

  place = layout.levels[id.level][id.function].place(mode)
  prove is_held_up(firmware, layout.levels, id, place)
  stack_is_real(firmware, layout, mode, id)
  if place.rests_on is some(below) {
    frame_is_forced(firmware, layout, other, place.mode, below)
    frames = stack_under(firmware, layout, place.mode, below)
    stack_grows(firmware, place.mode, Stack { frames }, below, id)
    if size_of(firmware, id.function) > 0 {
      lower = layout.levels[below.level][below.function].place(place.mode)
      floor = lower.address + size_of(firmware, below.function)
      top_clears_stack(firmware, other, place.mode, frames, id, floor)
      first_fit_is_lowest(firmware, other, id, floor, place)
    }
  } else {
    prove leads_to(firmware, place.mode, Stack { frames: [id] }, id)
  }
}

proof fn top_clears_stack(
  firmware: Firmware,
  other: Layout,
  mode: Mode,
  frames: [FrameId],
  top: FrameId,
  floor: Int,
) {
  require is_safe(firmware, other), size_of(firmware, top.function) > 0
  require leads_to(firmware, mode, Stack { frames: frames + [top] }, top)
  require reaches(firmware, other, frames, floor)

  claim address_of(other, top) is some(address) and floor <= address

  prove keeps_apart(firmware, other, frames + [top])
}

proof fn first_fit_is_lowest(
  firmware: Firmware,
  other: Layout,
  id: FrameId,
  floor: Int,
  place: Place,
) {
  require every frames in other.levels { are_aligned(firmware, frames) }
  require is_first_fit(firmware, id.function, floor, place)
  require address_of(other, id) is some(other_address) and floor <= other_address

  claim address_of(other, id) is some(other_address) and place.address <= other_address
}
