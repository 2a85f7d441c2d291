// Gives each function a frame for each level that can reach it, at the end of the longest path of
// frames that can be active beneath it, or at its fixed address if that's higher.
import bitset { BitSet }
import ./firmware { Call, Firmware, Function, FunctionId, Mode }
import ./proofs/guarantees { allows }
import ./proofs/stacking {
  agree_up_to, are_below, are_well_formed, end_by, call_is_stacked, calls_are_stacked, is_above,
  is_stacked, only_grows, size_of,
}
import ./proofs/tightness {
  calls_explain, explanations_add_up, had_place, has_mode, is_first_fit, is_tight,
}

// `level` is a position in `Firmware.levels`.
pub data FrameId { level: Size, function: FunctionId }

// Where a frame lies, and why.
pub data Place {
  address: Int,
  rests_on: FrameId?,  // The caller, or the interrupted frame, that it has to lie above.
  mode: Mode,          // A mode in which it has to.
  padding: Int,        // The bytes between the two.
}

// A frame's bytes have to stay where they are when the mode changes, so it takes the highest place
// that any mode gives it. An empty frame has nothing to keep, so it has a place for each mode.
// Otherwise it would lift what's above it in one mode over what's beneath it in another.
pub data Frame {
  modes: BitSet,  // The modes in which the frame can be active.
  highest: Place,
  by_mode: Map<Mode, Place> = Map(),  // Only an empty frame has any.
}

pub fn Frame.place(self, mode: Mode) -> Place { @by_mode.get(mode) else @highest }

// The lowest address that a frame may have, and the frame that ends there, if any does.
data Floor { address: Int, top: FrameId? }

// The frames of one level. A function that the level can't reach has none.
pub type Frames = Map<FunctionId, Frame>

pub data Layout { levels: List<Frames> }

// Returns none if the level can't reach the function.
pub fn Layout.find_frame(self, id: FrameId) -> read Frame? { @levels[id.level].get(id.function) }

// The frame has to exist, as it does if the id came from this layout.
pub fn Layout.frame(self, id: FrameId) -> read Frame { @levels[id.level][id.function] }

// The address just after a frame's last byte.
pub fn Layout.end(self, firmware: Firmware, id: FrameId) -> Int {
  @frame(id).highest.address + firmware.functions[id.function].size
}

spec fn ends_at(firmware: Firmware, layout: Layout, top: FrameId?, end: Int) -> Bool {
  id = top else return end == firmware.memory.start
  id.level < layout.levels.size
    and layout.levels[id.level].get(id.function) is some(frame)
    and size_of(firmware, id.function) > 0
    and frame.highest.address + size_of(firmware, id.function) == end
}

// The non-empty frame that reaches highest, if there is one.
pub fn Layout.top(self, firmware: Firmware) -> FrameId? {
  var top: FrameId? = none, top_end: Int = firmware.memory.start
  for level, frames in @levels {
    invariant ends_at(firmware, self, top, top_end)
    invariant every lower in @levels[..level] { end_by(firmware, lower, top_end) }

    spec end_before = top_end
    for function, frame in frames {
      invariant ends_at(firmware, self, top, top_end) and top_end >= end_before

      size = firmware.functions[function].size
      if size > 0 and frame.highest.address + size > top_end {
        top = FrameId { level, function }
        top_end = frame.highest.address + size
      }
    }
  }

  top
}

// The number of bytes from the start of the memory up to and including the highest byte of any
// frame.
pub fn Layout.total(self, firmware: Firmware) -> Int {
  // No frame has a byte past the total, and unless that's 0, one of them ends just there.
  claim every frames in @levels { end_by(firmware, frames, firmware.memory.start + result) }
  claim result == 0 or any frames in @levels {
    any function, frame in frames {
      size_of(firmware, function) > 0
        and frame.highest.address + size_of(firmware, function) == firmware.memory.start + result
    }
  }

  top = @top(firmware) else return 0
  @end(firmware, top) - firmware.memory.start
}

pub fn Layout.fits(self, firmware: Firmware) -> Bool {
  claim result == every frames in @levels { end_by(firmware, frames, firmware.memory.end) }

  @total(firmware) <= firmware.memory.size()
}

pub fn lay_out(firmware: Firmware) -> Layout {
  claim result.levels.size == firmware.levels.size and is_stacked(firmware, result.levels)
  claim every frames in result.levels { are_well_formed(firmware, frames) }
  claim is_tight(firmware, result.levels)

  // For each mode, the first address that's clear of the levels placed so far.
  var floors = List.filled(firmware.modes.size, Floor { address: firmware.memory.start, top: none })
  var levels = List<Frames>()
  for level in 0..firmware.levels.size {
    invariant levels.size == level and is_stacked(firmware, levels)
    invariant every frames in levels {
      are_under(firmware, frames, floors) and are_well_formed(firmware, frames)
    }

    invariant every floor in floors { floor.address >= firmware.memory.start }
    invariant is_tight(firmware, levels)
    invariant every mode, floor in floors { is_real(firmware, levels, mode, floor) }

    var frames = place_entries(firmware, firmware.levels[level].entries, floors)
    spec entries = frames
    place_calls(firmware, level, edit frames)
    proof level_is_tight(firmware, levels, floors, entries, frames)
    raise_floors(firmware, level, frames, edit floors)
    levels.push(frames)
  }

  Layout { levels }
}

spec fn are_under(firmware: Firmware, frames: Frames, floors: [Floor]) -> Bool {
  every mode, floor in floors { are_below(firmware, frames, mode, floor.address) }
}

// The floor is the start of the memory, or the end of a frame that can be active in the mode.
spec fn is_real(firmware: Firmware, levels: [Frames], mode: Mode, floor: Floor) -> Bool {
  top = floor.top else return floor.address == firmware.memory.start
  top.level < levels.size and is_end_in(firmware, top.level, levels[top.level], mode, floor)
}

spec fn is_end_in(
  firmware: Firmware,
  level: Size,
  frames: Frames,
  mode: Mode,
  floor: Floor,
) -> Bool {
  floor.top is some(top)
    and top.level == level
    and frames.get(top.function) is some(frame)
    and frame.modes.has(mode)
    and floor.address == frame.place(mode).address + size_of(firmware, top.function)
}

spec fn rests_on(firmware: Firmware, function: FunctionId, place: Place, floor: Floor) -> Bool {
  place.rests_on == floor.top and is_first_fit(firmware, function, floor.address, place)
}

// Each frame is an entry in all of its modes, and rests on the floor of one of them.
spec fn are_entries(firmware: Firmware, entries: [Call], floors: [Floor], frames: Frames) -> Bool {
  every function, frame in frames {
    every mode: Mode {
      if frame.modes.has(mode) {
        place = frame.place(mode)
        allows(entries, function, mode)
          and allows(entries, function, place.mode)
          and place.mode < floors.size
          and rests_on(firmware, function, place, floors[place.mode])
      }
    }
  }
}

proof fn level_is_tight(
  firmware: Firmware,
  lower: [Frames],
  floors: [Floor],
  entries: Frames,
  frames: Frames,
) {
  require lower.size < firmware.levels.size, is_tight(firmware, lower)
  require are_well_formed(firmware, frames)
  require every mode, floor in floors { is_real(firmware, lower, mode, floor) }
  require are_entries(firmware, firmware.levels[lower.size].entries, floors, entries)
  require calls_explain(firmware, lower.size, entries, frames, firmware.functions.size)

  claim is_tight(firmware, lower + [frames])

  prove tightness.modes_are_needed(firmware, lower.size, frames)
  prove tightness.are_held_up(firmware, lower + [frames], lower.size, frames)
}

spec fn clears_floors(frames: Frames, entry: Call, floors: [Floor]) -> Bool {
  every mode: Mode {
    if entry.modes.has(mode) {
      mode < floors.size and is_above(frames, entry.callee, mode, floors[mode].address)
    }
  }
}

// An entry has to clear the lower levels only in the modes in which it can run.
fn place_entries(firmware: Firmware, entries: [Call], floors: [Floor]) -> Frames {
  proved require every floor in floors { floor.address >= firmware.memory.start }
  claim every entry in entries { clears_floors(result, entry, floors) }
  claim are_well_formed(firmware, result)
  claim are_entries(firmware, entries, floors, result)

  var frames = Frames()
  for entry in entries {
    spec before = frames
    modes = entry.modes.list()
    for done, mode in modes {
      invariant only_grows(before, frames) and are_entries(firmware, entries, floors, frames)
      invariant every earlier in modes[..done] {
        earlier < floors.size and is_above(frames, entry.callee, earlier, floors[earlier].address)
      }

      reserve(firmware, edit frames, entry.callee, mode, floors[mode])
    }
  }

  frames
}

// Callers come first, so a frame has its final address and modes by the time that its turn comes.
fn place_calls(firmware: Firmware, level: Size, edit frames: Frames) {
  proved require are_well_formed(firmware, frames)
  claim are_well_formed(firmware, frames)
  claim only_grows(old frames, frames)
  claim calls_are_stacked(firmware, frames, firmware.functions.size)
  claim calls_explain(firmware, level, old frames, frames, firmware.functions.size)

  for caller in 0..firmware.functions.size {
    invariant only_grows(old frames, frames) and calls_are_stacked(firmware, frames, caller)

    // Only the callers so far have moved a frame or added a mode.
    invariant calls_explain(firmware, level, old frames, frames, caller)

    spec before = frames
    place_callees(firmware, FrameId { level, function: caller }, edit frames)
    proof explanations_add_up(
      firmware,
      FrameId { level, function: caller },
      old frames,
      before,
      frames,
    )
  }
}

fn place_callees(firmware: Firmware, caller: FrameId, edit frames: Frames) {
  require caller.function < firmware.functions.size
  proved require are_well_formed(firmware, frames)
  claim are_well_formed(firmware, frames)
  claim only_grows(old frames, frames) and agree_up_to(old frames, frames, caller.function)
  claim every call in firmware.functions[caller.function].calls {
    call_is_stacked(firmware, frames, caller.function, call)
  }

  claim calls_explain(firmware, caller.level, old frames, frames, caller.function + 1)

  function = firmware.functions[caller.function]
  frame = copy (frames.get(caller.function) else return)
  modes = frame.modes.list()
  for at, call in function.calls {
    invariant only_grows(old frames, frames) and agree_up_to(old frames, frames, caller.function)
    invariant every earlier in 0..at {
      call_is_stacked(firmware, frames, caller.function, function.calls[earlier])
    }

    invariant calls_explain(firmware, caller.level, old frames, frames, caller.function + 1)

    spec before_call = frames
    for done, mode in modes {
      invariant only_grows(before_call, frames) and agree_up_to(old frames, frames, caller.function)
      invariant calls_explain(firmware, caller.level, old frames, frames, caller.function + 1)
      invariant every earlier in modes[..done] {
        if call.modes.has(earlier) {
          is_above(frames, call.callee, earlier, frame.place(earlier).address + function.size)
        }
      }

      if not call.modes.has(mode) { continue }

      spec before = frames
      floor = Floor { address: frame.place(mode).address + function.size, top: caller }
      reserve(firmware, edit frames, call.callee, mode, floor)
      prove tightness.is_called_by(firmware, frames, caller.function, call.callee, mode)
      prove calls_explain(firmware, caller.level, before, frames, caller.function + 1)
      proof explanations_add_up(firmware, caller, old frames, before, frames)
    }
  }
}

// Makes sure that in this mode, the function has a frame that's active and isn't below the floor.
fn reserve(
  firmware: Firmware,
  edit frames: Frames,
  function: FunctionId,
  mode: Mode,
  floor: Floor,
) {
  proved require are_well_formed(firmware, frames), floor.address >= firmware.memory.start
  claim are_well_formed(firmware, frames)
  claim only_grows(old frames, frames)
  claim is_above(frames, function, mode, floor.address)
  claim every other: FunctionId {
    other == function or identical(frames.get(other), (old frames).get(other))
  }

  // The frame gains no other mode, and moves only as far as the floor forces it to.
  claim frames.get(function) is some(frame) and every active: Mode {
    if frame.modes.has(active) {
      place = frame.place(active)
      (active == mode or has_mode(old frames, function, active))
        and (had_place(old frames, function, place)
          or (place.mode == mode and rests_on(firmware, function, place, floor)))
    }
  }

  declared = firmware.functions[function]
  address = first_fit(declared, floor.address)
  place = Place { address, rests_on: floor.top, mode, padding: address - floor.address }
  edit frame = frames.get_or_insert(function, Frame { modes: BitSet.new(), highest: place })
  frame.modes.add(mode)
  frame.highest.raise_to(place, declared)
  if declared.size == 0 {
    frame.by_mode.get_or_insert(mode, place).raise_to(place, declared)
  }
}

// Keeps the higher of two places for the function's frame. A tie decides only what the chain shows.
// The gap beneath a fixed address can be any size, so that frame rests on the highest floor, and
// its padding is the room that's really left. Any other is padded by less than its alignment, so
// either floor explains its address, and it keeps the first.
fn Place.raise_to(edit self, other: Place, function: Function) {
  wins_tie = function.fixed_address is not none and other.padding < @padding
  if other.address > @address or (other.address == @address and wins_tie) { self = other }
}

// An empty frame isn't aligned, since its padding would push up the frames above it for nothing.
// A floor that's past a fixed address still lifts the frame, and fixed.stet refuses that layout.
fn first_fit(function: Function, floor: Int) -> Int {
  if function.size == 0 { return floor }
  max(floor, function.fixed_address else floor).round_up(function.alignment)
}

fn raise_floors(firmware: Firmware, level: Size, frames: Frames, edit floors: [Floor]) {
  claim every mode, floor in floors { floor.address >= (old floors)[mode].address }
  claim are_under(firmware, frames, floors)
  claim every mode, floor in floors {
    floor == (old floors)[mode] or is_end_in(firmware, level, frames, mode, floor)
  }

  for function, frame in frames {
    raise_over(firmware, FrameId { level, function }, frame, edit floors)
  }
}

fn raise_over(firmware: Firmware, id: FrameId, frame: Frame, edit floors: [Floor]) {
  claim every mode, floor in floors {
    end = frame.place(mode).address + size_of(firmware, id.function)
    floor.address >= (old floors)[mode].address
      and (not frame.modes.has(mode) or floor.address >= end)
      and (floor == (old floors)[mode]
        or (frame.modes.has(mode) and floor.address == end and floor.top == id))
  }

  size = firmware.functions[id.function].size
  for mode, edit floor in floors {
    if not frame.modes.has(mode) { continue }
    end = frame.place(mode).address + size
    if floor.address < end { floor = Floor { address: end, top: id } }
  }
}
