// Gives each function a frame for each level that can reach it, at the end of the longest path of
// frames that can be active beneath it.
import bitset { BitSet }
import ./firmware { Firmware, Function, FunctionId }

// `level` is a position in `Firmware.levels`.
pub data FrameId { level: Size, function: FunctionId }

pub data Frame {
  address: Int,
  modes: BitSet,       // The modes in which the frame can be active.
  rests_on: FrameId?,  // The caller, or the interrupted frame, that forces it up to its address.
}

// The lowest address that a frame may have, and the frame that ends there, if any does.
data Floor { address: Int, top: FrameId? }

// The frames of one level. A function that the level can't reach has none.
pub type Frames = Map<FunctionId, Frame>

pub data Layout { levels: List<Frames> }

pub fn Layout.frame(self, id: FrameId) -> read Frame? { @levels[id.level].get(id.function) }

// The address just after a frame's last byte.
pub fn Layout.end(self, firmware: Firmware, id: FrameId) -> Int {
  @levels[id.level][id.function].address + firmware.functions[id.function].size
}

// The non-empty frame that reaches highest, if there is one.
pub fn Layout.top(self, firmware: Firmware) -> FrameId? {
  var top: FrameId? = none, top_end = 0
  for level, frames in @levels {
    for function, frame in frames {
      size = firmware.functions[function].size
      if size > 0 and (top is none or frame.address + size > top_end) {
        top = FrameId { level, function }
        top_end = frame.address + size
      }
    }
  }

  top
}

// The number of bytes from the start of the memory up to and including the highest byte of any
// frame.
pub fn Layout.total(self, firmware: Firmware) -> Int {
  top = @top(firmware) else return 0
  @end(firmware, top) - firmware.memory.start
}

pub fn Layout.fits(self, firmware: Firmware) -> Bool { @total(firmware) <= firmware.memory.size() }

pub fn lay_out(firmware: Firmware) -> Layout {
  // For each mode, the first address that's clear of the levels placed so far.
  var floors = List.filled(firmware.modes.size, Floor { address: firmware.memory.start, top: none })
  var levels = List<Frames>()
  for level in 0..firmware.levels.size {
    var frames = place_entries(firmware, level, floors)
    place_callees(firmware, level, edit frames)
    raise_floors(firmware, level, frames, edit floors)
    levels.push(frames)
  }

  Layout { levels }
}

// An entry has to clear the lower levels only in the modes in which it can run.
fn place_entries(firmware: Firmware, level: Size, floors: [Floor]) -> Frames {
  var frames = Frames()
  for entry in firmware.levels[level].entries {
    for mode in entry.modes.list() {
      reserve(firmware, edit frames, entry.callee, BitSet.of([mode]), floors[mode])
    }
  }

  frames
}

// Callers come first, so a frame has its final address and modes by the time that its turn comes.
fn place_callees(firmware: Firmware, level: Size, edit frames: Frames) {
  for caller, function in firmware.functions {
    frame = frames.get(caller) else continue
    floor = Floor {
      address: frame.address + function.size,
      top: FrameId { level, function: caller },
    }

    caller_modes = copy frame.modes
    for call in function.calls {
      if not call.modes.has_any(caller_modes) { continue }
      var modes = copy call.modes
      modes.retain_all(caller_modes)
      reserve(firmware, edit frames, call.callee, modes, floor)
    }
  }
}

// Makes sure that the function has a frame that's active in these modes and isn't below the floor.
fn reserve(
  firmware: Firmware,
  edit frames: Frames,
  function: FunctionId,
  modes: BitSet,
  floor: Floor,
) {
  address = first_fit(firmware.functions[function], floor.address)
  edit frame =
    frames.get_or_insert(function, Frame { address, modes: BitSet.new(), rests_on: floor.top })
  frame.modes.add_all(modes)
  if address > frame.address {
    frame.address = address
    frame.rests_on = floor.top
  }
}

// An empty frame isn't aligned, since its padding would push up the frames above it for nothing.
fn first_fit(function: Function, floor: Int) -> Int {
  if function.size == 0 { floor } else { floor.round_up(function.alignment) }
}

fn raise_floors(firmware: Firmware, level: Size, frames: Frames, edit floors: [Floor]) {
  for function, frame in frames {
    end = frame.address + firmware.functions[function].size
    for mode in frame.modes.list() {
      if end > floors[mode].address {
        floors[mode] = Floor { address: end, top: FrameId { level, function } }
      }
    }
  }
}
