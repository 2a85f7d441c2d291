// Translates the frames of firmware that was read from a sketch into the terms of the sketch's
// model.
import ./firmware { Firmware }
import ./layout { FrameId, Layout, lay_out }
import ./sketch { Activation }

pub fn activation_of(firmware: Firmware, id: FrameId) -> Activation {
  name = firmware.functions[id.function].name
  function = name[1..].to_int() else panic("a sketch's functions are named f0 to f5")
  Activation { priority: firmware.levels[id.level].priority, function }
}

// Every frame of the layout, by the activation that uses it.
pub fn frames_of(firmware: Firmware, layout: Layout) -> Map<Activation, FrameId> {
  var found = Map<Activation, FrameId>()
  for level, frames in layout.levels {
    for function, _ in frames {
      id = FrameId { level, function }
      found[activation_of(firmware, id)] = id
    }
  }

  found
}

// Lays the firmware out, and returns each frame's address.
pub fn addresses_of(firmware: Firmware) -> Map<Activation, Int> {
  layout = lay_out(firmware)
  var addresses = Map<Activation, Int>()
  for activation, id in frames_of(firmware, layout) {
    addresses[activation] = layout.frame(id).highest.address
  }

  addresses
}
