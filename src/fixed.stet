// Finds out whether a layout has left each function with `at` at its address. The layout never puts
// such a frame any lower, but the frames beneath it can push it up.
import ./firmware { Firmware }
import ./layout { FrameId, Layout }
import ./report { hex }

// A function whose frame at this priority can't be at its address, and the frame that's in the way.
pub data Displaced {
  function: Text,
  priority: Int,
  address: Int,
  obstacle: Text,
  obstacle_priority: Int,
  obstacle_end: Int,
}

Displaced is Shown {
  fn text(self) -> Text {
    "`{@function}` can't be at {hex(@address)}: at priority {@priority} it has to lie above "
      + "`{@obstacle}` at priority {@obstacle_priority}, whose last byte is {hex(@obstacle_end - 1)}"
  }
}

// Fails if any frame isn't at its function's fixed address.
pub fn check(firmware: Firmware, layout: Layout) {
  id = first_displaced(firmware, layout) else return
  function = firmware.functions[id.function]
  obstacle = bytes_beneath(firmware, layout, id)
  fail Displaced {
    function: function.name,
    priority: firmware.levels[id.level].priority,
    address: function.fixed_address else panic("only a frame with an address can be displaced"),
    obstacle: firmware.functions[obstacle.function].name,
    obstacle_priority: firmware.levels[obstacle.level].priority,
    obstacle_end: layout.end(firmware, obstacle),
  }
}

// Lower levels and callers come first, so this one wasn't pushed up by another that's displaced.
fn first_displaced(firmware: Firmware, layout: Layout) -> FrameId? {
  for level, frames in layout.levels {
    for id, function in firmware.functions {
      address = function.fixed_address else continue
      if frames.get(id) is some(frame) and frame.highest.address != address {
        return FrameId { level, function: id }
      }
    }
  }

  none
}

// The frame that a displaced one rests on, looking through any that are empty.
fn bytes_beneath(firmware: Firmware, layout: Layout, displaced: FrameId) -> FrameId {
  var place = layout.levels[displaced.level][displaced.function].highest
  loop {
    below = place.rests_on else panic("an address is aligned, and isn't before the memory")
    if firmware.functions[below.function].size > 0 { return below }
    place = layout.levels[below.level][below.function].place(place.mode)
  }
}
