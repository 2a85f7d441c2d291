// Refuses a layout that hasn't left each function with `at` at its address. The layout never puts
// such a frame any lower, but the frames beneath it can push it up, and then it's *displaced*.
//
// There are two refusals. A `Reentry`, from reentry.stet, says that no address would do. Otherwise
// the address is `TooLow`. proofs/refusals.stet shows that both are deserved.
import ./firmware { Firmware, hex }
import ./layout { FrameId, Layout }
import ./proofs/guarantees { address_of }
import ./reentry { Reentry, first_reentry, has_no_reentry, names_a_reentry }

// A function whose frame at this priority can't be at its address, and the frame that's in the way.
pub data TooLow {
  function: Text,
  priority: Int,
  address: Int,
  obstacle: Text,
  obstacle_priority: Int,
  obstacle_end: Int,
}

TooLow is Shown {
  fn text(self) -> Text {
    "`{@function}` can't be at {hex(@address)}: at priority {@priority} it has to lie above "
      + "`{@obstacle}` at priority {@obstacle_priority}, whose last byte is {hex(@obstacle_end - 1)}"
  }
}

pub fn check(firmware: Firmware, layout: Layout) {
  claim succeeds == keeps_addresses(firmware, layout)

  // Nobody is told to look for a higher address while there's a reentry.
  claim if fails TooLow { .. } { has_no_reentry(firmware, layout) }
  claim if fails Reentry(named) { names_a_reentry(firmware, layout, named) }

  // A reentry always displaces a frame, so this alone decides whether to refuse.
  if first_displaced(firmware, layout) is some(displaced) {
    match first_reentry(firmware, layout) {
      some(found) => fail found
      none => fail too_low(firmware, layout, displaced)
    }
  }
}

// Lower levels and callers come first, so this one wasn't pushed up by another that's displaced.
fn first_displaced(firmware: Firmware, layout: Layout) -> FrameId? {
  claim if result is some(id) {
    is_displaced(firmware, layout, id)
  } else {
    keeps_addresses(firmware, layout)
  }

  for level, frames in layout.levels {
    for id, function in firmware.functions {
      address = function.fixed_address else continue
      if frames.get(id) is some(frame) and frame.highest.address != address {
        return FrameId { level, function: id }
      }
    }
  }

  none
}

fn too_low(firmware: Firmware, layout: Layout, displaced: FrameId) -> TooLow {
  function = firmware.functions[displaced.function]
  obstacle = bytes_beneath(firmware, layout, displaced)
  TooLow {
    function: function.name,
    priority: firmware.levels[displaced.level].priority,
    address: function.fixed_address else panic("only a frame with an address can be displaced"),
    obstacle: firmware.functions[obstacle.function].name,
    obstacle_priority: firmware.levels[obstacle.level].priority,
    obstacle_end: layout.end(firmware, obstacle),
  }
}

// The frame that a displaced one rests on, looking through any that are empty.
fn bytes_beneath(firmware: Firmware, layout: Layout, displaced: FrameId) -> FrameId {
  var place = layout.frame(displaced).highest
  loop {
    below = place.rests_on else panic("an address is aligned, and isn't before the memory")
    if firmware.functions[below.function].size > 0 { return below }
    place = layout.frame(below).place(place.mode)
  }
}

pub spec fn is_displaced(firmware: Firmware, layout: Layout, id: FrameId) -> Bool {
  firmware.functions.get(id.function) is some(function)
    and function.fixed_address is some(fixed)
    and address_of(layout, id) is some(address)
    and address != fixed
}

// Each frame of a function with `at` begins at just that address, at every priority.
pub spec fn keeps_addresses(firmware: Firmware, layout: Layout) -> Bool {
  every id: FrameId { not is_displaced(firmware, layout, id) }
}
