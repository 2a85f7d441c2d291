import ./description
import ./layout { lay_out }

type Small = Int where 0 <= it <= 6

const outer = FrameId { level: 0, function: 0 }
const inner = FrameId { level: 0, function: 1 }

fn two_functions(outer_size: Int, inner_size: Int) -> Firmware {
  description.read("""
    memory 100 199
    function outer {outer_size}
    function inner {inner_size}
    start outer
    call outer -> inner
    """)
}

// The calls in between bring the two patterns into every relation, including being equal.
test "an overlap is reported at its first byte, and nothing else is" (
  outer_size: Small,
  inner_size: Small,
  outer_offset: Small,
  inner_offset: Small,
  calls_between: u8,
) {
  firmware = two_functions(outer_size, inner_size)
  var layout = lay_out(firmware)
  layout.levels[0][0].highest.address = 100 + outer_offset
  layout.levels[0][1].highest.address = 100 + inner_offset

  var machine = Machine(firmware, layout, 12)
  machine.enter(outer)
  machine.call_count += calls_between
  machine.enter(inner)
  machine.leave()

  first_shared = max(outer_offset, inner_offset)
  if first_shared < min(outer_offset + outer_size, inner_offset + inner_size) {
    expect machine.leave() fails Fault { function: "outer", problem: :overwritten(address), .. }
      and address == 100 + first_shared
  } else {
    machine.leave()
  }
}

test "a frame has to exist, and to lie within the total" {
  firmware = two_functions(2, 3)
  var layout = lay_out(firmware)
  var short = Machine(firmware, layout, 4)
  expect short.enter(inner) fails Fault { problem: :outside_total, .. }

  layout.levels[0][0].highest.address = 99
  _ = layout.levels[0].swap_remove(1)
  var machine = Machine(firmware, layout, 5)
  expect machine.enter(outer) fails Fault { problem: :outside_total, .. }
  expect machine.enter(inner) fails Fault { problem: :no_frame, .. }
}

expect "{Fault { function: "f", priority: 2, problem: :overwritten(16) }}"
  == "f at priority 2 had its byte at 0x0010 overwritten"
