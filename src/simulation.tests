import ./activations { frames_of }
import ./description
import ./layout { lay_out }
import ./machine { Fault }
import ./sketch { Activation, Sketch }

// Lays out a description, moves some of its frames, and returns what the simulation says.
fn verdict(text: Str, moves: [(Str, Int)]) -> Text {
  firmware = description.read(text)
  var layout = lay_out(firmware)
  for (name, address) in moves {
    id = firmware.functions.find_where(f => f.name == name) else panic("no such function")
    for edit frames in layout.levels {
      if edit frames.get(id) is some(frame) { frame.highest.address = address }
    }
  }

  _ = run(firmware, layout, layout.total(firmware)) catch e { return "{e}" }
  "intact"
}

const functions = "function a 4\nfunction b 4\nfunction c 4\nfunction d 4\n"

test "a callee that overlaps its second caller is caught" {
  text = functions + "start a\ncall a -> d b\ncall b -> d"
  expect verdict(text, []) == "intact"
  expect verdict(text, [("d", 7)]) == "b at priority 0 had its byte at 0x0007 overwritten"
}

test "an interrupt that overlaps the deepest call is caught, unless their modes differ" {
  text = functions + "modes x y\nstart a\ncall a -> b in y\ninterrupt c priority 1 in "
  expect verdict(text + "y", [("c", 7)]) == "b at priority 0 had its byte at 0x0007 overwritten"
  expect verdict(text + "x", [("c", 7)]) == "intact"
}

// A sweep reaches c from a first, and so never calls d while b is active.
test "an overlap on a path that a sweep skips is caught" {
  text = functions + "start a\ncall a -> c b\ncall b -> c\ncall c -> d"
  expect verdict(text, [("d", 4)]) == "b at priority 0 had its byte at 0x0004 overwritten"
}

// The empty function ends as high as b, but a sweep reaches it from a, while b isn't active.
test "a sweep interrupts the highest frame that has bytes, and not an empty one above it" {
  firmware = description.read(
    functions + """
      function empty 0
      start a
      call a -> empty b
      call b -> empty
      interrupt c priority 1
      """
  )

  var layout = lay_out(firmware)
  for _, edit frame in layout.levels[1] { frame.highest.address = 7 }
  var machine = Machine(firmware, layout, 12)
  expect sweep_mode(firmware, layout, edit machine, 0) fails Fault { function: "b", .. }
}

test "a total that's a byte too large or too small is caught" {
  firmware = description.read(functions + "start a\ncall a -> b")
  layout = lay_out(firmware)
  expect run(firmware, layout, 9) fails WrongTotal { reported: 9, used: 8 }
  expect run(firmware, layout, 7) fails Fault { function: "b", problem: :outside_total, .. }
}

test "every layout passes its own check" (sketch: Sketch) {
  expect verdict(sketch.text(), []) == "intact"
}

fn move_frame(edit layout: Layout, id: FrameId, address: Int) {
  layout.levels[id.level][id.function].highest.address = address
}

// Gives each frame bytes of its own, except that the last byte of `lower` is the first of `upper`.
// Returns what the simulation says, and what it ought to say if it makes both active.
fn plant_overlap(sketch: Sketch, lower: Activation, upper: Activation) -> (Text, Text) {
  firmware = description.read(sketch.text())
  var layout = lay_out(firmware)
  shared = sketch.start() + sketch.size(lower.function) - 1
  var free = shared + sketch.size(upper.function)
  for activation, id in frames_of(firmware, layout) {
    if activation == lower {
      move_frame(edit layout, id, sketch.start())
    } else if activation == upper {
      move_frame(edit layout, id, shared)
    } else if sketch.size(activation.function) == 0 {
      move_frame(edit layout, id, sketch.start())
    } else {
      move_frame(edit layout, id, free)
      free += sketch.size(activation.function)
    }
  }

  damage =
    "f{lower.function} at priority {lower.priority} had its byte at 0x{shared.hex(4)} overwritten"
  _ = run(firmware, layout, layout.total(firmware)) catch e { return ("{e}", damage) }
  ("intact", damage)
}

// Every pair of frames with any bytes, the one that would have to begin first on the left.
fn pairs_of(sketch: Sketch) -> List<(Activation, Activation)> {
  frames = sketch.modes_that_run()
    .keys()
    .filter(frame => sketch.size(frame.function) > 0)
    .sorted_by(frame => (frame.priority, frame.function))
  var pairs = List<(Activation, Activation)>()
  for at, upper in frames {
    for lower in frames[..at] { pairs.push((lower, upper)) }
  }

  pairs
}

fn are_active_together(stacks: [List<Activation>], lower: Activation, upper: Activation) -> Bool {
  stacks.any(stack => stack.has(lower) and stack.has(upper))
}

fn expect_every_overlap_is_judged(sketch: Sketch) {
  stacks = sketch.stacks()
  for (lower, upper) in pairs_of(sketch) {
    (said, damage) = plant_overlap(sketch, lower, upper)
    expected = if are_active_together(stacks, lower, upper) { damage } else { "intact" }
    expect (lower, upper, said) == (lower, upper, expected)
  }
}

// f4 has a frame at all three priorities, and f1 and f2 are two ways to reach f3.
test "an overlap of any two frames of three levels is caught, if they can be active together" {
  expect_every_overlap_is_judged(
    Sketch.of(
      [(0, 1, :always), (0, 2, :always), (1, 3, :always), (2, 3, :always), (3, 4, :always)],
      [(0, 0, :always), (3, 1, :always), (5, 1, :always), (4, 2, :always)],
    )
  )
}

test "an overlap of any two frames is caught, unless their modes keep them apart" {
  expect_every_overlap_is_judged(
    Sketch.of(
      [(0, 1, :a), (0, 2, :b_or_c), (1, 4, :always), (2, 4, :b), (3, 4, :a_or_c)],
      [(0, 0, :always), (3, 1, :a_or_c), (4, 2, :b), (5, 2, :a)],
    )
  )
}

// The interrupt runs only in mode b, and the only call of f1 is made in mode a.
test "an interrupt that overlaps a function whose calls are all in other modes is caught" {
  expect_every_overlap_is_judged(
    Sketch.of([(0, 1, :always), (0, 2, :always), (1, 3, :a)], [(0, 0, :always), (4, 1, :b)])
  )
}

// The random stacks may miss a rare pair in a dense sketch, so that's asked only of the tests
// above.
test "an overlap with a caller is always caught, and a harmless one never is" (
  sketch: Sketch,
  choice: u16,
) {
  stacks = sketch.stacks()
  var calls = Set<(Activation, Activation)>()
  for stack in stacks {
    if stack.last_items(2) is [caller, callee] and caller.priority == callee.priority {
      calls.add((caller, callee))
    }
  }

  pairs = pairs_of(sketch)
  if pairs.is_empty() { return }
  (lower, upper) = pairs[choice % pairs.size]
  (said, damage) = plant_overlap(sketch, lower, upper)
  if calls.has((lower, upper)) {
    expect said == damage
  } else if not are_active_together(stacks, lower, upper) {
    expect said == "intact"
  } else {
    expect said == damage or said == "intact"
  }
}

test "an interrupt's frame that overlaps the highest byte beneath it is always caught" (
  sketch: Sketch,
  choice: u16,
) {
  mode = "abc"[choice % 3]
  running = Set.of(sketch.stacks_in(mode).map(stack => stack[stack.size - 1])).keys()
  uppers = running.filter(frame => frame.priority > 0 and sketch.size(frame.function) > 0)
  if uppers.is_empty() { return }
  upper = uppers[choice / 3 % uppers.size]

  addresses = sketch.lowest_addresses()
  lowers = running.filter(frame => {
    frame.priority < upper.priority and sketch.size(frame.function) > 0
  })

  lower = lowers.max_by(frame => addresses[frame] + sketch.size(frame.function)) else return

  firmware = description.read(sketch.text())
  var layout = lay_out(firmware)
  total = layout.total(firmware)
  highest_byte = addresses[lower] + sketch.size(lower.function) - 1
  frames = frames_of(firmware, layout)
  move_frame(edit layout, frames[upper], highest_byte)

  expect run(firmware, layout, total) fails Fault { problem: :overwritten(_), .. }

  // It takes no luck, since the mode's sweep finds it without the random stacks.
  var machine = Machine(firmware, layout, total)
  expect sweep_mode(firmware, layout, edit machine, choice % 3) fails Fault {
    problem: :overwritten(_),
    ..,
  }
}

test "a sweep makes each call and entry that its mode allows, once" (sketch: Sketch) {
  firmware = description.read(sketch.text())
  layout = lay_out(firmware)
  for mode in 0..firmware.modes.size {
    for level, frames in layout.levels {
      var calls = copy firmware.levels[level].entries
      for function, frame in frames {
        if frame.modes.has(mode) { calls.extend(firmware.functions[function].calls) }
      }

      var machine = Machine(firmware, layout, layout.total(firmware))
      _ = sweep_level(firmware, edit machine, level, mode)
      expect machine.call_count == calls.count(call => call.modes.has(mode))
    }
  }
}

expect "{WrongTotal { reported: 9, used: 8 }}" == "the total is 9 bytes, but the calls used 8"
