import ./description
import ./layout { lay_out }
import ./machine { Fault }
import ./sketch { Sketch }

// Lays out a description, moves some of its frames, and returns what the simulation says.
fn verdict(text: Str, moves: [(Str, Int)]) -> Text {
  firmware = description.read(text)
  var layout = lay_out(firmware)
  for (name, address) in moves {
    id = firmware.functions.find_where(f => f.name == name) else panic("no such function")
    for edit frames in layout.levels {
      if edit frames.get(id) is some(frame) { frame.address = address }
    }
  }

  _ = run(firmware, layout, layout.total(firmware)) catch e { return "{e}" }
  "intact"
}

const functions = "function a 4\nfunction b 4\nfunction c 4\nfunction d 4\n"

test "a callee that overlaps its second caller is caught" {
  text = functions + "start a\ncall a -> d b\ncall b -> d"
  expect verdict(text, []) == "intact"
  expect verdict(text, [("d", 7)]) == "b at priority 0 had its byte at 0x0007 overwritten"
}

test "an interrupt that overlaps the deepest call is caught, unless their modes differ" {
  text = functions + "modes x y\nstart a\ncall a -> b in y\ninterrupt c priority 1 in "
  expect verdict(text + "y", [("c", 7)]) == "b at priority 0 had its byte at 0x0007 overwritten"
  expect verdict(text + "x", [("c", 7)]) == "intact"
}

// A sweep reaches c from a first, and so never calls d while b is active.
test "an overlap on a path that a sweep skips is caught" {
  text = functions + "start a\ncall a -> c b\ncall b -> c\ncall c -> d"
  expect verdict(text, [("d", 4)]) == "b at priority 0 had its byte at 0x0004 overwritten"
}

test "a total that's a byte too large or too small is caught" {
  firmware = description.read(functions + "start a\ncall a -> b")
  layout = lay_out(firmware)
  expect run(firmware, layout, 9) fails WrongTotal { reported: 9, used: 8 }
  expect run(firmware, layout, 7) fails Fault { function: "b", problem: :outside_total, .. }
}

test "every layout passes its own check" (sketch: Sketch) {
  expect verdict(sketch.text(), []) == "intact"
}
