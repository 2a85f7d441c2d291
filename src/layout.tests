import ./activations { addresses_of }
import ./description
import ./sketch { Sketch }

// Lays out a description, and lists each frame as NAME@PRIORITY=ADDRESS.
fn placed(text: Str) -> Text {
  firmware = description.read(text)
  var lines = List<Text>()
  for level, frames in lay_out(firmware).levels {
    priority = firmware.levels[level].priority
    for id, frame in frames {
      lines.push("{firmware.functions[id].name}@{priority}={frame.highest.address}")
    }
  }

  lines.sorted().join(" ")
}

const functions = "function a 4\nfunction b 10\nfunction c 3\nfunction d 1\n"

test "siblings share bytes, and a callee clears its deepest caller" {
  expect placed(functions + "start a\ncall a -> b c\ncall c -> d\ncall b -> d")
    == "a@0=0 b@0=4 c@0=4 d@0=14"
}

test "an interrupt clears the lower priorities, and shares with its own" {
  expect placed(
    functions + """
      start a
      interrupt d priority 9
      interrupt b priority 2
      interrupt c priority 2
      """
  ) == "a@0=0 b@2=4 c@2=4 d@9=14"
}

test "a function that two levels reach has a frame for each" {
  expect placed(functions + "start a\ninterrupt c priority 1\ncall a -> b\ncall c -> b")
    == "a@0=0 b@0=4 b@1=17 c@1=14"
}

test "an interrupt shares bytes with the code of another mode" {
  expect placed(functions + "modes x y\nstart a\ncall a -> b in x\ninterrupt c priority 1 in y")
    == "a@0=0 b@0=4 c@1=4"
}

test "a call counts only in the modes in which its caller can run" {
  expect placed(functions + "modes x y\nstart a\ncall a -> b in x\ncall b -> c in y")
    == "a@0=0 b@0=4"
}

test "a frame is aligned unless it's empty" {
  expect placed("""
    function a 1
    function empty 0 align 64
    function b 2 align 4
    start a
    call a -> empty
    call empty -> b
    """)
    == "a@0=0 b@0=4 empty@0=1"
}

test "alignment is of the address, and not of the offset in the memory" {
  expect placed("memory 0x101 0x1ff\nfunction a 1 align 4\nstart a") == "a@0=260"
}

test "callees and interrupts go above a fixed address, and others can use the gap beneath it" {
  expect placed(
    functions
      + "memory 0 255\n"
      + "function rom 2 at 20\nstart a\ncall a -> rom b\ncall rom -> c\ninterrupt d priority 1"
  ) == "a@0=0 b@0=4 c@0=22 d@1=25 rom@0=20"
}

test "there can be more modes than a word has bits" {
  modes = List.filled_by(200, n => "m{n}").join(" ")
  expect placed(
    functions + """
      modes {modes}
      start a in m1
      start b in m199
      interrupt c priority 1 in m1 m135
      interrupt d priority 2 in m199
      """
  ) == "a@0=0 b@0=0 c@1=4 d@2=10"
}

test "no byte belongs to two frames of one stack" (sketch: Sketch) {
  found = addresses_of(description.read(sketch.text()))
  for stack in sketch.stacks() {
    var used = Set<Int>()
    for activation in stack {
      for offset in 0..sketch.size(activation.function) {
        expect not used.has(found[activation] + offset)
        used.add(found[activation] + offset)
      }
    }
  }
}

test "only what can run has a frame, and each is as low as it can be" (sketch: Sketch) {
  expect addresses_of(description.read(sketch.text())) == sketch.lowest_addresses()
}

test "the total reaches the highest byte that any stack uses" (sketch: Sketch) {
  firmware = description.read(sketch.text())
  var bytes_used = 0
  for activation, address in addresses_of(firmware) {
    for offset in 0..sketch.size(activation.function) {
      bytes_used = max(bytes_used, address + offset + 1 - sketch.start())
    }
  }

  expect lay_out(firmware).total(firmware) == bytes_used
}
