import ./description
import ./layout { lay_out }
import ./sketch { Activation, Sketch }

test "the chain shows padding, and says when no one mode runs it" {
  firmware = description.read("""
    modes x y
    function main 3
    function tick 4 align 4
    function log 2
    start main in x
    interrupt tick priority 5
    call tick -> log in y
    """)

  expect longest_chain(firmware, lay_out(firmware)).lines() == [
    "Chain that sets the total",
    "Padding  Bytes  Sum  Step",
    "      0      3    3  start main in x",
    "      1      4    8  interrupt tick priority 5",
    "      0      2   10    -> log in y",
    "No one mode runs all of this chain. A frame that modes share has just one address.",
    "",
  ]
}

// The map lists the empty handler at 2, above other, but in mode x it begins at 1.
test "an empty frame adds nothing to the chain's sum, wherever the map lists it" {
  firmware = description.read("""
    modes x y
    function handler 0
    function work 1 align 2
    function other 2
    start handler in x
    start other in y
    interrupt handler priority 1
    call handler -> work in x
    """)

  expect longest_chain(firmware, lay_out(firmware)).lines()[2..] == [
    "      0      0    0  start handler in x",
    "      0      1    1    -> work in x",
    "      0      0    1  interrupt handler priority 1",
    "      1      1    3    -> work in x",
    "",
  ]
}

test "frames that touch aren't drawn in the same column" {
  expect picture(0, 8, 80) == "###............................."
  expect picture(8, 72, 80) == "...#############################"
}

test "a tiny frame is drawn as a line, and an empty one not at all" {
  expect picture(999, 1, 1000) == "...............................#"
  expect picture(998, 1, 1000) == "...............................|"
  expect picture(0, 0, 0) == "................................"
}

test "the printed map and total are those of the model" (sketch: Sketch) {
  firmware = description.read(sketch.text())
  text = memory_map(firmware, lay_out(firmware))
  lines = text.lines()
  running = sketch.modes_that_run()
  var printed = Map<Activation, Int>(), end = sketch.start()
  for line in lines.filter(line => line.starts_with("0x")) {
    words = line.words().list()
    [first, last, bytes, _, priority, name, ..] = words else panic("a short row")
    activation = Activation { priority: number(priority), function: number(name[1..]) }
    size = sketch.size(activation.function)
    address = first[2..].parse_digits(16) else panic("not an address")

    expect not printed.has(activation) and number(bytes) == size
    expect last == if size == 0 { "-" } else { "0x{(address + size - 1).hex(4)}" }
    modes = running[activation]
    expect words[6..].join(" ") == if modes == "a b c" { "(all)" } else { modes }
    printed[activation] = address
    if size > 0 { end = max(end, address + size) }
  }

  expect printed == sketch.lowest_addresses()
  expect printed.values().is_sorted()
  expect lines.filter(line => line.starts_with("Total")) == [total_between(sketch.start(), end)]
}

fn total_between(start: Int, end: Int) -> Text {
  if end == start { return "Total: 0 bytes" }
  count = if end - start == 1 { "1 byte" } else { "{end - start} bytes" }
  "Total: {count}, from 0x{start.hex(4)} to 0x{(end - 1).hex(4)}"
}

test "the map names just the functions that no stack has" (sketch: Sketch) {
  firmware = description.read(sketch.text())
  text = memory_map(firmware, lay_out(firmware))
  printed = text.lines().filter(line => line.starts_with("Never"))
  names = sketch.never_called().map(function => "f{function}")
  if names.is_empty() {
    expect printed.is_empty()
  } else {
    expect printed == ["Never called, so no frame: {names.join(" ")}"]
  }
}

test "each row of the printed chain is a line of the description, and they add up" (
  sketch: Sketch,
) {
  firmware = description.read(sketch.text())
  text = longest_chain(firmware, lay_out(firmware))
  addresses = sketch.lowest_addresses()
  var chain = List<Activation>(), end = sketch.start()
  for line in text.lines().filter(line => line.starts_with(" ")) {
    words = line.words().list()
    modes_at = words.find("in") else words.size
    (activation, modes) = match words[3..modes_at] {
      ["start", name] => entry_row(sketch, name, 0)
      ["interrupt", name, "priority", priority] => entry_row(sketch, name, number(priority))
      ["->", name] => call_row(sketch, chain[chain.size - 1], name)
      else => panic("not a step")
    }

    expect words[modes_at..].join(" ") == if modes == "a b c" { "" } else { "in {modes}" }
    size = sketch.size(activation.function)
    address = if size == 0 { end } else { addresses[activation] }
    expect end + number(words[0]) == address
    expect number(words[1]) == size
    end = address + size
    expect number(words[2]) == end - sketch.start()
    chain.push(activation)
  }

  expect end == addresses.map((frame, address) => address + sketch.size(frame.function)).max()
  expect text.contains("No one mode") == not (chain.is_empty() or sketch.stacks().has(chain))
}

// These return the frame that a row names, and the modes in which the model can take that step.
fn entry_row(sketch: Sketch, name: Str, priority: Int) -> (Activation, Text) {
  entry = Activation { priority, function: number(name[1..]) }
  (entry, sketch.modes_that_enter(entry))
}

fn call_row(sketch: Sketch, caller: Activation, name: Str) -> (Activation, Text) {
  callee = Activation { priority: caller.priority, function: number(name[1..]) }
  (callee, sketch.modes_that_call(caller.function, callee.function))
}

fn number(word: Str) -> Int { word.to_int() else panic("not a number") }
