import ./description
import ./layout { lay_out }
import ./sketch { Activation, Sketch }

test "the chain shows padding, and says when no one mode runs it" {
  firmware = description.read("""
    modes x y
    function main 3
    function tick 4 align 4
    function log 2
    start main in x
    interrupt tick priority 5
    call tick -> log in y
    """)

  expect longest_chain(firmware, lay_out(firmware)).lines() == [
    "Chain that sets the total",
    "Padding  Bytes  Sum  Step",
    "      0      3    3  start main in x",
    "      1      4    8  interrupt tick priority 5",
    "      0      2   10    -> log in y",
    "No one mode runs all of this chain. A frame that modes share has just one address.",
    "",
  ]
}

test "frames that touch aren't drawn in the same column" {
  expect picture(0, 8, 80) == "###............................."
  expect picture(8, 72, 80) == "...#############################"
}

test "a tiny frame is drawn as a line, and an empty one not at all" {
  expect picture(999, 1, 1000) == "...............................#"
  expect picture(998, 1, 1000) == "...............................|"
  expect picture(0, 0, 0) == "................................"
}

test "the printed map and total are those of the model" (sketch: Sketch) {
  firmware = description.read(sketch.text())
  text = memory_map(firmware, lay_out(firmware))
  lines = text.lines()
  var printed = Map<Activation, Int>(), end = sketch.start()
  for line in lines.filter(line => line.starts_with("0x")) {
    [first, last, bytes, _, priority, name, ..] = line.words().list() else panic("a short row")
    activation = Activation { priority: number(priority), function: number(name[1..]) }
    size = sketch.size(activation.function)
    address = first[2..].parse_digits(16) else panic("not an address")

    expect not printed.has(activation) and number(bytes) == size
    expect last == if size == 0 { "-" } else { "0x{(address + size - 1).hex(4)}" }
    printed[activation] = address
    if size > 0 { end = max(end, address + size) }
  }

  expect printed == sketch.lowest_addresses()
  expect lines.any(line => line.starts_with("Total: {end - sketch.start()} byte"))
}

fn number(word: Str) -> Int { word.to_int() else panic("not a number") }
