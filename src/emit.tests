import ./description
import ./layout { lay_out }
import ./sketch { Activation, Sketch, Switching }

fn emitted(input: Str, form: Form, prefix: Prefix = default_prefix) -> Text {
  firmware = description.read(input)
  text(firmware, lay_out(firmware), form, prefix)
}

test "the largest addresses and priorities are written in full, and numbers have no commas" {
  input = """
    memory 0xfffff000 0xffffffff
    function a 4096 align 4096
    interrupt a priority 0x7fffffffffffffff
    """

  expect emitted(input, :linker).lines() == [
    "/* Made by overlay. Do not edit. */",
    "OVL_START = 0xfffff000;",
    "OVL_TOTAL = 4096;",
    "OVL_SIZE_a = 4096;",
    "OVL_ALIGN_a = 4096;",
    "OVL_P9223372036854775807_a = 0xfffff000;",
    "OVL_AT_a = 0xfffff000;",
  ]
}

test "functions that are named like symbols don't make one be defined twice" {
  names = ["H", "START", "TOTAL", "NO_FRAME", "FRAME", "a", "_a", "0_a", "SIZE_a", "P1_a", "p"]
  lines = names.map(name => {
    "function {name} 1\ninterrupt {name} priority 1\ninterrupt {name} priority 10\n"
  })

  header = emitted(lines.join(""), :header)
  var defined = Set<Text>()
  for line in header.lines() {
    if line.words().list() is ["#define", symbol, ..] { expect defined.add(symbol.cut('(').0) }
  }

  expect defined.size == 3 + 5 * names.size and not defined.has("OVL_NO_FRAME")
}

test "the symbols are those of the model" (sketch: Sketch, form: Form) {
  expect emitted(sketch.text(), form) == expected_text(sketch, form)
}

test "with switches, the symbols are those of the model that's edited by hand" (
  switching: Switching,
  form: Form,
) {
  expect emitted(switching.text(), form) == expected_text(switching.by_hand(), form)
}

test "a prefix replaces every OVL that the command adds" (sketch: Sketch, form: Form) {
  expect emitted(sketch.text(), form, "c_2") == expected_text(sketch, form).replace("OVL", "c_2")
}

test "a prefix leaves an OVL in a function's name alone" {
  expect emitted("function OVL_a 0\nfunction OVL_b 1\nstart OVL_a", :linker, "x").lines()[3..]
    == ["x_SIZE_OVL_a = 0;", "/* OVL_b is never called, so it has no frame */"]
}

// The model writes a header, and gets the linker's form by rewriting that.
fn expected_text(sketch: Sketch, form: Form) -> Text {
  header = expected_header(sketch)
  if form is :header { return header }

  var script = ""
  for line in header.lines() {
    match line.words().list() {
      ["/*", ..] => script.add("{line}\n")
      ["#define", symbol, number] => script.add("{symbol} = {number};\n")
      else => {}
    }
  }

  script
}

fn expected_header(sketch: Sketch) -> Text {
  addresses = sketch.lowest_addresses()
  never_called = sketch.never_called()
  var end = sketch.start()
  for frame, address in addresses { end = max(end, address + sketch.size(frame.function)) }

  var header = "/* Made by overlay. Do not edit. */\n#ifndef OVL_H\n#define OVL_H\n"
  header.add("#define OVL_START 0x{sketch.start().hex(4)}\n")
  header.add("#define OVL_TOTAL {end - sketch.start()}\n")
  for function in 0..=5 {
    header.add(
      if never_called.has(function) {
        "/* f{function} is never called, so it has no frame */\n"
      } else {
        expected_defines(sketch, addresses, function)
      }
    )
  }

  header + "#endif\n"
}

fn expected_defines(sketch: Sketch, addresses: Map<Activation, Int>, function: Int) -> Text {
  var defines = "#define OVL_SIZE_f{function} {sketch.size(function)}\n"
  if sketch.size(function) == 0 { return defines }

  defines.add("#define OVL_ALIGN_f{function} {sketch.alignment(function)}\n")
  var found = List<Int>(), tests = ""
  for priority in 0..=2 {
    address = addresses.get(Activation { priority, function }) else continue
    defines.add("#define OVL_P{priority}_f{function} 0x{address.hex(4)}\n")
    tests.add("(p) == {priority} ? 0x{address.hex(4)} : ")
    found.push(address)
  }

  if found is [only] { defines.add("#define OVL_AT_f{function} 0x{only.hex(4)}\n") }
  defines + "#define OVL_FOR_f{function}(p) ({tests}OVL_NO_FRAME)\n"
}
