import ./activations { addresses_of }
import ./description
import ./layout { lay_out }
import ./sketch { Sketch, Switching }

// Returns the message that a description's addresses are refused with.
fn verdict_on(text: Str) -> Text {
  firmware = description.read(text)
  check(firmware, lay_out(firmware)) catch e { return "{e}" }
  "kept"
}

// Does the same for a description that lacks only its `memory` line.
fn verdict(lines: Str) -> Text { verdict_on("memory 0 255\n{lines}") }

test "a caller may end just below the address, but not on it" {
  lines = "function rom 4 at 8\nstart main\ncall main -> rom\n"
  expect verdict(lines + "function main 8") == "kept"
  expect verdict(lines + "function main 9")
    == "`rom` can't be at 0x0008: at priority 0 it has to lie above `main` at priority 0, "
      + "whose last byte is 0x0008"
}

test "a handler's address has to clear what it interrupts, in the modes in which it can" {
  lines = "modes x y\nfunction main 9\nfunction tick 4 at 8\nstart main in x\n"
  expect verdict(lines + "interrupt tick priority 3 in y") == "kept"
  expect verdict(lines + "interrupt tick priority 3 in y\nswitch main to y")
    == "`tick` can't be at 0x0008: at priority 3 it has to lie above `main` at priority 0, "
      + "whose last byte is 0x0008"
}

test "a function with an address can run at two priorities only in different modes" {
  lines = "modes x y\nfunction rom 4 at 8\nstart rom in x\n"
  expect verdict(lines + "interrupt rom priority 1 in y") == "kept"
  expect verdict(lines + "interrupt rom priority 1")
    == "`rom` can't have one address: it can be active at priorities 0 and 1 together"
}

test "the two priorities that are named share a mode, whatever lies between or below them" {
  expect verdict("""
    modes x y z
    function rom 4 at 8
    interrupt rom priority 30 in y
    interrupt rom priority 20 in z
    interrupt rom priority 10 in y
    start rom in x
    """)
    == "`rom` can't have one address: it can be active at priorities 10 and 30 together"
}

// No address would do here either, since `log` has one address in both modes.
test "a function isn't said to be active twice when only a frame that modes share links the two" {
  expect verdict("""
    modes x y
    function rom 4 at 8
    function log 2
    start rom in x
    call rom -> log in x
    start log in y
    interrupt rom priority 1 in y
    """)
    == "`rom` can't be at 0x0008: at priority 1 it has to lie above `log` at priority 0, "
      + "whose last byte is 0x000d"
}

test "a callee can't be below its caller, even if they'd share no byte" {
  expect verdict("function a 4 at 64\nfunction b 4 at 0\nstart a\ncall a -> b")
    == "`b` can't be at 0x0000: at priority 0 it has to lie above `a` at priority 0, "
      + "whose last byte is 0x0043"
}

test "functions that are never active together may have one address" {
  expect verdict("function a 4 at 0\nfunction b 4 at 0\nfunction c 4 at 0\nstart a\nstart b")
    == "kept"
}

// The map would list the empty function above big, but in mode y it's above small.
test "the frame that's in the way has bytes, and is in the right mode" {
  expect verdict("""
    modes x y
    function big 20
    function small 5
    function empty 0
    function rom 4 at 4
    start big in x
    start small in y
    call big -> empty
    call small -> empty
    call empty -> rom in y
    """)
    == "`rom` can't be at 0x0004: at priority 0 it has to lie above `small` at priority 0, "
      + "whose last byte is 0x0004"
}

test "a frame that's only pushed up by another displaced one isn't named" {
  expect verdict("""
    function tick 4 at 12
    function leaf 4 at 8
    function rom 4 at 4
    function main 5
    interrupt tick priority 1
    start main
    call main -> leaf rom
    call rom -> leaf
    """)
    .starts_with("`rom` can't")
}

// The true refusals for a function with `at` that's on one of the model's stacks twice.
fn reentries(sketch: Sketch) -> Set<Text> {
  var messages = Set<Text>()
  for stack in sketch.stacks() {
    for at, upper in stack {
      if sketch.fixed_address(upper.function) is none { continue }
      for lower in stack[..at].filter(lower => lower.function == upper.function) {
        messages.add(
          "`f{upper.function}` can't have one address: "
            + "it can be active at priorities {lower.priority} and {upper.priority} together"
        )
      }
    }
  }

  messages
}

// The input is the sketch's text, or else has switches that call for the sketch.
fn expect_verdict_of_model(input: Str, sketch: Sketch) {
  message = verdict_on(input)
  expect (message == "kept") == sketch.can_keep_addresses()

  reasons = reentries(sketch)
  if not reasons.is_empty() {
    expect reasons.has(message)
    return
  }

  if message != "kept" {
    expect message.contains("can't be at")
    return
  }

  for activation, address in addresses_of(description.read(input)) {
    if sketch.fixed_address(activation.function) is some(fixed) { expect address == fixed }
  }
}

test "addresses are kept whenever the model can keep them, and otherwise refused" (sketch: Sketch) {
  expect_verdict_of_model(sketch.text(), sketch)
}

test "with switches, addresses are judged as in the model that's edited by hand" (
  switching: Switching,
) {
  expect_verdict_of_model(switching.text(), switching.by_hand())
}
