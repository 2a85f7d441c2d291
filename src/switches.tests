import random
import ./activations { addresses_of }
import ./description
import ./firmware { Firmware }
import ./sketch { Switching }

const declarations = """
  modes x y z
  function a 4
  function b 4
  function c 4
  function d 4

  """

// Lists every function, call and entry in order. With the same memory and modes, firmwares that
// have the same listing get the same report.
fn listing(firmware: Firmware) -> List<Text> {
  firmware.functions.map(f => {
    "{f.name} {f.size} {f.alignment} {f.fixed_address else -1} -> {show_calls(f.calls)}"
  }) + firmware.levels.map(level => "priority {level.priority} -> {show_calls(level.entries)}")
}

fn show_calls(calls: [Call]) -> Text {
  calls.map(call => "{call.callee} in {call.modes.list()}").join(", ")
}

fn expect_same(with_switches: Str, by_hand: Str) {
  expect listing(description.read(declarations + with_switches))
    == listing(description.read(declarations + by_hand))
}

test "of a line's callees, only one that leads to the switch gains its mode" {
  expect_same(
    "start a\ncall a -> b c in x\nswitch b to y",
    "start a\ncall a -> b in x y\ncall a -> c in x",
  )
}

test "a call that leads to the function gains nothing if its caller can't run in that mode" {
  lines = "start a\ncall a -> c in z\ncall c -> b in x\n"
  expect_same(lines + "call a -> b in x\nswitch b to y in x", lines + "call a -> b in x y")
}

test "of two lines for one call, only the one that allows the old mode gains the new" {
  lines = "start a\ncall a -> b in z\n"
  expect_same(lines + "call a -> b in x\nswitch b to y in x", lines + "call a -> b in x y")
}

test "a function switches at every priority at which it runs, and priorities needn't be in order" {
  expect_same(
    "interrupt a priority 9 in x\nstart a in x\ninterrupt b priority 5 in x\nswitch a to y",
    "interrupt a priority 9 in x y\nstart a in x y\ninterrupt b priority 5 in x y",
  )
}

test "a switch can lead to a call that leads to the next switch" {
  expect_same(
    "start a in x\ncall a -> b in y\ncall b -> c in z\nswitch b to z\nswitch a to y in x",
    "start a\ncall a -> b in y z\ncall b -> c in z",
  )
}

// The handler's call gains y as the main loop's, and then leads to a switch out of y.
test "a call that gains a mode at one priority has it at the others too" {
  lines = "start a in x\ninterrupt c priority 1 in x\ninterrupt a priority 2 in y\n"
  expect_same(
    lines + "call a -> b in x\nswitch c to y in x\nswitch b to z in y",
    "start a\ninterrupt c priority 1\ninterrupt a priority 2 in y z\ncall a -> b",
  )
}

test "a switch can lead through more modes than a word has bits" {
  modes = List.filled_by(200, n => "m{n}").join(" ")
  switches = List.filled_by(150, n => "switch a to m{n + 1} in m{n}\n").reversed().join("")
  firmware = description.read("modes {modes}\nfunction a 1\nstart a in m10\n{switches}")
  expect firmware.levels[0].entries[0].modes.list() == List.filled_by(141, n => n + 10)
}

// Puts each switch on a random line. The other lines keep their order.
fn read_with_switches(switching: Switching, seed: u64) -> Firmware {
  var lines: List<Text> = switching.sketch().text().lines().map(line => "{line}\n")
  var rng = random.new(seed)
  for switch in switching.switches { lines.insert(rng.below(lines.size + 1), switch.text()) }
  description.read(lines.join(""))
}

test "switches add just the modes that the model adds by hand" (switching: Switching, seed: u64) {
  by_hand = description.read(switching.by_hand().text())
  expect listing(read_with_switches(switching, seed)) == listing(by_hand)
}

// This one runs the firmware, and knows nothing of the rule by which calls gain modes.
test "whatever runs has bytes of its own, however often the mode is switched" (
  switching: Switching,
) {
  declared = switching.sketch()
  addresses = addresses_of(read_with_switches(switching, 0))
  for stack in declared.stacks_with(switching.switches) {
    var used = Set<Int>()
    for activation in stack {
      expect addresses.has(activation)
      for offset in 0..declared.size(activation.function) {
        expect used.add(addresses[activation] + offset)
      }
    }
  }
}
