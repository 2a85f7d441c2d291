import ./activations { activation_of }
import ./description
import ./layout { lay_out }
import ./sketch { Sketch }

fn names(firmware: Firmware, steps: [Step]) -> Text {
  steps.map(step => firmware.functions[step.id.function].name).join(" ")
}

const shared_helper = """
  modes x y
  function main 1
  function deep 100
  function helper 1
  function leaf 50
  start main
  call main -> helper
  call main -> deep in x
  call deep -> helper
  """

test "the chain takes the longest way to the highest frame" {
  firmware = description.read(shared_helper + "\ncall helper -> leaf")
  steps = behind_total(firmware, lay_out(firmware))
  expect names(firmware, steps) == "main deep helper leaf" and not mixes_modes(steps)
}

test "a chain can pass from one mode to another, through a frame that they share" {
  firmware = description.read(shared_helper + "\ncall helper -> leaf in y")
  steps = behind_total(firmware, lay_out(firmware))
  expect names(firmware, steps) == "main deep helper leaf" and mixes_modes(steps)
}

test "a chain keeps to one mode as it passes through an empty frame" {
  text = shared_helper.replace("helper 1", "helper 0")
  firmware = description.read(text + "\nfunction big 120\ncall helper -> big in y")
  steps = behind_total(firmware, lay_out(firmware))
  expect names(firmware, steps) == "main helper big" and not mixes_modes(steps)
  expect steps.all(step => step.padding == 0)
}

test "the chain's bytes add up to the total, and only alignment or `at` pads them" (
  sketch: Sketch,
) {
  firmware = description.read(sketch.text())
  placed = lay_out(firmware)
  var sum = 0
  for step in behind_total(firmware, placed) {
    function = activation_of(firmware, step.id).function
    if sketch.fixed_address(function) is some(address) and address >= sketch.start() + sum {
      expect sketch.start() + sum + step.padding == address
    } else {
      expect 0 <= step.padding < sketch.alignment(function)
    }

    sum += step.padding + sketch.size(function)
  }

  expect sum == placed.total(firmware)
}

test "each step can happen, and so can the whole chain unless it mixes modes" (sketch: Sketch) {
  firmware = description.read(sketch.text())
  steps = behind_total(firmware, lay_out(firmware))
  if steps.is_empty() { return }

  chain = steps.map(step => activation_of(firmware, step.id))
  stacks = sketch.stacks()
  expect stacks.has([chain[0]])
  for at in 1..chain.size {
    expect stacks.any(stack => stack.last_items(2) == chain[at - 1..at + 1])
    expect steps[at].is_entry == (chain[at].priority > chain[at - 1].priority)
  }

  expect mixes_modes(steps) == not stacks.has(chain)
}

const two_callers = """
  function main 8
  function program 10
  start main
  call main -> rom program
  call program -> rom

  """

test "a frame with an address follows the highest of its callers" {
  firmware = description.read(two_callers + "function rom 4 at 32\nmemory 0 255")
  steps = behind_total(firmware, lay_out(firmware))
  expect names(firmware, steps) == "main program rom" and steps[2].padding == 14
}

test "a frame that alignment puts at one address from two callers follows the first" {
  firmware = description.read(two_callers + "function rom 4 align 32")
  steps = behind_total(firmware, lay_out(firmware))
  expect names(firmware, steps) == "main rom" and steps[1].padding == 24
}

test "a handler with an address follows the highest frame that it interrupts in any mode" {
  firmware = description.read("""
    memory 0 255
    modes x y z
    function small 1
    function big 9
    function tick 4 at 32
    start small in x z
    start big in y
    interrupt tick priority 1
    """)

  steps = behind_total(firmware, lay_out(firmware))
  expect names(firmware, steps) == "big tick" and steps[1].padding == 23
}

test "the padding of a frame with an address is the room that's left beneath it" (sketch: Sketch) {
  firmware = description.read(sketch.text())
  addresses = sketch.lowest_addresses()
  stacks = sketch.stacks()
  for step in behind_total(firmware, lay_out(firmware)) {
    frame = activation_of(firmware, step.id)
    if sketch.fixed_address(frame.function) is none { continue }

    var end = sketch.start()
    for stack in stacks.filter(stack => stack.last() == frame) {
      for lower in stack[..stack.size - 1].filter(lower => sketch.size(lower.function) > 0) {
        end = max(end, addresses[lower] + sketch.size(lower.function))
      }
    }

    expect step.padding == addresses[frame] - end
  }
}
