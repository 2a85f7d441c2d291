import ./description
import ./layout { lay_out }
import ./sketch { Sketch, activation_of }

fn names(firmware: Firmware, steps: [Step]) -> Text {
  steps.map(step => firmware.functions[step.id.function].name).join(" ")
}

const shared_helper = """
  modes x y
  function main 1
  function deep 100
  function helper 1
  function leaf 50
  start main
  call main -> helper
  call main -> deep in x
  call deep -> helper
  """

test "the chain takes the longest way to the highest frame" {
  firmware = description.read(shared_helper + "\ncall helper -> leaf")
  steps = behind_total(firmware, lay_out(firmware))
  expect names(firmware, steps) == "main deep helper leaf" and not mixes_modes(steps)
}

test "a chain can pass from one mode to another, through a frame that they share" {
  firmware = description.read(shared_helper + "\ncall helper -> leaf in y")
  steps = behind_total(firmware, lay_out(firmware))
  expect names(firmware, steps) == "main deep helper leaf" and mixes_modes(steps)
}

test "a chain keeps to one mode as it passes through an empty frame" {
  text = shared_helper.replace("helper 1", "helper 0")
  firmware = description.read(text + "\nfunction big 120\ncall helper -> big in y")
  steps = behind_total(firmware, lay_out(firmware))
  expect names(firmware, steps) == "main helper big" and not mixes_modes(steps)
  expect steps.all(step => step.padding == 0)
}

test "the chain's bytes add up to the total, and only alignment or `at` pads them" (
  sketch: Sketch,
) {
  firmware = description.read(sketch.text())
  placed = lay_out(firmware)
  var sum = 0
  for step in behind_total(firmware, placed) {
    function = activation_of(firmware, step.id).function
    if sketch.fixed_address(function) is some(address) and address >= sketch.start() + sum {
      expect sketch.start() + sum + step.padding == address
    } else {
      expect 0 <= step.padding < sketch.alignment(function)
    }

    sum += step.padding + sketch.size(function)
  }

  expect sum == placed.total(firmware)
}

test "each step can happen, and so can the whole chain unless it mixes modes" (sketch: Sketch) {
  firmware = description.read(sketch.text())
  steps = behind_total(firmware, lay_out(firmware))
  if steps.is_empty() { return }

  chain = steps.map(step => activation_of(firmware, step.id))
  stacks = sketch.stacks()
  expect stacks.has([chain[0]])
  for at in 1..chain.size {
    expect stacks.any(stack => stack.last_items(2) == chain[at - 1..at + 1])
    expect steps[at].is_entry == (chain[at].priority > chain[at - 1].priority)
  }

  expect mixes_modes(steps) == not stacks.has(chain)
}
