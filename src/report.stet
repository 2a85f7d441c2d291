// Writes a layout out for an engineer to read.
import bitset { BitSet }
import unicode
import ./chain { Step }
import ./firmware { Firmware, hex }
import ./layout { FrameId, Layout }

// The number of columns in which the map draws the whole total.
const picture_width = 32

// Lists every frame by address, then the functions that have none, and then the total.
pub fn memory_map(firmware: Firmware, layout: Layout) -> Text {
  total = layout.total(firmware)
  var rows: List<List<Text>> = [
    ["First", "Last", "Bytes", "Overlay", "Priority", "Function", "Modes"],
  ]
  for id in by_address(firmware, layout) {
    function = firmware.functions[id.function]
    frame = layout.frame(id)
    rows.push([
      hex(frame.highest.address),
      if function.size == 0 { "-" } else { hex(frame.highest.address + function.size - 1) },
      "{function.size}",
      picture(frame.highest.address - firmware.memory.start, function.size, total),
      "{firmware.levels[id.level].priority}",
      function.name,
      if is_every_mode(firmware, frame.modes) {
        "(all)"
      } else {
        mode_names(firmware, frame.modes)
      },
    ])
  }

  var text = "Memory map\n"
  text.add(unicode.format_table(rows, [:right, :right, :right, :left, :right]))
  unreached = unreached_names(firmware, layout)
  if not unreached.is_empty() {
    text.add("Never called, so no frame: {unreached.join(" ")}\n")
  }

  text.add("\n{total_line(firmware.memory.start, total)}\n\n")
  text
}

fn total_line(start: Int, total: Int) -> Text {
  if total == 0 { return "Total: 0 bytes" }
  "Total: {total.with_noun("byte")}, from {hex(start)} to {hex(start + total - 1)}"
}

// Lists the calls and interrupts that the total comes from, with a running sum of their bytes.
pub fn longest_chain(firmware: Firmware, layout: Layout) -> Text {
  steps = chain.behind_total(firmware, layout)
  if steps.is_empty() { return "" }

  var rows: List<List<Text>> = [["Padding", "Bytes", "Sum", "Step"]]
  var sum = 0
  for step in steps {
    size = firmware.functions[step.id.function].size
    sum += step.padding + size
    rows.push(["{step.padding}", "{size}", "{sum}", describe(firmware, step)])
  }

  var text = "Chain that sets the total\n" + unicode.format_table(rows, [:right, :right, :right])
  if chain.mixes_modes(steps) {
    text.add("No one mode runs all of this chain. A frame that modes share has just one address.\n")
  }

  text + "\n"
}

fn describe(firmware: Firmware, step: Step) -> Text {
  name = firmware.functions[step.id.function].name
  priority = firmware.levels[step.id.level].priority
  action = if not step.is_entry {
    "  -> {name}"
  } else if priority == 0 {
    "start {name}"
  } else {
    "interrupt {name} priority {priority}"
  }

  if is_every_mode(firmware, step.modes) { return action }
  "{action} in {mode_names(firmware, step.modes)}"
}

pub fn shortage(firmware: Firmware, layout: Layout) -> Text {
  needed = layout.total(firmware).with_noun("byte")
  "the frames need {needed}, but the memory has only {firmware.memory.size().with_commas()}"
}

fn by_address(firmware: Firmware, layout: Layout) -> List<FrameId> {
  var ids = List<FrameId>()
  for level, frames in layout.levels {
    for function, _ in frames { ids.push(FrameId { level, function }) }
  }

  ids.sorted_by(id => {
    (layout.frame(id).highest.address, id.level, firmware.functions[id.function].name[..])
  })
}

fn unreached_names(firmware: Firmware, layout: Layout) -> List<Text> {
  var names = List<Text>()
  for id, function in firmware.functions {
    if not layout.levels.any(frames => frames.has(id)) { names.push(function.name) }
  }

  names.sorted()
}

// Both ends round down, so that frames which only touch don't seem to overlap. A frame that's too
// small to fill a column is drawn as a line.
fn picture(offset: Int, size: Int, total: Int) -> Text {
  if size == 0 { return ".".repeat(picture_width) }
  first = offset * picture_width / total
  end = (offset + size) * picture_width / total
  bar = if end > first { "#".repeat(end - first) } else { "|" }
  (".".repeat(first) + bar).pad_end(picture_width, '.')
}

fn is_every_mode(firmware: Firmware, modes: BitSet) -> Bool { modes.count() == firmware.modes.size }

fn mode_names(firmware: Firmware, modes: BitSet) -> Text {
  modes.list().map(mode => firmware.modes[mode]).join(" ")
}
