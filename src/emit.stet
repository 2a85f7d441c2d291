// Writes a layout's symbols out for a compiler or a linker to read.
import ./firmware { Firmware }
import ./layout { Layout }
import ./report { hex }
import ./symbols { Location, Symbol }

pub type Form = header | linker

// The word that begins every symbol.
pub type Prefix = Text
  where is_prefix(it), "has to be an ASCII letter, and then letters, digits or _"

pub const default_prefix: Prefix = "OVL"

fn is_prefix(word: Str) -> Bool {
  word.size > 0
    and word[0].is_letter()
    and word.bytes.all(c => c.is_letter() or c.is_digit() or c == '_')
}

// Fails if two functions' symbols would have the same name.
pub fn text(firmware: Firmware, layout: Layout, form: Form, prefix: Prefix) -> Text {
  var lines = definition(form, "{prefix}_START", hex(firmware.memory.start))
  lines.add(definition(form, "{prefix}_TOTAL", "{layout.total(firmware)}"))
  for group in symbols.by_function(firmware, layout) {
    if group.symbols.is_empty() {
      declared = firmware.functions[group.function].name
      lines.add("/* {declared} is never called, so it has no frame */\n")
    }

    for symbol in group.symbols { lines.add(symbol_line(form, prefix, symbol, group.name)) }
  }

  "/* Made by overlay. Do not edit. */\n" + match form {
    :header => "#ifndef {prefix}_H\n#define {prefix}_H\n{lines}#endif\n"
    :linker => lines
  }
}

fn symbol_line(form: Form, prefix: Str, symbol: Symbol, name: Str) -> Text {
  defined = identifier(prefix, symbol, name)
  match symbol {
    :size(bytes) | :alignment(bytes) => definition(form, defined, "{bytes}")
    :frame(location) | :only_frame(location) => definition(form, defined, hex(location.address))
    :selector(_) if form is :linker => ""
    :selector(locations) => definition(form, "{defined}(p)", selection(prefix, locations))
  }
}

fn identifier(prefix: Str, symbol: Symbol, name: Str) -> Text { "{prefix}_{tag(symbol)}_{name}" }

// No tag has an underscore, so no function's name can make one symbol look like another.
fn tag(symbol: Symbol) -> Text {
  match symbol {
    :size(_) => "SIZE"
    :alignment(_) => "ALIGN"
    :frame(location) => "P{location.priority}"
    :only_frame(_) => "AT"
    :selector(_) => "FOR"
  }
}

fn selection(prefix: Str, locations: [Location]) -> Text {
  tests = locations.map(location => "(p) == {location.priority} ? {hex(location.address)} : ")
  "({tests.join("")}{prefix}_NO_FRAME)"
}

fn definition(form: Form, defined: Str, value: Str) -> Text {
  match form {
    :header => "#define {defined} {value}\n"
    :linker => "{defined} = {value};\n"
  }
}
