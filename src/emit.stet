// Writes a layout's symbols out for a compiler or a linker to read.
import ./firmware { Firmware, hex }
import ./layout { Layout }
import ./symbols { Location, Symbol, have_same_role }

pub type Form = header | linker

// The word that begins every symbol.
pub type Prefix = Text
  where is_prefix(it), "has to be an ASCII letter, and then letters, digits or _"

pub const default_prefix: Prefix = "OVL"

fn is_prefix(word: Str) -> Bool {
  word.size > 0
    and word[0].is_letter()
    and word.bytes.all(c => c.is_letter() or c.is_digit() or c == '_')
}

// Fails if two functions' symbols would have the same name.
pub fn text(firmware: Firmware, layout: Layout, form: Form, prefix: Prefix) -> Text {
  var lines = definition(form, "{prefix}_START", hex(firmware.memory.start))
  lines.add(definition(form, "{prefix}_TOTAL", "{layout.total(firmware)}"))
  for group in symbols.by_function(firmware, layout) {
    if group.symbols.is_empty() {
      declared = firmware.functions[group.function].name
      lines.add("/* {declared} is never called, so it has no frame */\n")
    }

    for symbol in group.symbols { lines.add(symbol_line(form, prefix, symbol, group.name)) }
  }

  "/* Made by overlay. Do not edit. */\n" + match form {
    :header => "#ifndef {prefix}_H\n#define {prefix}_H\n{lines}#endif\n"
    :linker => lines
  }
}

fn symbol_line(form: Form, prefix: Str, symbol: Symbol, name: Str) -> Text {
  defined = identifier(prefix, symbol, name)
  match symbol {
    :size(bytes) | :alignment(bytes) => definition(form, defined, "{bytes}")
    :frame(location) | :only_frame(location) => definition(form, defined, hex(location.address))
    :selector(_) if form is :linker => ""
    :selector(locations) => definition(form, "{defined}(p)", selection(prefix, locations))
  }
}

fn identifier(prefix: Str, symbol: Symbol, name: Str) -> Text {
  claim result == spelled(prefix, symbol, name)

  "{prefix}_{tag(symbol)}_{name}"
}

// No tag has an underscore, so no function's name can make one symbol look like another.
fn tag(symbol: Symbol) -> Text {
  match symbol {
    :size(_) => "SIZE"
    :alignment(_) => "ALIGN"
    :frame(location) => "P{location.priority}"
    :only_frame(_) => "AT"
    :selector(_) => "FOR"
  }
}

fn selection(prefix: Str, locations: [Location]) -> Text {
  tests = locations.map(location => "(p) == {location.priority} ? {hex(location.address)} : ")
  "({tests.join("")}{prefix}_NO_FRAME)"
}

fn definition(form: Form, defined: Str, value: Str) -> Text {
  match form {
    :header => "#define {defined} {value}\n"
    :linker => "{defined} = {value};\n"
  }
}

// No two symbols are spelled alike, whether they're one function's or two functions'.
pub proof fn no_symbol_is_defined_twice(firmware: Firmware, layout: Layout, prefix: Str) {
  claim if symbols.by_function(firmware, layout) returns groups {
    every group_at, group in groups {
      every other_group_at, other_group in groups {
        every at, symbol in group.symbols {
          every other_at, other in other_group.symbols {
            (group_at, at) == (other_group_at, other_at)
              or spelled(prefix, symbol, group.name) != spelled(prefix, other, other_group.name)
          }
        }
      }
    }
  }

  spellings_differ(prefix)
}

// Nor is a function's symbol spelled like one that belongs to no function.
pub proof fn fixed_names_are_free(prefix: Str, symbol: Symbol, name: Str) {
  claim spelled(prefix, symbol, name) != prefix + "_START"
  claim spelled(prefix, symbol, name) != prefix + "_TOTAL"
  claim spelled(prefix, symbol, name) != prefix + "_H"
  claim spelled(prefix, symbol, name) != prefix + "_NO_FRAME"
}

spec fn spelled(prefix: [u8], symbol: Symbol, name: [u8]) -> [u8] {
  prefix + "_" + spelled_tag(symbol) + "_" + name
}

spec fn spelled_tag(symbol: Symbol) -> [u8] {
  match symbol {
    :size(_) => "SIZE"
    :alignment(_) => "ALIGN"
    :frame(location) => "P" + signed_decimal(location.priority)
    :only_frame(_) => "AT"
    :selector(_) => "FOR"
  }
}

proof fn spellings_differ(prefix: Str) {
  claim every one: (Symbol, Text) {
    every other: (Symbol, Text) {
      if spelled(prefix, one.0, one.1) == spelled(prefix, other.0, other.1) {
        have_same_role(one.0, other.0) and one.1 == other.1
      }
    }
  }
}
