// Decides which symbols a firmware's build gets for each function, and what they stand for.
import ./firmware { Firmware, FunctionId }
import ./fixed { keeps_addresses }
import ./layout { FrameId, Layout }
import ./proofs/guarantees { address_of }

// Where a function's frame is when it runs at this priority.
pub data Location { priority: Int, address: Int }

pub type Symbol =
  | size(Int)
  | alignment(Int)
  | frame(Location)
  | only_frame(Location)
  | selector(List<Location>)

// One function's symbols, which all end in `name`. A function that's never called has none.
pub data Group { function: FunctionId, name: Text, symbols: List<Symbol> }

// Two functions, as they were declared, whose symbols would both end in `name`.
pub data NameClash { first: Text, second: Text, name: Text }

NameClash is Shown {
  fn text(self) -> Text {
    "functions `{@first}` and `{@second}` would both be `{@name}` in symbols: rename one of them"
  }
}

// Returns a group for each function, sorted by name. Even a function without symbols can clash,
// since its code would pick up the other's frame.
pub fn by_function(firmware: Firmware, layout: Layout) -> List<Group> {
  // Each function has just one group, under its own name, and no two groups share a name.
  claim if succeeds {
    every id in 0..firmware.functions.size {
      any group in result { group.function == id }
    }
  }

  claim if succeeds {
    every group in result { is_named(firmware, group) }
  }

  claim if succeeds { have_rising_names(result) }

  // Every frame that has bytes has a symbol, and every symbol agrees with the map.
  claim if succeeds {
    every group in result { match_map(firmware, layout, group.function, group.symbols) }
  }

  // A function gets no symbol twice.
  claim if succeeds {
    every group in result { has_no_repeats(group.symbols) }
  }

  // Nothing is refused but two functions that really clash, and those are named.
  claim if fails {
    fails NameClash { first, second, .. } and names_a_clash(firmware, first, second)
  }

  var groups = List<Group>()
  for id, function in firmware.functions {
    invariant groups.size == id and every at, group in groups { group.function == at }
    invariant every group in groups { is_named(firmware, group) }

    symbols = symbols_of(firmware, layout, id)
    groups.push(Group { function: id, name: symbol_name(function.name), symbols })
  }

  groups.sort_by(group => group.name[..])
  for at in 1..groups.size {
    if groups[at - 1].name == groups[at].name {
      one = firmware.functions[groups[at - 1].function].name
      other = firmware.functions[groups[at].function].name
      fail NameClash { first: min(one, other), second: max(one, other), name: groups[at].name }
    }
  }

  groups
}

fn symbol_name(declared: Str) -> Text {
  claim result == underscored(declared)

  declared.replace(".", "_").replace(":", "_").replace("$", "_")
}

// Lists a function's frames, lowest priority first.
fn locations_of(firmware: Firmware, layout: Layout, function: FunctionId) -> List<Location> {
  claim lists_frames(firmware, layout, function, result)
  claim have_rising_priorities(result)

  var locations = List<Location>()
  for at, level in firmware.levels {
    invariant every location: Location {
      locations.has(location) == any lower in 0..at {
        is_at(firmware, layout, FrameId { level: lower, function }, location)
      }
    }

    frame = layout.find_frame(FrameId { level: at, function }) else continue
    locations.push(Location { priority: level.priority, address: frame.highest.address })
  }

  locations
}

fn symbols_of(firmware: Firmware, layout: Layout, id: FunctionId) -> List<Symbol> {
  claim match_map(firmware, layout, id, result)
  claim has_no_repeats(result)

  function = firmware.functions[id]
  locations = locations_of(firmware, layout, id)
  if locations.is_empty() { return [] }
  if function.size == 0 { return [:size(0)] }

  var symbols: List<Symbol> = [:size(function.size), :alignment(function.alignment)]
  for location in locations { symbols.push(:frame(location)) }

  // Code that assumes one frame has to stop building once there are two, even at one address.
  if locations.size == 1 { symbols.push(:only_frame(locations[0])) }
  symbols.push(:selector(locations))
  symbols
}

// No symbol gives a function with `at` any other address.
pub proof fn symbols_keep_addresses(firmware: Firmware, layout: Layout) {
  require keeps_addresses(firmware, layout)

  claim if by_function(firmware, layout) returns groups {
    every group in groups {
      if firmware.functions[group.function].fixed_address is some(address) {
        every symbol in group.symbols { gives_only(symbol, address) }
      }
    }
  }
}

spec fn gives_only(symbol: Symbol, address: Int) -> Bool {
  match symbol {
    :size(_) | :alignment(_) => true
    :frame(location) | :only_frame(location) => location.address == address
    :selector(locations) => every location in locations { location.address == address }
  }
}

spec fn underscored(declared: [u8]) -> [u8] {
  declared.replace(".", "_").replace(":", "_").replace("$", "_")
}

spec fn is_named(firmware: Firmware, group: Group) -> Bool {
  firmware.functions.get(group.function) is some(function)
    and group.name == underscored(function.name)
}

spec fn have_rising_names(groups: [Group]) -> Bool {
  every later in 0..groups.size {
    every earlier in 0..later { groups[earlier].name < groups[later].name }
  }
}

spec fn names_a_clash(firmware: Firmware, first: Text, second: Text) -> Bool {
  underscored(first) == underscored(second) and any id, function in firmware.functions {
    any other_id, other in firmware.functions {
      id != other_id and function.name == first and other.name == second
    }
  }
}

spec fn have_rising_priorities(locations: [Location]) -> Bool {
  every later in 0..locations.size {
    every earlier in 0..later { locations[earlier].priority < locations[later].priority }
  }
}

// They're of one kind, and for one priority if they have any, whatever their values are.
pub spec fn have_same_role(one: Symbol, other: Symbol) -> Bool {
  match one {
    :size(_) => other is :size(_)
    :alignment(_) => other is :alignment(_)
    :frame(location) => other is :frame(its) and its.priority == location.priority
    :only_frame(_) => other is :only_frame(_)
    :selector(_) => other is :selector(_)
  }
}

spec fn has_no_repeats(symbols: [Symbol]) -> Bool {
  every later in 0..symbols.size {
    every earlier in 0..later { not have_same_role(symbols[earlier], symbols[later]) }
  }
}

spec fn is_at(firmware: Firmware, layout: Layout, id: FrameId, location: Location) -> Bool {
  firmware.levels.get(id.level) is some(level)
    and level.priority == location.priority
    and address_of(layout, id) == location.address
}

// The map has a row for the function, with this priority and this address.
spec fn is_in_map(
  firmware: Firmware,
  layout: Layout,
  function: FunctionId,
  location: Location,
) -> Bool {
  any level in 0..firmware.levels.size {
    is_at(firmware, layout, FrameId { level, function }, location)
  }
}

// These are all of the function's rows in the map, and nothing else.
spec fn lists_frames(
  firmware: Firmware,
  layout: Layout,
  function: FunctionId,
  locations: [Location],
) -> Bool {
  every location: Location {
    locations.has(location) == is_in_map(firmware, layout, function, location)
  }
}

spec fn match_map(firmware: Firmware, layout: Layout, id: FunctionId, symbols: [Symbol]) -> Bool {
  function = firmware.functions.get(id) else return false
  every location: Location {
    if function.size > 0 and is_in_map(firmware, layout, id, location) {
      symbols.has(:frame(location))
    }
  }
    and every symbol in symbols {
      match symbol {
        :size(bytes) => bytes == function.size
        :alignment(bytes) => bytes == function.alignment
        :frame(location) => is_in_map(firmware, layout, id, location)
        :only_frame(location) => lists_frames(firmware, layout, id, [location])
        :selector(locations) => lists_frames(firmware, layout, id, locations)
      }
    }
}
