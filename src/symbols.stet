// Decides which symbols a firmware's build gets for each function, and what they stand for.
import ./firmware { Firmware, Function, FunctionId }
import ./layout { FrameId, Layout }

// Where a function's frame is when it runs at this priority.
pub data Location { priority: Int, address: Int }

pub type Symbol =
  | size(Int)
  | alignment(Int)
  | frame(Location)
  | only_frame(Location)
  | selector(List<Location>)

// One function's symbols, which all end in `name`. A function that's never called has none.
pub data Group { function: FunctionId, name: Text, symbols: List<Symbol> }

// Two functions, as they were declared, whose symbols would both end in `name`.
pub data NameClash { first: Text, second: Text, name: Text }

NameClash is Shown {
  fn text(self) -> Text {
    "functions `{@first}` and `{@second}` would both be `{@name}` in symbols: rename one of them"
  }
}

// Returns a group for each function, sorted by name. Even a function without symbols can clash,
// since its code would pick up the other's frame.
pub fn by_function(firmware: Firmware, layout: Layout) -> List<Group> {
  var groups = List<Group>()
  for id, function in firmware.functions {
    symbols = symbols_of(function, locations_of(firmware, layout, id))
    groups.push(Group { function: id, name: symbol_name(function.name), symbols })
  }

  groups.sort_by(group => group.name[..])
  for at in 1..groups.size {
    if groups[at - 1].name == groups[at].name {
      one = firmware.functions[groups[at - 1].function].name
      other = firmware.functions[groups[at].function].name
      fail NameClash { first: min(one, other), second: max(one, other), name: groups[at].name }
    }
  }

  groups
}

fn symbol_name(declared: Str) -> Text {
  declared.replace(".", "_").replace(":", "_").replace("$", "_")
}

// Lists a function's frames, lowest priority first.
fn locations_of(firmware: Firmware, layout: Layout, function: FunctionId) -> List<Location> {
  var locations = List<Location>()
  for at, level in firmware.levels {
    frame = layout.frame(FrameId { level: at, function }) else continue
    locations.push(Location { priority: level.priority, address: frame.highest.address })
  }

  locations
}

fn symbols_of(function: Function, locations: [Location]) -> List<Symbol> {
  if locations.is_empty() { return [] }
  if function.size == 0 { return [:size(0)] }

  var symbols: List<Symbol> = [:size(function.size), :alignment(function.alignment)]
  for location in locations { symbols.push(:frame(location)) }

  // Code that assumes one frame has to stop building once there are two, even at one address.
  if locations.size == 1 { symbols.push(:only_frame(locations[0])) }
  symbols.push(:selector(locations))
  symbols
}
