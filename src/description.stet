// Reads an engineer's description of the firmware. Each line is one of these, in any order:
//
//   memory FIRST LAST
//   modes MODE...
//   function NAME BYTES [align BYTES] [at ADDRESS]
//   call CALLER -> CALLEE... [in MODE...]
//   start NAME [in MODE...]
//   interrupt NAME priority NUMBER [in MODE...]
//   switch FUNCTION to MODE [in MODE...]
import bitset { BitSet }
import ./firmware {
  Address, Alignment, ByteCount, Call, Firmware, Function, FunctionId, Level, Memory, Mode,
}
import ./switches { CallGraph, Switch }

pub data BadLine { line_number: Int, problem: Problem }
pub data NothingRuns {}

pub type Problem =
  | not_utf8
  | unknown_keyword(Text)
  | expected(Text)
  | bad_name(Text)
  | bad_size(Text)
  | bad_alignment(Text)
  | bad_address(Text)
  | misaligned_address(Text)
  | address_before_memory(Text)
  | address_without_bytes(Text)
  | address_without_memory(Text)
  | bad_priority(Text)
  | bad_memory
  | declared_twice(Text)
  | modes_declared_twice
  | unknown_function(Text)
  | unknown_mode(Text)

BadLine is Shown {
  fn text(self) -> Text {
    reason = match @problem {
      :not_utf8 => "this isn't UTF-8"
      :unknown_keyword(word) => "`{word}` isn't one of {keywords}"
      :expected(form) => "expected `{form}`"
      :bad_name(word) => "`{word}` can't be a name: use letters, digits and _ . : $, and not `in`"
      :bad_size(word) => "`{word}` isn't a size from 0 to 2^32"
      :bad_alignment(word) => "`{word}` isn't a power of two from 1 to 2^32"
      :bad_address(word) => "`{word}` isn't an address below 2^32"
      :misaligned_address(name) => "the address of `{name}` isn't a multiple of its alignment"
      :address_before_memory(name) => "the address of `{name}` is before the memory's first"
      :address_without_bytes(name) => "`{name}` has 0 bytes, so it can't have an address"
      :address_without_memory(name) => "`{name}` has `at`, so the description needs a `memory` line"
      :bad_priority(word) => "`{word}` isn't a priority from 1 to 2^63 - 1"
      :bad_memory => "the memory needs a first and a last address, in order and below 2^32"
      :declared_twice(what) => "{what} is declared twice"
      :modes_declared_twice => "the modes are declared twice: list them all on one `modes` line"
      :unknown_function(name) => "function `{name}` isn't declared"
      :unknown_mode(name) => "mode `{name}` isn't declared"
    }

    "line {@line_number}: {reason}"
  }
}

NothingRuns is Shown {
  fn text(self) -> Text { "nothing can run: add a `start` or an `interrupt` line" }
}

const keywords = "memory, modes, function, call, start, interrupt or switch"
const name_characters = ascii_set_where(c => c.is_letter() or c.is_digit() or "_.:$".has(c))

// The one mode of a description that declares none. No line can name it.
const default_mode = "default"

type Draft {
  memory: Memory? = none,
  mode_ids: Map<Text, Mode> = Map(),
  function_ids: Map<Text, FunctionId> = Map(),
  functions: List<Function> = [],
  entries_by_priority: Map<Int, List<Call>> = Map(),
  switches: List<Switch> = [],
}

// What's left of a line until everything has been declared, since it may depend on a later line.
type Pending =
  | address(name: Str, word: Str)
  | call(line: Str)
  | start(line: Str)
  | interrupt(line: Str)
  | switch(line: Str)

// A line's words before `in`, and those from `in` onward.
type Words { head: List<Str>, in_list: List<Str> }

pub fn read(input: [u8]) -> Firmware {
  draft = read_lines(input)
  if draft.entries_by_priority.is_empty() { fail NothingRuns {} }
  levels = draft.entries_by_priority.map((priority, entries) => Level { priority, entries })
  modes: List<Text> = if draft.mode_ids.is_empty() { [default_mode] } else { draft.mode_ids.keys() }
  graph = switches.widen(CallGraph { functions: take draft.functions, levels }, draft.switches)
  Firmware(draft.memory else Memory {}, modes, take graph.functions, take graph.levels)
}

// The order of these passes decides which of several mistakes is reported.
fn read_lines(input: [u8]) -> Draft {
  var draft = Draft {}, pending = List<(Int, Pending)>()
  for index, line in split_lines(input) {
    line_number = index + 1
    left = draft.declare(code_of(line)) catch problem { fail BadLine { line_number, problem } }
    if left is some(rest) { pending.push((line_number, rest)) }
  }

  for (line_number, rest) in pending {
    draft.connect(rest) catch problem { fail BadLine { line_number, problem } }
  }

  if draft.memory is none {
    for (line_number, rest) in pending {
      :address(name, _) = rest else continue
      fail BadLine { line_number, problem: :address_without_memory(name) }
    }
  }

  draft
}

// A line ends with LF, CR LF or just CR, as it does in an editor.
fn split_lines(input: [u8]) -> List<[u8]> {
  text = input.strip_prefix("\u{feff}") else input
  text.lines().flat_map(piece => piece.split('\r').list())
}

// The line without its comment.
fn code_of(line: [u8]) -> Str {
  (code, _comment) = line.cut('#')
  code.utf8() else fail Problem.not_utf8
}

// Records what the line declares, and returns whatever is left of it.
fn Draft.declare(edit self, line: Str) -> Pending? {
  keyword = try line.words().first()
  match keyword {
    "memory" => @set_memory(line)
    "modes" => @set_modes(line)
    "function" => return @add_function(line)
    "call" => return :call(line)
    "start" => return :start(line)
    "interrupt" => return :interrupt(line)
    "switch" => return :switch(line)
    else => fail Problem.unknown_keyword(keyword)
  }

  none
}

fn Draft.connect(edit self, rest: Pending) {
  match rest {
    :address(name, word) => @fix_address(name, word)
    :call(line) => @add_calls(split_at_in(line))
    :start(line) => @add_start(split_at_in(line))
    :interrupt(line) => @add_interrupt(split_at_in(line))
    :switch(line) => @add_switch(split_at_in(line))
  }
}

fn split_at_in(line: Str) -> Words {
  var words = line.words().list()
  in_list = words.split_off(words.find("in") else words.size)
  Words { head: words, in_list }
}

fn Draft.set_memory(edit self, line: Str) {
  [_, first_word, last_word] = line.words().list() else fail Problem.expected("memory FIRST LAST")
  if @memory is not none { fail Problem.declared_twice("the memory") }
  first = parse_number(first_word) else fail Problem.bad_memory
  last = parse_number(last_word) else fail Problem.bad_memory
  if not first <= last < firmware.address_space { fail Problem.bad_memory }
  @memory = Memory { start: first, end: last + 1 }
}

// A second line may be meant as a separate choice, whose modes don't exclude the first's.
fn Draft.set_modes(edit self, line: Str) {
  words = line.words().list()
  if words.size == 1 { fail Problem.expected("modes MODE...") }
  if not @mode_ids.is_empty() { fail Problem.modes_declared_twice }
  for name in words[1..] { add_name(edit @mode_ids, "mode", name) }
}

// Returns the function's address, if it has one.
fn Draft.add_function(edit self, line: Str) -> Pending? {
  (name, size, alignment, address): (Str, Str, Str, Str?) = match line.words().list() {
    [_, name, size] => (name, size, "1", none)
    [_, name, size, "at", address] => (name, size, "1", address)
    [_, name, size, "align", alignment] => (name, size, alignment, none)
    [_, name, size, "align", alignment, "at", address] => (name, size, alignment, address)
    else => fail Problem.expected("function NAME BYTES [align BYTES] [at ADDRESS]")
  }

  add_name(edit @function_ids, "function", name)
  @functions.push(Function { name, size: read_size(size), alignment: read_alignment(alignment) })
  :address(name, try address)
}

// This waits for the second pass, since the memory may be declared after the function.
fn Draft.fix_address(edit self, name: Str, word: Str) {
  address = read_address(word)
  memory = @memory else Memory {}
  id = @function_id(name)
  edit function = @functions[id]
  if function.size == 0 { fail Problem.address_without_bytes(name) }
  if address % function.alignment != 0 { fail Problem.misaligned_address(name) }
  if address < memory.start { fail Problem.address_before_memory(name) }
  function.fixed_address = address
}

fn Draft.add_calls(edit self, words: Words) {
  modes = @read_modes(words.in_list)
  [_, caller, "->", _, ..] =
    words.head else fail Problem.expected("call CALLER -> CALLEE... [in MODE...]")
  caller_id = @function_id(caller)
  for name in words.head[3..] {
    callee = @function_id(name)
    @functions[caller_id].calls.push(Call { callee, modes })
  }
}

fn Draft.add_start(edit self, words: Words) {
  modes = @read_modes(words.in_list)
  [_, name] = words.head else fail Problem.expected("start NAME [in MODE...]")
  @add_entry(name, 0, modes)
}

fn Draft.add_interrupt(edit self, words: Words) {
  modes = @read_modes(words.in_list)
  [_, name, "priority", priority] =
    words.head else fail Problem.expected("interrupt NAME priority NUMBER [in MODE...]")
  @add_entry(name, read_priority(priority), modes)
}

fn Draft.add_entry(edit self, name: Str, priority: Int, modes: BitSet) {
  callee = @function_id(name)
  @entries_by_priority.get_or_insert(priority, []).push(Call { callee, modes })
}

// The form is tested first, so that `switch f in a to b` isn't refused for a mode called `to`.
fn Draft.add_switch(edit self, words: Words) {
  [_, name, "to", mode] =
    words.head else fail Problem.expected("switch FUNCTION to MODE [in MODE...]")
  function = @function_id(name)
  @switches.push(Switch { function, to: @mode_id(mode), from: @read_modes(words.in_list) })
}

fn Draft.function_id(self, name: Str) -> FunctionId {
  @function_ids.get(name) else fail Problem.unknown_function(name)
}

fn Draft.mode_id(self, name: Str) -> Mode {
  @mode_ids.get(name) else fail Problem.unknown_mode(name)
}

// Reads the words from `in` onward. A line that has no `in` applies in every mode.
fn Draft.read_modes(self, words: [Str]) -> BitSet {
  if words.is_empty() { return BitSet.new().complement(max(@mode_ids.size, 1)) }
  if words.size == 1 { fail Problem.expected("in MODE...") }

  var modes = BitSet.new()
  for name in words[1..] { modes.add(@mode_id(name)) }
  modes
}

// Gives the name the next id.
fn add_name(edit ids: Map<Text, Size>, kind: Str, name: Str) {
  if name == "in" or name.skip(0, name_characters) < name.size { fail Problem.bad_name(name) }
  if ids.has(name) { fail Problem.declared_twice("{kind} `{name}`") }
  id = ids.size
  ids[name] = id
}

fn read_size(word: Str) -> ByteCount {
  if parse_number(word) is some(number) and ByteCount.of(number) is some(size) { return size }
  fail Problem.bad_size(word)
}

fn read_alignment(word: Str) -> Alignment {
  if parse_number(word) is some(number) and Alignment.of(number) is some(alignment) {
    if alignment.is_power_of_two() { return alignment }
  }

  fail Problem.bad_alignment(word)
}

fn read_address(word: Str) -> Address {
  if parse_number(word) is some(number) and Address.of(number) is some(address) { return address }
  fail Problem.bad_address(word)
}

fn read_priority(word: Str) -> Int {
  if parse_number(word) is some(priority) and priority >= 1 { return priority }
  fail Problem.bad_priority(word)
}

// Accepts decimal, or hexadecimal after 0x.
fn parse_number(word: Str) -> Int? {
  if word.strip_prefix("0x") is some(digits) { return digits.parse_digits(16) }
  word.parse_digits(10)
}
