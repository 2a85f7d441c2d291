import random
import ./sketch { Sketch }

// Returns the message that a description is refused with.
fn refusal(text: Str) -> Text {
  _ = read(text) catch e { return "{e}" }
  "accepted"
}

fn show_calls(firmware: Firmware, calls: [Call]) -> Text {
  calls.map(call => "{firmware.functions[call.callee].name} {call.modes.list()}").join(", ")
}

test "every kind of line is read, in any order" {
  firmware = read("""
    interrupt tick priority 0x10 in drive test  # A comment can follow a line.
    start main
    call main -> step tick in drive
    call main -> step in park

    function tick 0
    function step 0x20 align 4
    function main 8
    modes drive park test
    memory 0x2000 0x20ff
    """)

  expect firmware.memory == Memory { start: 0x2000, end: 0x2100 }
  expect firmware.modes == ["drive", "park", "test"]
  expect firmware.functions.map(f => "{f.name} {f.size} {f.alignment}")
    == ["main 8 1", "step 32 4", "tick 0 1"]
  expect show_calls(firmware, firmware.functions[0].calls) == "step [0], tick [0], step [1]"
  expect firmware.levels.map(level => "{level.priority}: {show_calls(firmware, level.entries)}")
    == ["0: main [0, 1, 2]", "16: tick [0, 2]"]
}

// Writes firmware as a sketch does, with a line for each call and entry.
fn lines_of(firmware: Firmware) -> List<Text> {
  var lines: List<Text> = [
    "memory {firmware.memory.start} {firmware.memory.end - 1}",
    "modes {firmware.modes.join(" ")}",
  ]

  for function in firmware.functions {
    at = function.fixed_address.map(address => " at {address}") else ""
    lines.push("function {function.name} {function.size} align {function.alignment}{at}")
    for call in function.calls {
      callee = firmware.functions[call.callee].name
      lines.push("call {function.name} -> {callee}{suffix_of(firmware, call)}")
    }
  }

  for level in firmware.levels {
    for entry in level.entries {
      name = firmware.functions[entry.callee].name
      line = if level.priority == 0 {
        "start {name}"
      } else {
        "interrupt {name} priority {level.priority}"
      }

      lines.push(line + suffix_of(firmware, entry))
    }
  }

  lines
}

fn suffix_of(firmware: Firmware, call: Call) -> Text {
  names = call.modes.list().map(mode => firmware.modes[mode])
  if names == firmware.modes { "" } else { " in {names.join(" ")}" }
}

fn shuffled_lines(text: Str, seed: u64) -> List<Text> {
  var lines: List<Text> = text.lines().map(line => "{line}")
  var rng = random.new(seed)
  rng.shuffle(edit lines)
  lines
}

// The proofs begin where reading ends, so only tests would notice a line that was misread.
test "a generated description is read as it's written, whatever the order of its lines" (
  sketch: Sketch,
  seed: u64,
) {
  lines = shuffled_lines(sketch.text(), seed)
  expect lines_of(read(lines.join("\n"))).sorted()
    == lines.map(line => line.replace("in c b", "in b c")).sorted()
}

table LineEnd | text: Str {
  lf          | "\n"
  cr_lf       | "\r\n"
  cr          | "\r"
}

// A comment may hold any bytes but those that end a line.
data Trailer { comment: List<u8>?, end: LineEnd }

test "comments and line endings change neither what's read nor a line's number" (
  sketch: Sketch,
  trailers: [Trailer; 4],
) {
  text = sketch.text()
  lines = text.lines()
  var input = List<u8>()
  for at, line in lines {
    trailer = trailers[at % trailers.size]
    input.extend(line)
    if trailer.comment is some(comment) {
      input.push('#')
      input.extend(comment.filter(byte => byte is not '\r' | '\n'))
    }

    input.extend(trailer.end.text)
  }

  expect lines_of(read(input)) == lines_of(read(text))
  expect read(concat([input, "oops"])) fails BadLine { line_number, .. }
    and line_number == lines.size + 1
}

// A `modes` line may repeat names that a sketch has, or bring its own.
table Choice | line: Str {
  same       | "modes a b c"
  more       | "modes c d"
  one        | "modes towing"
  weather    | "modes cold warm"
}

// Frames in different modes share bytes, so two modes mustn't be taken to exclude each other unless
// the engineer listed them together.
test "the modes are just those of one line, and any second line is refused" (
  sketch: Sketch,
  choices: [Choice?; 3],
  seed: u64,
) {
  var text = sketch.text()
  for choice in choices {
    if choice is some(added) { text.add("{added.line}\n") }
  }

  lines = shuffled_lines(text, seed)
  input = lines.join("\n")
  declaring = List.filled_by(lines.size, at => at).filter(at => lines[at].starts_with("modes "))
  if declaring.get(1) is some(second) {
    expect refusal(input)
      == "line {second + 1}: the modes are declared twice: list them all on one `modes` line"
  } else {
    expect "modes {read(input).modes.join(" ")}" == lines[declaring[0]]
  }
}

test "a description without modes has one" {
  firmware = read("function main 1\nstart main")
  expect firmware.modes.size == 1 and firmware.levels[0].entries[0].modes.list() == [0]
}

test "a mode called `default` has to be declared, like any other" {
  text = "function main 1\nstart main in default\n"
  expect refusal(text) == "line 2: mode `default` isn't declared"
  expect refusal(text + "modes default") == "accepted"
}

// The names to try come from the firmware too, in case the reader has made one up.
test "a line can use just the names that are declared, and each only as what it is" {
  modes = each("", "x", "x y")
  text = "function f 1\nstart f\n" + if modes == "" { "" } else { "modes {modes}\n" }
  firmware = read(text)
  for name in firmware.modes + firmware.functions.map(f => f.name) + ["x", "y"] {
    expect (name, refusal(text + "start f in {name}") == "accepted")
      == (name, modes.words().has(name))
    expect (name, refusal(text + "switch f to {name}") == "accepted")
      == (name, modes.words().has(name))
    expect (name, refusal(text + "start {name}") == "accepted") == (name, name == "f")
  }
}

test "a byte-order mark, CR LF, tabs and a comment in Latin-1 are accepted" {
  input = concat(["\u{feff}function\tmain 1\r\nstart main\r\n# Z", [0xfc], "ndung"])
  expect read(input).functions[0].name == "main"
  expect read([0xfc]) fails BadLine { line_number: 1, problem: :not_utf8 }
  expect "{BadLine { line_number: 1, problem: :not_utf8 }}" == "line 1: this isn't UTF-8"
}

test "a call isn't lost in the comment before it, when that ends with just a CR" {
  firmware = read("function a 4\nfunction b 4\nstart a  # the main loop\rcall a -> b\n")
  expect lines_of(firmware).has("call a -> b")
}

test "a function may have a keyword's name" {
  expect refusal("function start 1\nfunction call 1\ncall start -> call\nstart start") == "accepted"
  expect refusal("modes to\nfunction switch 1\nstart switch\nswitch switch to to") == "accepted"
}

test "a mistake is refused with its line" {
  (line, reason) = each(
    ("funtion g 1", "`funtion` isn't one of {keywords}"),
    ("memory 0", "expected `memory FIRST LAST`"),
    ("memory 2 1", "the memory needs a first and a last address, in order and below 2^32"),
    (
      "memory 0 0x100000000",
      "the memory needs a first and a last address, in order and below 2^32",
    ),
    ("memory x 1", "the memory needs a first and a last address, in order and below 2^32"),
    ("memory 0 x", "the memory needs a first and a last address, in order and below 2^32"),
    ("modes", "expected `modes MODE...`"),
    ("modes m", "the modes are declared twice: list them all on one `modes` line"),
    ("function f 1", "function `f` is declared twice"),
    ("function g", "expected `function NAME BYTES [align BYTES] [at ADDRESS]`"),
    ("function g 1 in m", "expected `function NAME BYTES [align BYTES] [at ADDRESS]`"),
    ("function g() 1", "`g()` can't be a name: use letters, digits and _ . : $, and not `in`"),
    ("function in 1", "`in` can't be a name: use letters, digits and _ . : $, and not `in`"),
    ("function g -1", "`-1` isn't a size from 0 to 2^32"),
    ("function g 0x", "`0x` isn't a size from 0 to 2^32"),
    ("function g 0x100000001", "`0x100000001` isn't a size from 0 to 2^32"),
    ("function g 99999999999999999999", "`99999999999999999999` isn't a size from 0 to 2^32"),
    ("function g 1 align 0", "`0` isn't a power of two from 1 to 2^32"),
    ("function g 1 align 6", "`6` isn't a power of two from 1 to 2^32"),
    ("function g 1 at", "expected `function NAME BYTES [align BYTES] [at ADDRESS]`"),
    ("function g 1 at 4 align 4", "expected `function NAME BYTES [align BYTES] [at ADDRESS]`"),
    ("function g 1 at 4 at 4", "expected `function NAME BYTES [align BYTES] [at ADDRESS]`"),
    ("function g 1 at -1", "`-1` isn't an address below 2^32"),
    ("function g 1 at at", "`at` isn't an address below 2^32"),
    ("function g 1 at 4294967296", "`4294967296` isn't an address below 2^32"),
    ("function g 1 at 99999999999999999999", "`99999999999999999999` isn't an address below 2^32"),
    ("function g 1 align 4 at 6", "the address of `g` isn't a multiple of its alignment"),
    ("function g 0 at 0", "`g` has 0 bytes, so it can't have an address"),
    ("call f ->", "expected `call CALLER -> CALLEE... [in MODE...]`"),
    ("call f -> in m", "expected `call CALLER -> CALLEE... [in MODE...]`"),
    ("call f f", "expected `call CALLER -> CALLEE... [in MODE...]`"),
    ("call f -> g", "function `g` isn't declared"),
    ("call g -> f", "function `g` isn't declared"),
    ("start f f", "expected `start NAME [in MODE...]`"),
    ("start f in", "expected `in MODE...`"),
    ("start f in m n", "mode `n` isn't declared"),
    ("interrupt f", "expected `interrupt NAME priority NUMBER [in MODE...]`"),
    ("interrupt f priority 0", "`0` isn't a priority from 1 to 2^63 - 1"),
    ("switch", "expected `switch FUNCTION to MODE [in MODE...]`"),
    ("switch f m", "expected `switch FUNCTION to MODE [in MODE...]`"),
    ("switch f to", "expected `switch FUNCTION to MODE [in MODE...]`"),
    ("switch f to in m", "expected `switch FUNCTION to MODE [in MODE...]`"),
    ("switch f to m m", "expected `switch FUNCTION to MODE [in MODE...]`"),
    ("switch f in m to m", "expected `switch FUNCTION to MODE [in MODE...]`"),
    ("switch f to m in", "expected `in MODE...`"),
    ("switch g to m", "function `g` isn't declared"),
    ("switch f to n", "mode `n` isn't declared"),
    ("switch f to m in m n", "mode `n` isn't declared"),
  )

  expect refusal("modes m\n\nfunction f 1\n{line}\nstart f") == "line 4: {reason}"
}

test "an address follows any alignment, and `at` can still be a name" {
  firmware = read("""
    memory 0 0xffffffff
    modes at
    function at 1 at 301
    function aligned 1 align 4 at 0x40
    function first 1 at 0
    function last 1 at 0xffffffff
    function free 1
    start at in at
    """)

  expect Map.of(firmware.functions, f => (f.name, (Int(f.alignment), f.fixed_address else -1)))
    == Map.of_pairs([
      ("at", (1, 301)),
      ("aligned", (4, 0x40)),
      ("first", (1, 0)),
      ("last", (1, 0xffffffff)),
      ("free", (1, -1)),
    ])
}

test "an address can't be before the memory, wherever that's declared" {
  (above, below) = each(("memory 16 31", ""), ("", "memory 16 31"))
  expect refusal("{above}\nfunction f 1 at 16\nstart f\n{below}") == "accepted"
  expect refusal("{above}\nfunction f 1 at 15\nstart f\n{below}")
    == "line 2: the address of `f` is before the memory's first"
}

// An `at` is a real address, so the frames around it can't be left to a memory that's only assumed.
test "the memory is assumed only if no function has an address, and otherwise the first is named" (
  sketch: Sketch,
  seed: u64,
) {
  lines = shuffled_lines(sketch.text(), seed).filter(line => not line.starts_with("memory "))
  input = lines.join("\n")
  if lines.find_where(line => line.contains(" at ")) is some(first) {
    name = lines[first].words().list()[1]
    expect refusal(input)
      == "line {first + 1}: `{name}` has `at`, so the description needs a `memory` line"
  } else {
    expect lines_of(read(input)) == lines_of(read(input + "\nmemory 0 0xffffffff"))
  }
}

test "of two lines with mistakes, a declaration is reported first, and otherwise the earlier" {
  declarations = ["oops", "memory 2 1", "modes", "function g", "function g x", "function g x at 8"]
  others = [
    "function h 0 at 8", "function i 1 at x", "call f", "start g", "interrupt f", "switch f",
  ]
  first = each(others)
  declaration = each(declarations)
  expect refusal("function f 1\n{first}\n{declaration}").starts_with("line 3: ")
  for second in declarations {
    expect refusal("function f 1\n{declaration}\n{second}").starts_with("line 2: ")
  }

  for second in others.filter(other => other != first) {
    expect refusal("function f 1\n{first}\n{second}").starts_with("line 2: ")
  }
}

test "of several mistakes on one line, the same one is always reported" {
  (line, reason) = each(
    ("function f x align 3 at x", "function `f` is declared twice"),
    ("function g x align 3 at x", "`x` isn't a size from 0 to 2^32"),
    ("function g 0 align 3 at x", "`3` isn't a power of two from 1 to 2^32"),
    ("function g 0 align 4 at x", "`x` isn't an address below 2^32"),
    ("function g 0 align 4 at 1", "`g` has 0 bytes, so it can't have an address"),
    ("function g 1 align 4 at 1", "the address of `g` isn't a multiple of its alignment"),
    ("call g in n", "mode `n` isn't declared"),
    ("call g -> h", "function `g` isn't declared"),
    ("start in", "expected `in MODE...`"),
    ("interrupt g priority 0 in n", "mode `n` isn't declared"),
    ("interrupt g priority 0", "`0` isn't a priority from 1 to 2^63 - 1"),
    ("switch g in n", "expected `switch FUNCTION to MODE [in MODE...]`"),
    ("switch g to o in n", "function `g` isn't declared"),
    ("switch f to o in n", "mode `o` isn't declared"),
  )

  expect refusal("memory 16 31\nmodes m\nfunction f 1\n{line}") == "line 4: {reason}"
}

test "a mistake on a later line is reported ahead of the missing memory" {
  (line, reason) = each(
    ("function g x", "`x` isn't a size from 0 to 2^32"),
    ("function g 1 at x", "`x` isn't an address below 2^32"),
    ("function g 1 align 4 at 6", "the address of `g` isn't a multiple of its alignment"),
    ("function g 0 at 0", "`g` has 0 bytes, so it can't have an address"),
    ("call f -> g", "function `g` isn't declared"),
  )

  expect refusal("function f 1 at 8\nstart f\n{line}") == "line 3: {reason}"
}

test "the missing memory is reported ahead of recursion, or of nothing running" {
  expect refusal("function f 1 at 8\n" + each("", "start f\ncall f -> f"))
    == "line 1: `f` has `at`, so the description needs a `memory` line"
}

test "a mode can't be listed twice" {
  expect refusal("modes m n m") == "line 1: mode `m` is declared twice"
}

test "there's only one memory" {
  expect refusal("memory 0 9\nmemory 10 19") == "line 2: the memory is declared twice"
}

test "a description in which nothing runs is refused" {
  expect read(each("", "function f 1", "modes m\nfunction f 1\nswitch f to m")) fails NothingRuns {}
  expect refusal("") == "nothing can run: add a `start` or an `interrupt` line"
}

test "a cycle is refused even if it can never run" {
  declarations = "modes x y\nfunction a 1\nfunction b 1\nfunction main 1\nstart main\n"
  expect refusal(declarations + "call a -> b in x\ncall b -> a in y")
    == "recursion isn't allowed: a -> b -> a"
}

test "a cycle is refused even if it leads to a switch" {
  expect refusal("modes x y\nfunction a 1\nstart a in x\ncall a -> a in x\nswitch a to y")
    == "recursion isn't allowed: a -> a"
}
