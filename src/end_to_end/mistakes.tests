// Descriptions that are refused before anything is laid out.
import server/scenarios { CommandResult, run_command }
import ../main { brakes, with_tool }

test "a description that's refused gets a reason and no map" with scenarios {
  with_tool(() => {
    expect run_command("", input: concat([brakes, "call filter -> control"])) == CommandResult {
      exit_code: 1,
      stderr: "overlay: recursion isn't allowed: control -> filter -> control\n",
    }

    expect run_command("", input: "\nstart main")
      == CommandResult { exit_code: 1, stderr: "overlay: line 2: function `main` isn't declared\n" }
  })
}

test "recursion is refused even if nothing reaches it, and no one mode has all of it"
    with scenarios {
  with_tool(() => {
    input = """
      modes driving diagnostics
      function main 8
      function retry 4
      function send 4
      start main
      call retry -> send in driving
      call send -> retry in diagnostics
      """

    stderr = "overlay: recursion isn't allowed: retry -> send -> retry\n"
    expect run_command("-", input: input) == CommandResult { exit_code: 1, stderr }
  })
}

test "mistakes and recursion are refused in the same words with --emit" with scenarios {
  with_tool(() => {
    input = "function a.b 1\nfunction a_b 1\n" + each("", "start c", "start a_b\ncall a_b -> a_b")
    result = run_command("--emit header", input: input)
    expect result.exit_code == 1 and result.stdout == ""
    expect result == run_command("", input: input)
  })
}

test "a second `modes` line is refused, as it may be meant as a separate choice" with scenarios {
  with_tool(() => {
    input = """
      modes driving diagnostics
      modes cold warm
      function main 8
      function control 24
      function heater 12
      start main
      call main -> control in driving
      interrupt heater priority 1 in cold
      """

    stderr = "overlay: line 2: the modes are declared twice: list them all on one `modes` line\n"
    expect run_command(each("", "--emit header", "--emit linker"), input: input)
      == CommandResult { exit_code: 1, stderr }
  })
}

test "a switch with a mistake is refused" with scenarios {
  (line, reason) = each(
    ("switch main to flashing", "mode `flashing` isn't declared"),
    ("switch set_session to diagnostics", "function `set_session` isn't declared"),
    ("switch main to driving diagnostics", "expected `switch FUNCTION to MODE [in MODE...]`"),
  )

  with_tool(() => {
    input = "modes driving diagnostics\nfunction main 8\nstart main\n{line}\n"
    expect run_command("", input: input)
      == CommandResult { exit_code: 1, stderr: "overlay: line 4: {reason}\n" }
  })
}

test "an address with a mistake is refused, even if its function is never called" with scenarios {
  (input, reason) = each(
    (
      "function main 8\nfunction rom_write 16 align 4 at 0x42\nstart main\ncall main -> rom_write\n",
      "line 2: the address of `rom_write` isn't a multiple of its alignment",
    ),
    (
      "function main 8\nfunction old_probe 4 at 0x1fff\nstart main\nmemory 0x2000 0x20ff\n",
      "line 2: the address of `old_probe` is before the memory's first",
    ),
    (
      "function main 8\nfunction stub 0 at 0x40\nstart main\ncall main -> stub\n",
      "line 2: `stub` has 0 bytes, so it can't have an address",
    ),
    (
      "function main 8 at 0x100000000\nstart main\n",
      "line 1: `0x100000000` isn't an address below 2^32",
    ),
  )

  with_tool(() => {
    expect run_command("", input: input)
      == CommandResult { exit_code: 1, stderr: "overlay: {reason}\n" }
  })
}

test "`at` needs a `memory` line, even if its function is never called" with scenarios {
  (input, name) = each(
    ("function main 8\nfunction f 8 at 0x20000000\nstart main\ncall main -> f\n", "f"),
    ("function main 32\nfunction old_rom 8 at 16\nstart main\n", "old_rom"),
  )

  with_tool(() => {
    stderr = "overlay: line 2: `{name}` has `at`, so the description needs a `memory` line\n"
    expect run_command(each("--emit linker", "--emit header", ""), input: input)
      == CommandResult { exit_code: 1, stderr }
  })
}

test "a name that isn't declared is reported ahead of the missing memory" with scenarios {
  with_tool(() => {
    input = """
      function rom 4 at 8
      start rom
      call rom -> verify
      """

    stderr = "overlay: line 3: function `verify` isn't declared\n"
    expect run_command("", input: input) == CommandResult { exit_code: 1, stderr }
  })
}

test "a mistake in a declaration is reported ahead of others on earlier lines" with scenarios {
  with_tool(() => {
    input = """
      memory 0 255
      start missing
      function rom 4 align 4 at 6
      function main many
      """

    stderr = "overlay: line 4: `many` isn't a size from 0 to 2^32\n"
    expect run_command("", input: input) == CommandResult { exit_code: 1, stderr }
  })
}
