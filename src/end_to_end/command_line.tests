// The command's input and output, and command lines that are wrong.
import server/scenarios { CommandResult, run_command, start_command }
import ../main { brakes, with_tool }

const brakes_report: [u8] = embed "../../examples/brakes.out"

test "the example is read from a file or from standard input" with scenarios {
  with_tool(() => {
    expected = CommandResult { stdout: brakes_report.utf8_lossy() }
    expect run_command("brakes.txt") == expected
    expect run_command("", input: brakes) == expected
    expect run_command("-", input: brakes) == expected
  })
}

test "a missing file is reported" with scenarios {
  with_tool(() => {
    expect run_command("x")
      == CommandResult { exit_code: 2, stderr: "overlay: \"x\": no such file or folder\n" }
  })
}

test "a reader that goes away ends the tool with 141" with scenarios {
  with_tool(() => {
    process = start_command("brakes.txt")
    process.close_output()
    expect process.wait_for_exit(1m) == 141
  })
}

test "a wrong command line ends the tool with 2" with scenarios {
  with_tool(() => {
    result = run_command(
      each(
        "--map brakes.txt",
        "brakes.txt brakes.txt",
        "--emit map brakes.txt",
        "--emit brakes.txt",
        "--emit",
      )
    )
    expect result.exit_code == 2 and result.stdout == "" and result.stderr.starts_with("overlay: ")
  })
}

test "a prefix is an ASCII letter, and then letters, digits or underscores" with scenarios {
  with_tool(() => {
    option = "--prefix" + each(" 2nd", "=", " _a", " a.b", " a-b", " a$", " é", " aé")
    stderr = "overlay: --prefix: has to be an ASCII letter, and then letters, digits or _ "
      + "(see --help)\n"
    expect run_command("--emit header {option}", input: "function idle 0\nstart idle\n")
      == CommandResult { exit_code: 2, stderr }
  })
}

test "even the usual prefix needs --emit" with scenarios {
  with_tool(() => {
    expect run_command("--prefix OVL brakes.txt")
      == CommandResult { exit_code: 2, stderr: "overlay: --prefix needs --emit (see --help)\n" }
  })
}

test "an option can't be given twice, so a good value can't hide a wrong one" with scenarios {
  (arguments, option) = each(
    ("--emit map --emit linker", "--emit"),
    ("--emit header --emit linker", "--emit"),
    ("--emit linker --prefix 2nd --prefix B", "--prefix"),
  )

  with_tool(() => {
    expect run_command("{arguments} brakes.txt")
      == CommandResult { exit_code: 2, stderr: "overlay: {option} was given twice (see --help)\n" }
  })
}
