// The command's input and output, and command lines that are wrong.
import server/scenarios { CommandResult, run_command, start_command, write_file }
import ../main { brakes, with_tool }

const brakes_report: [u8] = embed "../../examples/brakes.out"

test "the example is read from a file or from standard input" with scenarios {
  with_tool(() => {
    expected = CommandResult { stdout: brakes_report.utf8_lossy() }
    expect run_command("brakes.txt") == expected
    expect run_command("", input: brakes) == expected
    expect run_command("-", input: brakes) == expected
  })
}

test "one file's lines may end with CR LF, CR and LF" with scenarios {
  with_tool(() => {
    input = "# Lines end with CR LF, CR or LF.\r\nmemory 0x100 0x1ff\r\n"
      + "function main 100\nfunction log 1\nfunction tick 26\n"
      + "start main  # the main loop\rcall main -> log\n"
      + "interrupt tick priority 3\ncall tick -> log\n"

    stdout = """
      Memory map
       First    Last  Bytes  Overlay                           Priority  Function  Modes
      0x0100  0x0163    100  #########################.......         0  main      (all)
      0x0164  0x0164      1  .........................|......         0  log       (all)
      0x0165  0x017e     26  .........................######.         3  tick      (all)
      0x017f  0x017f      1  ...............................#         3  log       (all)

      Total: 128 bytes, from 0x0100 to 0x017f

      Chain that sets the total
      Padding  Bytes  Sum  Step
            0    100  100  start main
            0      1  101    -> log
            0     26  127  interrupt tick priority 3
            0      1  128    -> log

      Checked: 2,972 simulated calls found every pattern intact

      """

    write_file("pump.txt", input)
    expect run_command("pump.txt") == CommandResult { stdout }
  })
}

test "a missing file is reported" with scenarios {
  with_tool(() => {
    expect run_command("x")
      == CommandResult { exit_code: 2, stderr: "overlay: \"x\": no such file or folder\n" }
  })
}

test "a reader that goes away ends the tool with 141" with scenarios {
  with_tool(() => {
    process = start_command("brakes.txt")
    process.close_output()
    expect process.wait_for_exit(1m) == 141
  })
}

test "a wrong command line ends the tool with 2" with scenarios {
  with_tool(() => {
    result = run_command(
      each(
        "--map brakes.txt",
        "brakes.txt brakes.txt",
        "--emit map brakes.txt",
        "--emit brakes.txt",
        "--emit",
      )
    )
    expect result.exit_code == 2 and result.stdout == "" and result.stderr.starts_with("overlay: ")
  })
}

test "a prefix is an ASCII letter, and then letters, digits or underscores" with scenarios {
  with_tool(() => {
    option = "--prefix" + each(" 2nd", "=", " _a", " a.b", " a-b", " a$", " é", " aé")
    stderr = "overlay: --prefix: has to be an ASCII letter, and then letters, digits or _ "
      + "(see --help)\n"
    expect run_command("--emit header {option}", input: "function idle 0\nstart idle\n")
      == CommandResult { exit_code: 2, stderr }
  })
}

test "even the usual prefix needs --emit" with scenarios {
  with_tool(() => {
    expect run_command("--prefix OVL brakes.txt")
      == CommandResult { exit_code: 2, stderr: "overlay: --prefix needs --emit (see --help)\n" }
  })
}

test "an option can't be given twice, so a good value can't hide a wrong one" with scenarios {
  (arguments, option) = each(
    ("--emit map --emit linker", "--emit"),
    ("--emit header --emit linker", "--emit"),
    ("--emit linker --prefix 2nd --prefix B", "--prefix"),
  )

  with_tool(() => {
    expect run_command("{arguments} brakes.txt")
      == CommandResult { exit_code: 2, stderr: "overlay: {option} was given twice (see --help)\n" }
  })
}
