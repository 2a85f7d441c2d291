// These tests run the real main on a simulated machine.
import server/scenarios { CommandResult, run_command, start_command }

const brakes: [u8] = embed "../examples/brakes.txt"
const brakes_report: [u8] = embed "../examples/brakes.out"

fn with_tool(scene: fn()) {
  scenarios.run(main, autostart: false, files: [("brakes.txt", brakes.utf8_lossy())], scene)
}

test "the example is read from a file or from standard input" with scenarios {
  with_tool(() => {
    expected = CommandResult { stdout: brakes_report.utf8_lossy() }
    expect run_command("brakes.txt") == expected
    expect run_command("", input: brakes) == expected
    expect run_command("-", input: brakes) == expected
  })
}

test "firmware without any storage takes no bytes" with scenarios {
  with_tool(() => {
    result = run_command("", input: "function main 0\nstart main")
    expect result.exit_code == 0 and result.stdout.contains("\nTotal: 0 bytes\n")
  })
}

test "calling a function without storage doesn't stop firmware from fitting" with scenarios {
  with_tool(() => {
    text = """
      memory 0 127
      modes driving diagnostics
      function main 8
      function control 100
      function tester 100
      function kick_watchdog 0
      start main
      call main -> kick_watchdog
      call main -> control in driving
      call control -> kick_watchdog
      interrupt tester priority 1 in diagnostics
      """

    result = run_command("", input: text)
    expect result.stderr == "" and result.exit_code == 0
    expect result.stdout.contains("Total: 108 bytes, from 0x0000 to 0x006b\n")
  })
}

test "a description that's refused gets a reason and no map" with scenarios {
  with_tool(() => {
    expect run_command("", input: concat([brakes, "call filter -> control"])) == CommandResult {
      exit_code: 1,
      stderr: "overlay: recursion isn't allowed: control -> filter -> control\n",
    }

    expect run_command("", input: "\nstart main")
      == CommandResult { exit_code: 1, stderr: "overlay: line 2: function `main` isn't declared\n" }
  })
}

test "the frames may fill the memory, but not pass its last byte" with scenarios {
  with_tool(() => {
    result = run_command("", input: "memory 0xfffffff8 0xffffffff\nfunction a 8\nstart a")
    expect result.exit_code == 0
    expect result.stdout.contains("Total: 8 bytes, from 0xfffffff8 to 0xffffffff\n")

    expect run_command("", input: "memory 16 23\nfunction a 9\nstart a") == CommandResult {
      exit_code: 1,
      stdout: "Chain that sets the total\nPadding  Bytes  Sum  Step\n      0      9    9  start a\n\n",
      stderr: "overlay: the frames need 9 bytes, but the memory has only 8\n",
    }
  })
}

// No input leads to a wrong layout, so this stands in for main with one that has been damaged.
fn main_with_overlap() -> u8 {
  firmware = description.read("function a 4\nfunction b 4\nstart a\ncall a -> b") catch e {
    panic("{e}")
  }

  var placed = layout.lay_out(firmware)
  placed.levels[0][1].highest.address = 3
  print_and_check(firmware, placed) catch failure { return report_failure(failure) }
  0
}

test "a layout that fails its check ends the tool with 4, and isn't called checked" with scenarios {
  scenarios.run(main_with_overlap, autostart: false, () => {
    result = run_command("")
    expect result.exit_code == 4
    expect result.stdout.starts_with("Memory map\n") and not result.stdout.contains("Checked")
    expect result.stderr
      == "overlay: don't use this layout, as its check failed: "
        + "a at priority 0 had its byte at 0x0003 overwritten\n"
  })
}

test "a wrong command line ends the tool with 2" with scenarios {
  with_tool(() => {
    result = run_command(each("--map brakes.txt", "brakes.txt brakes.txt"))
    expect result.exit_code == 2 and result.stdout == "" and result.stderr.starts_with("overlay: ")
  })
}

test "a missing file is reported" with scenarios {
  with_tool(() => {
    expect run_command("x")
      == CommandResult { exit_code: 2, stderr: "overlay: \"x\": no such file or folder\n" }
  })
}

test "a reader that goes away ends the tool with 141" with scenarios {
  with_tool(() => {
    process = start_command("brakes.txt")
    process.close_output()
    expect process.wait_for_exit(1m) == 141
  })
}
