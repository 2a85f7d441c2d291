// These tests run the real main on a simulated machine.
import server/scenarios { CommandResult, run_command, start_command }

const brakes: [u8] = embed "../examples/brakes.txt"
const brakes_report: [u8] = embed "../examples/brakes.out"

fn with_tool(scene: fn()) {
  scenarios.run(main, autostart: false, files: [("brakes.txt", brakes.utf8_lossy())], scene)
}

test "the example is read from a file or from standard input" with scenarios {
  with_tool(() => {
    expected = CommandResult { stdout: brakes_report.utf8_lossy() }
    expect run_command("brakes.txt") == expected
    expect run_command("", input: brakes) == expected
    expect run_command("-", input: brakes) == expected
  })
}

test "firmware without any storage takes no bytes" with scenarios {
  with_tool(() => {
    result = run_command("", input: "function main 0\nstart main")
    expect result.exit_code == 0 and result.stdout.contains("\nTotal: 0 bytes\n")
  })
}

test "a description that's refused gets a reason and no map" with scenarios {
  with_tool(() => {
    expect run_command("", input: concat([brakes, "call filter -> control"])) == CommandResult {
      exit_code: 1,
      stderr: "overlay: recursion isn't allowed: control -> filter -> control\n",
    }

    expect run_command("", input: "\nstart main")
      == CommandResult { exit_code: 1, stderr: "overlay: line 2: function `main` isn't declared\n" }
  })
}

test "the frames may fill the memory, but not pass its last byte" with scenarios {
  with_tool(() => {
    result = run_command("", input: "memory 0xfffffff8 0xffffffff\nfunction a 8\nstart a")
    expect result.exit_code == 0
    expect result.stdout.contains("Total: 8 bytes, from 0xfffffff8 to 0xffffffff\n")

    expect run_command("", input: "memory 16 23\nfunction a 9\nstart a") == CommandResult {
      exit_code: 1,
      stdout: "Chain that sets the total\nPadding  Bytes  Sum  Step\n      0      9    9  start a\n\n",
      stderr: "overlay: the frames need 9 bytes, but the memory has only 8\n",
    }
  })
}

test "a missing file is reported" with scenarios {
  with_tool(() => {
    expect run_command("x")
      == CommandResult { exit_code: 2, stderr: "overlay: \"x\": no such file or folder\n" }
  })
}

test "a reader that goes away ends the tool with 141" with scenarios {
  with_tool(() => {
    process = start_command("brakes.txt")
    process.close_output()
    expect process.wait_for_exit(1m) == 141
  })
}
