// These tests run the real main on a simulated machine.
import server/scenarios { CommandResult, run_command, start_command }

const brakes: [u8] = embed "../examples/brakes.txt"
const brakes_report: [u8] = embed "../examples/brakes.out"

fn with_tool(scene: fn()) {
  scenarios.run(main, autostart: false, files: [("brakes.txt", brakes.utf8_lossy())], scene)
}

test "the example is read from a file or from standard input" with scenarios {
  with_tool(() => {
    expected = CommandResult { stdout: brakes_report.utf8_lossy() }
    expect run_command("brakes.txt") == expected
    expect run_command("", input: brakes) == expected
    expect run_command("-", input: brakes) == expected
  })
}

test "firmware without any storage takes no bytes" with scenarios {
  with_tool(() => {
    result = run_command("", input: "function main 0\nstart main")
    expect result.exit_code == 0 and result.stdout.contains("\nTotal: 0 bytes\n")
  })
}

test "calling a function without storage doesn't stop firmware from fitting" with scenarios {
  with_tool(() => {
    text = """
      memory 0 127
      modes driving diagnostics
      function main 8
      function control 100
      function tester 100
      function kick_watchdog 0
      start main
      call main -> kick_watchdog
      call main -> control in driving
      call control -> kick_watchdog
      interrupt tester priority 1 in diagnostics
      """

    result = run_command("", input: text)
    expect result.stderr == "" and result.exit_code == 0
    expect result.stdout.contains("Total: 108 bytes, from 0x0000 to 0x006b\n")
  })
}

test "a description that's refused gets a reason and no map" with scenarios {
  with_tool(() => {
    expect run_command("", input: concat([brakes, "call filter -> control"])) == CommandResult {
      exit_code: 1,
      stderr: "overlay: recursion isn't allowed: control -> filter -> control\n",
    }

    expect run_command("", input: "\nstart main")
      == CommandResult { exit_code: 1, stderr: "overlay: line 2: function `main` isn't declared\n" }
  })
}

test "the frames may fill the memory, but not pass its last byte" with scenarios {
  with_tool(() => {
    result = run_command("", input: "memory 0xfffffff8 0xffffffff\nfunction a 8\nstart a")
    expect result.exit_code == 0
    expect result.stdout.contains("Total: 8 bytes, from 0xfffffff8 to 0xffffffff\n")

    expect run_command("", input: "memory 16 23\nfunction a 9\nstart a") == CommandResult {
      exit_code: 1,
      stdout: "Chain that sets the total\nPadding  Bytes  Sum  Step\n      0      9    9  start a\n\n",
      stderr: "overlay: the frames need 9 bytes, but the memory has only 8\n",
    }
  })
}

// No input leads to a wrong layout, so this stands in for main with one that has been damaged.
fn main_with_overlap() -> u8 {
  firmware = description.read("function a 4\nfunction b 4\nstart a\ncall a -> b") catch e {
    panic("{e}")
  }

  var placed = layout.lay_out(firmware)
  placed.levels[0][1].highest.address = 3
  print_and_check(firmware, placed) catch failure { return report_failure(failure) }
  0
}

test "a layout that fails its check ends the tool with 4, and isn't called checked" with scenarios {
  scenarios.run(main_with_overlap, autostart: false, () => {
    result = run_command("")
    expect result.exit_code == 4
    expect result.stdout.starts_with("Memory map\n") and not result.stdout.contains("Checked")
    expect result.stderr
      == "overlay: don't use this layout, as its check failed: "
        + "a at priority 0 had its byte at 0x0003 overwritten\n"
  })
}

test "a wrong command line ends the tool with 2" with scenarios {
  with_tool(() => {
    result = run_command(each("--map brakes.txt", "brakes.txt brakes.txt"))
    expect result.exit_code == 2 and result.stdout == "" and result.stderr.starts_with("overlay: ")
  })
}

test "a missing file is reported" with scenarios {
  with_tool(() => {
    expect run_command("x")
      == CommandResult { exit_code: 2, stderr: "overlay: \"x\": no such file or folder\n" }
  })
}

test "a reader that goes away ends the tool with 141" with scenarios {
  with_tool(() => {
    process = start_command("brakes.txt")
    process.close_output()
    expect process.wait_for_exit(1m) == 141
  })
}

test "the calls that lead to a switch gain its mode, and a caller's other callees don't"
    with scenarios {
  with_tool(() => {
    input = """
      memory 0x2000 0x20ff
      modes driving diagnostics
      function main 8
      function control 24
      function filter 16
      function open_session 4
      function log_entry 6
      function tester 20
      start main
      call main -> control in driving
      call control -> filter in driving
      call control -> open_session in driving
      call open_session -> log_entry in diagnostics
      interrupt tester priority 1 in diagnostics
      switch open_session to diagnostics
      """

    stdout = """
      Memory map
       First    Last  Bytes  Overlay                           Priority  Function      Modes
      0x2000  0x2007      8  ####............................         0  main          (all)
      0x2008  0x201f     24  ....############................         0  control       (all)
      0x2020  0x202f     16  ................########........         0  filter        driving
      0x2020  0x2023      4  ................##..............         0  open_session  (all)
      0x2024  0x2029      6  ..................###...........         0  log_entry     diagnostics
      0x202a  0x203d     20  .....................###########         1  tester        diagnostics

      Total: 62 bytes, from 0x2000 to 0x203d

      Chain that sets the total
      Padding  Bytes  Sum  Step
            0      8    8  start main
            0     24   32    -> control
            0      4   36    -> open_session
            0      6   42    -> log_entry in diagnostics
            0     20   62  interrupt tester priority 1 in diagnostics

      Checked: 2,940 simulated calls found every pattern intact

      """

    expect run_command("", input: input) == CommandResult { stdout }
  })
}

test "a handler's switch gives its mode to lower priorities, but not to its own or higher"
    with scenarios {
  with_tool(() => {
    input = """
      modes driving diagnostics
      function main 8
      function control 24
      function self_test 10
      function tick 4
      function can_receive 6
      function can_send 30
      function wheel_pulse 12
      function tester 40
      start main
      call main -> control in driving
      call main -> self_test in diagnostics
      interrupt tick priority 1 in driving
      interrupt can_receive priority 2 in driving
      interrupt can_send priority 2 in driving
      interrupt wheel_pulse priority 3 in driving
      interrupt tester priority 4 in diagnostics
      switch can_receive to diagnostics in driving
      """

    stdout = """
      Memory map
       First    Last  Bytes  Overlay                           Priority  Function     Modes
      0x0000  0x0007      8  ###.............................         0  main         (all)
      0x0008  0x001f     24  ...#########....................         0  control      (all)
      0x0008  0x0011     10  ...####.........................         0  self_test    diagnostics
      0x0020  0x0023      4  ............##..................         1  tick         (all)
      0x0024  0x0029      6  ..............##................         2  can_receive  (all)
      0x0024  0x0041     30  ..............###########.......         2  can_send     driving
      0x002a  0x0051     40  ................################         4  tester       diagnostics
      0x0042  0x004d     12  .........................#####..         3  wheel_pulse  driving

      Total: 82 bytes, from 0x0000 to 0x0051

      Chain that sets the total
      Padding  Bytes  Sum  Step
            0      8    8  start main
            0     24   32    -> control
            0      4   36  interrupt tick priority 1
            0      6   42  interrupt can_receive priority 2
            0     40   82  interrupt tester priority 4 in diagnostics

      Checked: 3,554 simulated calls found every pattern intact

      """

    expect run_command("", input: input) == CommandResult { stdout }
  })
}

test "a mode that was gained counts for the next switch, and an empty function can switch"
    with scenarios {
  with_tool(() => {
    input = """
      switch unlock to flashing in diagnostics
      switch set_session to diagnostics in driving
      modes driving diagnostics flashing
      function main 8
      function control 24
      function set_session 0
      function unlock 4
      function flash_done 16 align 8
      start main
      call main -> control in driving
      call control -> set_session in driving
      interrupt unlock priority 1 in diagnostics
      interrupt flash_done priority 2 in flashing
      """

    stdout = """
      Memory map
       First    Last  Bytes  Overlay                           Priority  Function     Modes
      0x0000  0x0007      8  ####............................         0  main         (all)
      0x0008  0x001f     24  ....##############..............         0  control      (all)
      0x0020       -      0  ................................         0  set_session  (all)
      0x0020  0x0023      4  ..................##............         1  unlock       diagnostics flashing
      0x0028  0x0037     16  ......................##########         2  flash_done   flashing

      Total: 56 bytes, from 0x0000 to 0x0037

      Chain that sets the total
      Padding  Bytes  Sum  Step
            0      8    8  start main
            0     24   32    -> control
            0      4   36  interrupt unlock priority 1 in diagnostics flashing
            4     16   56  interrupt flash_done priority 2 in flashing

      Checked: 3,372 simulated calls found every pattern intact

      """

    expect run_command("", input: input) == CommandResult { stdout }
  })
}

test "a switch that can't run, or that stays in its mode, changes nothing" with scenarios {
  with_tool(() => {
    input = """
      modes driving diagnostics flashing
      function main 8
      function control 24
      function old_menu 4
      function tester 20
      start main
      call main -> control in driving
      interrupt tester priority 1 in diagnostics
      switch main to diagnostics
      switch control to driving
      switch control to diagnostics in flashing
      switch old_menu to diagnostics
      """

    stdout = """
      Memory map
       First    Last  Bytes  Overlay                           Priority  Function  Modes
      0x0000  0x0007      8  ########........................         0  main      (all)
      0x0008  0x001f     24  ........########################         0  control   driving
      0x0008  0x001b     20  ........####################....         1  tester    diagnostics
      Never called, so no frame: old_menu

      Total: 32 bytes, from 0x0000 to 0x001f

      Chain that sets the total
      Padding  Bytes  Sum  Step
            0      8    8  start main
            0     24   32    -> control in driving

      Checked: 1,554 simulated calls found every pattern intact

      """

    expect run_command("", input: input) == CommandResult { stdout }
  })
}

test "frames that a switch keeps apart may not fit" with scenarios {
  with_tool(() => {
    input = """
      memory 0x2000 0x202f
      modes driving diagnostics
      function main 8
      function control 24
      function tester 20
      start main
      call main -> control in driving
      interrupt tester priority 1 in diagnostics
      switch control to diagnostics
      """

    stdout = """
      Chain that sets the total
      Padding  Bytes  Sum  Step
            0      8    8  start main
            0     24   32    -> control
            0     20   52  interrupt tester priority 1 in diagnostics


      """

    stderr = "overlay: the frames need 52 bytes, but the memory has only 48\n"
    expect run_command("", input: input) == CommandResult { exit_code: 1, stdout, stderr }
  })
}

test "a switch with a mistake is refused" with scenarios {
  (line, reason) = each(
    ("switch main to flashing", "mode `flashing` isn't declared"),
    ("switch set_session to diagnostics", "function `set_session` isn't declared"),
    ("switch main to driving diagnostics", "expected `switch FUNCTION to MODE [in MODE...]`"),
  )

  with_tool(() => {
    input = "modes driving diagnostics\nfunction main 8\nstart main\n{line}\n"
    expect run_command("", input: input)
      == CommandResult { exit_code: 1, stderr: "overlay: line 4: {reason}\n" }
  })
}
