// The bytes that the frames need, and what happens when they don't fit.
import server/scenarios { CommandResult, run_command }
import ../main { with_tool }

test "firmware without any storage takes no bytes" with scenarios {
  with_tool(() => {
    result = run_command("", input: "function main 0\nstart main")
    expect result.exit_code == 0 and result.stdout.contains("\nTotal: 0 bytes\n")
  })
}

test "calling a function without storage doesn't stop firmware from fitting" with scenarios {
  with_tool(() => {
    text = """
      memory 0 127
      modes driving diagnostics
      function main 8
      function control 100
      function tester 100
      function kick_watchdog 0
      start main
      call main -> kick_watchdog
      call main -> control in driving
      call control -> kick_watchdog
      interrupt tester priority 1 in diagnostics
      """

    result = run_command("", input: text)
    expect result.stderr == "" and result.exit_code == 0
    expect result.stdout.contains("Total: 108 bytes, from 0x0000 to 0x006b\n")
  })
}

test "the frames may fill the memory, but not pass its last byte" with scenarios {
  with_tool(() => {
    result = run_command("", input: "memory 0xfffffff8 0xffffffff\nfunction a 8\nstart a")
    expect result.exit_code == 0
    expect result.stdout.contains("Total: 8 bytes, from 0xfffffff8 to 0xffffffff\n")

    expect run_command("", input: "memory 16 23\nfunction a 9\nstart a") == CommandResult {
      exit_code: 1,
      stdout: "Chain that sets the total\nPadding  Bytes  Sum  Step\n      0      9    9  start a\n\n",
      stderr: "overlay: the frames need 9 bytes, but the memory has only 8\n",
    }
  })
}

test "with --emit, the chain that doesn't fit goes to standard error, even if names clash"
    with scenarios {
  with_tool(() => {
    input = """
      memory 0x2000 0x200f
      function main 8
      function tick 9
      start main
      interrupt tick priority 1

      """

    stderr = """
      Chain that sets the total
      Padding  Bytes  Sum  Step
            0      8    8  start main
            0      9   17  interrupt tick priority 1

      overlay: the frames need 17 bytes, but the memory has only 16

      """

    clash = each("", "function a.b 1\nfunction a_b 1")
    expect run_command("--emit linker", input: input + clash)
      == CommandResult { exit_code: 1, stderr }
  })
}

test "frames may not fit though each mode's would, and the chain says so" with scenarios {
  with_tool(() => {
    input = """
      memory 0 127
      modes driving diagnostics
      function main 8
      function control 100
      function save 4
      function dump 50
      start main
      call main -> control in driving
      call control -> save
      call main -> save
      call save -> dump in diagnostics
      """

    stdout = """
      Chain that sets the total
      Padding  Bytes  Sum  Step
            0      8    8  start main
            0    100  108    -> control in driving
            0      4  112    -> save
            0     50  162    -> dump in diagnostics
      No one mode runs all of this chain. A frame that modes share has just one address.


      """

    stderr = "overlay: the frames need 162 bytes, but the memory has only 128\n"
    expect run_command("", input: input) == CommandResult { exit_code: 1, stdout, stderr }
  })
}

test "frames that a switch keeps apart may not fit" with scenarios {
  with_tool(() => {
    input = """
      memory 0x2000 0x202f
      modes driving diagnostics
      function main 8
      function control 24
      function tester 20
      start main
      call main -> control in driving
      interrupt tester priority 1 in diagnostics
      switch control to diagnostics
      """

    stdout = """
      Chain that sets the total
      Padding  Bytes  Sum  Step
            0      8    8  start main
            0     24   32    -> control
            0     20   52  interrupt tester priority 1 in diagnostics


      """

    stderr = "overlay: the frames need 52 bytes, but the memory has only 48\n"
    expect run_command("", input: input) == CommandResult { exit_code: 1, stdout, stderr }
  })
}

test "a frame whose address takes it past the memory doesn't fit" with scenarios {
  with_tool(() => {
    input = """
      memory 0x2000 0x204e
      function main 8
      function rom_write 16 at 0x2040
      call main -> rom_write
      start main
      """

    stdout = """
      Chain that sets the total
      Padding  Bytes  Sum  Step
            0      8    8  start main
           56     16   80    -> rom_write


      """

    stderr = "overlay: the frames need 80 bytes, but the memory has only 79\n"
    expect run_command("", input: input) == CommandResult { exit_code: 1, stdout, stderr }
  })
}

test "in the chain, an aligned frame follows its first caller, and a fixed one its highest"
    with scenarios {
  with_tool(() => {
    input = """
      memory 0 65
      function main 8
      function program 10
      function buffer 4 align 32
      function erase 6
      function rom 4 at 64
      start main
      call main -> buffer program
      call program -> buffer
      call buffer -> rom erase
      call erase -> rom
      """

    stdout = """
      Chain that sets the total
      Padding  Bytes  Sum  Step
            0      8    8  start main
           24      4   36    -> buffer
            0      6   42    -> erase
           22      4   68    -> rom


      """

    stderr = "overlay: the frames need 68 bytes, but the memory has only 66\n"
    expect run_command("", input: input) == CommandResult { exit_code: 1, stdout, stderr }
  })
}
