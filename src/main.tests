// These tests run the real main on a simulated machine.
import server/scenarios { CommandResult, run_command, start_command, write_file }

const brakes: [u8] = embed "../examples/brakes.txt"
const brakes_report: [u8] = embed "../examples/brakes.out"

fn with_tool(scene: fn()) {
  scenarios.run(main, autostart: false, files: [("brakes.txt", brakes.utf8_lossy())], scene)
}

test "the example is read from a file or from standard input" with scenarios {
  with_tool(() => {
    expected = CommandResult { stdout: brakes_report.utf8_lossy() }
    expect run_command("brakes.txt") == expected
    expect run_command("", input: brakes) == expected
    expect run_command("-", input: brakes) == expected
  })
}

test "firmware without any storage takes no bytes" with scenarios {
  with_tool(() => {
    result = run_command("", input: "function main 0\nstart main")
    expect result.exit_code == 0 and result.stdout.contains("\nTotal: 0 bytes\n")
  })
}

test "calling a function without storage doesn't stop firmware from fitting" with scenarios {
  with_tool(() => {
    text = """
      memory 0 127
      modes driving diagnostics
      function main 8
      function control 100
      function tester 100
      function kick_watchdog 0
      start main
      call main -> kick_watchdog
      call main -> control in driving
      call control -> kick_watchdog
      interrupt tester priority 1 in diagnostics
      """

    result = run_command("", input: text)
    expect result.stderr == "" and result.exit_code == 0
    expect result.stdout.contains("Total: 108 bytes, from 0x0000 to 0x006b\n")
  })
}

test "a description that's refused gets a reason and no map" with scenarios {
  with_tool(() => {
    expect run_command("", input: concat([brakes, "call filter -> control"])) == CommandResult {
      exit_code: 1,
      stderr: "overlay: recursion isn't allowed: control -> filter -> control\n",
    }

    expect run_command("", input: "\nstart main")
      == CommandResult { exit_code: 1, stderr: "overlay: line 2: function `main` isn't declared\n" }
  })
}

test "the frames may fill the memory, but not pass its last byte" with scenarios {
  with_tool(() => {
    result = run_command("", input: "memory 0xfffffff8 0xffffffff\nfunction a 8\nstart a")
    expect result.exit_code == 0
    expect result.stdout.contains("Total: 8 bytes, from 0xfffffff8 to 0xffffffff\n")

    expect run_command("", input: "memory 16 23\nfunction a 9\nstart a") == CommandResult {
      exit_code: 1,
      stdout: "Chain that sets the total\nPadding  Bytes  Sum  Step\n      0      9    9  start a\n\n",
      stderr: "overlay: the frames need 9 bytes, but the memory has only 8\n",
    }
  })
}

// No input leads to a wrong layout, so this stands in for main with one that has been damaged.
fn main_with_overlap() -> u8 {
  with_overlap("function a 4\nfunction b 4\nstart a\ncall a -> b", print_and_check)
}

// Its names clash too, but that only counts for a description that would otherwise pass.
fn emit_with_overlap() -> u8 {
  with_overlap("function a.b 4\nfunction a_b 4\nstart a.b\ncall a.b -> a_b", (firmware, placed) => {
    check_and_emit(firmware, placed, :header, "OVL")
  })
}

fn with_overlap(input: Str, finish: fn(Firmware, Layout) fails Failure) -> u8 {
  firmware = description.read(input) catch e { panic("{e}") }
  var placed = layout.lay_out(firmware)
  placed.levels[0][1].highest.address = 3
  finish(firmware, placed) catch failure { return report_failure(failure) }
  0
}

test "a layout that fails its check ends the tool with 4, and isn't called checked" with scenarios {
  scenarios.run(main_with_overlap, autostart: false, () => {
    result = run_command("")
    expect result.exit_code == 4
    expect result.stdout.starts_with("Memory map\n") and not result.stdout.contains("Checked")
    expect result.stderr
      == "overlay: don't use this layout, as its check failed: "
        + "a at priority 0 had its byte at 0x0003 overwritten\n"
  })
}

test "a wrong command line ends the tool with 2" with scenarios {
  with_tool(() => {
    result = run_command(
      each(
        "--map brakes.txt",
        "brakes.txt brakes.txt",
        "--emit map brakes.txt",
        "--emit brakes.txt",
        "--emit",
      )
    )
    expect result.exit_code == 2 and result.stdout == "" and result.stderr.starts_with("overlay: ")
  })
}

test "a missing file is reported" with scenarios {
  with_tool(() => {
    expect run_command("x")
      == CommandResult { exit_code: 2, stderr: "overlay: \"x\": no such file or folder\n" }
  })
}

test "a reader that goes away ends the tool with 141" with scenarios {
  with_tool(() => {
    process = start_command("brakes.txt")
    process.close_output()
    expect process.wait_for_exit(1m) == 141
  })
}

test "the calls that lead to a switch gain its mode, and a caller's other callees don't"
    with scenarios {
  with_tool(() => {
    input = """
      memory 0x2000 0x20ff
      modes driving diagnostics
      function main 8
      function control 24
      function filter 16
      function open_session 4
      function log_entry 6
      function tester 20
      start main
      call main -> control in driving
      call control -> filter in driving
      call control -> open_session in driving
      call open_session -> log_entry in diagnostics
      interrupt tester priority 1 in diagnostics
      switch open_session to diagnostics
      """

    stdout = """
      Memory map
       First    Last  Bytes  Overlay                           Priority  Function      Modes
      0x2000  0x2007      8  ####............................         0  main          (all)
      0x2008  0x201f     24  ....############................         0  control       (all)
      0x2020  0x202f     16  ................########........         0  filter        driving
      0x2020  0x2023      4  ................##..............         0  open_session  (all)
      0x2024  0x2029      6  ..................###...........         0  log_entry     diagnostics
      0x202a  0x203d     20  .....................###########         1  tester        diagnostics

      Total: 62 bytes, from 0x2000 to 0x203d

      Chain that sets the total
      Padding  Bytes  Sum  Step
            0      8    8  start main
            0     24   32    -> control
            0      4   36    -> open_session
            0      6   42    -> log_entry in diagnostics
            0     20   62  interrupt tester priority 1 in diagnostics

      Checked: 2,940 simulated calls found every pattern intact

      """

    expect run_command("", input: input) == CommandResult { stdout }
  })
}

test "a handler's switch gives its mode to lower priorities, but not to its own or higher"
    with scenarios {
  with_tool(() => {
    input = """
      modes driving diagnostics
      function main 8
      function control 24
      function self_test 10
      function tick 4
      function can_receive 6
      function can_send 30
      function wheel_pulse 12
      function tester 40
      start main
      call main -> control in driving
      call main -> self_test in diagnostics
      interrupt tick priority 1 in driving
      interrupt can_receive priority 2 in driving
      interrupt can_send priority 2 in driving
      interrupt wheel_pulse priority 3 in driving
      interrupt tester priority 4 in diagnostics
      switch can_receive to diagnostics in driving
      """

    stdout = """
      Memory map
       First    Last  Bytes  Overlay                           Priority  Function     Modes
      0x0000  0x0007      8  ###.............................         0  main         (all)
      0x0008  0x001f     24  ...#########....................         0  control      (all)
      0x0008  0x0011     10  ...####.........................         0  self_test    diagnostics
      0x0020  0x0023      4  ............##..................         1  tick         (all)
      0x0024  0x0029      6  ..............##................         2  can_receive  (all)
      0x0024  0x0041     30  ..............###########.......         2  can_send     driving
      0x002a  0x0051     40  ................################         4  tester       diagnostics
      0x0042  0x004d     12  .........................#####..         3  wheel_pulse  driving

      Total: 82 bytes, from 0x0000 to 0x0051

      Chain that sets the total
      Padding  Bytes  Sum  Step
            0      8    8  start main
            0     24   32    -> control
            0      4   36  interrupt tick priority 1
            0      6   42  interrupt can_receive priority 2
            0     40   82  interrupt tester priority 4 in diagnostics

      Checked: 3,554 simulated calls found every pattern intact

      """

    expect run_command("", input: input) == CommandResult { stdout }
  })
}

test "a mode that was gained counts for the next switch, and an empty function can switch"
    with scenarios {
  with_tool(() => {
    input = """
      switch unlock to flashing in diagnostics
      switch set_session to diagnostics in driving
      modes driving diagnostics flashing
      function main 8
      function control 24
      function set_session 0
      function unlock 4
      function flash_done 16 align 8
      start main
      call main -> control in driving
      call control -> set_session in driving
      interrupt unlock priority 1 in diagnostics
      interrupt flash_done priority 2 in flashing
      """

    stdout = """
      Memory map
       First    Last  Bytes  Overlay                           Priority  Function     Modes
      0x0000  0x0007      8  ####............................         0  main         (all)
      0x0008  0x001f     24  ....##############..............         0  control      (all)
      0x0020       -      0  ................................         0  set_session  (all)
      0x0020  0x0023      4  ..................##............         1  unlock       diagnostics flashing
      0x0028  0x0037     16  ......................##########         2  flash_done   flashing

      Total: 56 bytes, from 0x0000 to 0x0037

      Chain that sets the total
      Padding  Bytes  Sum  Step
            0      8    8  start main
            0     24   32    -> control
            0      4   36  interrupt unlock priority 1 in diagnostics flashing
            4     16   56  interrupt flash_done priority 2 in flashing

      Checked: 3,372 simulated calls found every pattern intact

      """

    expect run_command("", input: input) == CommandResult { stdout }
  })
}

test "a switch that can't run, or that stays in its mode, changes nothing" with scenarios {
  with_tool(() => {
    input = """
      modes driving diagnostics flashing
      function main 8
      function control 24
      function old_menu 4
      function tester 20
      start main
      call main -> control in driving
      interrupt tester priority 1 in diagnostics
      switch main to diagnostics
      switch control to driving
      switch control to diagnostics in flashing
      switch old_menu to diagnostics
      """

    stdout = """
      Memory map
       First    Last  Bytes  Overlay                           Priority  Function  Modes
      0x0000  0x0007      8  ########........................         0  main      (all)
      0x0008  0x001f     24  ........########################         0  control   driving
      0x0008  0x001b     20  ........####################....         1  tester    diagnostics
      Never called, so no frame: old_menu

      Total: 32 bytes, from 0x0000 to 0x001f

      Chain that sets the total
      Padding  Bytes  Sum  Step
            0      8    8  start main
            0     24   32    -> control in driving

      Checked: 1,554 simulated calls found every pattern intact

      """

    expect run_command("", input: input) == CommandResult { stdout }
  })
}

test "frames that a switch keeps apart may not fit" with scenarios {
  with_tool(() => {
    input = """
      memory 0x2000 0x202f
      modes driving diagnostics
      function main 8
      function control 24
      function tester 20
      start main
      call main -> control in driving
      interrupt tester priority 1 in diagnostics
      switch control to diagnostics
      """

    stdout = """
      Chain that sets the total
      Padding  Bytes  Sum  Step
            0      8    8  start main
            0     24   32    -> control
            0     20   52  interrupt tester priority 1 in diagnostics


      """

    stderr = "overlay: the frames need 52 bytes, but the memory has only 48\n"
    expect run_command("", input: input) == CommandResult { exit_code: 1, stdout, stderr }
  })
}

test "a switch with a mistake is refused" with scenarios {
  (line, reason) = each(
    ("switch main to flashing", "mode `flashing` isn't declared"),
    ("switch set_session to diagnostics", "function `set_session` isn't declared"),
    ("switch main to driving diagnostics", "expected `switch FUNCTION to MODE [in MODE...]`"),
  )

  with_tool(() => {
    input = "modes driving diagnostics\nfunction main 8\nstart main\n{line}\n"
    expect run_command("", input: input)
      == CommandResult { exit_code: 1, stderr: "overlay: line 4: {reason}\n" }
  })
}

test "a header has each function's symbols and selector" with scenarios {
  with_tool(() => {
    input = """
      memory 0x2000 0x207f
      modes driving diagnostics
      function main 8
      function control 24 align 4
      function filter 16 align 4
      function self_test 40
      function wheel_pulse 12 align 2
      function old.logger 32
      call main -> control in driving
      call main -> self_test in diagnostics
      call control -> filter
      call wheel_pulse -> filter
      start main
      interrupt wheel_pulse priority 2 in driving
      """

    stdout = """
      /* Made by overlay. Do not edit. */
      #ifndef OVL_H
      #define OVL_H
      #define OVL_START 0x2000
      #define OVL_TOTAL 76
      #define OVL_SIZE_control 24
      #define OVL_ALIGN_control 4
      #define OVL_P0_control 0x2008
      #define OVL_AT_control 0x2008
      #define OVL_FOR_control(p) ((p) == 0 ? 0x2008 : OVL_NO_FRAME)
      #define OVL_SIZE_filter 16
      #define OVL_ALIGN_filter 4
      #define OVL_P0_filter 0x2020
      #define OVL_P2_filter 0x203c
      #define OVL_FOR_filter(p) ((p) == 0 ? 0x2020 : (p) == 2 ? 0x203c : OVL_NO_FRAME)
      #define OVL_SIZE_main 8
      #define OVL_ALIGN_main 1
      #define OVL_P0_main 0x2000
      #define OVL_AT_main 0x2000
      #define OVL_FOR_main(p) ((p) == 0 ? 0x2000 : OVL_NO_FRAME)
      /* old.logger is never called, so it has no frame */
      #define OVL_SIZE_self_test 40
      #define OVL_ALIGN_self_test 1
      #define OVL_P0_self_test 0x2008
      #define OVL_AT_self_test 0x2008
      #define OVL_FOR_self_test(p) ((p) == 0 ? 0x2008 : OVL_NO_FRAME)
      #define OVL_SIZE_wheel_pulse 12
      #define OVL_ALIGN_wheel_pulse 2
      #define OVL_P2_wheel_pulse 0x2030
      #define OVL_AT_wheel_pulse 0x2030
      #define OVL_FOR_wheel_pulse(p) ((p) == 2 ? 0x2030 : OVL_NO_FRAME)
      #endif

      """

    write_file("brakes.txt", input)
    expect run_command("--emit header brakes.txt") == CommandResult { stdout }
  })
}

test "firmware without any storage still gets a start and a total" with scenarios {
  with_tool(() => {
    stdout = """
      /* Made by overlay. Do not edit. */
      OVL_START = 0x0000;
      OVL_TOTAL = 0;
      OVL_SIZE_idle = 0;

      """

    expect run_command("--emit linker", input: "function idle 0\nstart idle\n")
      == CommandResult { stdout }
  })
}

test "two functions with one name in symbols are refused only with --emit" with scenarios {
  with_tool(() => {
    input = "function can_init 8\nfunction can.init 4\nstart can_init\n"
    stderr = "overlay: functions `can.init` and `can_init` would both be `can_init` in symbols: "
      + "rename one of them\n"
    expect run_command(each("--emit header", "--emit linker"), input: input)
      == CommandResult { exit_code: 1, stderr }

    stdout = """
      Memory map
       First    Last  Bytes  Overlay                           Priority  Function  Modes
      0x0000  0x0007      8  ################################         0  can_init  (all)
      Never called, so no frame: can.init

      Total: 8 bytes, from 0x0000 to 0x0007

      Chain that sets the total
      Padding  Bytes  Sum  Step
            0      8    8  start can_init

      Checked: 738 simulated calls found every pattern intact

      """

    expect run_command("", input: input) == CommandResult { stdout }
  })
}

test "with --emit, the chain that doesn't fit goes to standard error, even if names clash"
    with scenarios {
  with_tool(() => {
    input = """
      memory 0x2000 0x200f
      function main 8
      function tick 9
      start main
      interrupt tick priority 1

      """

    stderr = """
      Chain that sets the total
      Padding  Bytes  Sum  Step
            0      8    8  start main
            0      9   17  interrupt tick priority 1

      overlay: the frames need 17 bytes, but the memory has only 16

      """

    clash = each("", "function a.b 1\nfunction a_b 1")
    expect run_command("--emit linker", input: input + clash)
      == CommandResult { exit_code: 1, stderr }
  })
}

test "mistakes and recursion are refused in the same words with --emit" with scenarios {
  with_tool(() => {
    input = "function a.b 1\nfunction a_b 1\n" + each("", "start c", "start a_b\ncall a_b -> a_b")
    result = run_command("--emit header", input: input)
    expect result.exit_code == 1 and result.stdout == ""
    expect result == run_command("", input: input)
  })
}

test "a layout that fails its check gives no symbols" with scenarios {
  scenarios.run(emit_with_overlap, autostart: false, () => {
    stderr = "overlay: don't use this layout, as its check failed: "
      + "a.b at priority 0 had its byte at 0x0003 overwritten\n"
    expect run_command("") == CommandResult { exit_code: 4, stderr }
  })
}

test "the linker's symbols take a prefix, and are sorted by name and then by priority"
    with scenarios {
  with_tool(() => {
    input = """
      memory 0x20000001 0x2000ffff
      function can.c:rx 1200 align 4
      function canTx 3
      function Crc::add 6 align 2
      function tick$1 5
      call can.c:rx -> Crc::add
      call canTx -> Crc::add
      call tick$1 -> Crc::add
      start can.c:rx
      interrupt canTx priority 10
      interrupt tick$1 priority 2
      """

    stdout = """
      /* Made by overlay. Do not edit. */
      Core_1_START = 0x20000001;
      Core_1_TOTAL = 1231;
      Core_1_SIZE_Crc__add = 6;
      Core_1_ALIGN_Crc__add = 2;
      Core_1_P0_Crc__add = 0x200004b4;
      Core_1_P2_Crc__add = 0x200004c0;
      Core_1_P10_Crc__add = 0x200004ca;
      Core_1_SIZE_canTx = 3;
      Core_1_ALIGN_canTx = 1;
      Core_1_P10_canTx = 0x200004c6;
      Core_1_AT_canTx = 0x200004c6;
      Core_1_SIZE_can_c_rx = 1200;
      Core_1_ALIGN_can_c_rx = 4;
      Core_1_P0_can_c_rx = 0x20000004;
      Core_1_AT_can_c_rx = 0x20000004;
      Core_1_SIZE_tick_1 = 5;
      Core_1_ALIGN_tick_1 = 1;
      Core_1_P2_tick_1 = 0x200004ba;
      Core_1_AT_tick_1 = 0x200004ba;

      """

    expect run_command("--emit linker --prefix Core_1", input: input) == CommandResult { stdout }
  })
}

test "a header takes a prefix, and has the layout that switches call for" with scenarios {
  with_tool(() => {
    input = """
      memory 0x100 0x1ff
      modes driving diagnostics flashing
      function main 4
      function open_session 0 align 8
      function log_entry 2
      function poll 6
      function stub 0
      call main -> open_session in driving
      call open_session -> log_entry in diagnostics
      start main
      interrupt poll priority 1 in driving
      interrupt poll priority 3 in flashing
      switch open_session to diagnostics
      """

    stdout = """
      /* Made by overlay. Do not edit. */
      #ifndef BOOT_H
      #define BOOT_H
      #define BOOT_START 0x0100
      #define BOOT_TOTAL 10
      #define BOOT_SIZE_log_entry 2
      #define BOOT_ALIGN_log_entry 1
      #define BOOT_P0_log_entry 0x0104
      #define BOOT_AT_log_entry 0x0104
      #define BOOT_FOR_log_entry(p) ((p) == 0 ? 0x0104 : BOOT_NO_FRAME)
      #define BOOT_SIZE_main 4
      #define BOOT_ALIGN_main 1
      #define BOOT_P0_main 0x0100
      #define BOOT_AT_main 0x0100
      #define BOOT_FOR_main(p) ((p) == 0 ? 0x0100 : BOOT_NO_FRAME)
      #define BOOT_SIZE_open_session 0
      #define BOOT_SIZE_poll 6
      #define BOOT_ALIGN_poll 1
      #define BOOT_P1_poll 0x0104
      #define BOOT_P3_poll 0x0104
      #define BOOT_FOR_poll(p) ((p) == 1 ? 0x0104 : (p) == 3 ? 0x0104 : BOOT_NO_FRAME)
      /* stub is never called, so it has no frame */
      #endif

      """

    expect run_command("--prefix BOOT --emit header", input: input) == CommandResult { stdout }
  })
}

test "a prefix is an ASCII letter, and then letters, digits or underscores" with scenarios {
  with_tool(() => {
    option = "--prefix" + each(" 2nd", "=", " _a", " a.b", " a-b", " a$", " é", " aé")
    stderr = "overlay: --prefix: has to be an ASCII letter, and then letters, digits or _ "
      + "(see --help)\n"
    expect run_command("--emit header {option}", input: "function idle 0\nstart idle\n")
      == CommandResult { exit_code: 2, stderr }
  })
}

test "even the usual prefix needs --emit" with scenarios {
  with_tool(() => {
    expect run_command("--prefix OVL brakes.txt")
      == CommandResult { exit_code: 2, stderr: "overlay: --prefix needs --emit (see --help)\n" }
  })
}

test "an option can't be given twice, so a good value can't hide a wrong one" with scenarios {
  (arguments, option) = each(
    ("--emit map --emit linker", "--emit"),
    ("--emit header --emit linker", "--emit"),
    ("--emit linker --prefix 2nd --prefix B", "--prefix"),
  )

  with_tool(() => {
    expect run_command("{arguments} brakes.txt")
      == CommandResult { exit_code: 2, stderr: "overlay: {option} was given twice (see --help)\n" }
  })
}

test "an address with a mistake is refused, even if its function is never called" with scenarios {
  (input, reason) = each(
    (
      "function main 8\nfunction rom_write 16 align 4 at 0x42\nstart main\ncall main -> rom_write\n",
      "line 2: the address of `rom_write` isn't a multiple of its alignment",
    ),
    (
      "function main 8\nfunction old_probe 4 at 0x1fff\nstart main\nmemory 0x2000 0x20ff\n",
      "line 2: the address of `old_probe` is before the memory's first",
    ),
    (
      "function main 8\nfunction stub 0 at 0x40\nstart main\ncall main -> stub\n",
      "line 2: `stub` has 0 bytes, so it can't have an address",
    ),
    (
      "function main 8 at 0x100000000\nstart main\n",
      "line 1: `0x100000000` isn't an address below 2^32",
    ),
  )

  with_tool(() => {
    expect run_command("", input: input)
      == CommandResult { exit_code: 1, stderr: "overlay: {reason}\n" }
  })
}

test "a frame stays at its address, and the gap beneath it is free for others" with scenarios {
  with_tool(() => {
    input = """
      memory 0x2000 0x20ff
      modes driving flashing
      function main 8
      function control 60
      function program 10
      function rom_write 16 at 0x2040
      function verify 6
      function tick 4
      function wheel_pulse 12
      call main -> control in driving
      call main -> program in flashing
      call program -> rom_write
      call rom_write -> verify
      start main
      interrupt tick priority 1 in flashing
      interrupt wheel_pulse priority 2 in driving
      """

    stdout = """
      Memory map
       First    Last  Bytes  Overlay                           Priority  Function     Modes
      0x2000  0x2007      8  ##..............................         0  main         (all)
      0x2008  0x2043     60  ..######################........         0  control      driving
      0x2008  0x2011     10  ..####..........................         0  program      flashing
      0x2040  0x204f     16  ......................######....         0  rom_write    flashing
      0x2044  0x204f     12  ........................####....         2  wheel_pulse  driving
      0x2050  0x2055      6  ............................##..         0  verify       flashing
      0x2056  0x2059      4  ..............................##         1  tick         flashing

      Total: 90 bytes, from 0x2000 to 0x2059

      Chain that sets the total
      Padding  Bytes  Sum  Step
            0      8    8  start main
            0     10   18    -> program in flashing
           46     16   80    -> rom_write
            0      6   86    -> verify
            0      4   90  interrupt tick priority 1 in flashing

      Checked: 2,643 simulated calls found every pattern intact

      """

    expect run_command("", input: input) == CommandResult { stdout }
  })
}

test "the linker's symbols give a fixed address, and one that's never called reserves nothing"
    with scenarios {
  with_tool(() => {
    input = """
      function main 8
      function at 5 at 301
      function filter 4 align 4
      function log 3
      function old_probe 32 at 0x180
      function tick 2
      call main -> at
      call at -> filter
      call main -> log
      start main
      interrupt tick priority 1
      memory 0x100 0x1ff
      """

    stdout = """
      /* Made by overlay. Do not edit. */
      OVL_START = 0x0100;
      OVL_TOTAL = 58;
      OVL_SIZE_at = 5;
      OVL_ALIGN_at = 1;
      OVL_P0_at = 0x012d;
      OVL_AT_at = 0x012d;
      OVL_SIZE_filter = 4;
      OVL_ALIGN_filter = 4;
      OVL_P0_filter = 0x0134;
      OVL_AT_filter = 0x0134;
      OVL_SIZE_log = 3;
      OVL_ALIGN_log = 1;
      OVL_P0_log = 0x0108;
      OVL_AT_log = 0x0108;
      OVL_SIZE_main = 8;
      OVL_ALIGN_main = 1;
      OVL_P0_main = 0x0100;
      OVL_AT_main = 0x0100;
      /* old_probe is never called, so it has no frame */
      OVL_SIZE_tick = 2;
      OVL_ALIGN_tick = 1;
      OVL_P1_tick = 0x0138;
      OVL_AT_tick = 0x0138;

      """

    expect run_command("--emit linker", input: input) == CommandResult { stdout }
  })
}

test "a header gives entries their fixed addresses, up to the memory's last byte" with scenarios {
  with_tool(() => {
    input = """
      memory 0x2000 0x203f
      function main 8 at 0x2004
      function control 24
      function capture 16 align 8 at 0x2030
      call main -> control
      start main
      interrupt capture priority 3
      """

    stdout = """
      /* Made by overlay. Do not edit. */
      #ifndef OVL_H
      #define OVL_H
      #define OVL_START 0x2000
      #define OVL_TOTAL 64
      #define OVL_SIZE_capture 16
      #define OVL_ALIGN_capture 8
      #define OVL_P3_capture 0x2030
      #define OVL_AT_capture 0x2030
      #define OVL_FOR_capture(p) ((p) == 3 ? 0x2030 : OVL_NO_FRAME)
      #define OVL_SIZE_control 24
      #define OVL_ALIGN_control 1
      #define OVL_P0_control 0x200c
      #define OVL_AT_control 0x200c
      #define OVL_FOR_control(p) ((p) == 0 ? 0x200c : OVL_NO_FRAME)
      #define OVL_SIZE_main 8
      #define OVL_ALIGN_main 1
      #define OVL_P0_main 0x2004
      #define OVL_AT_main 0x2004
      #define OVL_FOR_main(p) ((p) == 0 ? 0x2004 : OVL_NO_FRAME)
      #endif

      """

    expect run_command("--emit header", input: input) == CommandResult { stdout }
  })
}

test "a frame whose address takes it past the memory doesn't fit" with scenarios {
  with_tool(() => {
    input = """
      memory 0x2000 0x204e
      function main 8
      function rom_write 16 at 0x2040
      call main -> rom_write
      start main
      """

    stdout = """
      Chain that sets the total
      Padding  Bytes  Sum  Step
            0      8    8  start main
           56     16   80    -> rom_write


      """

    stderr = "overlay: the frames need 80 bytes, but the memory has only 79\n"
    expect run_command("", input: input) == CommandResult { exit_code: 1, stdout, stderr }
  })
}

test "an address that can't be kept gives no map, chain or symbols, whether or not the frames fit"
    with scenarios {
  with_tool(() => {
    input = "function main 65\nfunction rom_write 16 at 0x40\nstart main\ncall main -> rom_write\n"
      + each("memory 0 0xffffffff", "memory 0 0x47")
    stderr = "overlay: `rom_write` can't be at 0x0040: at priority 0 it has to lie above `main` "
      + "at priority 0, whose last byte is 0x0040\n"
    expect run_command(each("", "--emit header", "--emit linker"), input: input)
      == CommandResult { exit_code: 1, stderr }
  })
}

test "a second `modes` line is refused, as it may be meant as a separate choice" with scenarios {
  with_tool(() => {
    input = """
      modes driving diagnostics
      modes cold warm
      function main 8
      function control 24
      function heater 12
      start main
      call main -> control in driving
      interrupt heater priority 1 in cold
      """

    stderr = "overlay: line 2: the modes are declared twice: list them all on one `modes` line\n"
    expect run_command(each("", "--emit header", "--emit linker"), input: input)
      == CommandResult { exit_code: 1, stderr }
  })
}

test "a mode for each combination keeps separate choices apart" with scenarios {
  with_tool(() => {
    input = """
      modes driving_cold driving_warm diagnostics_cold diagnostics_warm
      function main 8
      function control 24
      function heater 12
      call main -> control in driving_cold driving_warm
      start main
      interrupt heater priority 1 in driving_cold diagnostics_cold
      """

    stdout = """
      /* Made by overlay. Do not edit. */
      OVL_START = 0x0000;
      OVL_TOTAL = 44;
      OVL_SIZE_control = 24;
      OVL_ALIGN_control = 1;
      OVL_P0_control = 0x0008;
      OVL_AT_control = 0x0008;
      OVL_SIZE_heater = 12;
      OVL_ALIGN_heater = 1;
      OVL_P1_heater = 0x0020;
      OVL_AT_heater = 0x0020;
      OVL_SIZE_main = 8;
      OVL_ALIGN_main = 1;
      OVL_P0_main = 0x0000;
      OVL_AT_main = 0x0000;

      """

    expect run_command("--emit linker", input: input) == CommandResult { stdout }
  })
}

test "`at` needs a `memory` line, even if its function is never called" with scenarios {
  (input, name) = each(
    ("function main 8\nfunction f 8 at 0x20000000\nstart main\ncall main -> f\n", "f"),
    ("function main 32\nfunction old_rom 8 at 16\nstart main\n", "old_rom"),
  )

  with_tool(() => {
    stderr = "overlay: line 2: `{name}` has `at`, so the description needs a `memory` line\n"
    expect run_command(each("--emit linker", "--emit header", ""), input: input)
      == CommandResult { exit_code: 1, stderr }
  })
}

const shared_rom = """
  memory 0 0xff
  function main 8
  function isr 4
  function rom 16 at 64
  start main

  """

test "a function with an address that can interrupt itself isn't sent after another address"
    with scenarios {
  (lines, priority) = each(
    ("interrupt isr priority 1\ncall main -> rom\ncall isr -> rom\n", 1),

    // Only the switch lets one mode run both.
    (
      "modes driving flashing\ninterrupt isr priority 2 in flashing\ncall main -> rom in driving\n"
        + "call isr -> rom\nswitch rom to flashing in driving\n",
      2,
    ),

    // This is reported ahead of an address that's merely too low.
    (
      "function early 4 at 2\ninterrupt isr priority 1\ncall main -> early\ncall early -> rom\n"
        + "call isr -> rom\n",
      1,
    ),
  )

  with_tool(() => {
    stderr = "overlay: `rom` can't have one address: "
      + "it can be active at priorities 0 and {priority} together\n"
    expect run_command(each("", "--emit header", "--emit linker"), input: shared_rom + lines)
      == CommandResult { exit_code: 1, stderr }
  })
}

test "a function keeps its address at two priorities that no one mode has" with scenarios {
  with_tool(() => {
    lines = """
      modes driving flashing
      call main -> rom in driving
      call isr -> rom
      interrupt isr priority 2 in flashing
      """

    stdout = """
      /* Made by overlay. Do not edit. */
      OVL_START = 0x0000;
      OVL_TOTAL = 80;
      OVL_SIZE_isr = 4;
      OVL_ALIGN_isr = 1;
      OVL_P2_isr = 0x0008;
      OVL_AT_isr = 0x0008;
      OVL_SIZE_main = 8;
      OVL_ALIGN_main = 1;
      OVL_P0_main = 0x0000;
      OVL_AT_main = 0x0000;
      OVL_SIZE_rom = 16;
      OVL_ALIGN_rom = 1;
      OVL_P0_rom = 0x0040;
      OVL_P2_rom = 0x0040;

      """

    expect run_command("--emit linker", input: shared_rom + lines) == CommandResult { stdout }
  })
}
