// Functions with `at`: the addresses that are kept, and then those that can't be.
import server/scenarios { CommandResult, run_command }
import ../main { with_tool }

test "a frame stays at its address, and the gap beneath it is free for others" with scenarios {
  with_tool(() => {
    input = """
      memory 0x2000 0x20ff
      modes driving flashing
      function main 8
      function control 60
      function program 10
      function rom_write 16 at 0x2040
      function verify 6
      function tick 4
      function wheel_pulse 12
      call main -> control in driving
      call main -> program in flashing
      call program -> rom_write
      call rom_write -> verify
      start main
      interrupt tick priority 1 in flashing
      interrupt wheel_pulse priority 2 in driving
      """

    stdout = """
      Memory map
       First    Last  Bytes  Overlay                           Priority  Function     Modes
      0x2000  0x2007      8  ##..............................         0  main         (all)
      0x2008  0x2043     60  ..######################........         0  control      driving
      0x2008  0x2011     10  ..####..........................         0  program      flashing
      0x2040  0x204f     16  ......................######....         0  rom_write    flashing
      0x2044  0x204f     12  ........................####....         2  wheel_pulse  driving
      0x2050  0x2055      6  ............................##..         0  verify       flashing
      0x2056  0x2059      4  ..............................##         1  tick         flashing

      Total: 90 bytes, from 0x2000 to 0x2059

      Chain that sets the total
      Padding  Bytes  Sum  Step
            0      8    8  start main
            0     10   18    -> program in flashing
           46     16   80    -> rom_write
            0      6   86    -> verify
            0      4   90  interrupt tick priority 1 in flashing

      Checked: 2,643 simulated calls found every pattern intact

      """

    expect run_command("", input: input) == CommandResult { stdout }
  })
}

test "the linker's symbols give a fixed address, and one that's never called reserves nothing"
    with scenarios {
  with_tool(() => {
    input = """
      function main 8
      function at 5 at 301
      function filter 4 align 4
      function log 3
      function old_probe 32 at 0x180
      function tick 2
      call main -> at
      call at -> filter
      call main -> log
      start main
      interrupt tick priority 1
      memory 0x100 0x1ff
      """

    stdout = """
      /* Made by overlay. Do not edit. */
      OVL_START = 0x0100;
      OVL_TOTAL = 58;
      OVL_SIZE_at = 5;
      OVL_ALIGN_at = 1;
      OVL_P0_at = 0x012d;
      OVL_AT_at = 0x012d;
      OVL_SIZE_filter = 4;
      OVL_ALIGN_filter = 4;
      OVL_P0_filter = 0x0134;
      OVL_AT_filter = 0x0134;
      OVL_SIZE_log = 3;
      OVL_ALIGN_log = 1;
      OVL_P0_log = 0x0108;
      OVL_AT_log = 0x0108;
      OVL_SIZE_main = 8;
      OVL_ALIGN_main = 1;
      OVL_P0_main = 0x0100;
      OVL_AT_main = 0x0100;
      /* old_probe is never called, so it has no frame */
      OVL_SIZE_tick = 2;
      OVL_ALIGN_tick = 1;
      OVL_P1_tick = 0x0138;
      OVL_AT_tick = 0x0138;

      """

    expect run_command("--emit linker", input: input) == CommandResult { stdout }
  })
}

test "a header gives entries their fixed addresses, up to the memory's last byte" with scenarios {
  with_tool(() => {
    input = """
      memory 0x2000 0x203f
      function main 8 at 0x2004
      function control 24
      function capture 16 align 8 at 0x2030
      call main -> control
      start main
      interrupt capture priority 3
      """

    stdout = """
      /* Made by overlay. Do not edit. */
      #ifndef OVL_H
      #define OVL_H
      #define OVL_START 0x2000
      #define OVL_TOTAL 64
      #define OVL_SIZE_capture 16
      #define OVL_ALIGN_capture 8
      #define OVL_P3_capture 0x2030
      #define OVL_AT_capture 0x2030
      #define OVL_FOR_capture(p) ((p) == 3 ? 0x2030 : OVL_NO_FRAME)
      #define OVL_SIZE_control 24
      #define OVL_ALIGN_control 1
      #define OVL_P0_control 0x200c
      #define OVL_AT_control 0x200c
      #define OVL_FOR_control(p) ((p) == 0 ? 0x200c : OVL_NO_FRAME)
      #define OVL_SIZE_main 8
      #define OVL_ALIGN_main 1
      #define OVL_P0_main 0x2004
      #define OVL_AT_main 0x2004
      #define OVL_FOR_main(p) ((p) == 0 ? 0x2004 : OVL_NO_FRAME)
      #endif

      """

    expect run_command("--emit header", input: input) == CommandResult { stdout }
  })
}

const shared_rom = """
  memory 0 0xff
  function main 8
  function isr 4
  function rom 16 at 64
  start main

  """

test "a function keeps its address at two priorities that no one mode has" with scenarios {
  with_tool(() => {
    lines = """
      modes driving flashing
      call main -> rom in driving
      call isr -> rom
      interrupt isr priority 2 in flashing
      """

    stdout = """
      /* Made by overlay. Do not edit. */
      OVL_START = 0x0000;
      OVL_TOTAL = 80;
      OVL_SIZE_isr = 4;
      OVL_ALIGN_isr = 1;
      OVL_P2_isr = 0x0008;
      OVL_AT_isr = 0x0008;
      OVL_SIZE_main = 8;
      OVL_ALIGN_main = 1;
      OVL_P0_main = 0x0000;
      OVL_AT_main = 0x0000;
      OVL_SIZE_rom = 16;
      OVL_ALIGN_rom = 1;
      OVL_P0_rom = 0x0040;
      OVL_P2_rom = 0x0040;

      """

    expect run_command("--emit linker", input: shared_rom + lines) == CommandResult { stdout }
  })
}

test "a function with an address that can interrupt itself isn't sent after another address"
    with scenarios {
  (lines, priority) = each(
    ("interrupt isr priority 1\ncall main -> rom\ncall isr -> rom\n", 1),

    // Only the switch lets one mode run both.
    (
      "modes driving flashing\ninterrupt isr priority 2 in flashing\ncall main -> rom in driving\n"
        + "call isr -> rom\nswitch rom to flashing in driving\n",
      2,
    ),

    // This is reported ahead of an address that's merely too low.
    (
      "function early 4 at 2\ninterrupt isr priority 1\ncall main -> early\ncall early -> rom\n"
        + "call isr -> rom\n",
      1,
    ),
  )

  with_tool(() => {
    stderr = "overlay: `rom` can't have one address: "
      + "it can be active at priorities 0 and {priority} together\n"
    expect run_command(each("", "--emit header", "--emit linker"), input: shared_rom + lines)
      == CommandResult { exit_code: 1, stderr }
  })
}

test "a mode that a call gains from a switch counts at every priority" with scenarios {
  with_tool(() => {
    input = """
      memory 0 255
      modes driving flashing
      function helper 4
      function rom 16 at 64
      start helper in driving
      call helper -> rom in driving
      switch rom to flashing
      interrupt helper priority 1 in flashing
      """

    stderr = "overlay: `rom` can't have one address: "
      + "it can be active at priorities 0 and 1 together\n"
    expect run_command("", input: input) == CommandResult { exit_code: 1, stderr }
  })
}

test "an address that can't be kept gives no map, chain or symbols, whether or not the frames fit"
    with scenarios {
  with_tool(() => {
    input = "function main 65\nfunction rom_write 16 at 0x40\nstart main\ncall main -> rom_write\n"
      + each("memory 0 0xffffffff", "memory 0 0x47")
    stderr = "overlay: `rom_write` can't be at 0x0040: at priority 0 it has to lie above `main` "
      + "at priority 0, whose last byte is 0x0040\n"
    expect run_command(each("", "--emit header", "--emit linker"), input: input)
      == CommandResult { exit_code: 1, stderr }
  })
}

test "an address can be called too low though no higher one would do" with scenarios {
  with_tool(() => {
    input = """
      memory 0 255
      modes driving flashing
      function rom 4 at 8
      function log 2
      start rom in flashing
      call rom -> log in flashing
      start log in driving
      interrupt rom priority 1 in driving
      """

    stderr = "overlay: `rom` can't be at 0x0008: at priority 1 it has to lie above `log` "
      + "at priority 0, whose last byte is 0x000d\n"
    expect run_command("--emit header", input: input) == CommandResult { exit_code: 1, stderr }
  })
}
