// What `--emit` and `--prefix` print.
import server/scenarios { CommandResult, run_command, write_file }
import ../main { with_tool }

test "a header has each function's symbols and selector" with scenarios {
  with_tool(() => {
    input = """
      memory 0x2000 0x207f
      modes driving diagnostics
      function main 8
      function control 24 align 4
      function filter 16 align 4
      function self_test 40
      function wheel_pulse 12 align 2
      function old.logger 32
      call main -> control in driving
      call main -> self_test in diagnostics
      call control -> filter
      call wheel_pulse -> filter
      start main
      interrupt wheel_pulse priority 2 in driving
      """

    stdout = """
      /* Made by overlay. Do not edit. */
      #ifndef OVL_H
      #define OVL_H
      #define OVL_START 0x2000
      #define OVL_TOTAL 76
      #define OVL_SIZE_control 24
      #define OVL_ALIGN_control 4
      #define OVL_P0_control 0x2008
      #define OVL_AT_control 0x2008
      #define OVL_FOR_control(p) ((p) == 0 ? 0x2008 : OVL_NO_FRAME)
      #define OVL_SIZE_filter 16
      #define OVL_ALIGN_filter 4
      #define OVL_P0_filter 0x2020
      #define OVL_P2_filter 0x203c
      #define OVL_FOR_filter(p) ((p) == 0 ? 0x2020 : (p) == 2 ? 0x203c : OVL_NO_FRAME)
      #define OVL_SIZE_main 8
      #define OVL_ALIGN_main 1
      #define OVL_P0_main 0x2000
      #define OVL_AT_main 0x2000
      #define OVL_FOR_main(p) ((p) == 0 ? 0x2000 : OVL_NO_FRAME)
      /* old.logger is never called, so it has no frame */
      #define OVL_SIZE_self_test 40
      #define OVL_ALIGN_self_test 1
      #define OVL_P0_self_test 0x2008
      #define OVL_AT_self_test 0x2008
      #define OVL_FOR_self_test(p) ((p) == 0 ? 0x2008 : OVL_NO_FRAME)
      #define OVL_SIZE_wheel_pulse 12
      #define OVL_ALIGN_wheel_pulse 2
      #define OVL_P2_wheel_pulse 0x2030
      #define OVL_AT_wheel_pulse 0x2030
      #define OVL_FOR_wheel_pulse(p) ((p) == 2 ? 0x2030 : OVL_NO_FRAME)
      #endif

      """

    write_file("brakes.txt", input)
    expect run_command("--emit header brakes.txt") == CommandResult { stdout }
  })
}

test "a header takes a prefix, and has the layout that switches call for" with scenarios {
  with_tool(() => {
    input = """
      memory 0x100 0x1ff
      modes driving diagnostics flashing
      function main 4
      function open_session 0 align 8
      function log_entry 2
      function poll 6
      function stub 0
      call main -> open_session in driving
      call open_session -> log_entry in diagnostics
      start main
      interrupt poll priority 1 in driving
      interrupt poll priority 3 in flashing
      switch open_session to diagnostics
      """

    stdout = """
      /* Made by overlay. Do not edit. */
      #ifndef BOOT_H
      #define BOOT_H
      #define BOOT_START 0x0100
      #define BOOT_TOTAL 10
      #define BOOT_SIZE_log_entry 2
      #define BOOT_ALIGN_log_entry 1
      #define BOOT_P0_log_entry 0x0104
      #define BOOT_AT_log_entry 0x0104
      #define BOOT_FOR_log_entry(p) ((p) == 0 ? 0x0104 : BOOT_NO_FRAME)
      #define BOOT_SIZE_main 4
      #define BOOT_ALIGN_main 1
      #define BOOT_P0_main 0x0100
      #define BOOT_AT_main 0x0100
      #define BOOT_FOR_main(p) ((p) == 0 ? 0x0100 : BOOT_NO_FRAME)
      #define BOOT_SIZE_open_session 0
      #define BOOT_SIZE_poll 6
      #define BOOT_ALIGN_poll 1
      #define BOOT_P1_poll 0x0104
      #define BOOT_P3_poll 0x0104
      #define BOOT_FOR_poll(p) ((p) == 1 ? 0x0104 : (p) == 3 ? 0x0104 : BOOT_NO_FRAME)
      /* stub is never called, so it has no frame */
      #endif

      """

    expect run_command("--prefix BOOT --emit header", input: input) == CommandResult { stdout }
  })
}

test "the linker's symbols take a prefix, and are sorted by name and then by priority"
    with scenarios {
  with_tool(() => {
    input = """
      memory 0x20000001 0x2000ffff
      function can.c:rx 1200 align 4
      function canTx 3
      function Crc::add 6 align 2
      function tick$1 5
      call can.c:rx -> Crc::add
      call canTx -> Crc::add
      call tick$1 -> Crc::add
      start can.c:rx
      interrupt canTx priority 10
      interrupt tick$1 priority 2
      """

    stdout = """
      /* Made by overlay. Do not edit. */
      Core_1_START = 0x20000001;
      Core_1_TOTAL = 1231;
      Core_1_SIZE_Crc__add = 6;
      Core_1_ALIGN_Crc__add = 2;
      Core_1_P0_Crc__add = 0x200004b4;
      Core_1_P2_Crc__add = 0x200004c0;
      Core_1_P10_Crc__add = 0x200004ca;
      Core_1_SIZE_canTx = 3;
      Core_1_ALIGN_canTx = 1;
      Core_1_P10_canTx = 0x200004c6;
      Core_1_AT_canTx = 0x200004c6;
      Core_1_SIZE_can_c_rx = 1200;
      Core_1_ALIGN_can_c_rx = 4;
      Core_1_P0_can_c_rx = 0x20000004;
      Core_1_AT_can_c_rx = 0x20000004;
      Core_1_SIZE_tick_1 = 5;
      Core_1_ALIGN_tick_1 = 1;
      Core_1_P2_tick_1 = 0x200004ba;
      Core_1_AT_tick_1 = 0x200004ba;

      """

    expect run_command("--emit linker --prefix Core_1", input: input) == CommandResult { stdout }
  })
}

test "firmware without any storage still gets a start and a total" with scenarios {
  with_tool(() => {
    stdout = """
      /* Made by overlay. Do not edit. */
      OVL_START = 0x0000;
      OVL_TOTAL = 0;
      OVL_SIZE_idle = 0;

      """

    expect run_command("--emit linker", input: "function idle 0\nstart idle\n")
      == CommandResult { stdout }
  })
}

test "two functions with one name in symbols are refused only with --emit" with scenarios {
  with_tool(() => {
    input = "function can_init 8\nfunction can.init 4\nstart can_init\n"
    stderr = "overlay: functions `can.init` and `can_init` would both be `can_init` in symbols: "
      + "rename one of them\n"
    expect run_command(each("--emit header", "--emit linker"), input: input)
      == CommandResult { exit_code: 1, stderr }

    stdout = """
      Memory map
       First    Last  Bytes  Overlay                           Priority  Function  Modes
      0x0000  0x0007      8  ################################         0  can_init  (all)
      Never called, so no frame: can.init

      Total: 8 bytes, from 0x0000 to 0x0007

      Chain that sets the total
      Padding  Bytes  Sum  Step
            0      8    8  start can_init

      Checked: 738 simulated calls found every pattern intact

      """

    expect run_command("", input: input) == CommandResult { stdout }
  })
}
