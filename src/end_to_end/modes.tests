// Modes, and functions that switch between them.
import server/scenarios { CommandResult, run_command }
import ../main { with_tool }

test "a mode for each combination keeps separate choices apart" with scenarios {
  with_tool(() => {
    input = """
      modes driving_cold driving_warm diagnostics_cold diagnostics_warm
      function main 8
      function control 24
      function heater 12
      call main -> control in driving_cold driving_warm
      start main
      interrupt heater priority 1 in driving_cold diagnostics_cold
      """

    stdout = """
      /* Made by overlay. Do not edit. */
      OVL_START = 0x0000;
      OVL_TOTAL = 44;
      OVL_SIZE_control = 24;
      OVL_ALIGN_control = 1;
      OVL_P0_control = 0x0008;
      OVL_AT_control = 0x0008;
      OVL_SIZE_heater = 12;
      OVL_ALIGN_heater = 1;
      OVL_P1_heater = 0x0020;
      OVL_AT_heater = 0x0020;
      OVL_SIZE_main = 8;
      OVL_ALIGN_main = 1;
      OVL_P0_main = 0x0000;
      OVL_AT_main = 0x0000;

      """

    expect run_command("--emit linker", input: input) == CommandResult { stdout }
  })
}

test "the calls that lead to a switch gain its mode, and a caller's other callees don't"
    with scenarios {
  with_tool(() => {
    input = """
      memory 0x2000 0x20ff
      modes driving diagnostics
      function main 8
      function control 24
      function filter 16
      function open_session 4
      function log_entry 6
      function tester 20
      start main
      call main -> control in driving
      call control -> filter in driving
      call control -> open_session in driving
      call open_session -> log_entry in diagnostics
      interrupt tester priority 1 in diagnostics
      switch open_session to diagnostics
      """

    stdout = """
      Memory map
       First    Last  Bytes  Overlay                           Priority  Function      Modes
      0x2000  0x2007      8  ####............................         0  main          (all)
      0x2008  0x201f     24  ....############................         0  control       (all)
      0x2020  0x202f     16  ................########........         0  filter        driving
      0x2020  0x2023      4  ................##..............         0  open_session  (all)
      0x2024  0x2029      6  ..................###...........         0  log_entry     diagnostics
      0x202a  0x203d     20  .....................###########         1  tester        diagnostics

      Total: 62 bytes, from 0x2000 to 0x203d

      Chain that sets the total
      Padding  Bytes  Sum  Step
            0      8    8  start main
            0     24   32    -> control
            0      4   36    -> open_session
            0      6   42    -> log_entry in diagnostics
            0     20   62  interrupt tester priority 1 in diagnostics

      Checked: 2,940 simulated calls found every pattern intact

      """

    expect run_command("", input: input) == CommandResult { stdout }
  })
}

test "a handler's switch gives its mode to lower priorities, but not to its own or higher"
    with scenarios {
  with_tool(() => {
    input = """
      modes driving diagnostics
      function main 8
      function control 24
      function self_test 10
      function tick 4
      function can_receive 6
      function can_send 30
      function wheel_pulse 12
      function tester 40
      start main
      call main -> control in driving
      call main -> self_test in diagnostics
      interrupt tick priority 1 in driving
      interrupt can_receive priority 2 in driving
      interrupt can_send priority 2 in driving
      interrupt wheel_pulse priority 3 in driving
      interrupt tester priority 4 in diagnostics
      switch can_receive to diagnostics in driving
      """

    stdout = """
      Memory map
       First    Last  Bytes  Overlay                           Priority  Function     Modes
      0x0000  0x0007      8  ###.............................         0  main         (all)
      0x0008  0x001f     24  ...#########....................         0  control      (all)
      0x0008  0x0011     10  ...####.........................         0  self_test    diagnostics
      0x0020  0x0023      4  ............##..................         1  tick         (all)
      0x0024  0x0029      6  ..............##................         2  can_receive  (all)
      0x0024  0x0041     30  ..............###########.......         2  can_send     driving
      0x002a  0x0051     40  ................################         4  tester       diagnostics
      0x0042  0x004d     12  .........................#####..         3  wheel_pulse  driving

      Total: 82 bytes, from 0x0000 to 0x0051

      Chain that sets the total
      Padding  Bytes  Sum  Step
            0      8    8  start main
            0     24   32    -> control
            0      4   36  interrupt tick priority 1
            0      6   42  interrupt can_receive priority 2
            0     40   82  interrupt tester priority 4 in diagnostics

      Checked: 3,554 simulated calls found every pattern intact

      """

    expect run_command("", input: input) == CommandResult { stdout }
  })
}

test "a mode that was gained counts for the next switch, and an empty function can switch"
    with scenarios {
  with_tool(() => {
    input = """
      switch unlock to flashing in diagnostics
      switch set_session to diagnostics in driving
      modes driving diagnostics flashing
      function main 8
      function control 24
      function set_session 0
      function unlock 4
      function flash_done 16 align 8
      start main
      call main -> control in driving
      call control -> set_session in driving
      interrupt unlock priority 1 in diagnostics
      interrupt flash_done priority 2 in flashing
      """

    stdout = """
      Memory map
       First    Last  Bytes  Overlay                           Priority  Function     Modes
      0x0000  0x0007      8  ####............................         0  main         (all)
      0x0008  0x001f     24  ....##############..............         0  control      (all)
      0x0020       -      0  ................................         0  set_session  (all)
      0x0020  0x0023      4  ..................##............         1  unlock       diagnostics flashing
      0x0028  0x0037     16  ......................##########         2  flash_done   flashing

      Total: 56 bytes, from 0x0000 to 0x0037

      Chain that sets the total
      Padding  Bytes  Sum  Step
            0      8    8  start main
            0     24   32    -> control
            0      4   36  interrupt unlock priority 1 in diagnostics flashing
            4     16   56  interrupt flash_done priority 2 in flashing

      Checked: 3,372 simulated calls found every pattern intact

      """

    expect run_command("", input: input) == CommandResult { stdout }
  })
}

test "a switch that can't run, or that stays in its mode, changes nothing" with scenarios {
  with_tool(() => {
    input = """
      modes driving diagnostics flashing
      function main 8
      function control 24
      function old_menu 4
      function tester 20
      start main
      call main -> control in driving
      interrupt tester priority 1 in diagnostics
      switch main to diagnostics
      switch control to driving
      switch control to diagnostics in flashing
      switch old_menu to diagnostics
      """

    stdout = """
      Memory map
       First    Last  Bytes  Overlay                           Priority  Function  Modes
      0x0000  0x0007      8  ########........................         0  main      (all)
      0x0008  0x001f     24  ........########################         0  control   driving
      0x0008  0x001b     20  ........####################....         1  tester    diagnostics
      Never called, so no frame: old_menu

      Total: 32 bytes, from 0x0000 to 0x001f

      Chain that sets the total
      Padding  Bytes  Sum  Step
            0      8    8  start main
            0     24   32    -> control in driving

      Checked: 1,554 simulated calls found every pattern intact

      """

    expect run_command("", input: input) == CommandResult { stdout }
  })
}
