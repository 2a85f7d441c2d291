# Overlaid Frames for Controllers

`overlay` gives each function's working storage a fixed address, for controllers that have no heap
and little room for a stack. Frames share bytes wherever the call graph, the interrupt priorities and
the operating modes rule out their being in use together. It prints the memory map and the chain of
calls that sets its size, and then checks the layout with simulated calls that write patterned bytes.

    stet release -o out/overlay       # builds it
    out/overlay examples/brakes.txt   # with no file, it reads standard input

That prints:

    Memory map
     First    Last  Bytes  Overlay                           Priority  Function        Modes
    0x2000  0x2007      8  ###.............................         0  main            (all)
    0x2008  0x201f     24  ...#########....................         0  control         driving
    0x2008  0x202f     40  ...################.............         0  self_test       diagnostics
    0x2020  0x202f     16  ............#######.............         0  filter          driving
    0x2030  0x2035      6  ...................##...........         0  checksum        diagnostics
    0x2030  0x203b     12  ...................#####........         2  wheel_pulse     driving
    0x2036  0x2049     20  .....................########...         1  tester_request  diagnostics
    0x203c  0x204b     16  ........................######..         2  filter          driving
    0x204a  0x204f      6  .............................###         1  checksum        diagnostics
    Never called, so no frame: old_logger

    Total: 80 bytes, from 0x2000 to 0x204f

    Chain that sets the total
    Padding  Bytes  Sum  Step
          0      8    8  start main
          0     40   48    -> self_test in diagnostics
          0      6   54    -> checksum
          0     20   74  interrupt tester_request priority 1 in diagnostics
          0      6   80    -> checksum

    Checked: 3,364 simulated calls found every pattern intact

## Describing the firmware
The lines can come in any order, and `#` begins a comment. Numbers are decimal, or hexadecimal after
`0x`. [examples/brakes.txt](examples/brakes.txt) has every kind of line.

| Line | Meaning |
|-|-|
| `memory FIRST LAST` | The addresses that frames may use. Without this line, they're 0 to 0xffffffff. |
| `modes MODE...` | Modes, of which just one holds at a time. |
| `function NAME BYTES [align BYTES]` | A function and the size of its local storage. An alignment is a power of two. |
| `call CALLER -> CALLEE... [in MODE...]` | Calls that a function may make. List those through pointers too. |
| `start NAME [in MODE...]` | Code that runs outside any interrupt, at priority 0. |
| `interrupt NAME priority NUMBER [in MODE...]` | An interrupt's handler, with a priority of 1 or more. |

A line without `in` applies in every mode. The layout is safe only if the firmware keeps to these:
- Code is interrupted only by a **higher** number. Entries of the same priority, including several
  `start` lines, run one at a time.
- The mode changes only when every call and interrupt in progress is allowed in the new mode too.
- Nothing in a frame is needed after its function returns.

A function that several priorities reach gets a frame for each, and has to use the one for the
priority that it's running at.

| Exit code | Meaning |
|-|-|
| 0 | The layout was printed, and passed its check. |
| 1 | The description has a mistake or recursion, or its frames don't fit in the memory. |
| 2 | The command line is wrong, or the input can't be read. |
| 3 | The output couldn't be written. |
| 4 | The layout failed its check, which would be a bug in `overlay`. |

## What's proved
These hold for every layout that's computed from a description, once that has been read.
- Whatever can run has a frame, and two frames that can be active together never share a byte. That
  includes a function's frames at two priorities. src/guarantees.stet says what can be active together.
- No frame has a byte past the total, and unless the total is 0, some frame ends just there.
- No frame begins before the memory does, and each that has any bytes is aligned as it asks. A layout
  counts as fitting exactly when no frame has a byte past the memory's end.

## What's only tested, or checked on each run
- Reading the description, sorting its functions and printing the report are only tested. The printed
  map is compared with a slow model that lists every possible stack of small generated firmware.
- The same model tests that each frame is as low as longest paths allow, and that the chain's steps
  are real and add up to the total.
- That no recursion gets through is checked on every run. That the cycle it names is real, and that
  nothing else is refused as recursion, are tested.
- Each run simulates every call that can happen, in each mode and at each priority, and then up to
  1,000 random stacks. That doesn't cover every path. It's tested to notice overlaps that are planted.
- It's tested, and not proved, that the command finishes and doesn't crash. 5,000 functions with 16
  priorities take about 0.05 s, and 100,000 with a million calls and 8 priorities about 4 s. The
  simulation needs as much memory as the total.
