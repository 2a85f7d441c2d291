# Overlaid Frames for Controllers

`overlay` is for engineers who write firmware for small controllers, which have no heap and little room
for a stack. It gives each function's local storage, called its *frame*, a fixed address. Frames that
can never be in use together share their bytes, so the firmware needs less memory.

You describe the functions, who calls whom, the interrupts and the operating modes. The command prints
a memory map and the chain of calls that sets its size, and then checks the map with simulated calls.
It can also print the addresses as symbols for [the firmware's build](#building-the-firmware).

## A first example
This description is in [examples/brakes.txt](examples/brakes.txt):

```text
# A brake controller, which is either driving or being diagnosed in a workshop.
memory 0x2000 0x207f
modes driving diagnostics

function main 8
function control 24 align 4
function filter 16 align 4
function self_test 40
function checksum 6
function wheel_pulse 12 align 2
function tester_request 20
function old_logger 32

start main
call main -> control in driving
call main -> self_test in diagnostics
call control -> filter
call self_test -> checksum

# Only main is in progress at these switches, so control and self_test can still share bytes.
switch main to diagnostics in driving
switch main to driving

interrupt tester_request priority 1 in diagnostics
call tester_request -> checksum

interrupt wheel_pulse priority 2 in driving
call wheel_pulse -> filter
```

From the top of this project, build the command and run it on that file. The first build takes a
minute or two, since it runs the proofs and the tests. With no file, the command reads standard input.

```sh
stet release -o out/overlay
out/overlay examples/brakes.txt
```

The second line prints:

```text
Memory map
 First    Last  Bytes  Overlay                           Priority  Function        Modes
0x2000  0x2007      8  ###.............................         0  main            (all)
0x2008  0x201f     24  ...#########....................         0  control         driving
0x2008  0x202f     40  ...################.............         0  self_test       diagnostics
0x2020  0x202f     16  ............#######.............         0  filter          driving
0x2030  0x2035      6  ...................##...........         0  checksum        diagnostics
0x2030  0x203b     12  ...................#####........         2  wheel_pulse     driving
0x2036  0x2049     20  .....................########...         1  tester_request  diagnostics
0x203c  0x204b     16  ........................######..         2  filter          driving
0x204a  0x204f      6  .............................###         1  checksum        diagnostics
Never called, so no frame: old_logger

Total: 80 bytes, from 0x2000 to 0x204f

Chain that sets the total
Padding  Bytes  Sum  Step
      0      8    8  start main
      0     40   48    -> self_test in diagnostics
      0      6   54    -> checksum
      0     20   74  interrupt tester_request priority 1 in diagnostics
      0      6   80    -> checksum

Checked: 3,364 simulated calls found every pattern intact
```

Each row of the map is a frame, and the Overlay column draws where it lies. `control` and `self_test`
both begin at 0x2008, since they never run together. `filter` has two frames, since an interrupt can
call it while `control`'s call is in progress. The nine frames add up to 148 bytes, but fit in 80. To
need less, shrink a function in the chain.

## What you can rely on
These things are **proved**, for every description:
- Two frames that can be in use together never share a byte, even while the mode is switched.
- Recursion never gets through, and a cycle that's named is really there.
- The total reaches exactly to the highest byte used, and the chain adds up to it.
- A map or symbols are made only if the frames fit in the memory, and each address that you fixed is kept.
- The symbols' addresses are the map's.

These are **only tested**: reading your description, writing the answers out as text, that the command
finishes without crashing, and this page's advice on compiling and linking.

Nothing checks that the description is true of your firmware, so read the [limits](#limits). The
[full account](#whats-proved-in-detail) of the proofs and the tests comes after them.

## Describing the firmware
The lines can come in any order, and `#` begins a comment. Numbers are decimal, or hexadecimal after
`0x`. The example above has every kind of line.

| Line | Meaning |
|-|-|
| `memory FIRST LAST` | The addresses that frames may use. Without this line, they're 0 to 0xffffffff, and no function can have `at`. |
| `modes MODE...` | Modes, of which just one holds at a time. They all go on one line, and a second is refused. |
| `function NAME BYTES [align BYTES] [at ADDRESS]` | A function and the size of its local storage. An alignment is a power of two. With `at`, its frame begins at exactly ADDRESS. |
| `call CALLER -> CALLEE... [in MODE...]` | Calls that a function may make. List those through pointers too. |
| `start NAME [in MODE...]` | Code that runs outside any interrupt, at priority 0. |
| `interrupt NAME priority NUMBER [in MODE...]` | An interrupt's handler, with a priority of 1 or more. |
| `switch FUNCTION to MODE [in MODE...]` | The function may change the mode to MODE, from those after `in`, at any priority at which it runs. |

A line without `in` applies in every mode. The layout is safe only if the firmware keeps to these:
- Code is interrupted only by a **higher** number. Entries of the same priority, including several
  `start` lines, run one at a time. **If your processor counts the other way, as a Cortex-M does,
  turn its numbers round.** The direction decides what can be in progress at an interrupt or a
  switch, so numbers that are just copied can give an unsafe map, with no warning.
- A change of mode that has no `switch` line happens only when every call and interrupt in progress
  is allowed in the new mode too. The command can't see a change that isn't declared.
- Nothing in a frame is needed after its function returns.

A function that several priorities reach gets a frame for each, and has to use the one for the
priority that it's running at. A function that nothing reaches isn't an error. It gets no frame, and the
map names it.

Any two modes exclude each other, so separate choices need a mode for each combination. If the
controller is driving or being diagnosed, and is also cold or warm, write:

    modes driving_cold driving_warm diagnostics_cold diagnostics_warm
    call main -> control in driving_cold driving_warm
    interrupt heater priority 1 in driving_cold diagnostics_cold

### Switching the mode
When a function can switch from mode A to mode B, every call and entry that can be in progress at
that moment in A becomes allowed in B too. Those are the ones that lead to the function, and all that
can run in A at a lower priority. Nothing else gains the mode. What has become allowed in B counts for
the switches out of B, until nothing more changes.

    call main -> control in driving
    call control -> filter open_session in driving
    interrupt tester priority 1 in diagnostics
    switch open_session to diagnostics

Here the calls of `control` and `open_session` gain diagnostics, so `tester` is placed above them. The
call of `filter` doesn't. The report is the one that you'd get by adding those modes to the `in` lists
yourself, so its map and its chain show them.

### Keeping a frame at an address
Code that can't be rebuilt, such as the chip maker's flash routine, needs its frame to stay put.

    memory 0x2000 0x20ff
    function main 8
    function program 10
    function rom_write 16 at 0x2040
    function verify 6
    start main
    call main -> program
    call program -> rom_write
    call rom_write -> verify

What `rom_write` calls and what interrupts it go above it. Every other frame is placed as usual, so it
may use the gap beneath. In the chain, that gap is the frame's padding, and it counts toward the total:

    Padding  Bytes  Sum  Step
          0      8    8  start main
          0     10   18    -> program
         46     16   80    -> rom_write
          0      6   86    -> verify

A description with `at` needs a `memory` line. ADDRESS has to be below 2^32, a multiple of the function's
alignment, and not before the memory, and the function can't have 0 bytes. All that goes even for one
that's never called, though it gets no frame and its address reserves nothing.

The frame's callers, and whatever it interrupts, have to end below ADDRESS. If they don't, the
description is refused, and the frame is never moved. If `program` grew to 60 bytes, you'd get:

    overlay: `rom_write` can't be at 0x2040: at priority 0 it has to lie above `program` at priority 0, whose last byte is 0x2043

That goes even for an ADDRESS so far below them that it would share no byte.

A function with `at` can run at two priorities only if no mode lets it run at both, counting the modes
that switches add. Otherwise no address would do, and that's reported ahead of any that's too low:

    overlay: `rom_write` can't have one address: it can be active at priorities 0 and 1 together

## Building the firmware
    overlay [--emit header|linker] [--prefix WORD] [FILE]

`--emit` prints symbols in place of the report, for the same layout. A function's NAME is its name with
each `.`, `:` and `$` turned into `_`, and the functions are sorted by it, in ASCII order. Two functions
with the same NAME are refused, even if one has 0 bytes or is never called.

| Symbol | Value |
|-|-|
| `OVL_START`, `OVL_TOTAL` | The memory's first address, and the total. The build has to [reserve those bytes](#reserving-the-bytes). |
| `OVL_SIZE_NAME` | The function's bytes. A function of 0 bytes gets only this. |
| `OVL_ALIGN_NAME` | Its alignment. |
| `OVL_P0_NAME`, `OVL_P2_NAME`, ... | Its frame's address at each priority at which it runs. |
| `OVL_AT_NAME` | The address again, if it has just one frame. Code that uses this stops building once a second priority reaches it. |
| `OVL_FOR_NAME(p)` | In the header alone, its address at priority `p`, or else `OVL_NO_FRAME`, which the firmware defines. It may evaluate `p` several times. |

A function that's never called gets a comment, and no symbols. `--prefix` replaces the `OVL` in every
symbol, the guard and `OVL_NO_FRAME`, so that two cores' layouts can meet in one build. It's an ASCII
letter followed by any letters, digits or `_`.

The C and the linker script below were tried with just [one compiler and linker](#limits).

### Frames have to be `volatile`
The compiler doesn't know who else uses a frame's bytes. Without `volatile`, in either form, optimised
firmware can get wrong answers with no warning:
- It takes two `extern` frames for separate objects, and mixes up their reads and writes. If `a` should
  return 1 from its frame, and then `b` 10 from the same bytes, their sum can be 20 from `-O1` up, and
  not 11.
- It takes a frame to still hold what the last call left there, and skips writing that again, though an
  interrupt in another mode has used the bytes since.

So declare every frame `volatile`, as the examples do, and every pointer into one too. Don't cast that
away, or pass a frame to a function such as `memcpy`. `-Wcast-qual -Werror` refuses both. The write that
changes the mode has to be `volatile` as well, so that it stays in order with the frames'.

### A header
`overlay --emit header examples/brakes.txt > frames.h` writes this, with more functions at each `...`:

    /* Made by overlay. Do not edit. */
    #ifndef OVL_H
    #define OVL_H
    #define OVL_START 0x2000
    #define OVL_TOTAL 80
    ...
    #define OVL_SIZE_control 24
    #define OVL_ALIGN_control 4
    #define OVL_P0_control 0x2008
    #define OVL_AT_control 0x2008
    #define OVL_FOR_control(p) ((p) == 0 ? 0x2008 : OVL_NO_FRAME)
    #define OVL_SIZE_filter 16
    #define OVL_ALIGN_filter 4
    #define OVL_P0_filter 0x2020
    #define OVL_P2_filter 0x203c
    #define OVL_FOR_filter(p) ((p) == 0 ? 0x2020 : (p) == 2 ? 0x203c : OVL_NO_FRAME)
    ...
    /* old_logger is never called, so it has no frame */
    ...
    #endif

Firmware finds its frames by it, and checks that they're still as the description says:

```c
#include <stdint.h>
#include "frames.h"

#define OVL_NO_FRAME (__builtin_trap(), 0)

struct filter_frame { int32_t taps[4]; };
_Static_assert(sizeof(struct filter_frame) <= OVL_SIZE_filter, "filter has outgrown its frame");
_Static_assert(_Alignof(struct filter_frame) <= OVL_ALIGN_filter, "filter needs more alignment");

/* This runs at two priorities, so it's told which. */
void filter(int priority) {
  volatile struct filter_frame *frame = (void *)(uintptr_t)OVL_FOR_filter(priority);
  frame->taps[0] = 0;
}

struct control_frame { int32_t pressures[6]; };
_Static_assert(sizeof(struct control_frame) <= OVL_SIZE_control, "control has outgrown its frame");

void control(void) {
  volatile struct control_frame *frame = (void *)OVL_AT_control;
  frame->pressures[0] = 0;
  filter(0);
}
```

If the memory begins at 0, as it does without a `memory` line, compile with
`-fno-delete-null-pointer-checks`. Otherwise gcc takes a frame at 0 for a null pointer, and compiles its
function into a trap.

### Symbols for the linker
`overlay --emit linker examples/brakes.txt > frames.ld` writes:

    /* Made by overlay. Do not edit. */
    OVL_START = 0x2000;
    OVL_TOTAL = 80;
    ...
    OVL_SIZE_control = 24;
    OVL_ALIGN_control = 4;
    OVL_P0_control = 0x2008;
    OVL_AT_control = 0x2008;
    ...

C can then declare a frame by its symbol, in a file that doesn't include the header:

```c
#include <stdint.h>

struct control_frame { int32_t pressures[6]; };
extern volatile struct control_frame OVL_AT_control;

void control(void) {
  OVL_AT_control.pressures[0] = 0;
}
```

That doesn't check the struct's size or alignment, so keep the header's two `_Static_assert`s for it in
another file.

### Reserving the bytes
Whichever form the C uses, link it by a script that leaves the frames' bytes out of every region. Put in
your own chip's addresses, and keep the stack inside one of these regions too:

```ld
INCLUDE frames.ld
RAM_START = 0x2000;
RAM_END = 0x3000;  /* just after its last byte */
FRAMES_END = OVL_START + OVL_TOTAL;

MEMORY {
  FLASH (rx)   : ORIGIN = 0x10000,    LENGTH = 64K
  BELOW_FRAMES : ORIGIN = RAM_START,  LENGTH = OVL_START - RAM_START
  RAM (rw)     : ORIGIN = FRAMES_END, LENGTH = RAM_END - FRAMES_END
}

ASSERT(RAM_START <= OVL_START && FRAMES_END <= RAM_END, "the frames aren't all in RAM")
ASSERT(ORIGIN(RAM) == FRAMES_END, "MEMORY has to come after the symbols that it uses")

SECTIONS {
  .text : { *(.text .text.* .rodata .rodata.*) } > FLASH
  .data : { *(.data .data.*) } > RAM AT> FLASH
  .bss : { *(.bss .bss.* COMMON) } > RAM
}
```

Globals then lie above the frames, and the link fails if they don't fit there. If the frames begin
partway through RAM, give a section `> BELOW_FRAMES` to use the room beneath them.

**The order matters:** keep `INCLUDE` first, and `MEMORY` after the symbols that it uses. Otherwise ld
takes RAM to begin at 0 with only a warning, so the second `ASSERT` stops the link. The sections can come
in any order, but give each one a region.

Don't rely on a section at `OVL_START` to reserve the bytes instead. If another section begins at the
same address, ld lets the two overlap, and says nothing.

## Exit codes
| Exit code | Meaning |
|-|-|
| 0 | The layout was printed, and passed its check. |
| 1 | The description has a mistake or recursion, an `at` can't be kept, or its frames don't fit in the memory. With `--emit`, also if two functions have the same NAME. |
| 2 | The command line is wrong, or the input can't be read. |
| 3 | The output couldn't be written. |
| 4 | The layout failed its check, which would be a bug in `overlay`. |
| 101 | `overlay` crashed, or couldn't write its `--help`. |
| 102 | The computer ran out of memory. |
| 141 | The output's reader went away, as `head` does. |

The map is printed before it's checked, so use it only if the exit code is 0. With `--emit`, nothing
goes to standard output until the check has passed, and the chain of frames that don't fit goes to
standard error. A write that fails can still leave part of the symbols, so have the build stop on any
other exit code.

## Limits
The command knows only what the description says.
- **A call or a switch that the description omits gives an unsafe map that still says "Checked".** So can
  priorities that count the wrong way. The check runs the description, and never sees the firmware.
- A mode that a call gains from a switch counts at every priority, even at one where the firmware never
  makes that call in that mode. That also goes for the refusal that says a function can be active at two
  priorities "together".

The layout isn't always the smallest that would be safe.
- Frames are placed by longest paths alone. A gap lower down isn't filled, even if a frame would fit.
- A frame's bytes have one address in all modes, since its function may be running when the mode
  changes. So the total can be more than any one mode needs, and the report says when its chain mixes
  modes.
- On a tie, the chain may mix modes though one mode needs the whole total.

An `at` fixes where a frame begins, and does no more.
- A frame with `at` may share its bytes while its function isn't running. If the function is never
  called, its address reserves nothing.
- An `at` at either end of the memory can be refused though a safe layout exists, since its callers
  always go beneath it, and its callees and interrupts above it.
- A refusal names only the frame just beneath, which another mode may have pushed up. So it may be some
  other frame that has to shrink.
- An address can be called too low though no higher one would do. If `rom` has `at`, calls `log` in one
  mode and interrupts `log` in another, it would have to lie both below and above `log`.

The check is a sample, and large firmware makes it costly.
- It makes every call that can happen, in each mode and at each priority, and then up to 1,000 random
  stacks. That doesn't cover every path, and with a hundred functions it can miss an overlap between
  frames that are two calls apart. It also takes the modes that switches add on trust. So it's the
  proofs, and not "Checked", that rule out those mistakes.
- It needs as much memory as the total.
- It's slow when thousands of functions call one with a very large frame. 5,000 functions with 16
  priorities and 8 modes took 7 s when each called one of 64 KB, and 104 s when that had 1 MB.
- With small frames, a whole run on 5,000 functions with 16 priorities takes about 0.1 s, and on 100,000
  with a million calls and 8 priorities about 4 s. `--emit` takes about as long as the report.
- Switches can let much more run in each mode, which takes longer. With 4 modes and 20 switches, 5,000
  functions with 50,000 calls take about 0.5 s, and 100,000 with a million calls about 20 s. With 64
  modes that all switch to each other, the 5,000 take about 10 s.

The symbols don't suit every build.
- Addresses have at most 32 bits.
- Two prefixes can clash if one extends the other, as `A_SIZE` does `A`.
- The C and the linker script on this page were tried with gcc 12.2 and GNU ld 2.40 on x86-64, with
  `-fno-pie`, at `-O0` to `-O3`, `-Os`, `-Oz`, `-Og` and `-Ofast`. Nothing is promised of any other
  compiler, linker or processor.

## What's proved, in detail
The proofs cover the steps between reading and printing: adding the switches' modes, sorting the calls,
and working out the layout, the chain and the symbols. Reading the description, passing all of it to
those steps, and printing their answers are only tested.
- **No sharing.** Whatever can run has a frame, and two frames that are active together never share a
  byte, after any number of declared calls, interrupts, returns and switches. That includes one
  function's frames at two priorities (src/proofs/across_switches.stet, src/proofs/as_declared.stet).
- **Switches.** Whatever can be in progress at a switch becomes allowed in the new mode. No other call
  or entry gains a mode, and nothing else changes (src/switches.stet). The points below count the added
  modes as if you had written them.
- **Sorting loses nothing.** It keeps every function, size, alignment, `at`, call, entry, priority and
  mode, and adds none (src/firmware.stet).
- **Recursion.** Every cycle of calls is refused. Nothing else is refused as recursion, and the cycle
  that's named is really there (src/firmware.stet).
- **No waste.** Only what can run has a frame, and only in the modes in which it can. No frame that has
  bytes could be lower without breaking a rule of placement (src/proofs/lowest.stet). Those rules are that
  callees lie above their callers, interrupts lie above what they interrupt, and each frame is aligned,
  has one address in all modes, and isn't below its `at` or the memory. Frames in another order might
  need fewer bytes.
- **Given addresses.** No map, chain or symbol puts a function with `at` anywhere else (src/main.stet,
  src/symbols.stet). A valid address is refused only if the rules of placement leave no way to keep
  every `at`. A function is refused as active at two priorities together exactly when one with `at` can
  be, and the function and priorities that are named really can (src/proofs/refusals.stet).
- **The total.** It reaches exactly to the highest byte of any frame, or is 0 if none has any
  (src/layout.stet).
- **The memory.** No frame begins before the memory, and each that has bytes is aligned as it asks. A
  map or symbols are made only if no frame has a byte past the memory's end (src/layout.stet,
  src/main.stet).
- **The chain.** It begins with a `start` or an interrupt, and each later step is a call or an interrupt
  that can follow the one before, in just the modes that it names. Its sizes and padding add up to the
  total, and bring each frame that has bytes to its address. Padding is less than the frame's alignment,
  unless the function has `at`. The chain counts as mixing modes exactly when no one mode can run all
  of it (src/chain.stet).
- **The check.** It's run on the same layout that the map or the symbols are made from. It finds damage
  exactly when two frames that it made active together shared a byte (src/machine.stet). Once the
  command begins reading a description, it exits with 0 only if the check has passed, and with 4 exactly
  when the check fails (src/main.stet).
- **The symbols' values.** Every frame that has bytes has a symbol. Each address in a function's symbols
  is the layout's for that function and priority, and each size and alignment is the function's.
  `OVL_FOR_` lists all of its function's frames, and only a function with just one frame can get
  `OVL_AT_` (src/symbols.stet).
- **The symbols' names.** Two functions with the same NAME are always refused, and the two that are
  named really do clash (src/symbols.stet). With any one prefix, no two of the functions' symbols are
  spelled alike, and none is spelled like `OVL_START`, `OVL_TOTAL`, `OVL_H` or `OVL_NO_FRAME`
  (src/emit.stet).
- **When symbols are printed.** With `--emit`, nothing but the symbols or `--help` goes to standard
  output, and the symbols go only once the layout fits and has passed its check (src/main.stet). Exit
  code 0 should mean that they were all written. It's proved that the write was tried, and only tested
  that a failed write is noticed.

## What's only tested, or checked on each run
- Reading the description is only tested, and a misread line would get past both the proofs and the
  simulation. Generated descriptions are read in shuffled order and compared with what was written.
  Those with switches are compared with a slow model that edits the `in` lists by hand. Only that
  test and an example say which line gains a mode, if two declare the same call or entry. Generated
  descriptions are also read with more `modes` lines, and without their `memory` line.
- Printing the report is only tested. The map, the "Never called" line, the total and the chain are
  compared with a slow model that lists every possible stack of small generated firmware. The Overlay
  column and most messages have only examples.
- That a frame with `at` follows the highest frame beneath it in the chain is only tested, against the
  slow model. The mistakes in an ADDRESS, and which frames are named when one is too low, have only
  examples.
- Writing the symbols out as lines is only tested. So are the values of `OVL_START` and `OVL_TOTAL`, the
  order of a function's symbols, and which it gets besides those for its frames. Both forms are compared
  in full with the slow model, with and without switches, and 160,000 frames' symbols with their map.
  test/firmware.sh builds C from both forms, if there's a C compiler and a GNU linker. Reading the
  options has only examples.
- That firmware which is built as this page shows keeps its frames intact is only tested.
  test/optimised.sh takes its declarations from this page, and compares generated firmware with the same
  code on the stack, at each level of optimisation, with an interrupt wherever the mode allows one.
  test/reserved.sh links several kinds of global by this page's script, with the frames all over RAM.
- Which calls the simulation makes is only tested. On generated firmware, it's tested to catch an overlap
  with a caller, or with the highest frame that's interrupted, and to pass one between frames that are
  never active together. On three small firmwares, an overlap is planted between every pair of frames.
- That the simulated calls write the last byte of the total is checked on each run.
- It's tested, and not proved, that the command finishes, doesn't crash, and prints a map whenever a
  good description's frames fit.

## Finding your way in the code
`run` in src/main.stet takes a description through these steps, whose files are in src/.

| Step | The code that runs | What only proves, in src/proofs/ |
|-|-|-|
| Read the description | description.stet | |
| Add the modes that switches call for | switches.stet, then switch_search.stet | switch_search.stet, needed_modes.stet, across_switches.stet |
| Sort the calls, and refuse recursion | firmware.stet, then call_order.stet | as_declared.stet |
| Place the frames | layout.stet | stacking.stet and guarantees.stet for no sharing, tightness.stet and lowest.stet for no waste |
| Refuse an `at` that can't be kept | fixed.stet, then reentry.stet | refusals.stet |
| Print the map and the chain | report.stet, then chain.stet | |
| Check the layout | simulation.stet, then machine.stet | |
| Print the symbols | emit.stet, then symbols.stet | |

A module's own claims are in its file, and its tests are beside it. src/sketch.tests is the slow model
that many of them compare with. The tests in src/end_to_end/ run the whole command on a simulated
machine, and the scripts in test/ run the built one. Three of those scripts take examples from this page.
To check a change, run `stet prove --thorough`, and then `stet test --thorough --scripts`.
