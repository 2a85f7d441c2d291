# Reviews

## 2027-01-07, at a3d79d8, a second look
**Two bugs found, both in how README.md says to use `--emit linker`.** The addresses that `overlay` prints
are right. But firmware that's built from them as README.md says can be wrong, and no tool warns of it.
Both were seen on x86-64, with gcc 12.2 and GNU ld 2.40. No controller's compiler was at hand.

### Bug 1: the linker script that "reserves the bytes" lets globals lie on the frames
Run `overlay --emit linker examples/brakes.txt > frames.ld`. Put README.md's two lines, unchanged, in a
script that has the usual `MEMORY` regions, with the frames at the start of RAM:

```ld
MEMORY { FLASH (rx) : ORIGIN = 0x10000, LENGTH = 64K  RAM (rw) : ORIGIN = 0x2000, LENGTH = 4K }
INCLUDE frames.ld
SECTIONS { .frames OVL_START (NOLOAD) : { . += OVL_TOTAL; } }
SECTIONS { .text : { *(.text) } > FLASH  .data : { *(.data) } > RAM AT> FLASH }
```

With that as fw.ld, and `int g = 5; void _start(void) {}` as g.c:

    gcc -fno-pie -fno-asynchronous-unwind-tables -c g.c && ld -T fw.ld g.o -o fw && nm fw

- **Right:** `g` lies outside 0x2000 to 0x204f, or the link fails. README.md says that these lines
  reserve those bytes.
- **Seen:** ld prints nothing and exits with 0, and `g` and `OVL_AT_main` are both 0x2000. So `main`'s
  frame overwrites the global.

It's the same for `.bss`, with `--fatal-warnings`, and with the two lines first or last in the script.
ld was silent whenever a section began at the frames' first address. It refused the other overlaps that
were tried.

### Bug 2: frames that are declared `extern` give wrong answers once the C is optimised
Make frames.ld from this description, by `--emit linker`. It rightly gives `a` and `b` one address.

    memory 0x20000000 0x200000ff
    function run 0
    function a 8 align 4
    function b 8 align 4
    start run
    call run -> a b

Declare the frames as README.md's "A linker script" says. This code keeps all of its rules for firmware:

```c
struct a_frame { int v[2]; };
struct b_frame { int v[2]; };
extern struct a_frame OVL_AT_a;
extern struct b_frame OVL_AT_b;
static int a(int i) { OVL_AT_a.v[0] = 1;  OVL_AT_a.v[1] = 2;  return OVL_AT_a.v[i]; }
static int b(int i) { OVL_AT_b.v[0] = 10; OVL_AT_b.v[1] = 20; return OVL_AT_b.v[i]; }
int run(int i) { int x = a(i); int y = b(i); return x + y; }
```

With that as f.c, and a main.c that maps a page at 0x20000000 by `mmap` and prints `run(0)`:

    gcc -Wall -Wextra -O2 -fno-pie -no-pie f.c main.c frames.ld -o fw && ./fw

- **Right:** 11, which is 1 + 10. `a` returns before `b` begins, so neither should see the other's bytes.
- **Seen:** 20, with no warning, at `-O1`, `-O2`, `-O3` and `-Os`, and with `-fno-strict-aliasing` too.
  `a` returns what `b` wrote. So the built code has two frames in use together on the same bytes, which
  SPEC.md rules out.

It's 11 at `-O0`, with the header's addresses, or with `volatile` frames. It's easy to miss: of 300
generated programs, one went wrong with the linker's form, and only at `-Os`. None did with the header.

### What else was tried
All of it ran on the built program, and found nothing wrong.
- 10,000 random descriptions with switches, run as state machines that make each call, interrupt, return
  and switch, and add no modes to any line. No two active frames shared a byte in their 229,010 states.
  Some had over 64 or 128 modes.
- Input and output that stall for 130 s, pipes that don't block, signals while reading or writing, and a
  limit on the file's size. The output was whole, or else the exit code wasn't 0.
- Odd spellings of the options, odd file names, Unicode spaces and line separators, and numbers as C
  writes them.
- 5,000 functions and 50,000 calls, with 255 priorities (4 s) or 256 modes (11 s).

### More gaps, for the owner to decide
None of these breaks a stated rule. Each was seen. A `/` stands for a new line.
- **Two `modes` lines make one set.** An engineer may mean `modes driving diagnostics / modes cold warm`
  as two separate choices. But then `call main -> control in driving` and
  `interrupt heater priority 1 in cold` put `heater` on `control`'s bytes, and the report says "Checked".
  README.md doesn't say what a second line means.
- **A large frame with many callers makes the check slow.** 5,000 functions with 16 priorities and 8 modes
  took 7 s when each called one function of 64 KB, and 104 s when it had 1 MB. That's more memory than a
  small controller has, but README.md's times don't mention the frames' sizes.

## 2027-01-07, at d9da961, after `at` was added
**No bug found.**

### What was tried
All of it ran on the built program.
- 20,000 random descriptions, against an independent model that lists every possible stack. They mixed
  `at`, alignment, empty frames, modes, switches, priorities, tight memories, names that are keywords,
  shuffled lines and all three line endings. The map, the chain, both forms of symbols and the exit code
  agreed every time. So did the frames named in the 4,238 refusals of an address.
- 4,000 more without `at`, against the build from before it. The report, both forms and the messages
  were the same, byte for byte. The 24 given cases pass too.
- The edges of ADDRESS: 0, 2^32 - 1, 2^32, past 2^64, signs, leading zeros, `at` twice or before `align`,
  and each mistake on a function that's never called.
- A description given twice, cut short, in UTF-16 or through a link, the program's output as its input,
  control characters, closed streams and a full device.
- Size: the times were about as README.md says, at worst 17 s for a million calls with switches. 100,000
  fixed frames spread over 4 GB took 0.5 s, and 5,000 priorities 0.3 s.

### Gaps, for the owner to decide
None of these breaks a stated rule, but each could hurt a user. Each was seen. A `/` stands for a new line.

These exit with 0 and no warning:
1. **What the description leaves out can make an unsafe map that says "Checked".** With `call a -> b c`
   and a forgotten `call b -> c`, `b` and `c` share bytes. A forgotten `switch`, or priorities copied
   from a processor that counts down, does the same to interrupts.
2. **A fixed frame's bytes aren't its own.** `function main 8 / function cal 8 at 16 / function other 32 /
   start main / call main -> cal other` puts `other` at 8 to 39, over `cal`. So the ticket's calibration
   tool can trust what it reads there only while `cal` is running.
3. **A fixed frame whose `call` line is forgotten reserves nothing,** as the ticket asks. With
   `function main 32 / function rom 8 at 16 / start main`, `main` covers it. Other code would stop
   building for want of its symbol, but code with its address built in uses none. With `--emit`, the only
   sign is a comment.
4. **Without a `memory` line, `at` leaves the other frames at 0.** `function f 8 at 0x20000000 / start f`
   gives `OVL_START = 0x0000` and a total of 536,870,920. The check reserves that much address space
   too: `at 0xfe000000` exited with 102 when the process was limited to 2 GB.
5. **Two prefixes can clash if one extends the other.** `--prefix A` with a function named `START`
   defines `A_SIZE_START`, and so does `--prefix A_SIZE`.

These exit with 1, though a safe layout may exist:

6. **A fixed frame at either end of the memory.** With `memory 0x2000 0x20ff`, `rom 16 at 0x2000` is
   refused if any caller has bytes (NOTES.md's second open question). `rom 32 at 0x20e0`, with a caller
   of 8 bytes and an interrupt of 4, "needs 260 bytes" of the 256, though the frames add up to 44.
7. **One mode can cost another its address.** `modes d f / function main 8 / function control 100 /
   function save 4 / function rom 16 at 64 / start main / call main -> control in d /
   call control -> save / call main -> save in f / call save -> rom in f` is refused, though just 12
   bytes are ever active beneath `rom`. The message names `save`, and there's no map or chain to show
   that it's `control` that has to shrink.
8. **A fixed function that two priorities reach in one mode** can't have SPEC.md's "separate frame for
   each" (NOTES.md's first open question). If `main` and an interrupt `isr` both call `rom`, the message
   says that `rom` has to lie above `isr`. That suggests a higher address, but none would do.

This one only misleads:

9. **On a tie, the chain may mix modes when it needn't.** If `main` calls `a` in `d` and `b` in `f`, both
   of one size, both call `s`, and `s` calls `z` in `f`, the chain can go through `a` and say "No one
   mode runs all of this chain". That's true of that chain, but `f` alone needs the whole total.

### What README.md calls proved
Each point was read against its claims. In a scratch copy, these three slips together left all 160 claims
proved. The committed code has none of them. README.md already said that printing is only tested, and
now says so of the first two jobs as well.
- The `switch` lines were read, and then never applied.
- A failed write was ignored, so that `--emit` could exit with 0 without its symbols.
- The proved chain was reversed before it was printed.
