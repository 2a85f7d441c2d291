# Reviews

## 2027-01-07, at d9da961, after `at` was added
**No bug found.**

### What was tried
All of it ran on the built program.
- 20,000 random descriptions, against an independent model that lists every possible stack. They mixed
  `at`, alignment, empty frames, modes, switches, priorities, tight memories, names that are keywords,
  shuffled lines and all three line endings. The map, the chain, both forms of symbols and the exit code
  agreed every time. So did the frames named in the 4,238 refusals of an address.
- 4,000 more without `at`, against the build from before it. The report, both forms and the messages
  were the same, byte for byte. The 24 given cases pass too.
- The edges of ADDRESS: 0, 2^32 - 1, 2^32, past 2^64, signs, leading zeros, `at` twice or before `align`,
  and each mistake on a function that's never called.
- A description given twice, cut short, in UTF-16 or through a link, the program's output as its input,
  control characters, closed streams and a full device.
- Size: the times were about as README.md says, at worst 17 s for a million calls with switches. 100,000
  fixed frames spread over 4 GB took 0.5 s, and 5,000 priorities 0.3 s.

### Gaps, for the owner to decide
None of these breaks a stated rule, but each could hurt a user. Each was seen. A `/` stands for a new line.

These exit with 0 and no warning:
1. **What the description leaves out can make an unsafe map that says "Checked".** With `call a -> b c`
   and a forgotten `call b -> c`, `b` and `c` share bytes. A forgotten `switch`, or priorities copied
   from a processor that counts down, does the same to interrupts.
2. **A fixed frame's bytes aren't its own.** `function main 8 / function cal 8 at 16 / function other 32 /
   start main / call main -> cal other` puts `other` at 8 to 39, over `cal`. So the ticket's calibration
   tool can trust what it reads there only while `cal` is running.
3. **A fixed frame whose `call` line is forgotten reserves nothing,** as the ticket asks. With
   `function main 32 / function rom 8 at 16 / start main`, `main` covers it. Other code would stop
   building for want of its symbol, but code with its address built in uses none. With `--emit`, the only
   sign is a comment.
4. **Without a `memory` line, `at` leaves the other frames at 0.** `function f 8 at 0x20000000 / start f`
   gives `OVL_START = 0x0000` and a total of 536,870,920. The check reserves that much address space
   too: `at 0xfe000000` exited with 102 when the process was limited to 2 GB.
5. **Two prefixes can clash if one extends the other.** `--prefix A` with a function named `START`
   defines `A_SIZE_START`, and so does `--prefix A_SIZE`.

These exit with 1, though a safe layout may exist:

6. **A fixed frame at either end of the memory.** With `memory 0x2000 0x20ff`, `rom 16 at 0x2000` is
   refused if any caller has bytes (NOTES.md's second open question). `rom 32 at 0x20e0`, with a caller
   of 8 bytes and an interrupt of 4, "needs 260 bytes" of the 256, though the frames add up to 44.
7. **One mode can cost another its address.** `modes d f / function main 8 / function control 100 /
   function save 4 / function rom 16 at 64 / start main / call main -> control in d /
   call control -> save / call main -> save in f / call save -> rom in f` is refused, though just 12
   bytes are ever active beneath `rom`. The message names `save`, and there's no map or chain to show
   that it's `control` that has to shrink.
8. **A fixed function that two priorities reach in one mode** can't have SPEC.md's "separate frame for
   each" (NOTES.md's first open question). If `main` and an interrupt `isr` both call `rom`, the message
   says that `rom` has to lie above `isr`. That suggests a higher address, but none would do.

This one only misleads:

9. **On a tie, the chain may mix modes when it needn't.** If `main` calls `a` in `d` and `b` in `f`, both
   of one size, both call `s`, and `s` calls `z` in `f`, the chain can go through `a` and say "No one
   mode runs all of this chain". That's true of that chain, but `f` alone needs the whole total.

### What README.md calls proved
Each point was read against its claims. In a scratch copy, these three slips together left all 160 claims
proved. The committed code has none of them. README.md already said that printing is only tested, and
now says so of the first two jobs as well.
- The `switch` lines were read, and then never applied.
- A failed write was ignored, so that `--emit` could exit with 0 without its symbols.
- The proved chain was reversed before it was printed.
