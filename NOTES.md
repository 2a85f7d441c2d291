# Notes

## Rules that must always hold
1. Whatever can run has a frame, and two frames that can be active together never share a byte,
   however many declared switches happen while calls and interrupts are in progress.
2. Recursion is refused, even if it can never run, and the message names a cycle that's really there.
3. A function that can be reached from two interrupt levels has a separate frame for each.
4. The reported total equals the highest byte used. It's a count of bytes from the start of the memory,
   padding included, and not an address.
5. No frame lies higher than its callers, the code that it interrupts, its alignment and its `at` force
   it to, and the printed chain accounts for every byte of the total.
6. The simulated calls report an overlap between any two frames that they make active together.
7. No call or entry gains a mode unless a switch calls for it. When a function can switch from mode A
   to mode B, just the calls and entries that can be in progress then gain B: those that lead to it in
   A, and all that can run in A at a lower priority. What has gained B counts for the switches out of B.
8. With `--emit`, every frame that has bytes has a symbol, and every address that a symbol or a
   selector gives is the map's for that function and priority.
9. No symbol is defined twice, or stands for two functions.
10. Symbols are printed only for a layout that fits and has passed its check. With `--emit`, nothing
    goes to standard output before that.
11. No map or symbol ever gives a function with `at` any other address.
12. In firmware built as README.md shows, a running function's frame is overwritten by neither another
    frame nor a global.
13. A function is said to be active at two priorities together only if it can be, counting the modes
    that switches add.

## Other rules
- Only one failure is reported, which is the first of these that applies:
  1. The first line that isn't UTF-8, has an unknown keyword, or has a mistake in declaring the memory,
     the modes or a function, such as a name that's declared twice.
  2. The first line with any other mistake, such as a wrong ADDRESS or a name that's never declared.
  3. `at` without a `memory` line. It's reported with the line of the first function that has one.
  4. A description without a `start` or an `interrupt`.
  5. Recursion. Of several cycles, just one is named, which may not be the shortest.
  6. A function with `at` that can be active at two priorities together.
  7. An address that's too low. Of several, the one that's named has none of the others beneath it.
  8. Frames that don't fit.
  9. A failed check.
  10. With `--emit`, two functions with the same NAME. One pair is named, in ASCII order.
- If the frames don't fit, the chain is printed, but no map. With `--emit`, the same text goes to
  standard error, with the blank line that ends it. No other refusal writes to standard output.
- Each callee of a `call` line gains modes by itself. If two lines declare the same call or entry,
  only one that allows A gains B. That shows only in the number of simulated calls.
- A function of 0 bytes switches like any other. A switch that can never run, or that leads to the
  mode it's already in, changes nothing and isn't an error.
- A function's frames at two priorities may share bytes if they can never be active together. Each has
  its own row and symbol, even if `at` gives them one address.
- A frame of 0 bytes isn't aligned, and neither moves another frame nor counts toward the total. The
  map lists it at the end of the highest frame that can be active beneath it.
- Alignment applies to the address itself, and not to its offset in the memory.
- In the chain, a frame with `at` follows the highest frame that can be active beneath it, so its
  padding is the room that's left there. If alignment brings any other frame to one address from
  several frames beneath it, it follows the first that was found, which may not be the highest.
- A line ends with LF, CR LF or just CR.
- A name has ASCII letters, digits and `_ . : $`, and can't be `in`.
- The same description always gives the same report, and the same symbols.
