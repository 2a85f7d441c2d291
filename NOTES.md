# Notes

## Open questions about the spec
- Should a refusal say so whenever no address would do? If `rom` has `at` and calls `log` in one mode, and
  interrupts `log` in another, it has to lie both below and above `log`'s one address. It's never active
  twice, so rule 14 leaves it the message for an address that's too low, though no higher one helps.
- Does a mode that a call has gained from a switch count as real for rule 14? It's taken to, as it is for
  the layout. But a call gains the mode at every priority, so it may count at one where the firmware
  never makes it in that mode.

## Rules that must always hold
1. Whatever can run has a frame, and two frames that can be active together never share a byte,
   however many declared switches happen while calls and interrupts are in progress.
2. Recursion is refused, and the message names a cycle that's really there.
3. A function that can be reached from two interrupt levels has a separate frame for each.
4. The reported total equals the highest byte used.
5. No frame lies higher than its callers, the code that it interrupts, its alignment and its `at` force
   it to, and the printed chain accounts for every byte of the total.
6. The simulated calls report an overlap between any two frames that they make active together.
7. No call or entry gains a mode unless a switch calls for it. When a function can switch from mode A
   to mode B, just the calls and entries that can be in progress then gain B: those that lead to it in
   A, and all that can run in A at a lower priority. What has gained B counts for the switches out of B.
8. With `--emit`, every frame that has bytes has a symbol, and every address that a symbol or a
   selector gives is the map's for that function and priority.
9. No symbol is defined twice, or stands for two functions.
10. Symbols are printed only for a layout that fits and has passed its check. With `--emit`, nothing
    goes to standard output before that.
11. No map or symbol ever gives a function with `at` any other address.
12. A description without `at` gets the report and symbols that it got before there was `at`,
    unless it has a second `modes` line, which is refused.
13. In firmware built as README.md shows, a running function's frame is overwritten by neither another
    frame nor a global.
14. A function is said to be active at two priorities together only if it can be, counting the modes
    that switches add.

## Other rules
- A description with `switch` lines gets the report and exit code that it would get without them, if
  the modes that they call for were added to its `in` lists by hand.
- Each callee of a `call` line gains modes by itself. If two lines declare the same call or entry,
  only one that allows A gains B. That shows only in the number of simulated calls.
- A function of 0 bytes switches like any other. A switch that can never run, or that leads to the
  mode it's already in, changes nothing and isn't an error.
- A change of mode that isn't declared is safe only if everything in progress is allowed in the new
  mode. The command can't see one that isn't.
- A higher number interrupts a lower one.
- Every cycle is refused, even one that can never run.
- The total is a count of bytes from the start of the memory, and not an address.
- A function's frames at two priorities may share bytes if they can never be active together.
- A function that nothing reaches gets no frame and is named in the map. It isn't an error.
- A frame's bytes have one address in all modes, since its function may be running when the mode
  changes. So the total can be more than any one mode needs, and the report says when its chain mixes
  modes.
- Frames are placed by longest paths alone. A gap lower down isn't filled, even if a frame would fit.
- A frame of 0 bytes isn't aligned, and neither moves another frame nor counts toward the total. The
  map lists it at the end of the highest frame that can be active beneath it.
- Alignment applies to the address itself, and padding counts toward the total.
- `at` without a `memory` line is reported with the line of the first function that has one. That comes
  after a mistake on any line, and ahead of recursion or of nothing running.
- A function with `at` may run at several priorities, if no mode lets it run at two of them. Each has
  its own row and symbol, with the one address.
- In the chain, a frame with `at` follows the highest frame that can be active beneath it, so its
  padding is the room that's left there.
- An address that can't be kept is reported in place of frames that don't fit, and nothing goes to
  standard output. A function that can be active at two priorities together is named first. Otherwise,
  if several addresses are too low, the one that's named has none of the others beneath it.
- If the frames don't fit, the chain is printed, but no map. With `--emit`, the same text goes to
  standard error, with the blank line that ends it.
- Two functions with the same NAME are refused last, so any other failure is reported in its place.
  The message names one pair, in ASCII order.
- Giving `--emit` or `--prefix` twice is a wrong command line.
- A description without a `start` or an `interrupt` is refused. So is a name that's declared twice or
  never. Only the first mistake that's found is reported.
- If a description has several cycles, just one is named, which may not be the shortest.
- A line ends with LF, CR LF or just CR.
- A name has ASCII letters, digits and `_ . : $`, and can't be `in`.
- Addresses have at most 32 bits.
- The same description always gives the same report, and the same symbols.
