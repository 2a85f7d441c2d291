# Notes

## Open questions about the spec
- **When may the mode change?** The spec calls the modes mutually exclusive, and no more. We assume
  that the mode changes only when everything in progress, at every priority, is allowed in the new
  mode too. Firmware that switches to diagnostics while a driving-only call is running, or has been
  interrupted, breaks the layout, and the command can't see that.
- **Is a cycle recursion if it can never run,** because nothing calls it or its calls are in
  different modes? We refuse every cycle, which is the safer reading.
- **Is "the highest byte used" an address or a count?** We count: the total is the number of bytes
  from the start of the memory up to and including the highest byte of any frame.
- **Which way do priorities run?** A higher number interrupts a lower one. Some processors number
  them the other way, and their users have to turn the numbers round.
- **Must a function's frames at two priorities be apart even if no mode allows both?** We list a frame
  for each, but let them share bytes then, so both may have the same address.
- **Should a function that nothing reaches be an error?** We give it no frame, name it in the map and
  exit with 0. If that's because a `call` line was forgotten, only a reader of the map will notice.

## Rules that must always hold
1. Two frames that can be active together never share a byte.
2. Recursion is refused, and the message names a cycle that's really there.
3. A function that can be reached from two interrupt levels has a separate frame for each.
4. The reported total equals the highest byte used.
5. No frame lies higher than its callers, the code that it interrupts and its alignment force it to,
   and the printed chain accounts for every byte of the total.
6. The simulated calls report an overlap between any two frames that they make active together.

## Other rules
- A frame's bytes have one address in all modes, since its function may be running when the mode
  changes. So the total can be more than any one mode needs, and the report says when its chain mixes
  modes.
- Frames are placed by longest paths alone. A gap lower down isn't filled, even if a frame would fit.
- A frame of 0 bytes isn't aligned, and neither moves another frame nor counts toward the total. The
  map lists it at the end of the highest frame that can be active beneath it.
- Alignment applies to the address itself, and padding counts toward the total.
- If the frames don't fit, the chain is printed, but no map.
- A description without a `start` or an `interrupt` is refused. So is a name that's declared twice or
  never. Only the first mistake that's found is reported.
- If a description has several cycles, just one is named, which may not be the shortest.
- A line ends with LF, CR LF or just CR.
- A name has ASCII letters, digits and `_ . : $`, and can't be `in`.
- Addresses have at most 32 bits.
- The same description always gives the same report.
