# Notes

## Open questions about the spec
- **When may the mode change?** The spec calls the modes mutually exclusive, and no more. We assume
  that the mode changes only when everything in progress, at every priority, is allowed in the new
  mode too. Firmware that switches to diagnostics while a driving-only call is running, or has been
  interrupted, breaks the layout, and the command can't see that.
- **Is a cycle recursion if it can never run,** because nothing calls it or its calls are in
  different modes? We refuse every cycle, which is the safer reading.
- **Is "the highest byte used" an address or a count?** We count: the total is the number of bytes
  from the start of the memory up to and including the highest byte of any frame.
- **Which way do priorities run?** A higher number interrupts a lower one. Some processors number
  them the other way, and their users have to turn the numbers round.

## Rules that must always hold
1. Two frames that can be active together never share a byte.
2. Recursion is refused, and the message names a cycle that's really there.
3. A function that can be reached from two interrupt levels has a separate frame for each.
4. The reported total equals the highest byte used.
5. No frame lies higher than its callers, the code that it interrupts and its alignment force it to,
   and the printed chain accounts for every byte of the total.
6. The simulated calls report an overlap between any two frames that they make active together.
