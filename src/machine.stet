// A simulated controller's memory, in which each call fills its frame with a pattern, and expects
// to find it unchanged when it returns.
import ./firmware { Firmware, hex }
import ./layout { FrameId, Layout }
import ./proofs/guarantees { address_of }
import ./proofs/stacking { size_of }

pub data Fault { function: Text, priority: Int, problem: Problem }
pub type Problem = no_frame | outside_total | overwritten(Int)

Fault is Shown {
  fn text(self) -> Text {
    reason = match @problem {
      :no_frame => "has no frame"
      :outside_total => "has a frame outside the reported total"
      :overwritten(address) => "had its byte at {hex(address)} overwritten"
    }

    "{@function} at priority {@priority} {reason}"
  }
}

// No pattern has this byte, and a call leaves it behind when it returns. So a call that overlapped
// an active frame always damages that frame, even where their patterns happened to agree.
const wiped: u8 = 0

type Activation { id: FrameId, offset: Size, size: Size, seed: u8 }

pub type Machine {
  firmware: read Firmware,
  layout: read Layout,
  bytes: List<u8>,  // Its first byte is the first of the firmware's memory.
  stack: List<Activation> = [],
  pub readonly call_count: Int = 0,
  pub readonly bytes_written: Int = 0,
  pub readonly bytes_used: Int = 0,  // Counted up to and including the highest that was written.
}
  // Each active frame has the bytes that the layout gives it.
  claim every active in @stack {
    address_of(@layout, active.id) == @firmware.memory.start + active.offset
      and active.size == size_of(@firmware, active.id.function)
      and active.offset + active.size <= @bytes.size
  }

  // Only an overlap disturbs a pattern.
  claim every depth, active in @stack {
    every at in active.offset..active.offset + active.size {
      @bytes[at] == pattern(active.seed, at - active.offset) or is_lost(@bytes, @stack, depth, at)
    }
  }

spec fn covers(active: Activation, at: Int) -> Bool {
  active.offset <= at < active.offset + active.size
}

// A call that began after the one at this depth has this byte too, or had it until it returned.
spec fn is_lost(bytes: [u8], stack: [Activation], depth: Int, at: Int) -> Bool {
  0 <= depth < stack.size
    and 0 <= at < bytes.size
    and covers(stack[depth], at)
    and (bytes[at] == wiped or any later in depth + 1..stack.size { covers(stack[later], at) })
}

// Some frame that's still active has been overlapped.
spec fn Machine.is_damaged(self) -> Bool {
  any depth in 0..@stack.size {
    any at in 0..@bytes.size { is_lost(@bytes, @stack, depth, at) }
  }
}

// The frame shares a byte with one that's active.
spec fn Machine.would_overlap(self, id: FrameId) -> Bool {
  address = address_of(@layout, id) else return false
  offset = address - @firmware.memory.start
  any active in @stack {
    any at in offset..offset + size_of(@firmware, id.function) { covers(active, at) }
  }
}

pub fn Machine.new(firmware: Firmware, layout: Layout, total: Size) -> Machine {
  claim not result.is_damaged()

  Machine { firmware, layout, bytes: List.filled(total, wiped) }
}

// Begins a call or an interrupt, on top of whatever is active.
pub fn Machine.enter(edit self, id: FrameId) {
  claim if succeeds {
    @stack.map(active => active.id) == (old @stack).map(active => active.id) + [id]
  }

  claim if succeeds {
    @is_damaged() == ((old self).is_damaged() or (old self).would_overlap(id))
  }

  frame = @layout.find_frame(id) else fail @fault(id, :no_frame)
  offset = frame.highest.address - @firmware.memory.start
  size = @firmware.functions[id.function].size
  if not 0 <= offset <= @bytes.size - size { fail @fault(id, :outside_total) }

  seed = u8.wrap(@call_count)
  for at, edit byte in @bytes[offset..offset + size] { byte = pattern(seed, at) }
  @stack.push(Activation { id, offset, size, seed })
  @call_count += 1
  @bytes_written += size
  if size > 0 { @bytes_used = max(@bytes_used, offset + size) }
}

// Returns from the innermost call or interrupt.
pub fn Machine.leave(edit self) {
  // Damage is reported now, or else remains to be reported. Nothing else is.
  claim (old self).is_damaged() == (fails or @is_damaged())

  Activation { id, offset, size, seed } = @stack.pop() else panic("a return follows its call")
  damage = first_damage(@bytes[offset..offset + size], seed)
  @bytes[offset..offset + size].fill(wiped)
  if damage is some(at) {
    fail @fault(id, :overwritten(@firmware.memory.start + offset + at))
  }
}

pub fn Machine.leave_all(edit self) {
  claim fails == (old self).is_damaged()

  while not @stack.is_empty() {
    invariant @is_damaged() == (old self).is_damaged()

    @leave()
  }
}

fn Machine.fault(self, id: FrameId, problem: Problem) -> Fault {
  function = @firmware.functions[id.function].name
  Fault { function, priority: @firmware.levels[id.level].priority, problem }
}

// The bytes differ from one position to the next, and from one call to the next.
fn pattern(seed: u8, at: Int) -> u8 {
  claim result != wiped

  (seed *% 37 +% u8.wrap(at)) | 0x80
}

fn first_damage(frame: [u8], seed: u8) -> Int? {
  claim (result is none) == every at, byte in frame { byte == pattern(seed, at) }

  // This pass has no early exit, so that it can be vectorized.
  var differences = u8(0)
  for at, byte in frame { differences |= byte ^ pattern(seed, at) }
  if differences == 0 { return none }

  for at, byte in frame {
    if byte != pattern(seed, at) { return at }
  }

  none
}
