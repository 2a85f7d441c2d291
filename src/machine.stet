// A simulated controller's memory, in which each call fills its frame with a pattern, and expects
// to find it unchanged when it returns.
import ./firmware { Firmware }
import ./layout { FrameId, Layout }

pub data Fault { function: Text, priority: Int, problem: Problem }
pub type Problem = no_frame | outside_total | overwritten(Int)

Fault is Shown {
  fn text(self) -> Text {
    reason = match @problem {
      :no_frame => "has no frame"
      :outside_total => "has a frame outside the reported total"
      :overwritten(address) => "had its byte at 0x{address.hex(4)} overwritten"
    }

    "{@function} at priority {@priority} {reason}"
  }
}

// No pattern has this byte, and a call leaves it behind when it returns. So a call that overlapped
// an active frame always damages that frame, even where their patterns happened to agree.
const wiped: u8 = 0

type Activation { id: FrameId, offset: Size, size: Size, seed: u8 }

pub type Machine {
  firmware: read Firmware,
  layout: read Layout,
  bytes: List<u8>,  // Its first byte is the first of the firmware's memory.
  stack: List<Activation> = [],
  pub readonly call_count: Int = 0,
  pub readonly bytes_written: Int = 0,
  pub readonly bytes_used: Int = 0,  // Counted up to and including the highest that was written.
}

pub fn Machine.new(firmware: Firmware, layout: Layout, total: Size) -> Machine {
  Machine { firmware, layout, bytes: List.filled(total, wiped) }
}

// Begins a call or an interrupt, on top of whatever is active.
pub fn Machine.enter(edit self, id: FrameId) {
  frame = @layout.frame(id) else fail @fault(id, :no_frame)
  offset = frame.address - @firmware.memory.start
  size = @firmware.functions[id.function].size
  if not 0 <= offset <= @bytes.size - size { fail @fault(id, :outside_total) }

  seed = u8.wrap(@call_count)
  for at, edit byte in @bytes[offset..offset + size] { byte = pattern(seed, at) }
  @stack.push(Activation { id, offset, size, seed })
  @call_count += 1
  @bytes_written += size
  if size > 0 { @bytes_used = max(@bytes_used, offset + size) }
}

// Returns from the innermost call or interrupt.
pub fn Machine.leave(edit self) {
  Activation { id, offset, size, seed } = @stack.pop() else panic("a return follows its call")
  if first_damage(@bytes[offset..offset + size], seed) is some(at) {
    fail @fault(id, :overwritten(@firmware.memory.start + offset + at))
  }

  @bytes[offset..offset + size].fill(wiped)
}

pub fn Machine.leave_all(edit self) {
  while not @stack.is_empty() { @leave() }
}

fn Machine.fault(self, id: FrameId, problem: Problem) -> Fault {
  function = @firmware.functions[id.function].name
  Fault { function, priority: @firmware.levels[id.level].priority, problem }
}

// The bytes differ from one position to the next, and from one call to the next.
fn pattern(seed: u8, at: Int) -> u8 {
  claim result != wiped

  (seed *% 37 +% u8.wrap(at)) | 0x80
}

fn first_damage(frame: [u8], seed: u8) -> Int? {
  // This pass has no early exit, so that it can be vectorized.
  var differences = u8(0)
  for at, byte in frame { differences |= byte ^ pattern(seed, at) }
  if differences == 0 { return none }

  for at, byte in frame {
    if byte != pattern(seed, at) { return at }
  }

  none
}
