// Checks a layout by running the firmware's calls on a simulated machine. It takes only addresses
// from the layout, and works out for itself what can be active, so that it can't share a mistake.
import bitset { BitSet }
import random
import ./firmware { Call, Firmware, FunctionId, Mode }
import ./layout { FrameId, Layout }
import ./machine { Machine }

// The random stacks stop at whichever limit comes first, so that huge frames don't take hours. The
// seed is fixed, so that a description always gets the same report.
const random_stack_count = 1000
const random_byte_budget = 1 << 28
const seed = 1

pub data WrongTotal { reported: Int, used: Int }

WrongTotal is Shown {
  fn text(self) -> Text { "the total is {@reported} bytes, but the calls used {@used}" }
}

// Returns the number of calls that it made. It fails if one of them finds its frame damaged, or if
// the highest byte that they write isn't the last of the total.
pub fn run(firmware: Firmware, layout: Layout, total: Size) -> Int {
  // It passes only if it has returned from every call that it made, and none of them found damage.
  claim if succeeds {
    after Machine.enter(_, _) returned _ { Machine.leave_all returned _ }
  }

  claim if succeeds { Machine.enter never failed }
  claim if succeeds { Machine.leave never failed }

  // Those calls are made on one machine, which has this layout and total.
  claim Machine.new.calls.size == 1
  claim before Machine.new(its_firmware, its_layout, its_total) {
    identical(its_firmware, firmware) and identical(its_layout, layout) and its_total == total
  }

  var machine = Machine(firmware, layout, total)
  for mode in 0..firmware.modes.size { sweep_mode(firmware, layout, edit machine, mode) }

  var rng = random.new(seed)
  budget_end = machine.bytes_written + random_byte_budget
  for _ in 0..random_stack_count {
    if machine.bytes_written >= budget_end { break }
    run_random_stack(firmware, edit machine, edit rng)
  }

  if machine.bytes_used != total {
    fail WrongTotal { reported: total, used: machine.bytes_used }
  }

  machine.call_count
}

// Makes every call that the mode allows. Each level runs while those below it are interrupted in
// their highest frames that have any bytes, which are the likeliest to be overwritten.
fn sweep_mode(firmware: Firmware, layout: Layout, edit machine: Machine, mode: Mode) {
  for level in 0..firmware.levels.size {
    callers = sweep_level(firmware, edit machine, level, mode)
    highest = callers.keys()
      .filter(function => firmware.functions[function].size > 0)
      .max_by(function => layout.end(firmware, FrameId { level, function }))
    var path = List<FunctionId>(), next = highest
    while next is some(function) {
      path.push(function)
      next = callers[function]
    }

    for function in reverse path { machine.enter(FrameId { level, function }) }
  }

  machine.leave_all()
}

// An active function, or none for the hardware beneath a level, and how many of its calls are done.
type Position { function: FunctionId?, calls_done: Size = 0 }

// Makes each call once, depth first, since there can be far too many paths to follow them all.
// Returns each function that ran with the first function to call it, or none for an entry.
fn sweep_level(
  firmware: Firmware,
  edit machine: Machine,
  level: Size,
  mode: Mode,
) -> Map<FunctionId, FunctionId?> {
  var callers = Map<FunctionId, FunctionId?>()
  var positions: List<Position> = [Position { function: none }]
  while positions.pop() is some(position) {
    call = calls_from(firmware, level, position.function).get(position.calls_done) else {
      if position.function is not none { machine.leave() }
      continue
    }

    positions.push(Position { ..position, calls_done: position.calls_done + 1 })
    if not call.modes.has(mode) { continue }

    machine.enter(FrameId { level, function: call.callee })
    if callers.has(call.callee) {
      machine.leave()
    } else {
      callers[call.callee] = position.function
      positions.push(Position { function: call.callee })
    }
  }

  callers
}

// Piles up random calls and interrupts, and then returns from them all. This reaches paths that a
// sweep skips. Before each call, the mode may change to any that allows all that's in progress.
fn run_random_stack(firmware: Firmware, edit machine: Machine, edit rng: random.Rng) {
  var possible_modes = BitSet.new().complement(firmware.modes.size)
  for level in 0..firmware.levels.size {
    if rng.below(4) == 0 { continue }

    var caller: FunctionId? = none
    loop {
      calls = calls_from(firmware, level, caller)
      if calls.is_empty() { break }
      call = calls[rng.below(calls.size)]
      if not call.modes.has_any(possible_modes) { break }

      // If a call that rules out a mode were always made, no interrupt of that mode would ever find
      // the caller running.
      if not call.modes.has_all(possible_modes) and rng.below(4) == 0 { break }

      possible_modes.retain_all(call.modes)
      machine.enter(FrameId { level, function: call.callee })
      caller = call.callee
    }
  }

  machine.leave_all()
}

// A function's calls, or a level's entries if there's no function.
fn calls_from(firmware: Firmware, level: Size, caller: FunctionId?) -> [Call] {
  if caller is some(id) { firmware.functions[id].calls } else { firmware.levels[level].entries }
}
