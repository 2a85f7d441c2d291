// Carries the main guarantee to firmware that runs just as it was declared, and changes its mode
// while calls and interrupts are in progress.
import ../firmware { Firmware, Memory, Mode }
import ../layout { lay_out }
import ../switches { CallGraph, Stack, Switch, can_switch, is_ready_for, is_widened, runs, widen }
import ./as_declared { Activation, can_begin, can_come_next, declared_frames_never_share, frame_of }
import ./guarantees { keeps_apart }

// The mode, and what's in progress from the bottom up.
pub spec data State { mode: Mode, stack: List<Activation> }

// A call or an interrupt begins, which the description allows in the current mode.
spec fn is_beginning(declared: CallGraph, before: State, after: State) -> Bool {
  top = after.stack.last() else return false
  after.mode == before.mode
    and after.stack == before.stack + [top]
    and if before.stack.last() is some(lower) {
      can_come_next(declared.functions, declared.levels, before.mode, lower, top)
    } else {
      can_begin(declared.levels, before.mode, top)
    }
}

spec fn is_return(before: State, after: State) -> Bool {
  after.mode == before.mode and after.stack.is_prefix_of(before.stack)
}

// A change that isn't declared has to find only what the new mode allows in progress.
spec fn is_change_of_mode(
  declared: CallGraph,
  switches: [Switch],
  before: State,
  after: State,
) -> Bool {
  after.stack == before.stack
    and (can_switch(switches, before.stack, before.mode, after.mode)
      or runs(declared, after.mode, before.stack))
}

// The firmware can go through these states, beginning with nothing in progress, in any mode.
spec fn is_history(declared: CallGraph, switches: [Switch], states: [State]) -> Bool {
  every at, state in states {
    if at == 0 {
      state.stack.is_empty()
    } else {
      is_beginning(declared, states[at - 1], state)
        or is_return(states[at - 1], state)
        or is_change_of_mode(declared, switches, states[at - 1], state)
    }
  }
}

// Whatever comes to run has a frame, and two frames that are active together never share a byte,
// however many switches have happened on the way.
pub proof fn frames_never_share_across_switches(
  memory: Memory,
  modes: List<Text>,
  declared: CallGraph,
  switches: [Switch],
  states: [State],
  now: Int,
) {
  require is_history(declared, switches, states), 0 <= now < states.size

  claim if widen(declared, switches) returns graph {
    if Firmware(memory, modes, graph.functions, graph.levels) returns firmware {
      if lay_out(firmware) returns layout {
        keeps_apart(firmware, layout, states[now].stack.map(running => frame_of(firmware, running)))
      }
    }
  }

  if widen(declared, switches) returns graph {
    state_is_allowed(declared, graph, switches, states, now)
    state = states[now]
    declared_frames_never_share(
      memory, modes, graph.functions, graph.levels, state.mode, state.stack,
    )
  }
}

// By induction on the number of steps.
proof fn state_is_allowed(
  declared: CallGraph,
  graph: CallGraph,
  switches: [Switch],
  states: [State],
  now: Int,
) {
  require is_widened(declared, graph), is_ready_for(graph, switches)
  require is_history(declared, switches, states), 0 <= now < states.size

  claim runs(graph, states[now].mode, states[now].stack)

  if now == 0 { return }
  state_is_allowed(declared, graph, switches, states, now - 1)
  widening_keeps_steps(declared, graph, states[now].mode)
}

proof fn widening_keeps_steps(declared: CallGraph, graph: CallGraph, mode: Mode) {
  require is_widened(declared, graph)

  claim every entry: Activation {
    if can_begin(declared.levels, mode, entry) { can_begin(graph.levels, mode, entry) }
  }

  claim every lower: Activation {
    every upper: Activation {
      if can_come_next(declared.functions, declared.levels, mode, lower, upper) {
        can_come_next(graph.functions, graph.levels, mode, lower, upper)
      }
    }
  }
}
