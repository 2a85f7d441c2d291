type Few = Int where 0 <= it < 5

// Builds five functions named f0 to f4, with a call for each pair of a caller and a callee.
fn with_calls(calls: [(Few, Few)]) -> Firmware {
  var functions = List.filled_by(5, id => Function { name: "f{id}", size: 1 })
  for (caller, callee) in calls {
    functions[caller].calls.push(Call { callee, modes: BitSet.of([0]) })
  }

  Firmware(Memory {}, ["only"], functions, [])
}

fn has_cycle(calls: [(Few, Few)]) -> Bool {
  var reaches = Set.of(calls)
  for via in 0..5 {
    for from in 0..5 {
      for to in 0..5 {
        if reaches.has((from, via)) and reaches.has((via, to)) { reaches.add((from, to)) }
      }
    }
  }

  reaches.any(((from, to)) => from == to)
}

test "recursion is refused with its cycle, and without the calls that lead to it" {
  expect with_calls([(0, 1), (1, 2), (2, 3), (3, 1)]) fails Recursion { cycle: ["f1", "f2", "f3"] }
  expect with_calls([(4, 4)]) fails Recursion { cycle: ["f4"] }
  expect "{Recursion { cycle: ["a", "b"] }}" == "recursion isn't allowed: a -> b -> a"
}

test "a real cycle is named, or else every call is kept" (calls: List<(Few, Few)>) {
  given = calls.map(((caller, callee)) => "f{caller} f{callee}")
  firmware = with_calls(calls) catch recursion {
    cycle = recursion.cycle
    expect not cycle.is_empty() and Set.of(cycle).size == cycle.size
    for at, name in cycle { expect given.has("{name} {cycle[(at + 1) % cycle.size]}") }
    return
  }

  expect not has_cycle(calls)
  kept = firmware.functions.flat_map(caller => {
    caller.calls.map(call => "{caller.name} {firmware.functions[call.callee].name}")
  })

  expect kept.sorted() == given.sorted()
}

test "levels are sorted by priority, and their entries follow the renumbering" {
  modes = BitSet.of([0])
  functions: List<Function> = [
    Function { name: "leaf", size: 1 },
    Function { name: "main", size: 1, calls: [Call { callee: 0, modes }] },
  ]

  firmware = Firmware(Memory {}, ["only"], functions, [
    Level { priority: 7, entries: [Call { callee: 0, modes }] },
    Level { priority: 0, entries: [Call { callee: 1, modes }] },
  ])

  expect firmware.levels.map(level => level.priority) == [0, 7]
  expect firmware.levels.map(level => firmware.functions[level.entries[0].callee].name)
    == ["main", "leaf"]
}
