import ./rows { Flags, Pattern }

// Schedules an opcode whose rows turn on these wires at these steps.
fn steps_with(wires: [(Step, Wire)]) -> (List<Step>, Ending) {
  rows = wires.map(((step, wire)) => Row {
    pattern: Pattern { mask: 0, bits: 0 },
    step,
    wires: Wires.of([wire]),
  })

  found = schedule(rows, Instruction { opcode: 0, flags: Flags {} })
  (found.pulses.map(pulse => pulse.step), found.ending)
}

test "with no rows, the counter runs off its end and fetches" {
  expect steps_with([]) == ([1, 2, 3, 4, 5, 6, 7], :fetches)
}

test "two jumps at once go to the AND of their steps" {
  expect steps_with([(1, :go_to_t6), (1, :go_to_t5)]) == ([1, 4, 5, 6, 7], :fetches)
  expect steps_with([(1, :go_to_t4), (1, :go_to_t3)]) == ([1], :fetches)
  expect steps_with([(1, :go_to_t5), (1, :go_to_t3)]) == ([1], :hangs(1))
}

test "a jump backward isn't a hang unless it repeats a step" {
  expect steps_with([(1, :go_to_t7), (7, :go_to_t2), (6, :go_to_t0)])
    == ([1, 7, 2, 3, 4, 5, 6], :fetches)
  expect steps_with([(7, :go_to_t4)]) == ([1, 2, 3, 4, 5, 6, 7], :hangs(4))
}

test "stopping the clock isn't a hang, even in a loop" {
  expect steps_with([(2, :go_to_t1), (2, :halt)]) == ([1, 2], :halts)
}

test "a step that both stops the clock and asks for the fetch is a halt" {
  expect steps_with([(1, :go_to_t0), (1, :halt)]) == ([1], :halts)
  expect steps_with([(7, :halt)]) == ([1, 2, 3, 4, 5, 6, 7], :halts)
}
