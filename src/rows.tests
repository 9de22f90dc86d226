fn plain(opcode: u8) -> Instruction { Instruction { opcode, flags: Flags {} } }

test "overlapping rows all fire, but only at their own step" {
  rows = [
    Row { pattern: Pattern { mask: 0b01, bits: 0b01 }, step: 1, wires: Wires.of([:load_a]) },
    Row { pattern: Pattern { mask: 0b10, bits: 0b10 }, step: 1, wires: Wires.of([:load_x]) },
    Row { pattern: Pattern { mask: 0, bits: 0 }, step: 2, wires: Wires.of([:halt]) },
  ]
  expect control_word(rows, plain(0b00), 1) == Wires {}
  expect control_word(rows, plain(0b01), 1) == Wires.of([:load_a])
  expect control_word(rows, plain(0b11), 1) == Wires.of([:load_a, :load_x])
  expect control_word(rows, plain(0b11), 2) == Wires.of([:halt])
}

test "a pattern can ask for a flag" (opcode: u8, flags: Flags) {
  instruction = Instruction { opcode, flags }
  expect Pattern { mask: 0, bits: 0, zero: true }.matches(instruction) == flags.zero
  expect Pattern { mask: 0, bits: 0, carry: false }.matches(instruction) == not flags.carry
}
