fn after_tick(registers: Registers, wires: [Wire]) -> Machine {
  var machine = Machine { registers }
  on = Wires.of(wires)
  machine.latch(on, machine.settle(on))
  machine
}

test "two sources on one bus are ANDed" {
  registers = Registers { a: 0b1100, x: 0b1010 }
  expect after_tick(registers, [:a_to_left, :x_to_left, :pass_left, :load_w]).registers.w == 0b1000
  expect after_tick(registers, [:a_to_right, :pass_right, :decrement, :load_a]).registers.a
    == 0b1000
}

test "a bus with no source reads as FF" {
  machine = after_tick(Registers {}, [:load_a, :store, :load_carry])
  expect machine.registers.a == 0xff and machine.memory[0xff] == 0xff
  expect machine.registers.flags.carry
}

test "everything is loaded from the values before the tick" {
  machine = after_tick(Registers { s: 7 }, [:s_to_addr, :s_to_right, :pass_right, :store, :s_down])
  expect machine.memory[7] == 7 and machine.registers.s == 6
}

test "a counter that's loaded and stepped at once takes the AND" {
  registers = Registers { a: 0b0110, pc: 0b0010, s: 0b0110 }
  expect after_tick(registers, [:a_to_left, :pass_left, :load_pc, :pc_up]).registers.pc == 0b0010
  expect after_tick(registers, [:s_up, :s_down]).registers.s == 0b0101
}
