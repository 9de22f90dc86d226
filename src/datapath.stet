// What one tick of the clock does to the registers and the memory. First the buses settle, from the
// old values, and then everything that's being loaded changes at once.
import ./rows { Flags }
import ./wires { Wire, Wires }

pub const memory_size = 256

// The buses are pulled high, and a source can only pull bits low. That's why they AND.
pub const undriven: u8 = 0xff

pub data Registers {
  a: u8 = 0,
  x: u8 = 0,
  s: u8 = 0,
  pc: u8 = 0,
  w: u8 = undriven,
  flags: Flags = Flags {},
}

pub data Machine {
  registers: Registers = Registers {},
  memory: [u8; memory_size] = [0; memory_size],
}

pub data Buses { addr: u8, left: u8, right: u8, result: u8, carry: Bool }

inline fn gate(on: Wires, wire: Wire, value: u8) -> u8 {
  if on.has(wire) { value } else { undriven }
}

pub inline fn Machine.settle(self, on: Wires) -> Buses {
  claim carries_and(self, on, result, "addr", result.addr) by bits
  claim carries_and(self, on, result, "left", result.left) by bits
  claim carries_and(self, on, result, "right", result.right) by bits
  claim carries_and(self, on, result, "result", result.result) by bits
  claim result.carry == every wire: Wire { not on.has(wire) or carry_from(result, wire) }

  Registers { a, x, s, pc, w, .. } = @registers
  addr = gate(on, :pc_to_addr, pc)
    & gate(on, :w_to_addr, w)
    & gate(on, :s_to_addr, s)
    & gate(on, :x_to_addr, x)
  left = gate(on, :a_to_left, a) & gate(on, :x_to_left, x)
  right = gate(on, :a_to_right, a)
    & gate(on, :x_to_right, x)
    & gate(on, :s_to_right, s)
    & gate(on, :pc_to_right, pc)
    & gate(on, :w_to_right, w)
    & gate(on, :memory_to_right, @memory[addr])

  var value = gate(on, :pass_left, left) & gate(on, :pass_right, right), carry = true

  // Most steps only move a byte, and skip the arithmetic with this one test.
  if on.bits & arithmetic.bits != 0 {
    value &= gate(on, :add, left +% right)
      & gate(on, :subtract, left -% right)
      & gate(on, :bit_or, left | right)
      & gate(on, :bit_xor, left ^ right)
      & gate(on, :increment, right +% 1)
      & gate(on, :decrement, right -% 1)
      & gate(on, :shift_left, right <<% 1)
      & gate(on, :shift_right, right >> 1)
    carry = (not on.has(:add) or left +% right < left)
      and (not on.has(:subtract) or left < right)
      and (not on.has(:shift_left) or right >= 0x80)
      and (not on.has(:shift_right) or right & 1 == 1)
  }

  Buses { addr, left, right, result: value, carry }
}

const arithmetic =
  Wires.of([:add, :subtract, :bit_or, :bit_xor, :increment, :decrement, :shift_left, :shift_right])

pub proof fn only_arithmetic_is_skipped(on: Wires) {
  claim if on.bits & arithmetic.bits == 0 {
    not (on.has(:add)
      or on.has(:subtract)
      or on.has(:bit_or)
      or on.has(:bit_xor)
      or on.has(:increment)
      or on.has(:decrement)
      or on.has(:shift_left)
      or on.has(:shift_right))
  } by bits
}

// The output port isn't part of the machine, so the caller sends the result there.
pub inline fn Machine.latch(edit self, on: Wires, buses: Buses) {
  claim is_loaded(on, buses, "A", old @registers.a, @registers.a) by bits
  claim is_loaded(on, buses, "X", old @registers.x, @registers.x) by bits
  claim is_loaded(on, buses, "W", old @registers.w, @registers.w) by bits
  claim is_loaded(on, buses, "S", old @registers.s, @registers.s) by bits
  claim is_loaded(on, buses, "PC", old @registers.pc, @registers.pc) by bits
  claim @registers.flags.zero
    == if on.has(:load_zero) { buses.result == 0 } else { old @registers.flags.zero }
  claim @registers.flags.carry
    == if on.has(:load_carry) { buses.carry } else { old @registers.flags.carry }

  // A store changes one byte, and nothing else changes any.
  claim every address: u8 {
    @memory[address]
      == if on.has(:store) and address == buses.addr {
        buses.result
      } else {
        (old @memory)[address]
      }
  }

  value = buses.result
  if on.has(:store) { @memory[buses.addr] = value }

  edit registers = @registers
  if on.has(:load_a) { registers.a = value }
  if on.has(:load_x) { registers.x = value }
  if on.has(:load_w) { registers.w = value }
  if on.has(:load_zero) { registers.flags.zero = value == 0 }
  if on.has(:load_carry) { registers.flags.carry = buses.carry }

  // A counter can be loaded and stepped at once, and then its sources are ANDed like a bus's.
  if on.has(:load_pc) or on.has(:pc_up) {
    registers.pc = gate(on, :load_pc, value) & gate(on, :pc_up, registers.pc +% 1)
  }

  if on.has(:load_s) or on.has(:s_up) or on.has(:s_down) {
    registers.s = gate(on, :load_s, value)
      & gate(on, :s_up, registers.s +% 1)
      & gate(on, :s_down, registers.s -% 1)
  }
}

// The machine one tick later.
pub spec fn ticked(machine: Machine, on: Wires) -> Machine {
  var next = machine
  next.latch(on, machine.settle(on))
  next
}

// A bit of a bus is set exactly when it's set in every source whose wire to that bus is on.
spec fn carries_and(machine: Machine, on: Wires, buses: Buses, bus: Str, value: u8) -> Bool {
  every bit in 0..8 {
    is_set(value, bit) == every wire: Wire {
      not on.has(wire) or wire.destination != bus or is_set(source(machine, buses, wire), bit)
    }
  }
}

spec fn is_set(value: u8, bit: Int) -> Bool { 0 <= bit < 8 and (value >> bit) & 1 == 1 }

// What a wire into addr, left, right or result offers.
spec fn source(machine: Machine, buses: Buses, wire: Wire) -> u8 {
  match wire {
    :a_to_left | :a_to_right => machine.registers.a
    :x_to_addr | :x_to_left | :x_to_right => machine.registers.x
    :s_to_addr | :s_to_right => machine.registers.s
    :pc_to_addr | :pc_to_right => machine.registers.pc
    :w_to_addr | :w_to_right => machine.registers.w
    :memory_to_right => machine.memory[buses.addr]
    :pass_left => buses.left
    :pass_right => buses.right
    :add => buses.left +% buses.right
    :subtract => buses.left -% buses.right
    :bit_or => buses.left | buses.right
    :bit_xor => buses.left ^ buses.right
    :increment => buses.right +% 1
    :decrement => buses.right -% 1
    :shift_left => buses.right <<% 1
    :shift_right => buses.right >> 1
    else => 0
  }
}

// Four of the ALU's circuits drive the carry bus too. The others leave it high.
spec fn carry_from(buses: Buses, wire: Wire) -> Bool {
  match wire {
    :add => Int(buses.left) + Int(buses.right) > 255
    :subtract => Int(buses.left) - Int(buses.right) < 0
    :shift_left => is_set(buses.right, 7)
    :shift_right => is_set(buses.right, 0)
    else => true
  }
}

// A register with any source takes their AND, as a bus does. With none, it keeps its value.
spec fn is_loaded(on: Wires, buses: Buses, register: Str, before: u8, after: u8) -> Bool {
  if any wire: Wire { on.has(wire) and wire.destination == register } {
    every bit in 0..8 {
      is_set(after, bit) == every wire: Wire {
        not on.has(wire) or wire.destination != register or is_set(offer(before, buses, wire), bit)
      }
    }
  } else {
    after == before
  }
}

// What a wire into a register offers.
spec fn offer(before: u8, buses: Buses, wire: Wire) -> u8 {
  match wire {
    :pc_up | :s_up => before +% 1
    :s_down => before -% 1
    else => buses.result
  }
}
