// The processor's control wires. Each one opens a gate from a source to a destination. The buses
// are addr, left, right, result, carry and next.

pub table Wire    | source: Str  | destination: Str {
  pc_to_addr      | "PC"         | "addr"
  w_to_addr       | "W"          | "addr"
  s_to_addr       | "S"          | "addr"
  x_to_addr       | "X"          | "addr"
  a_to_left       | "A"          | "left"
  x_to_left       | "X"          | "left"
  a_to_right      | "A"          | "right"
  x_to_right      | "X"          | "right"
  s_to_right      | "S"          | "right"
  pc_to_right     | "PC"         | "right"
  w_to_right      | "W"          | "right"
  memory_to_right | "mem"        | "right"
  pass_left       | "left"       | "result"
  pass_right      | "right"      | "result"
  add             | "left+right" | "result"
  subtract        | "left-right" | "result"
  bit_or          | "left|right" | "result"
  bit_xor         | "left^right" | "result"
  increment       | "right+1"    | "result"
  decrement       | "right-1"    | "result"
  shift_left      | "right<<1"   | "result"
  shift_right     | "right>>1"   | "result"
  load_a          | "result"     | "A"
  load_x          | "result"     | "X"
  load_s          | "result"     | "S"
  load_pc         | "result"     | "PC"
  load_w          | "result"     | "W"
  store           | "result"     | "mem"
  output          | "result"     | "out"
  load_zero       | "result"     | "Z"
  load_carry      | "carry"      | "C"
  pc_up           | "PC+1"       | "PC"
  s_up            | "S+1"        | "S"
  s_down          | "S-1"        | "S"
  go_to_t0        | "T0"         | "next"
  go_to_t1        | "T1"         | "next"
  go_to_t2        | "T2"         | "next"
  go_to_t3        | "T3"         | "next"
  go_to_t4        | "T4"         | "next"
  go_to_t5        | "T5"         | "next"
  go_to_t6        | "T6"         | "next"
  go_to_t7        | "T7"         | "next"
  halt            | "0"          | "clock"
}

// A set of wires, with one bit for each. The wires that are on in a step are its control word.
pub data Wires { bits: u64 = 0 }

pub fn Wires.of(wires: [Wire]) -> Wires {
  claim every wire: Wire { result.has(wire) == wires.has(wire) }

  var bits: u64 = 0
  for wire in wires { bits |= u64(1) << Int(wire) }
  Wires { bits }
}

pub inline fn Wires.has(self, wire: Wire) -> Bool { (@bits >> Int(wire)) & 1 == 1 }

pub fn Wires.union(self, other: Wires) -> Wires {
  claim every wire: Wire { result.has(wire) == (@has(wire) or other.has(wire)) }

  Wires { bits: @bits | other.bits }
}

test "a set has just the wires that it was made of" (wires: List<Wire>) {
  set = Wires.of(wires)
  for wire in Wire.all { expect set.has(wire) == wires.has(wire) }
}
