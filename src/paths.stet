// Follows the paths through a program from 00. Bytes can't prove that they're code, so this is the
// rule for taking them as code.
import ./instruction_set { InstructionSet }

// A path goes from one address to the other in one step. It stops at the program's end.
spec fn leads_to(from: Int, to: Int, program: [u8], set: InstructionSet) -> Bool {
  if not (0 <= from < program.size and 0 <= to < program.size) { return false }
  opcode = program[from]
  after = from + set.lengths[opcode]
  (any stride in set.strides[opcode] { to == from + stride })
    or (set.is_jump[opcode] and after <= program.size and program.get(from + 1) == to)
    or (set.is_call[opcode] and to == after)
}

spec fn is_reached_within(steps: Int, address: Int, program: [u8], set: InstructionSet) -> Bool {
  if steps <= 0 { return address == 0 and program.size > 0 }
  is_reached_within(steps - 1, address, program, set) or any from in 0..program.size {
    is_reached_within(steps - 1, from, program, set) and leads_to(from, address, program, set)
  }
}

pub spec fn is_reached(address: Int, program: [u8], set: InstructionSet) -> Bool {
  any steps: Int { is_reached_within(steps, address, program, set) }
}
