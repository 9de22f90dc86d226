// Follows the paths through a program from 00. Bytes can't prove that they're code, so this is the
// rule for taking them as code.
part proofs/paths

import ./emulator { Program }
import ./instruction_set { InstructionSet }

// A path goes from one address to the other in one hop. It stops at the program's end.
spec fn leads_to(from: Int, to: Int, program: [u8], set: InstructionSet) -> Bool {
  if not (0 <= from < program.size and 0 <= to < program.size) { return false }
  facts = set.facts[program[from]]
  after = from + facts.length
  (any stride in facts.strides { to == from + stride })
    or (facts.is_jump and after <= program.size and program.get(from + 1) == to)
    or (facts.is_call and to == after)
}

spec fn is_reached_within(hops: Int, address: Int, program: [u8], set: InstructionSet) -> Bool {
  if hops <= 0 { return address == 0 and program.size > 0 }
  is_reached_within(hops - 1, address, program, set) or any from in 0..program.size {
    is_reached_within(hops - 1, from, program, set) and leads_to(from, address, program, set)
  }
}

// The length of a path. `any count: Int` would only range over 64 bits, and a proof that adds a hop
// to the longest such path would have no count to give. An Int in spec data has no limit.
spec data Hops { count: Int }

pub spec fn is_reached(address: Int, program: [u8], set: InstructionSet) -> Bool {
  any hops: Hops { is_reached_within(hops.count, address, program, set) }
}

pub fn reached_addresses(program: Program, set: InstructionSet) -> List<Int> {
  claim every address: Int { result.has(address) == is_reached(address, program, set) }

  var found: List<Int> = if program.is_empty() { [] } else { [0] }, done = 0
  while done < found.size {
    // Only reached addresses are found, and each is followed in its turn.
    invariant every address in found { is_reached(address, program, set) }
    invariant are_followed(found, done, program, set)

    next = next_addresses(found[done], program, set)
    prove every to in next { is_reached(to, program, set) } by {
      one_hop_further(found[done], to, program, set)
    }

    for to in next { found.push_unique(to) }
    done += 1
  }

  proof none_is_missed(found, program, set)
  found
}

fn next_addresses(from: Int, program: Program, set: InstructionSet) -> List<Int> {
  require 0 <= from < program.size
  claim every to: Int { result.has(to) == leads_to(from, to, program, set) }

  facts = set.facts[program[from]]
  after = from + facts.length
  var next = facts.strides.map(stride => from + stride)
  if facts.is_jump and after <= program.size { next.push(program[from + 1]) }
  if facts.is_call { next.push(after) }
  next.filter(to => 0 <= to < program.size)
}
