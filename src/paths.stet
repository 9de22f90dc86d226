// Follows the paths through a program from 00. Bytes can't prove that they're code, so this is the
// rule for taking them as code.
import ./emulator { Program }
import ./instruction_set { InstructionSet }

// A path goes from one address to the other in one step. It stops at the program's end.
spec fn leads_to(from: Int, to: Int, program: [u8], set: InstructionSet) -> Bool {
  if not (0 <= from < program.size and 0 <= to < program.size) { return false }
  facts = set.facts[program[from]]
  after = from + facts.length
  (any stride in facts.strides { to == from + stride })
    or (facts.is_jump and after <= program.size and program.get(from + 1) == to)
    or (facts.is_call and to == after)
}

spec fn is_reached_within(steps: Int, address: Int, program: [u8], set: InstructionSet) -> Bool {
  if steps <= 0 { return address == 0 and program.size > 0 }
  is_reached_within(steps - 1, address, program, set) or any from in 0..program.size {
    is_reached_within(steps - 1, from, program, set) and leads_to(from, address, program, set)
  }
}

// A plain Int would be limited to 64 bits.
spec data Steps { count: Int }

pub spec fn is_reached(address: Int, program: [u8], set: InstructionSet) -> Bool {
  any steps: Steps { is_reached_within(steps.count, address, program, set) }
}

// Wherever the first `count` of these addresses lead is among them too.
spec fn are_followed(found: [Int], count: Int, program: [u8], set: InstructionSet) -> Bool {
  every at, from in found {
    every to in 0..program.size {
      if at < count and leads_to(from, to, program, set) { found.has(to) }
    }
  }
}

pub fn reached_addresses(program: Program, set: InstructionSet) -> List<Int> {
  claim every address: Int { result.has(address) == is_reached(address, program, set) }

  var found: List<Int> = if program.is_empty() { [] } else { [0] }, done = 0
  while done < found.size {
    // Only reached addresses are found, and each is followed in its turn.
    invariant every address in found { is_reached(address, program, set) }
    invariant are_followed(found, done, program, set)

    next = next_addresses(found[done], program, set)
    prove every to in next { is_reached(to, program, set) } by {
      one_step_further(found[done], to, program, set)
    }

    for to in next { found.push_unique(to) }
    done += 1
  }

  proof none_is_missed(found, program, set)
  found
}

fn next_addresses(from: Int, program: Program, set: InstructionSet) -> List<Int> {
  require 0 <= from < program.size
  claim every to: Int { result.has(to) == leads_to(from, to, program, set) }

  facts = set.facts[program[from]]
  after = from + facts.length
  var next = facts.strides.map(stride => from + stride)
  if facts.is_jump and after <= program.size { next.push(program[from + 1]) }
  if facts.is_call { next.push(after) }
  next.filter(to => 0 <= to < program.size)
}

proof fn one_step_further(from: Int, to: Int, program: [u8], set: InstructionSet) {
  require is_reached(from, program, set) and leads_to(from, to, program, set)
  claim is_reached(to, program, set)

  prove every steps: Steps {
    if is_reached_within(steps.count, from, program, set) { is_reached(to, program, set) }
  } by {
    some_steps_reach(max(steps.count, 0) + 1, to, program, set)
  }
}

// This suggests a count to the prover.
proof fn some_steps_reach(count: Int, address: Int, program: [u8], set: InstructionSet) {
  claim if is_reached_within(count, address, program, set) { is_reached(address, program, set) }
}

// Addresses that include 00, and wherever each of them leads, include all that's reached.
proof fn none_is_missed(found: [Int], program: [u8], set: InstructionSet) {
  require program.size == 0 or found.has(0)
  require are_followed(found, found.size, program, set)
  claim every address: Int {
    if is_reached(address, program, set) { found.has(address) }
  }

  prove every steps: Steps {
    every address: Int {
      if is_reached_within(steps.count, address, program, set) { found.has(address) }
    }
  } by {
    no_path_leaves(found, steps, program, set)
  }
}

proof fn no_path_leaves(found: [Int], steps: Steps, program: [u8], set: InstructionSet) {
  require program.size == 0 or found.has(0)
  require are_followed(found, found.size, program, set)
  claim every address: Int {
    if is_reached_within(steps.count, address, program, set) { found.has(address) }
  }

  decreases steps.count

  if steps.count > 0 {
    no_path_leaves(found, Steps { count: steps.count - 1 }, program, set)
  }
}
