// Lemmas for the claims in paths.stet.
part of paths

// Wherever the first `count` of these addresses lead is among them too.
spec fn are_followed(found: [Int], count: Int, program: [u8], set: InstructionSet) -> Bool {
  every at, from in found {
    every to in 0..program.size {
      if at < count and leads_to(from, to, program, set) { found.has(to) }
    }
  }
}

proof fn one_hop_further(from: Int, to: Int, program: [u8], set: InstructionSet) {
  require is_reached(from, program, set) and leads_to(from, to, program, set)
  claim is_reached(to, program, set)

  prove every hops: Hops {
    if is_reached_within(hops.count, from, program, set) { is_reached(to, program, set) }
  } by {
    some_hops_reach(max(hops.count, 0) + 1, to, program, set)
  }
}

// This suggests a count to the prover.
proof fn some_hops_reach(count: Int, address: Int, program: [u8], set: InstructionSet) {
  claim if is_reached_within(count, address, program, set) { is_reached(address, program, set) }
}

// Addresses that include 00, and wherever each of them leads, include all that's reached.
proof fn none_is_missed(found: [Int], program: [u8], set: InstructionSet) {
  require program.size == 0 or found.has(0)
  require are_followed(found, found.size, program, set)
  claim every address: Int {
    if is_reached(address, program, set) { found.has(address) }
  }

  prove every hops: Hops {
    every address: Int {
      if is_reached_within(hops.count, address, program, set) { found.has(address) }
    }
  } by {
    no_path_leaves(found, hops, program, set)
  }
}

proof fn no_path_leaves(found: [Int], hops: Hops, program: [u8], set: InstructionSet) {
  require program.size == 0 or found.has(0)
  require are_followed(found, found.size, program, set)
  claim every address: Int {
    if is_reached_within(hops.count, address, program, set) { found.has(address) }
  }

  decreases hops.count

  if hops.count > 0 {
    no_path_leaves(found, Hops { count: hops.count - 1 }, program, set)
  }
}
