// Lemmas for the claims in effects.stet.
part of effects

spec fn terms_on(on: Wires, sources: [(Wire, Term)]) -> [Term] {
  sources.filter(((wire, _)) => on.has(wire)).map(((_, term)) => term)
}

proof fn closed_gates_are_ignored(v: Valuation, on: Wires, sources: [(Wire, Term)]) {
  claim v.and_of(terms_on(on, sources)) == gated_and(v, on, sources)

  (wire, term) = sources.last() else return
  spec earlier = sources[..sources.size - 1]
  closed_gates_are_ignored(v, on, earlier)
  prove terms_on(on, sources) == terms_on(on, earlier) + if on.has(wire) { [term] } else { [] }
}

// Dropping the stores to one address changes no other byte.
proof fn other_bytes_are_kept(v: Valuation, stores: [Store], replaced: Term) {
  claim every address: u8 {
    address == v.of(replaced)
      or memory_after(v, stores.filter(store => store.address != replaced))[address]
        == memory_after(v, stores)[address]
  }

  last = stores.last() else return
  spec earlier = stores[..stores.size - 1]
  other_bytes_are_kept(v, earlier, replaced)
  prove stores == earlier + [last]
  prove stores.filter(store => store.address != replaced)
    == earlier.filter(store => store.address != replaced)
      + if last.address != replaced { [last] } else { [] }
}

spec fn is_plain(on: Wires, buses: Buses) -> Bool {
  buses.result == alu_result(on, buses.left, buses.right)
    and buses.carry == alu_carry(on, buses.left, buses.right)
}

// The emulator's shortcut past the arithmetic changes nothing.
proof fn buses_are_plain(machine: Machine, on: Wires) {
  spec buses = machine.settle(on)
  claim is_plain(on, buses)

  spec left = buses.left
  spec right = buses.right
  datapath.only_arithmetic_is_skipped(on)
  and_is_associative(
    gated(on, :pass_left, left) & gated(on, :pass_right, right),
    gated(on, :add, left +% right),
    gated(on, :subtract, left -% right),
    gated(on, :bit_or, left | right),
    gated(on, :bit_xor, left ^ right),
    gated(on, :increment, right +% 1),
    gated(on, :decrement, right -% 1),
    gated(on, :shift_left, right <<% 1),
    gated(on, :shift_right, right >> 1),
  )
}

proof fn and_is_associative(a: u8, b: u8, c: u8, d: u8, e: u8, f: u8, g: u8, h: u8, i: u8) {
  claim a & (b & c & d & e & f & g & h & i) == a & b & c & d & e & f & g & h & i by bits
}
