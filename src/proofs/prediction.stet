// What an effect says will happen, from a given starting state. This is only for proofs.
part of effects

// All that a later instruction or the user can see. W is as the next fetch will leave it.
pub spec data Outcome { machine: Machine, sent: List<u8>, halts: Bool }

// What the emulator does with these steps.
pub spec fn outcome_of(machine: Machine, schedule: Schedule) -> Outcome {
  after = after_pulses(machine, schedule.pulses)
  Outcome {
    machine: Machine { ..after, registers: Registers { ..after.registers, w: 0xff } },
    sent: sent_by(machine, schedule.pulses),
    halts: schedule.ending is :halts,
  }
}

pub spec fn Effect.outcome(self, v: Valuation) -> Outcome {
  Outcome { machine: @machine(v, 0xff), sent: @sent(v), halts: @halts }
}

// The registers and memory partway through an instruction, when W has this value.
spec fn Effect.machine(self, v: Valuation, w: u8) -> Machine {
  before = v.machine.registers.flags
  flags = Flags {
    zero: if @zero is some(term) { v.of(term) != 0 } else { before.zero },
    carry: if @carry is some(term) { v.of(term) != 0 } else { before.carry },
  }

  Machine {
    registers: Registers { a: v.of(@a), x: v.of(@x), s: v.of(@s), pc: v.of(@pc), w, flags },
    memory: memory_after(v, @stores),
  }
}

pub spec fn Effect.sent(self, v: Valuation) -> [u8] { @outputs.map(term => v.of(term)) }

pub spec fn memory_after(v: Valuation, stores: [Store]) -> [u8; 256] {
  last = stores.last() else return v.machine.memory
  var memory = memory_after(v, stores[..stores.size - 1])
  memory[v.of(last.address)] = v.of(last.value)
  memory
}

// The AND of the sources whose wires are on.
spec fn gated_and(v: Valuation, on: Wires, sources: [(Wire, Term)]) -> u8 {
  (wire, term) = sources.last() else return 0xff
  gated_and(v, on, sources[..sources.size - 1]) & gated(on, wire, v.of(term))
}

spec fn gated(on: Wires, wire: Wire, value: u8) -> u8 {
  if on.has(wire) { value } else { 0xff }
}

spec fn Settled.matches(self, v: Valuation, machine: Machine, on: Wires) -> Bool {
  buses = machine.settle(on)
  v.of(@addr) == buses.addr
    and v.of(@in_memory) == machine.memory[buses.addr]
    and v.of(@value) == buses.result
    and (v.of(@carry) != 0) == buses.carry
}

spec fn alu_result(on: Wires, left: u8, right: u8) -> u8 {
  opaque
  gated(on, :pass_left, left)
    & gated(on, :pass_right, right)
    & gated(on, :add, left +% right)
    & gated(on, :subtract, left -% right)
    & gated(on, :bit_or, left | right)
    & gated(on, :bit_xor, left ^ right)
    & gated(on, :increment, right +% 1)
    & gated(on, :decrement, right -% 1)
    & gated(on, :shift_left, right <<% 1)
    & gated(on, :shift_right, right >> 1)
}

spec fn alu_carry(on: Wires, left: u8, right: u8) -> Bool {
  (not on.has(:add) or Int(left) + right > 0xff)
    and (not on.has(:subtract) or left < right)
    and (not on.has(:shift_left) or right > 0x7f)
    and (not on.has(:shift_right) or right & 1 == 1)
}
