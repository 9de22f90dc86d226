// Works out what an instruction does for every starting state at once, by running its pulses on
// formulas in place of bytes.
import ./formulas { Formulas, Term, constant, start, truth }
import ./rows { Flags }
import ./sequencer { Schedule }
import ./wires { Wire, Wires }

pub data Store { address: Term, value: Term }

// All that a later instruction or the user can see. W isn't here, since the next fetch resets it.
pub data Effect {
  a: Term,
  x: Term,
  s: Term,
  pc: Term,
  zero: Term? = none,  // A flag is none if it isn't loaded.
  carry: Term? = none,
  stores: List<Store> = [],
  outputs: List<Term> = [],
  halts: Bool,
}

// Returns none for a hang, which never finishes having its effect.
pub fn effect_of(edit formulas: Formulas, schedule: Schedule) -> Effect? {
  if schedule.ending is :hangs(_) { return none }
  pc = formulas.offset(start(:pc), 1)
  var effect = Effect {
    a: start(:a),
    x: start(:x),
    s: start(:s),
    pc,
    halts: schedule.ending is :halts,
  }

  var w = constant(0xff)
  for pulse in schedule.pulses { effect.tick(edit formulas, edit w, pulse.on) }
  effect
}

// Compares the effects of two instructions that began with these flags.
pub fn Effect.is_same(self, other: Effect, flags: Flags) -> Bool {
  @with_flags(flags) == other.with_flags(flags)
}

fn Effect.with_flags(self, flags: Flags) -> Effect {
  Effect { ..self, zero: @zero else truth(flags.zero), carry: @carry else truth(flags.carry) }
}

// The AND of the sources whose wires are on.
fn bus(edit formulas: Formulas, on: Wires, sources: [(Wire, Term)]) -> Term {
  formulas.bit_and(sources.filter(((wire, _)) => on.has(wire)).map(((_, term)) => term))
}

fn Effect.tick(edit self, edit formulas: Formulas, edit w: Term, on: Wires) {
  addr = bus(edit formulas, on, [
    (:pc_to_addr, @pc),
    (:w_to_addr, w),
    (:s_to_addr, @s),
    (:x_to_addr, @x),
  ])
  in_memory = @load(edit formulas, addr)
  left = bus(edit formulas, on, [(:a_to_left, @a), (:x_to_left, @x)])
  right = bus(edit formulas, on, [
    (:a_to_right, @a),
    (:x_to_right, @x),
    (:s_to_right, @s),
    (:pc_to_right, @pc),
    (:w_to_right, w),
    (:memory_to_right, in_memory),
  ])
  (value, carry) = alu(edit formulas, on, left, right)

  if on.has(:load_a) { @a = value }
  if on.has(:load_x) { @x = value }
  if on.has(:load_w) { w = value }
  if on.has(:load_zero) { @zero = formulas.binary(:equal, value, constant(0)) }
  if on.has(:load_carry) { @carry = carry }
  if on.has(:output) { @outputs.push(value) }
  if on.has(:store) and value != in_memory {
    @stores.retain(store => store.address != addr)
    @stores.push(Store { address: addr, value })
  }

  if on.has(:load_pc) or on.has(:pc_up) {
    up = formulas.offset(@pc, 1)
    @pc = bus(edit formulas, on, [(:load_pc, value), (:pc_up, up)])
  }

  if on.has(:load_s) or on.has(:s_up) or on.has(:s_down) {
    (up, down) = (formulas.offset(@s, 1), formulas.offset(@s, 0xff))
    @s = bus(edit formulas, on, [(:load_s, value), (:s_up, up), (:s_down, down)])
  }
}

// Returns the result bus and the carry bus.
fn alu(edit formulas: Formulas, on: Wires, left: Term, right: Term) -> (Term, Term) {
  results: List<(Wire, Term)> = [
    (:pass_left, left),
    (:pass_right, right),
    (:add, formulas.binary(:add, left, right)),
    (:subtract, formulas.binary(:subtract, left, right)),
    (:bit_or, formulas.binary(:bit_or, left, right)),
    (:bit_xor, formulas.binary(:bit_xor, left, right)),
    (:increment, formulas.offset(right, 1)),
    (:decrement, formulas.offset(right, 0xff)),
    (:shift_left, formulas.binary(:shift_left, right, constant(1))),
    (:shift_right, formulas.binary(:shift_right, right, constant(1))),
  ]
  low_bit = formulas.bit_and([right, constant(1)])
  carries: List<(Wire, Term)> = [
    (:add, formulas.binary(:carries, left, right)),
    (:subtract, formulas.binary(:less, left, right)),
    (:shift_left, formulas.binary(:less, constant(0x7f), right)),
    (:shift_right, formulas.binary(:equal, low_bit, constant(1))),
  ]

  (bus(edit formulas, on, results), bus(edit formulas, on, carries))
}

// Any of this instruction's own stores may have been to the same address.
fn Effect.load(self, edit formulas: Formulas, address: Term) -> Term {
  var value = formulas.load(address)
  for store in @stores {
    is_hit = formulas.binary(:equal, address, store.address)
    value = formulas.choice(is_hit, store.value, value)
  }

  value
}
