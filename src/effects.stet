// Works out what an instruction does for every starting state at once, by running its pulses on
// formulas in place of bytes.
part proofs/prediction, proofs/effects

import ./datapath { Buses, Machine, Registers, ticked }
import ./emulator { after_pulses, sent_by }
import ./formulas { Formulas, Term, Valuation, constant, start, truth }
import ./rows { Flags }
import ./sequencer { Schedule }
import ./wires { Wire, Wires }

pub data Store { address: Term, value: Term }

// All that a later instruction or the user can see. W isn't here, since the next fetch resets it.
pub data Effect {
  a: Term,
  x: Term,
  s: Term,
  pc: Term,
  zero: Term? = none,  // A flag is none if it isn't loaded.
  carry: Term? = none,
  stores: List<Store> = [],
  outputs: List<Term> = [],
  halts: Bool,
}

// Returns none for a hang, which never finishes having its effect.
pub fn effect_of(edit formulas: Formulas, schedule: Schedule) -> Effect? {
  claim (result is none) == (schedule.ending is :hangs(_))

  // From any starting state, the effect is just what the emulator does with these steps.
  claim every v: Valuation {
    if v.fits(formulas) {
      v.fits(old formulas)
        and if result is some(effect) { effect.outcome(v) == outcome_of(v.machine, schedule) }
    }
  }

  if schedule.ending is :hangs(_) { return none }
  pc = formulas.offset(start(:pc), 1)
  var effect = Effect {
    a: start(:a),
    x: start(:x),
    s: start(:s),
    pc,
    halts: schedule.ending is :halts,
  }

  var w = constant(0xff)
  for at, pulse in schedule.pulses {
    invariant every v: Valuation {
      if v.fits(formulas) {
        v.fits(old formulas)
          and effect.machine(v, v.of(w)) == after_pulses(v.machine, schedule.pulses[..at])
          and effect.sent(v) == sent_by(v.machine, schedule.pulses[..at])
      }
    }

    effect.tick(edit formulas, edit w, pulse.on)
  }

  effect
}

// The AND of the sources whose wires are on.
fn bus(edit formulas: Formulas, on: Wires, sources: [(Wire, Term)]) -> Term {
  claim every v: Valuation {
    if v.fits(formulas) {
      v.fits(old formulas) and v.of(result) == gated_and(v, on, sources)
    }
  }

  prove every v: Valuation { v.and_of(terms_on(on, sources)) == gated_and(v, on, sources) } by {
    closed_gates_are_ignored(v, on, sources)
  }

  formulas.bit_and(sources.filter(((wire, _)) => on.has(wire)).map(((_, term)) => term))
}

fn Effect.tick(edit self, edit formulas: Formulas, edit w: Term, on: Wires) {
  claim @halts == old @halts
  claim every v: Valuation {
    if v.fits(formulas) {
      v.fits(old formulas)
        and @machine(v, v.of(w)) == ticked((old self).machine(v, v.of(old w)), on)
        and @sent(v)
          == (old self).sent(v)
            + if on.has(:output) {
              [(old self).machine(v, v.of(old w)).settle(on).result]
            } else {
              []
            }
    }
  }

  Settled { addr, in_memory, value, carry } = @settle(edit formulas, w, on)
  if on.has(:load_a) { @a = value }
  if on.has(:load_x) { @x = value }
  if on.has(:load_w) { w = value }
  if on.has(:load_zero) { @zero = formulas.binary(:equal, value, constant(0)) }
  if on.has(:load_carry) { @carry = carry }
  if on.has(:output) { @outputs.push(value) }
  if on.has(:store) and value != in_memory {
    add_store(edit @stores, Store { address: addr, value })
  }

  @pc = next_pc(edit formulas, on, @pc, value)
  @s = next_s(edit formulas, on, @s, value)
}

// What's on the buses, and in the memory at the address that's on `addr`.
data Settled { addr: Term, in_memory: Term, value: Term, carry: Term }

fn Effect.settle(self, edit formulas: Formulas, w: Term, on: Wires) -> Settled {
  claim every v: Valuation {
    if v.fits(formulas) {
      v.fits(old formulas) and result.matches(v, @machine(v, v.of(w)), on)
    }
  }

  addr = bus(edit formulas, on, [
    (:pc_to_addr, @pc),
    (:w_to_addr, w),
    (:s_to_addr, @s),
    (:x_to_addr, @x),
  ])
  in_memory = @load(edit formulas, addr)
  left = bus(edit formulas, on, [(:a_to_left, @a), (:x_to_left, @x)])
  right = bus(edit formulas, on, [
    (:a_to_right, @a),
    (:x_to_right, @x),
    (:s_to_right, @s),
    (:pc_to_right, @pc),
    (:w_to_right, w),
    (:memory_to_right, in_memory),
  ])
  (value, carry) = alu(edit formulas, on, left, right)
  prove every v: Valuation { is_plain(on, @machine(v, v.of(w)).settle(on)) } by {
    buses_are_plain(@machine(v, v.of(w)), on)
  }

  Settled { addr, in_memory, value, carry }
}

fn next_pc(edit formulas: Formulas, on: Wires, pc: Term, value: Term) -> Term {
  claim every v: Valuation {
    if v.fits(formulas) {
      v.fits(old formulas)
        and v.of(result)
          == if on.has(:load_pc) or on.has(:pc_up) {
            gated(on, :load_pc, v.of(value)) & gated(on, :pc_up, v.of(pc) +% 1)
          } else {
            v.of(pc)
          }
    }
  }

  if not on.has(:load_pc) and not on.has(:pc_up) { return pc }
  up = formulas.offset(pc, 1)
  bus(edit formulas, on, [(:load_pc, value), (:pc_up, up)])
}

fn next_s(edit formulas: Formulas, on: Wires, s: Term, value: Term) -> Term {
  claim every v: Valuation {
    if v.fits(formulas) {
      v.fits(old formulas)
        and v.of(result)
          == if on.has(:load_s) or on.has(:s_up) or on.has(:s_down) {
            gated(on, :load_s, v.of(value))
              & gated(on, :s_up, v.of(s) +% 1)
              & gated(on, :s_down, v.of(s) -% 1)
          } else {
            v.of(s)
          }
    }
  }

  if not on.has(:load_s) and not on.has(:s_up) and not on.has(:s_down) { return s }
  (up, down) = (formulas.offset(s, 1), formulas.offset(s, 0xff))
  bus(edit formulas, on, [(:load_s, value), (:s_up, up), (:s_down, down)])
}

// Returns the result bus and the carry bus.
fn alu(edit formulas: Formulas, on: Wires, left: Term, right: Term) -> (Term, Term) {
  claim every v: Valuation {
    if v.fits(formulas) {
      v.fits(old formulas)
        and v.of(result.0) == alu_result(on, v.of(left), v.of(right))
        and (v.of(result.1) != 0) == alu_carry(on, v.of(left), v.of(right))
    }
  }

  results: List<(Wire, Term)> = [
    (:pass_left, left),
    (:pass_right, right),
    (:add, formulas.binary(:add, left, right)),
    (:subtract, formulas.binary(:subtract, left, right)),
    (:bit_or, formulas.binary(:bit_or, left, right)),
    (:bit_xor, formulas.binary(:bit_xor, left, right)),
    (:increment, formulas.offset(right, 1)),
    (:decrement, formulas.offset(right, 0xff)),
    (:shift_left, formulas.binary(:shift_left, right, constant(1))),
    (:shift_right, formulas.binary(:shift_right, right, constant(1))),
  ]
  low_bit = formulas.bit_and([right, constant(1)])
  carries: List<(Wire, Term)> = [
    (:add, formulas.binary(:carries, left, right)),
    (:subtract, formulas.binary(:less, left, right)),
    (:shift_left, formulas.binary(:less, constant(0x7f), right)),
    (:shift_right, formulas.binary(:equal, low_bit, constant(1))),
  ]

  prove every v: Valuation {
    if v.fits(formulas) {
      gated_and(v, on, results) == alu_result(on, v.of(left), v.of(right))
    }
  } by {
    unfold gated_and(v, on, results) 11
  }

  prove every v: Valuation {
    if v.fits(formulas) {
      (gated_and(v, on, carries) != 0) == alu_carry(on, v.of(left), v.of(right))
    }
  } by {
    unfold gated_and(v, on, carries) 5
  }

  (bus(edit formulas, on, results), bus(edit formulas, on, carries))
}

// Any of this instruction's own stores may have been to the same address.
pub fn Effect.load(self, edit formulas: Formulas, address: Term) -> Term {
  claim every v: Valuation {
    if v.fits(formulas) {
      v.fits(old formulas) and v.of(result) == memory_after(v, @stores)[v.of(address)]
    }
  }

  var value = formulas.load(address)
  for store in @stores {
    is_hit = formulas.binary(:equal, address, store.address)
    value = formulas.choice(is_hit, store.value, value)
  }

  value
}

// An earlier store to the very same address can no longer be seen.
fn add_store(edit stores: List<Store>, store: Store) {
  claim every v: Valuation {
    memory_after(v, stores) == memory_after(v, old stores + [store])
  }

  prove every v: Valuation {
    every address: u8 {
      address == v.of(store.address)
        or memory_after(v, stores.filter(earlier => earlier.address != store.address))[address]
          == memory_after(v, stores)[address]
    }
  } by {
    other_bytes_are_kept(v, stores, store.address)
  }

  stores.retain(earlier => earlier.address != store.address)
  stores.push(store)
}
