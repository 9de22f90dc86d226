// Decides whether two effects are always the same, however differently their formulas are written.
part diagrams

import ./effects { Effect, Store, memory_after }
import ./formulas { Formulas, Operator, Term, Valuation, constant, truth }
import ./rows { Flags }

// Some comparisons would take hours, so a Comparer gives up once it has made this many selections
// in all, in under a second and about 100 MB. After that it only knows what it has worked out.
const most_selections = 1_000_000

pub data TooTangled {}

// It adds its diagrams to the formulas that it was given, and remembers how it came by them.
pub type Comparer {
  pub readonly formulas: Formulas,
  selections: Map<Selection, Diagram> = Map(),
  bits: Map<Bit, Diagram> = Map(),
}
  claim every v: Valuation {
    if v.fits(@formulas) {
      (every selection, diagram in @selections { holds(v, diagram) == selection.holds(v) })
        and every bit, diagram in @bits { holds(v, diagram) == has_bit(v.of(bit.term), bit.at) }
    }
  }

pub fn Comparer.new(take formulas: Formulas) -> Comparer {
  claim identical(result.formulas, formulas)

  Comparer { formulas }
}

// Compares the effects of two instructions that began with these flags.
pub fn Comparer.are_alike(edit self, one: Effect, other: Effect, flags: Flags) -> Bool {
  claim every v: Valuation {
    if v.fits(@formulas) {
      v.fits(old @formulas)
        and if succeeds and result and v.machine.registers.flags == flags {
          one.outcome(v) == other.outcome(v)
        }
    }
  }

  (zero, carry) = (truth(flags.zero), truth(flags.carry))
  one.halts == other.halts
    and @are_equal(one.a, other.a)
    and @are_equal(one.x, other.x)
    and @are_equal(one.s, other.s)
    and @are_equal(one.pc, other.pc)
    and @are_equal(one.zero else zero, other.zero else zero)
    and @are_equal(one.carry else carry, other.carry else carry)
    and @send_alike(one, other)
    and @store_alike(one, other)
}

fn Comparer.send_alike(edit self, one: Effect, other: Effect) -> Bool {
  claim every v: Valuation {
    if v.fits(@formulas) {
      v.fits(old @formulas) and if succeeds and result { one.sent(v) == other.sent(v) }
    }
  }

  if one.outputs.size != other.outputs.size { return false }
  for at, value in one.outputs {
    if not @are_equal(value, other.outputs[at]) { return false }
  }

  true
}

// The stores may come in any order, or change nothing, so this reads back each address in turn.
fn Comparer.store_alike(edit self, one: Effect, other: Effect) -> Bool {
  claim every v: Valuation {
    if v.fits(@formulas) {
      v.fits(old @formulas)
        and if succeeds and result { memory_after(v, one.stores) == memory_after(v, other.stores) }
    }
  }

  stores = one.stores + other.stores
  for at, store in stores {
    invariant every v: Valuation {
      if v.fits(@formulas) {
        v.fits(old @formulas) and every done in stores[..at] {
          memory_after(v, one.stores)[v.of(done.address)]
            == memory_after(v, other.stores)[v.of(done.address)]
        }
      }
    }

    mine = one.load(edit @formulas, store.address)
    theirs = other.load(edit @formulas, store.address)
    if not @are_equal(mine, theirs) { return false }
  }

  prove every v: Valuation {
    if v.fits(@formulas) {
      every address: u8 {
        memory_after(v, one.stores)[address] == memory_after(v, other.stores)[address]
      }
    }
  } by {
    only_stored_bytes_change(v, one.stores)
    only_stored_bytes_change(v, other.stores)
  }

  true
}

proof fn only_stored_bytes_change(v: Valuation, stores: [Store]) {
  claim every address: u8 {
    memory_after(v, stores)[address] == v.machine.memory[address]
      or any store in stores { v.of(store.address) == address }
  }

  if not stores.is_empty() { only_stored_bytes_change(v, stores[..stores.size - 1]) }
}

fn Comparer.are_equal(edit self, one: Term, other: Term) -> Bool {
  claim every v: Valuation {
    if v.fits(@formulas) {
      v.fits(old @formulas) and if succeeds and result { v.of(one) == v.of(other) }
    }
  }

  if one == other { return true }
  var can_differ = @differ(one, other)

  // A diagram lets each byte that's read be anything, but two from one address have to agree.
  reads = reads_in(@formulas, [one, other])
  for i, first in reads {
    invariant every v: Valuation {
      if v.fits(@formulas) {
        v.fits(old @formulas) and holds(v, can_differ) == (v.of(one) != v.of(other))
      }
    }

    for second in reads[..i] {
      if can_differ == no { return true }
      is_impossible = @disagree(first, second)
      can_differ = @select(is_impossible, no, can_differ)
    }
  }

  can_differ == no
}

// Whether two reads have the same address and different values, as they never do on a real machine.
fn Comparer.disagree(edit self, first: Term, second: Term) -> Diagram {
  claim every v: Valuation {
    if v.fits(@formulas) {
      v.fits(old @formulas) and if succeeds { not holds(v, result) }
    }
  }

  :load(here) = @formulas.get(first) else panic("it's a read")
  :load(there) = @formulas.get(second) else panic("it's a read")
  (are_apart, values_differ) = (@differ(here, there), @differ(first, second))
  @select(are_apart, no, values_differ)
}

// The reads of memory that these terms depend on.
fn reads_in(formulas: Formulas, terms: [Term]) -> List<Term> {
  var found = Set<Term>(), pending = copy terms
  while pending.pop() is some(term) {
    if found.has(term) { continue }
    found.add(term)
    match formulas.get(term) {
      :constant(_) | :start(_) => {}
      :load(inner) | :offset(inner, _) => pending.push(inner)
      :binary(_, left, right) => pending.extend([left, right])
      :bit_and(parts) => pending.extend(parts)
      :choice(condition, then, otherwise) => pending.extend([condition, then, otherwise])
    }
  }

  found.keys().filter(term => formulas.get(term) is :load(_)).sorted()
}
