// What the formulas mean. This is only for proofs.
part of formulas

// A starting state, and a byte for each term. Claims about formulas are made for every valuation
// that fits them. One that fits a table also fit it before it grew, so a term keeps its meaning.
pub spec data Valuation { machine: Machine, values: List<u8> }

pub spec fn Valuation.of(self, term: Term) -> u8 {
  registers = @machine.registers
  match term {
    0..=255 => u8(term)
    256 => registers.a
    257 => registers.x
    258 => registers.s
    259 => registers.pc
    else => @values.get(term) else 0
  }
}

pub spec fn Valuation.of_formula(self, formula: Formula) -> u8 {
  match formula {
    :constant(value) => value
    :start(register) => @of(start(register))
    :load(address) => @machine.memory[@of(address)]
    :offset(base, by) => @of(base) +% by
    :binary(operator, left, right) => operator.apply(@of(left), @of(right))
    :bit_and(parts) => @and_of(parts)
    :choice(condition, then, otherwise) => if @of(condition) != 0 {
      @of(then)
    } else {
      @of(otherwise)
    }
  }
}

pub spec fn Valuation.and_of(self, terms: [Term]) -> u8 {
  claim every bit in 0..8 { has_bit(result, bit) == @all_have(terms, bit) }

  last = terms.last() else return 0xff
  @and_of(terms[..terms.size - 1]) & @of(last)
}

spec fn Valuation.all_have(self, terms: [Term], bit: Int) -> Bool {
  every term in terms { has_bit(@of(term), bit) }
}

// Each term has the value of its formula.
pub spec fn Valuation.fits(self, formulas: Formulas) -> Bool {
  opaque
  every term, formula in formulas.by_term { @of(term) == @of_formula(formula) }
}

// Works out each term in turn, from this starting state.
pub spec fn Formulas.valuation(self, machine: Machine) -> Valuation {
  first_values(@by_term, machine, @by_term.size)
}

spec fn first_values(by_term: [Formula], machine: Machine, count: Int) -> Valuation {
  claim result.machine == machine
  claim if 0 <= count <= by_term.size { result.values.size == count }

  if not 0 < count <= by_term.size { return Valuation { machine, values: [] } }
  before = first_values(by_term, machine, count - 1)
  Valuation { machine, values: before.values + [before.of_formula(by_term[count - 1])] }
}

// So a claim about every valuation that fits is about every starting state.
pub proof fn every_machine_fits(formulas: Formulas, machine: Machine) {
  claim formulas.valuation(machine).machine == machine
  claim formulas.valuation(machine).fits(formulas)

  first_values_fit(formulas, machine, formulas.by_term.size)
}

proof fn first_values_fit(formulas: Formulas, machine: Machine, count: Int) {
  spec v = first_values(formulas.by_term, machine, count)

  require 0 <= count <= formulas.by_term.size

  claim every term in 0..count { v.of(term) == v.of_formula(formulas.by_term[term]) }

  if count > 0 {
    spec before = first_values(formulas.by_term, machine, count - 1)
    first_values_fit(formulas, machine, count - 1)
    prove every term in 0..count {
      v.of_formula(formulas.by_term[term]) == before.of_formula(formulas.by_term[term])
    } by {
      later_terms_are_ignored(v, before, formulas.by_term[term], term)
    }
  }
}

proof fn later_terms_are_ignored(one: Valuation, other: Valuation, formula: Formula, limit: Term) {
  require one.machine == other.machine and formula.uses_terms_before(limit)
  require every term in 0..limit { one.of(term) == other.of(term) }
  claim one.of_formula(formula) == other.of_formula(formula)
}
