// Formulas for bytes, in terms of the registers and memory from before an instruction.
//
// Each formula is simplified and then stored once, so two that are the same have the same Term.
// Equal Terms always have equal values. The reverse isn't so, and takes a Comparer to decide.
part proofs/valuation

import ./datapath { Machine }

pub type Term = Int

pub type Register = a | x | s | pc

// A comparison is FF if it's true and 0 if it isn't, so that it can be ANDed like any byte.
pub type Operator =
  | add
  | subtract
  | bit_or
  | bit_xor
  | shift_left
  | shift_right
  | less
  | equal
  | carries

pub type Formula =
  | constant(u8)
  | start(Register)
  | load(address: Term)
  | offset(base: Term, by: u8)
  | binary(Operator, Term, Term)
  | bit_and(List<Term>)
  | choice(condition: Term, then: Term, otherwise: Term)

// The constants come first, so that each is its own Term, and then the registers.
const given_terms = 260

fn given(term: Term) -> Formula {
  require 0 <= term < given_terms

  if term < 256 { :constant(u8(term)) } else { :start(Register.all[term - 256]) }
}

pub type Formulas { by_term: List<Formula>, terms: Map<Formula, Term> = Map() }
  claim @by_term.size >= given_terms
  claim every term in 0..given_terms { @by_term[term] == given(term) }
  claim every term, formula in @by_term { formula.uses_terms_before(term) }
  claim every formula, term in @terms { 0 <= term < @by_term.size and @by_term[term] == formula }

pub fn Formulas.new() -> Formulas {
  Formulas { by_term: List.filled_by(given_terms, term => given(term)) }
}

spec fn Formula.uses_terms_before(self, limit: Term) -> Bool {
  match self {
    :constant(_) | :start(_) => true
    :load(term) | :offset(term, _) => term < limit
    :binary(_, left, right) => left < limit and right < limit
    :bit_and(parts) => every part in parts { part < limit }
    :choice(condition, then, otherwise) => condition < limit and then < limit and otherwise < limit
  }
}

pub fn constant(value: u8) -> Term { value }

pub fn truth(value: Bool) -> Term {
  if value { 0xff } else { 0 }
}

pub fn start(register: Register) -> Term { 256 + Int(register) }

pub fn Formulas.get(self, term: Term) -> read Formula { @by_term[term] }

fn Formulas.term_of(edit self, take formula: Formula) -> Term {
  proved require formula.uses_terms_before(@by_term.size)
  claim every v: Valuation {
    if v.fits(self) { v.fits(old self) and v.of(result) == v.of_formula(formula) }
  }

  if @terms.get(formula) is some(known) { return known }
  term = @by_term.size
  @terms[formula] = term
  @by_term.push(formula)
  term
}

pub fn Formulas.load(edit self, address: Term) -> Term {
  require address < @by_term.size
  claim every v: Valuation {
    if v.fits(self) {
      v.fits(old self) and v.of(result) == v.machine.memory[v.of(address)]
    }
  }

  @term_of(:load(address))
}

// Splits a term into a base and a constant that's added to it.
pub fn Formulas.split_offset(self, term: Term) -> (Term, u8) {
  claim every v: Valuation {
    if v.fits(self) { v.of(term) == v.of(result.0) +% result.1 }
  }

  match @get(term) {
    :constant(value) => (constant(0), value)
    :offset(base, by) => (base, by)
    else => (term, 0)
  }
}

pub fn Formulas.offset(edit self, term: Term, by: u8) -> Term {
  claim every v: Valuation {
    if v.fits(self) { v.fits(old self) and v.of(result) == v.of(term) +% by }
  }

  (base, already) = @split_offset(term)
  total = already +% by
  if base == constant(0) {
    constant(total)
  } else if total == 0 {
    base
  } else {
    @term_of(:offset(base, total))
  }
}

// What a bus with these sources carries.
pub fn Formulas.bit_and(edit self, sources: [Term]) -> Term {
  claim every v: Valuation {
    if v.fits(self) { v.fits(old self) and v.of(result) == v.and_of(sources) }
  }

  var mask: u8 = 0xff, parts = List<Term>()
  for at, source in sources {
    invariant every v: Valuation {
      if v.fits(self) {
        every bit in 0..8 {
          (has_bit(mask, bit) and v.all_have(parts, bit)) == v.all_have(sources[..at], bit)
        }
      }
    }

    flattened: List<Term> = if @get(source) is :bit_and(inner) { copy inner } else { [source] }

    for done, part in flattened {
      invariant every each in parts { each < @by_term.size }
      invariant every v: Valuation {
        if v.fits(self) {
          every bit in 0..8 {
            (has_bit(mask, bit) and v.all_have(parts, bit))
              == (v.all_have(sources[..at], bit) and v.all_have(flattened[..done], bit))
          }
        }
      }

      if @get(part) is :constant(value) { mask &= value } else { parts.push_unique(part) }
    }
  }

  if mask == 0 or parts.is_empty() { return constant(mask) }

  parts.sort()
  if mask != 0xff { parts.push(constant(mask)) }
  prove every v: Valuation {
    if v.fits(self) { v.and_of(parts) == v.and_of(sources) }
  } by {
    prove every bit in 0..8 { v.all_have(parts, bit) == v.all_have(sources, bit) }
  }

  if parts.size == 1 { parts[0] } else { @term_of(:bit_and(parts)) }
}

pub fn Formulas.binary(edit self, operator: Operator, first: Term, second: Term) -> Term {
  claim every v: Valuation {
    if v.fits(self) {
      v.fits(old self) and v.of(result) == operator.apply(v.of(first), v.of(second))
    }
  }

  // Where the order doesn't matter, the later term goes on the left, and so a constant on the
  // right.
  is_symmetric = operator is :add | :bit_or | :bit_xor | :equal | :carries
  (left, right) = if is_symmetric and first < second { (second, first) } else { (first, second) }

  if @get(right) is :constant(known) {
    if @get(left) is :constant(other) { return constant(operator.apply(other, known)) }
    match operator {
      :add => return @offset(left, known)
      :subtract => return @offset(left, 0 -% known)
      :bit_or | :bit_xor if known == 0 => return left
      :bit_or if known == 0xff => return right
      :less | :carries if known == 0 => return truth(false)
      else => {}
    }
  }

  (left_base, left_offset) = @split_offset(left)
  (right_base, right_offset) = @split_offset(right)
  match operator {
    :subtract if left_base == right_base => constant(left_offset -% right_offset)
    :equal if left_base == right_base => truth(left_offset == right_offset)
    :bit_or if left == right => left
    :bit_xor | :less if left == right => constant(0)
    :less if left == constant(0xff) => truth(false)
    else => @term_of(:binary(operator, left, right))
  }
}

pub fn Formulas.choice(edit self, condition: Term, then: Term, otherwise: Term) -> Term {
  require max(condition, max(then, otherwise)) < @by_term.size
  claim every v: Valuation {
    if v.fits(self) {
      v.fits(old self) and v.of(result) == v.of_formula(:choice(condition, then, otherwise))
    }
  }

  if condition == truth(true) or then == otherwise { return then }
  if condition == truth(false) { return otherwise }
  @term_of(:choice(condition, then, otherwise))
}

// Rebuilds a term with other terms in place of some of its parts, and simplifies it again. Parts
// are shared so much that each result is added to `replaced`, to be worked out just once.
pub fn Formulas.substitute(edit self, term: Term, edit replaced: Map<Term, Term>) -> Term {
  if replaced.get(term) is some(known) { return known }
  rebuilt = match copy @get(term) {
    :constant(_) | :start(_) => term
    :load(address) => @load(@substitute(address, edit replaced))
    :offset(base, by) => @offset(@substitute(base, edit replaced), by)
    :binary(operator, left, right) =>
      @binary(operator, @substitute(left, edit replaced), @substitute(right, edit replaced))
    :bit_and(parts) => @bit_and(parts.map(part => @substitute(part, edit replaced)))
    :choice(condition, then, otherwise) => @choice(
      @substitute(condition, edit replaced),
      @substitute(then, edit replaced),
      @substitute(otherwise, edit replaced),
    )
  }

  replaced[term] = rebuilt
  rebuilt
}

pub fn Operator.apply(self, left: u8, right: u8) -> u8 {
  match self {
    :add => left +% right
    :subtract => left -% right
    :bit_or => left | right
    :bit_xor => left ^ right
    :shift_left => if right < 8 { left <<% right } else { 0 }
    :shift_right => if right < 8 { left >> right } else { 0 }
    :less => u8(truth(left < right))
    :equal => u8(truth(left == right))
    :carries => u8(truth(Int(left) + right > 0xff))
  }
}
