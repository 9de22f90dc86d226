// Turns each bit of a formula into a binary decision diagram: a nest of choices, each of which
// tests one bit of a register or of a byte that was read. The tests always come in the same order,
// and Formulas stores each choice once, so bits that are always equal get the very same diagram.
part of comparer

// A formula whose value is `yes` or `no`.
type Diagram = Term

const no: Diagram = 0
const yes: Diagram = 0xff

type Position = Int where 0 <= it < 8

data Bit { term: Term, at: Position }
data Selection { condition: Diagram, then: Diagram, otherwise: Diagram }

spec fn holds(v: Valuation, diagram: Diagram) -> Bool { v.of(diagram) != 0 }

spec fn Selection.holds(self, v: Valuation) -> Bool {
  if holds(v, @condition) { holds(v, @then) } else { holds(v, @otherwise) }
}

fn Comparer.differ(edit self, one: Term, other: Term) -> Diagram {
  claim every v: Valuation {
    if v.fits(@formulas) {
      v.fits(old @formulas) and if succeeds { holds(v, result) == (v.of(one) != v.of(other)) }
    }
  }

  var so_far = no
  for at in 0..8 {
    invariant every v: Valuation {
      if v.fits(@formulas) {
        v.fits(old @formulas)
          and holds(v, so_far) == (below(v.of(one), at) != below(v.of(other), at))
      }
    }

    here = @differ_at(one, other, at)
    so_far = @select(here, yes, so_far)
  }

  so_far
}

// The bits of a byte that are lower than this position.
spec fn below(value: u8, at: Int) -> u8 {
  if 0 <= at < 8 { value & ((u8(1) << at) - 1) } else { value }
}

fn Comparer.differ_at(edit self, one: Term, other: Term, at: Position) -> Diagram {
  claim every v: Valuation {
    if v.fits(@formulas) {
      v.fits(old @formulas)
        and if succeeds {
          holds(v, result) == (has_bit(v.of(one), at) != has_bit(v.of(other), at))
        }
    }
  }

  (mine, theirs) = (@bit(one, at), @bit(other, at))
  @xor(mine, theirs)
}

fn Comparer.bit(edit self, term: Term, at: Position) -> Diagram {
  claim every v: Valuation {
    if v.fits(@formulas) {
      v.fits(old @formulas) and if succeeds { holds(v, result) == has_bit(v.of(term), at) }
    }
  }

  if @bits.get(Bit { term, at }) is some(known) { return known }
  diagram = match @formulas.get(term) {
    :constant(value) => if (value >> at) & 1 == 1 { yes } else { no }
    :start(_) | :load(_) => {
      tested = @formulas.bit_and([term, constant(u8(1) << at)])
      @formulas.choice(tested, yes, no)
    }
    :offset(base, by) => @binary_bit(:add, base, constant(by), at)
    :binary(operator, left, right) => @binary_bit(operator, left, right, at)
    :bit_and(parts) => @and_bit(parts, at)
    :choice(condition, then, otherwise) => {
      is_met = @differ(condition, constant(0))
      (if_met, if_not) = (@bit(then, at), @bit(otherwise, at))
      @select(is_met, if_met, if_not)
    }
  }

  @bits[Bit { term, at }] = diagram
  diagram
}

fn Comparer.and_bit(edit self, parts: [Term], at: Position) -> Diagram {
  claim every v: Valuation {
    if v.fits(@formulas) {
      v.fits(old @formulas) and if succeeds { holds(v, result) == has_bit(v.and_of(parts), at) }
    }
  }

  var so_far = yes
  for part in parts {
    is_set = @bit(part, at)
    so_far = @select(is_set, so_far, no)
  }

  so_far
}

fn Comparer.binary_bit(
  edit self,
  operator: Operator,
  left: Term,
  right: Term,
  at: Position,
) -> Diagram {
  claim every v: Valuation {
    if v.fits(@formulas) {
      v.fits(old @formulas)
        and if succeeds {
          holds(v, result) == has_bit(operator.apply(v.of(left), v.of(right)), at)
        }
    }
  }

  match operator {
    :add | :subtract => {
      prove every v: Valuation { adds_up(v.of(left), v.of(right), at, operator is :subtract) } by {
        columns_add_up(v.of(left), v.of(right), at, operator is :subtract)
      }

      (are_unlike, carry) =
        (@differ_at(left, right, at), @carry(left, right, at, operator is :subtract))
      @xor(are_unlike, carry)
    }
    :bit_or => {
      (one, other) = (@bit(left, at), @bit(right, at))
      @select(one, yes, other)
    }
    :bit_xor => @differ_at(left, right, at)
    :shift_left | :shift_right if right != constant(1) => panic("the ALU only shifts by one")
    :shift_left => if at == 0 { no } else { @bit(left, at - 1) }
    :shift_right => if at == 7 { no } else { @bit(left, at + 1) }
    :carries | :less => @carry(left, right, 8, operator is :less)
    :equal => {
      are_unlike = @differ(left, right)
      @select(are_unlike, no, yes)
    }
  }
}

// Whether the lowest `count` bits carry when they're added, or borrow when they're subtracted.
fn Comparer.carry(edit self, left: Term, right: Term, count: Int, is_borrow: Bool) -> Diagram {
  require 0 <= count <= 8
  claim every v: Valuation {
    if v.fits(@formulas) {
      v.fits(old @formulas)
        and if succeeds {
          holds(v, result) == carries(v.of(left), v.of(right), count, is_borrow)
        }
    }
  }

  if count == 0 { return no }
  prove every v: Valuation { adds_up(v.of(left), v.of(right), count - 1, is_borrow) } by {
    columns_add_up(v.of(left), v.of(right), count - 1, is_borrow)
  }

  from_below = @carry(left, right, count - 1, is_borrow)
  (are_unlike, is_set) = (@differ_at(left, right, count - 1), @bit(right, count - 1))
  if is_borrow {
    @select(are_unlike, is_set, from_below)
  } else {
    @select(are_unlike, from_below, is_set)
  }
}

spec fn carries(left: u8, right: u8, count: Int, is_borrow: Bool) -> Bool {
  (one, other) = (below(left, count), below(right, count))
  if is_borrow { one < other } else { one > below(~right, count) }
}

// One column of a sum or a difference: its digit, and what it passes on to the next.
spec fn adds_up(left: u8, right: u8, at: Position, is_borrow: Bool) -> Bool {
  total = if is_borrow { left -% right } else { left +% right }
  are_unlike = has_bit(left, at) != has_bit(right, at)
  from_below = carries(left, right, at, is_borrow)
  has_bit(total, at) == (are_unlike != from_below)
    and carries(left, right, at + 1, is_borrow)
      == if are_unlike == is_borrow { has_bit(right, at) } else { from_below }
}

proof fn columns_add_up(left: u8, right: u8, at: Position, is_borrow: Bool) {
  claim adds_up(left, right, at, is_borrow) by bits
}

fn Comparer.xor(edit self, one: Diagram, other: Diagram) -> Diagram {
  claim every v: Valuation {
    if v.fits(@formulas) {
      v.fits(old @formulas)
        and if succeeds { holds(v, result) == (holds(v, one) != holds(v, other)) }
    }
  }

  opposite = @select(other, no, yes)
  @select(one, opposite, other)
}

// The diagram of `condition ? then : otherwise`. All logic on diagrams is made of this.
fn Comparer.select(edit self, condition: Diagram, then: Diagram, otherwise: Diagram) -> Diagram {
  claim every v: Valuation {
    if v.fits(@formulas) {
      v.fits(old @formulas)
        and if succeeds {
          holds(v, result) == Selection { condition, then, otherwise }.holds(v)
        }
    }
  }

  if condition == yes or then == otherwise { return then }
  if condition == no { return otherwise }
  selection = Selection { condition, then, otherwise }
  if @selections.get(selection) is some(known) { return known }
  if @selections.size >= most_selections { fail TooTangled {} }

  tested = first_test(@formulas, [condition, then, otherwise])
  (condition_set, condition_clear) = branches(@formulas, condition, tested)
  (then_set, then_clear) = branches(@formulas, then, tested)
  (otherwise_set, otherwise_clear) = branches(@formulas, otherwise, tested)
  if_set = @select(condition_set, then_set, otherwise_set)
  if_clear = @select(condition_clear, then_clear, otherwise_clear)
  diagram = @formulas.choice(tested, if_set, if_clear)
  @selections[selection] = diagram
  diagram
}

// High bits are tested first. Taking each position of all the bytes together keeps a sum small.
fn first_test(formulas: Formulas, diagrams: [Diagram]) -> Term {
  tests = diagrams.filter_map(diagram => {
    if formulas.get(diagram) is :choice(tested, _, _) { tested } else { none }
  })

  tests.max_by(tested => {
    :bit_and([byte, mask]) = formulas.get(tested) else panic("a test masks one bit of a byte")
    (mask, byte)
  }) else panic("a condition that isn't yes or no has a test")
}

// What's left of a diagram when the tested bit is set, and when it's clear.
fn branches(formulas: Formulas, diagram: Diagram, tested: Term) -> (Diagram, Diagram) {
  claim every v: Valuation {
    if v.fits(formulas) {
      holds(v, diagram) == if holds(v, tested) { holds(v, result.0) } else { holds(v, result.1) }
    }
  }

  match formulas.get(diagram) {
    :choice(first, if_set, if_clear) if first == tested => (if_set, if_clear)
    else => (diagram, diagram)
  }
}
