import random
import ./datapath { Machine }
import ./formulas { start, term_values, truth }

// Builds formulas of A alone, in every way that an instruction can.
fn random_terms(edit rng: random.Rng, edit formulas: Formulas) -> List<Term> {
  var terms: List<Term> = [constant(0), constant(1), constant(0xff), start(:a), start(:a)]
  for _ in 0..40 {
    [one, other, third] = List.filled_by(3, _ => terms[rng.below(terms.size)]) else panic("3 items")
    terms.push(match Operator.all.get(rng.below(13)) {
      some(operator) if operator is :shift_left | :shift_right =>
        formulas.binary(operator, one, constant(1))
      some(operator) => formulas.binary(operator, one, other)
      none if rng.below(4) == 0 => formulas.choice(one, other, third)
      none => formulas.bit_and([one, other])
    })
  }

  terms
}

test "formulas are equal just when they agree on every value" {
  var rng = random.new(each(0..100)), formulas = Formulas.new()
  terms = random_terms(edit rng, edit formulas)
  values = List.filled_by(256, a => {
    var machine = Machine {}
    machine.registers.a = u8(a)
    term_values(formulas, machine)
  })

  var comparer = Comparer.new(formulas)
  for i, one in terms {
    for other in terms[..i] {
      expect comparer.are_equal(one, other) == values.all(value => value[one] == value[other])
    }
  }
}

test "sums of several registers can be regrouped" {
  var formulas = Formulas.new()
  (a, x, s) = (start(:a), start(:x), start(:s))
  (sum, difference) = (formulas.binary(:add, a, x), formulas.binary(:subtract, x, s))
  (one, other) = (formulas.binary(:subtract, sum, s), formulas.binary(:add, a, difference))
  var comparer = Comparer.new(formulas)
  expect comparer.are_equal(one, other) and not comparer.are_equal(one, sum)
}

test "a difference on one machine in 2^32 is found" {
  var formulas = Formulas.new()
  all = formulas.bit_and([start(:a), start(:x), start(:s), start(:pc)])
  is_full = formulas.binary(:equal, all, constant(0xff))
  var comparer = Comparer.new(formulas)
  expect not comparer.are_equal(is_full, truth(false))
}

test "two reads are equal when their addresses are" {
  var formulas = Formulas.new()
  (a, x) = (start(:a), start(:x))
  (at_a, at_x) = (formulas.load(a), formulas.load(x))
  is_same_address = formulas.binary(:equal, a, x)
  either = formulas.choice(is_same_address, at_x, at_a)
  var comparer = Comparer.new(formulas)
  expect comparer.are_equal(either, at_a) and not comparer.are_equal(either, at_x)
}
