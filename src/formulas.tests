import random
import ./datapath { Machine }
import ./model

// The value of every term on this machine. A formula only refers to earlier terms.
pub fn term_values(formulas: Formulas, machine: Machine) -> List<u8> {
  var values = List<u8>()
  for formula in formulas.by_term {
    values.push(match formula {
      :constant(value) => value
      :start(:a) => machine.registers.a
      :start(:x) => machine.registers.x
      :start(:s) => machine.registers.s
      :start(:pc) => machine.registers.pc
      :load(address) => machine.memory[values[address]]
      :offset(base, by) => values[base] +% by
      :binary(operator, left, right) => operator.apply(values[left], values[right])
      :bit_and(parts) => {
        var all: u8 = 0xff
        for part in parts { all &= values[part] }
        all
      }
      :choice(condition, then, otherwise) =>
        values[if values[condition] != 0 { then } else { otherwise }]
    })
  }

  values
}

test "simplifying never changes a value" {
  var rng = random.new(each(0..300))
  machine = model.random_machine(edit rng)
  var formulas = Formulas.new()

  // Each term is paired with the value that it would have if nothing were simplified.
  var built: List<(Term, u8)> = [
    (constant(0), 0),
    (constant(1), 1),
    (constant(0xff), 0xff),
    (start(:a), machine.registers.a),
    (start(:x), machine.registers.x),
  ]
  for _ in 0..30 {
    (left, left_value) = built[rng.below(built.size)]
    (right, right_value) = built[rng.below(built.size)]
    built.push(
      if Operator.all.get(rng.below(12)) is some(operator) {
        (formulas.binary(operator, left, right), operator.apply(left_value, right_value))
      } else {
        (formulas.bit_and([left, right]), left_value & right_value)
      }
    )
  }

  values = term_values(formulas, machine)
  for (term, expected) in built { expect values[term] == expected }
}

test "different routes to a value reach the same term" {
  var formulas = Formulas.new()
  (a, x) = (start(:a), start(:x))
  both = formulas.bit_and([a, x])
  expect formulas.bit_and([x, constant(0xff), both]) == both
  expect formulas.binary(:add, a, x) == formulas.binary(:add, x, a)
  up = formulas.offset(a, 1)
  expect formulas.binary(:add, constant(0xff), up) == a
  expect formulas.binary(:equal, a, up) == truth(false)
}
