import random
import ./datapath { Machine, Registers }
import ./formulas { term_values }
import ./model { Model }
import ./rows { Instruction, Row }
import ./thrift8

// Checks that the formulas for these opcodes predict what the model does.
fn check_predictions(rows: [Row], opcodes: [u8], before: Machine) {
  var formulas = Formulas.new()
  flags = before.registers.flags
  effects = opcodes.map(opcode => effect_of(edit formulas, sequencer.schedule(rows, Instruction {
    opcode,
    flags,
  })))

  values = term_values(formulas, before)
  for i, opcode in opcodes {
    var actual = Model { machine: before }
    fate = actual.execute(rows, opcode)
    expect (effects[i] is none) == (fate == :hangs)
    effect = effects[i] else continue

    var memory = before.memory
    for store in effect.stores { memory[values[store.address]] = values[store.value] }
    registers = Registers {
      a: values[effect.a],
      x: values[effect.x],
      s: values[effect.s],
      pc: values[effect.pc],
      w: actual.machine.registers.w,
      flags: Flags {
        zero: effect.zero.map(term => values[term] != 0) else flags.zero,
        carry: effect.carry.map(term => values[term] != 0) else flags.carry,
      },
    }

    expect (opcode, Machine { registers, memory }) == (opcode, actual.machine)
    expect effect.outputs.map(term => values[term]) == actual.output
    expect effect.halts == (fate == :halts)
  }
}

test "formulas predict every opcode of the Thrift-8" {
  var rng = random.new(each(0..20))
  check_predictions(
    thrift8.load().rows,
    List.filled_by(256, i => u8(i)),
    model.random_machine(edit rng),
  )
}

test "formulas predict opcodes under any rows" {
  var rng = random.new(each(0..300))
  rows = model.random_rows(edit rng)
  opcodes = List.filled_by(12, _ => u8(rng.below(256)))
  check_predictions(rows, opcodes, model.random_machine(edit rng))
}
