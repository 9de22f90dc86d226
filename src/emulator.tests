import random
import ./model { Fate, Model }

fn fate(ending: Ending) -> Fate {
  match ending {
    :fetches => :fetches
    :halts => :halts
    :hangs(_) => :hangs
  }
}

test "any rows, in any order, run as they do on the model" {
  var rng = random.new(each(0..40))
  rows = model.random_rows(edit rng)
  var shuffled = copy rows
  rng.shuffle(edit shuffled)
  rom = Rom.new(shuffled)

  machine = model.random_machine(edit rng)
  var emulator = Emulator { machine }, expected = Model { machine }, output = List<u8>()
  for count in 1..=40 {
    ending = emulator.run(rom, 1, event => {
      if event is :pulse(pulse, buses) and pulse.on.has(:output) { output.push(buses.result) }
    })

    opcode = expected.machine.memory[expected.machine.registers.pc]
    expect fate(ending) == expected.execute(rows, opcode)
    expect Model { machine: emulator.machine, output, steps: emulator.steps } == expected
    expect emulator.instructions == count
  }
}

test "a run stops at its count, and PC wraps round" {
  var emulator = Emulator.new([0])
  expect emulator.run(Rom.new([]), 300, _ => {}) == :fetches
  expect emulator.machine.registers.pc == 44 and emulator.steps == 300 * 8
}
