import random
import ./decoder { Decoder }
import ./model { Model }
import ./thrift8

fn kinds_of(text: Str) -> List<Kind> {
  decoder = Decoder.parse(text)
  Catalog.new(decoder.rows, decoder.names).kinds
}

test "some of the Thrift-8's accidents" {
  kinds = kinds_of(thrift8.text())
  expect kinds[0x86] == :documented
  expect kinds[0x0d] == :duplicate(0x09)  // Loading A from itself as well changes nothing.
  expect kinds[0x05] == :duplicate(0x61)  // That alone is a quick TEST A.
  expect kinds[0x30] == :duplicate(0x10)  // A CALL that doesn't push is a slow JMP.
  expect kinds[0x8e] == :hybrid and kinds[0x69] == :hybrid and kinds[0x35] == :hybrid
  expect kinds[0xd7] == :hang and kinds[0x3d] == :hang
}

test "with no rows, every opcode takes all eight steps, and none hangs" {
  expect kinds_of("").all(kind => kind == :hybrid)
  expect kinds_of("name 07 NOP").count(kind => kind == :duplicate(7)) == 255
}

test "an opcode that's like a documented hang is still a hang" {
  expect kinds_of("name 00 WAIT\nxxxxxxxx xx T1 T1 -> next")[..2] == [:documented, :hang]
}

test "one value of the flags is enough to spoil a duplicate" {
  expect kinds_of("name 00 NOP\nxxxxxxx1 11 T1 result -> A")[1] == :hybrid
  expect kinds_of("name 00 NOP\nxxxxxxx1 x1 T1 carry -> C")[1] == :duplicate(0)
}

test "a hang is what the model is still running after 30 steps, under any rows" {
  var rng = random.new(each(0..8))
  rows = model.random_rows(edit rng)
  kinds = Catalog.new(rows, Map()).kinds
  for opcode in 0..256 by 5 {
    var is_stuck = false
    for flags in all_flags {
      var slow = Model { machine: model.random_machine(edit rng) }
      slow.machine.registers.flags = flags
      if slow.execute(rows, u8(opcode), patience: 30) == :hangs { is_stuck = true }
    }

    expect is_stuck == (kinds[opcode] == :hang)
  }
}

// This doesn't use the formulas, so it would notice a duplicate that they failed to recognize.
test "on the Thrift-8, duplicates act like their originals, and hybrids like no documented opcode" {
  decoder = thrift8.load()
  rom = Rom.new(decoder.rows)
  kinds = Catalog.new(decoder.rows, decoder.names).kinds

  // For each opcode, the documented ones that no machine has told apart from it yet.
  var lookalikes = List.filled(256, decoder.names.keys()), rng = random.new(1)
  for _ in 0..300 {
    before = model.random_machine(edit rng)
    outcomes = List.filled_by(256, opcode => {
      var machine = before, output = List<u8>()
      steps = rom.schedule(Instruction { opcode: u8(opcode), flags: before.registers.flags })
      emulator.execute(edit machine, steps, (pulse, buses) => {
        if pulse.on.has(:output) { output.push(buses.result) }
      })

      machine.registers.w = 0
      (machine, output, steps.ending)
    })

    for opcode in 0..256 {
      lookalikes[opcode].retain(other => outcomes[other] == outcomes[opcode])
    }
  }

  for opcode, kind in kinds {
    if kind is :duplicate(original) { expect lookalikes[opcode] == [original] }
    if kind is :hybrid { expect (opcode, lookalikes[opcode].size) == (opcode, 0) }
  }
}
