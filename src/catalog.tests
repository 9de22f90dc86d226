import random
import ./datapath { Machine }
import ./decoder { Decoder }
import ./model { Model, seen_after }
import ./sequencer { Ending }
import ./thrift8
import ./wires { Wire }

fn kinds_of(text: Str) -> List<Kind> {
  decoder = Decoder.parse(text)
  Catalog.new(decoder.rows, decoder.names).kinds
}

test "some of the Thrift-8's accidents" {
  kinds = kinds_of(thrift8.text())
  expect kinds[0x86] == :documented
  expect kinds[0x0d] == :duplicate(0x09)  // Loading A from itself as well changes nothing.
  expect kinds[0x05] == :duplicate(0x61)  // That alone is a quick TEST A.
  expect kinds[0x30] == :duplicate(0x10)  // A CALL that doesn't push is a slow JMP.
  expect kinds[0x8e] == :hybrid and kinds[0x69] == :hybrid and kinds[0x35] == :hybrid
  expect kinds[0xd7] == :hang and kinds[0x3d] == :hang
}

test "with no rows, every opcode takes all eight steps, and none hangs" {
  expect kinds_of("").all(kind => kind == :hybrid)
  expect kinds_of("name 07 NOP").count(kind => kind == :duplicate(7)) == 255
}

test "an opcode that's like a documented hang is still a hang" {
  expect kinds_of("name 00 WAIT\nxxxxxxxx xx T1 T1 -> next")[..2] == [:documented, :hang]
}

test "one value of the flags is enough to spoil a duplicate" {
  expect kinds_of("name 00 NOP\nxxxxxxx1 11 T1 result -> A")[1] == :hybrid
  expect kinds_of("name 00 NOP\nxxxxxxx1 x1 T1 carry -> C")[1] == :duplicate(0)
}

// INC [n] then only tests whether [n]+1 is zero, and B1 tests whether [n] ^ FF is.
test "with one row gone from the Thrift-8, B1 is a duplicate of what's left of INC [n]" {
  expect kinds_of(thrift8.text().replace("01xxx1xx xx T2 result -> mem", ""))[0xb1]
    == :duplicate(0x44)
}

test "adding A to itself is a duplicate of shifting it left" {
  expect kinds_of("""
    name 00 SHL A
    xxxxxxxx xx T1 A -> left
    xxxxxxxx xx T1 A -> right
    xxxxxxx0 xx T1 right<<1 -> result -> A
    xxxxxxx1 xx T1 left+right -> result -> A
    xxxxxxxx xx T1 carry -> C
    """)[1]
    == :duplicate(0)
}

test "two stores can swap places, unless it shows when their addresses are the same" {
  kinds = kinds_of("""
    name 00 STORE A TWICE
    name 02 STORE A AND X
    xxxxxxx0 xx T1 S -> addr
    xxxxxxx0 xx T2 X -> addr
    xxxxxxx1 xx T2 X -> addr
    xxxxxxx1 xx T3 S -> addr
    xxxxxxx0 xx T1 A -> right -> result -> mem
    xxxxxx0x xx T2 A -> right -> result -> mem
    xxxxxx1x xx T2 X -> right -> result -> mem
    xxxxxxx1 xx T3 A -> right -> result -> mem
    """)
  expect kinds[1] == :duplicate(0) and kinds[3] == :hybrid
}

// Each value of the flags has two bits of the opcode. One loads the flag, and one picks its value.
test "loading a flag is like doing nothing just when it already had that value" {
  load = each("result -> Z", "carry -> C")
  decoder = Decoder.parse("""
    name 00 NOP
    xxxxxxx1 00 T1 {load}
    xxxxxx1x 00 T1 left-right -> result
    xxxxx1xx 01 T1 {load}
    xxxx1xxx 01 T1 left-right -> result
    xxx1xxxx 10 T1 {load}
    xx1xxxxx 10 T1 left-right -> result
    x1xxxxxx 11 T1 {load}
    1xxxxxxx 11 T1 left-right -> result
    """)
  kinds = Catalog.new(decoder.rows, decoder.names).kinds
  for opcode in 1..256 {
    does_nothing = all_flags.all(flags => {
      var before = Machine {}
      before.registers.flags = flags
      seen_after(decoder.rows, u8(opcode), before) == seen_after(decoder.rows, 0, before)
    })

    expect (opcode, kinds[opcode] == :duplicate(0)) == (opcode, does_nothing)
  }
}

// Returns how many of the duplicates take other steps than their originals.
fn check_duplicates(edit rng: random.Rng, rows: [Row], names: Map<u8, Text>) -> Int {
  catalog = Catalog.new(rows, names)
  var with_other_steps = 0
  for opcode, kind in catalog.kinds {
    :duplicate(original) = kind else continue
    expect names.has(original)
    for flags in all_flags {
      var before = model.random_machine(edit rng)
      before.registers.flags = flags
      expect seen_after(rows, u8(opcode), before) == seen_after(rows, original, before)
    }

    if catalog.behaviors[opcode] != catalog.behaviors[original] { with_other_steps += 1 }
  }

  with_other_steps
}

test "a duplicate does what its original does on the model, under any rows" {
  var rng = random.new(1), with_other_steps = 0
  for attempts in 10..100 by 2 {
    rows = model.random_rows(edit rng, attempts)
    names = Map.of(List.filled_by(60, _ => u8(rng.below(256))), opcode => (opcode, "OP {opcode}"))
    with_other_steps += check_duplicates(edit rng, rows, names)
  }

  // They weren't all of the easy sort, which fire the very same rows.
  expect with_other_steps > 1000
}

test "a hang is what the model is still running after 30 steps, under any rows" {
  var rng = random.new(each(0..8))
  rows = model.random_rows(edit rng)
  kinds = Catalog.new(rows, Map()).kinds
  for opcode in 0..256 by 5 {
    var is_stuck = false
    for flags in all_flags {
      var slow = Model { machine: model.random_machine(edit rng) }
      slow.machine.registers.flags = flags
      if slow.execute(rows, u8(opcode), patience: 30) == :hangs { is_stuck = true }
    }

    expect is_stuck == (kinds[opcode] == :hang)
  }
}

// Like `seen_after`, but on the emulator, which is fast enough to try thousands of machines.
fn run_one(rom: Rom, opcode: u8, before: Machine) -> (Machine, List<u8>, Ending) {
  var machine = before, output = List<u8>()
  steps = rom.schedule(Instruction { opcode, flags: before.registers.flags })
  emulator.execute(edit machine, steps, (pulse, buses) => {
    if pulse.on.has(:output) { output.push(buses.result) }
  })

  machine.registers.w = 0
  (machine, output, steps.ending)
}

// This doesn't use the formulas, so it would notice a duplicate that they failed to recognize.
test "on the Thrift-8, duplicates act like their originals, and hybrids like no documented opcode" {
  decoder = thrift8.load()
  rom = Rom.new(decoder.rows)
  kinds = Catalog.new(decoder.rows, decoder.names).kinds

  // For each opcode, the documented ones that no machine has told apart from it yet.
  var lookalikes = List.filled(256, decoder.names.keys()), rng = random.new(1)
  for _ in 0..300 {
    before = model.random_machine(edit rng)
    outcomes = List.filled_by(256, opcode => run_one(rom, u8(opcode), before))
    for opcode in 0..256 {
      lookalikes[opcode].retain(other => outcomes[other] == outcomes[opcode])
    }
  }

  for opcode, kind in kinds {
    if kind is :duplicate(original) { expect lookalikes[opcode] == [original] }
    if kind is :hybrid { expect (opcode, lookalikes[opcode].size) == (opcode, 0) }
  }
}

// Two opcodes that the catalog doesn't call alike have to differ on some machine. This names a
// third of the opcodes, and looks for such a machine for each pair.
fn check_nothing_is_missed(edit rng: random.Rng, rows: [Row]) {
  names = Map.of(List.filled_by(100, _ => u8(rng.below(256))), opcode => (opcode, "OP {opcode}"))
  (catalog, rom) = (Catalog.new(rows, names), Rom.new(rows))
  var pairs = List<(u8, u8)>()
  for opcode, kind in catalog.kinds {
    if kind is not :hybrid { continue }
    has_twin = catalog.earlier_twin(u8(opcode)) is not none
    for other in 0..256 {
      if names.has(u8(other)) or (other < opcode and not has_twin) {
        pairs.push((u8(opcode), u8(other)))
      }
    }
  }

  for _ in 0..100_000 {
    if pairs.is_empty() { break }
    before = model.random_machine(edit rng)
    pairs.retain(((one, other)) => run_one(rom, one, before) == run_one(rom, other, before))
  }

  expect pairs == []
}

test "under any rows, no duplicate or twin is missed" {
  var rng = random.new(each(0..60))
  rows = model.random_rows(edit rng)
  check_nothing_is_missed(edit rng, rows)
}

test "nor is one missed under rows that only move bytes in and out of memory" {
  var rng = random.new(each(0..30))
  moves: List<Wire> = [:s_to_addr, :x_to_addr, :memory_to_right, :pass_right, :load_a, :store]
  rows = model.random_rows(edit rng, 300).filter(row => moves.any(wire => row.wires.has(wire)))
  check_nothing_is_missed(edit rng, rows)
}
