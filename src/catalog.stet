// Sorts the unassigned opcodes into duplicates, hybrids and hangs.
import ./effects { Effect, effect_of }
import ./emulator { Rom }
import ./formulas { Formulas }
import ./rows { Flags, Instruction, Row, are_same_rows }
import ./sequencer { Schedule, schedule }

const all_flags: [Flags; 4] = [
  Flags { zero: false, carry: false },
  Flags { zero: false, carry: true },
  Flags { zero: true, carry: false },
  Flags { zero: true, carry: true },
]

// What an opcode does when it's fetched with these flags. A hang has no effect.
pub data Case { flags: Flags, schedule: Schedule, effect: Effect? }

// There's a case for each of `all_flags`.
pub data Behavior { cases: List<Case> }

pub type Kind = documented | duplicate(original: u8) | hybrid | hang

// Both lists have an item for each opcode.
pub data Catalog { formulas: Formulas, behaviors: List<Behavior>, kinds: List<Kind> }

spec fn can_hang(rows: [Row], opcode: u8) -> Bool {
  any flags: Flags {
    schedule(rows, Instruction { opcode, flags }).ending is :hangs(_)
  }
}

pub fn Catalog.new(rows: [Row], names: Map<u8, Text>) -> Catalog {
  // Every opcode has a kind, and only the named ones are left out as documented.
  claim result.kinds.size == 256
  claim every opcode: u8 { (result.kinds[opcode] is :documented) == names.has(opcode) }
  claim every opcode: u8 {
    (result.kinds[opcode] is :hang) == (not names.has(opcode) and can_hang(rows, opcode))
  }

  from_rom(Rom.new(rows), names)
}

// Shuffling the rows changes no opcode's class, original, steps or effect.
pub proof fn order_keeps_the_catalog(rows: [Row], shuffled: [Row], names: Map<u8, Text>) {
  require are_same_rows(rows, shuffled)
  claim if Catalog.new(rows, names) returns one {
    if Catalog.new(shuffled, names) returns other { identical(one, other) }
  }

  emulator.order_keeps_the_rom(rows, shuffled)
}

// The catalog reads the same table of steps as a run does.
fn from_rom(rom: Rom, names: Map<u8, Text>) -> Catalog {
  claim result.kinds.size == 256
  claim every opcode: u8 { (result.kinds[opcode] is :documented) == names.has(opcode) }
  claim every opcode: u8 {
    (result.kinds[opcode] is :hang) == (not names.has(opcode) and hangs_in(rom, opcode))
  }

  var formulas = Formulas.new(), behaviors = List<Behavior>()
  for opcode in 0..256 { behaviors.push(behavior_of(edit formulas, rom, u8(opcode))) }
  kinds = List.filled_by(256, opcode => kind_of(behaviors, names, u8(opcode)))
  Catalog { formulas, behaviors, kinds }
}

spec fn hangs_in(rom: Rom, opcode: u8) -> Bool {
  any flags: Flags {
    rom.schedule(Instruction { opcode, flags }).ending is :hangs(_)
  }
}

fn behavior_of(edit formulas: Formulas, rom: Rom, opcode: u8) -> Behavior {
  claim result.hangs() == hangs_in(rom, opcode)

  var cases = List<Case>()
  for at, flags in all_flags {
    invariant cases.size == at
    invariant every i in 0..at {
      cases[i].schedule.ending == rom.schedule(Instruction { opcode, flags: all_flags[i] }).ending
    }

    steps = rom.schedule(Instruction { opcode, flags })
    effect = effect_of(edit formulas, steps)
    cases.push(Case { flags, schedule: steps, effect })
  }

  prove every flags: Flags { flags == all_flags[2 * Int(flags.zero) + Int(flags.carry)] }
  Behavior { cases }
}

fn kind_of(behaviors: [Behavior], names: Map<u8, Text>, opcode: u8) -> Kind {
  if names.has(opcode) { return :documented }
  behavior = behaviors[opcode]
  if behavior.hangs() { return :hang }
  for other in 0..256 {
    if names.has(u8(other)) and behavior.has_same_effect(behaviors[other]) {
      return :duplicate(u8(other))
    }
  }

  :hybrid
}

// The first opcode before this one that has the same effect.
pub fn Catalog.earlier_twin(self, opcode: u8) -> u8? {
  u8(try @behaviors[..opcode].find_where(other => other.has_same_effect(@behaviors[opcode])))
}

fn Behavior.hangs(self) -> Bool { @cases.any(case => case.schedule.ending is :hangs(_)) }

// The timing may differ.
fn Behavior.has_same_effect(self, other: Behavior) -> Bool {
  for i, case in @cases {
    (some(mine), some(theirs)) = (case.effect, other.cases[i].effect) else return false
    if not mine.is_same(theirs, case.flags) { return false }
  }

  true
}
