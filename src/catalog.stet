// Sorts the unassigned opcodes into duplicates, hybrids and hangs.
import ./datapath { Machine }
import ./effects { Effect, effect_of, outcome_of }
import ./emulator { Rom }
import ./formulas { Formulas, Valuation, every_machine_fits }
import ./rows { Flags, Instruction, Row, are_same_rows }
import ./sequencer { Schedule, schedule }

const all_flags: [Flags; 4] = [
  Flags { zero: false, carry: false },
  Flags { zero: false, carry: true },
  Flags { zero: true, carry: false },
  Flags { zero: true, carry: true },
]

// What an opcode does when it's fetched with these flags. A hang has no effect.
pub data Case { flags: Flags, schedule: Schedule, effect: Effect? }

// There's a case for each of `all_flags`.
pub data Behavior { cases: List<Case> }

pub type Kind = documented | duplicate(original: u8) | hybrid | hang

// Both lists have an item for each opcode.
pub data Catalog { formulas: Formulas, behaviors: List<Behavior>, kinds: List<Kind> }

spec fn can_hang(rows: [Row], opcode: u8) -> Bool {
  any flags: Flags {
    schedule(rows, Instruction { opcode, flags }).ending is :hangs(_)
  }
}

// The steps that an opcode takes on this machine.
spec fn steps_on(rows: [Row], opcode: u8, machine: Machine) -> Schedule {
  schedule(rows, Instruction { opcode, flags: machine.registers.flags })
}

// Neither hangs, and nothing but the timing and W can tell them apart.
spec fn act_alike(machine: Machine, one: Schedule, other: Schedule) -> Bool {
  one.ending is not :hangs(_)
    and one.ending == other.ending
    and outcome_of(machine, one) == outcome_of(machine, other)
}

// The case for this starting state has these steps, and its effect is what running them does.
spec fn Behavior.describes(self, v: Valuation, steps: Schedule) -> Bool {
  flags = v.machine.registers.flags
  @cases.size == 4 and @cases[2 * Int(flags.zero) + Int(flags.carry)].describes(v, flags, steps)
}

spec fn Case.describes(self, v: Valuation, flags: Flags, steps: Schedule) -> Bool {
  @flags == flags
    and @schedule == steps
    and (@effect is none) == (steps.ending is :hangs(_))
    and if @effect is some(effect) { effect.outcome(v) == outcome_of(v.machine, steps) }
}

pub fn Catalog.new(rows: [Row], names: Map<u8, Text>) -> Catalog {
  // Every opcode has a kind, and only the named ones are left out as documented.
  claim result.kinds.size == 256
  claim every opcode: u8 { (result.kinds[opcode] is :documented) == names.has(opcode) }
  claim every opcode: u8 {
    (result.kinds[opcode] is :hang) == (not names.has(opcode) and can_hang(rows, opcode))
  }

  // From every starting state, each opcode's steps and effect are those of a run.
  claim result.behaviors.size == 256
  claim every opcode: u8 {
    every machine: Machine {
      result.behaviors[opcode].describes(
        result.formulas.valuation(machine),
        steps_on(rows, opcode, machine),
      )
    }
  }

  // From every starting state, a duplicate does what its original does, and that one is documented.
  claim every opcode: u8 {
    if result.kinds[opcode] is :duplicate(original) {
      names.has(original) and every machine: Machine {
        act_alike(machine, steps_on(rows, opcode, machine), steps_on(rows, original, machine))
      }
    }
  }

  from_rom(Rom.new(rows), names)
}

// Shuffling the rows changes no opcode's class, original, steps or effect.
pub proof fn order_keeps_the_catalog(rows: [Row], shuffled: [Row], names: Map<u8, Text>) {
  require are_same_rows(rows, shuffled)
  claim if Catalog.new(rows, names) returns one {
    if Catalog.new(shuffled, names) returns other { identical(one, other) }
  }

  emulator.order_keeps_the_rom(rows, shuffled)
}

// The catalog reads the same table of steps as a run does.
fn from_rom(rom: Rom, names: Map<u8, Text>) -> Catalog {
  claim result.kinds.size == 256
  claim every opcode: u8 { (result.kinds[opcode] is :documented) == names.has(opcode) }
  claim every opcode: u8 {
    (result.kinds[opcode] is :hang) == (not names.has(opcode) and hangs_in(rom, opcode))
  }

  claim result.behaviors.size == 256
  claim every opcode: u8 {
    every machine: Machine {
      result.behaviors[opcode].describes(
        result.formulas.valuation(machine),
        steps_in(rom, opcode, machine),
      )
    }
  }

  claim every opcode: u8 {
    if result.kinds[opcode] is :duplicate(original) {
      names.has(original) and every machine: Machine {
        act_alike(machine, steps_in(rom, opcode, machine), steps_in(rom, original, machine))
      }
    }
  }

  var formulas = Formulas.new(), behaviors = List<Behavior>()
  for opcode in 0..256 {
    invariant behaviors.size == opcode

    behaviors.push(behavior_of(edit formulas, rom, u8(opcode)))
  }

  prove every machine: Machine {
    every opcode: u8 {
      behaviors[opcode].describes(formulas.valuation(machine), steps_in(rom, opcode, machine))
    }
  } by {
    every_machine_fits(formulas, machine)
  }

  kinds = List.filled_by(256, opcode => kind_of(behaviors, names, u8(opcode)))
  prove every machine: Machine {
    every opcode: u8 {
      if kinds[opcode] is :duplicate(original) {
        act_alike(machine, steps_in(rom, opcode, machine), steps_in(rom, original, machine))
      }
    }
  } by {
    same_effects_act_alike(behaviors, rom, formulas.valuation(machine))
  }

  Catalog { formulas, behaviors, kinds }
}

proof fn same_effects_act_alike(behaviors: [Behavior], rom: Rom, v: Valuation) {
  require behaviors.size == 256
  require every opcode: u8 {
    behaviors[opcode].describes(v, steps_in(rom, opcode, v.machine))
  }

  claim every one: u8 {
    every other: u8 {
      if behaviors[one].has_same_effect(behaviors[other]) {
        act_alike(v.machine, steps_in(rom, one, v.machine), steps_in(rom, other, v.machine))
      }
    }
  }
}

spec fn steps_in(rom: Rom, opcode: u8, machine: Machine) -> Schedule {
  rom.schedule(Instruction { opcode, flags: machine.registers.flags })
}

spec fn hangs_in(rom: Rom, opcode: u8) -> Bool {
  any flags: Flags {
    rom.schedule(Instruction { opcode, flags }).ending is :hangs(_)
  }
}

fn behavior_of(edit formulas: Formulas, rom: Rom, opcode: u8) -> Behavior {
  claim result.hangs() == hangs_in(rom, opcode)
  claim every v: Valuation {
    if v.fits(formulas) {
      v.fits(old formulas) and result.describes(v, steps_in(rom, opcode, v.machine))
    }
  }

  var cases = List<Case>()
  for at, flags in all_flags {
    invariant cases.size == at
    invariant every i in 0..at {
      cases[i].schedule.ending == rom.schedule(Instruction { opcode, flags: all_flags[i] }).ending
    }

    invariant every v: Valuation {
      if v.fits(formulas) {
        v.fits(old formulas) and every i in 0..at {
          cases[i].describes(v, all_flags[i], rom.schedule(Instruction {
            opcode,
            flags: all_flags[i],
          }))
        }
      }
    }

    steps = rom.schedule(Instruction { opcode, flags })
    effect = effect_of(edit formulas, steps)
    cases.push(Case { flags, schedule: steps, effect })
  }

  Behavior { cases }
}

fn kind_of(behaviors: [Behavior], names: Map<u8, Text>, opcode: u8) -> Kind {
  if names.has(opcode) { return :documented }
  behavior = behaviors[opcode]
  if behavior.hangs() { return :hang }
  for other in 0..256 {
    if names.has(u8(other)) and behavior.has_same_effect(behaviors[other]) {
      return :duplicate(u8(other))
    }
  }

  :hybrid
}

// The first opcode before this one that has the same effect.
pub fn Catalog.earlier_twin(self, opcode: u8) -> u8? {
  u8(try @behaviors[..opcode].find_where(other => other.has_same_effect(@behaviors[opcode])))
}

fn Behavior.hangs(self) -> Bool { @cases.any(case => case.schedule.ending is :hangs(_)) }

// The timing may differ.
fn Behavior.has_same_effect(self, other: Behavior) -> Bool {
  for i, case in @cases {
    (some(mine), some(theirs)) = (case.effect, other.cases[i].effect) else return false
    if not mine.is_same(theirs, case.flags) { return false }
  }

  true
}
