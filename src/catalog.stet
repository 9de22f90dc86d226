// Sorts the unassigned opcodes into duplicates, hybrids and hangs.
import ./comparer { Comparer, TooTangled }
import ./datapath { Machine }
import ./effects { Effect, effect_of, outcome_of }
import ./emulator { Rom }
import ./formulas { Formulas, Valuation, every_machine_fits }
import ./rows { Flags, Instruction, Row, are_same_rows }
import ./samples
import ./sequencer { Schedule, schedule }

const all_flags: [Flags; 4] = [
  Flags { zero: false, carry: false },
  Flags { zero: false, carry: true },
  Flags { zero: true, carry: false },
  Flags { zero: true, carry: true },
]

// What an opcode does when it's fetched with these flags. A hang has no effect.
pub data Case { flags: Flags, schedule: Schedule, effect: Effect? }

// There's a case for each of `all_flags`.
pub data Behavior { cases: List<Case> }

pub type Kind = documented | duplicate(original: u8) | hybrid | hang

// Opcodes with the same effect form a group, whatever their timing, and a hang is alone in its own.
// An opcode's leader is the first of its group, and is in doubt if a comparison with it gave up.
pub data Groups { leaders: List<u8> = [], in_doubt: Set<u8> = Set() }

// Each list has an item for each opcode.
pub data Catalog {
  formulas: Formulas,
  behaviors: List<Behavior>,
  groups: Groups,
  kinds: List<Kind>,
}

spec fn can_hang(rows: [Row], opcode: u8) -> Bool {
  any flags: Flags {
    schedule(rows, Instruction { opcode, flags }).ending is :hangs(_)
  }
}

// The steps that an opcode takes on this machine.
spec fn steps_on(rows: [Row], opcode: u8, machine: Machine) -> Schedule {
  schedule(rows, Instruction { opcode, flags: machine.registers.flags })
}

// Neither hangs, and nothing but the timing and W can tell them apart.
spec fn act_alike(machine: Machine, one: Schedule, other: Schedule) -> Bool {
  one.ending is not :hangs(_)
    and one.ending == other.ending
    and outcome_of(machine, one) == outcome_of(machine, other)
}

// The case for this starting state has these steps, and its effect is what running them does.
spec fn Behavior.describes(self, v: Valuation, steps: Schedule) -> Bool {
  flags = v.machine.registers.flags
  @cases.size == 4 and @cases[2 * Int(flags.zero) + Int(flags.carry)].describes(v, flags, steps)
}

spec fn Case.describes(self, v: Valuation, flags: Flags, steps: Schedule) -> Bool {
  @flags == flags
    and @schedule == steps
    and (@effect is none) == (steps.ending is :hangs(_))
    and if @effect is some(effect) { effect.outcome(v) == outcome_of(v.machine, steps) }
}

pub fn Catalog.new(rows: [Row], names: Map<u8, Text>) -> Catalog {
  // Every opcode has a kind, and only the named ones are left out as documented.
  claim result.kinds.size == 256
  claim every opcode: u8 { (result.kinds[opcode] is :documented) == names.has(opcode) }
  claim every opcode: u8 {
    (result.kinds[opcode] is :hang) == (not names.has(opcode) and can_hang(rows, opcode))
  }

  // From every starting state, each opcode's steps and effect are those of a run.
  claim result.behaviors.size == 256
  claim every opcode: u8 {
    every machine: Machine {
      result.behaviors[opcode].describes(
        result.formulas.valuation(machine),
        steps_on(rows, opcode, machine),
      )
    }
  }

  // From every starting state, a duplicate does what its original does, and that one is documented.
  claim every opcode: u8 {
    if result.kinds[opcode] is :duplicate(original) {
      names.has(original) and every machine: Machine {
        act_alike(machine, steps_on(rows, opcode, machine), steps_on(rows, original, machine))
      }
    }
  }

  from_rom(Rom.new(rows), names)
}

// Shuffling the rows changes no opcode's class, original, steps or effect.
pub proof fn order_keeps_the_catalog(rows: [Row], shuffled: [Row], names: Map<u8, Text>) {
  require are_same_rows(rows, shuffled)
  claim if Catalog.new(rows, names) returns one {
    if Catalog.new(shuffled, names) returns other { identical(one, other) }
  }

  emulator.order_keeps_the_rom(rows, shuffled)
}

// The catalog reads the same table of steps as a run does.
fn from_rom(rom: Rom, names: Map<u8, Text>) -> Catalog {
  claim result.kinds.size == 256
  claim every opcode: u8 { (result.kinds[opcode] is :documented) == names.has(opcode) }
  claim every opcode: u8 {
    (result.kinds[opcode] is :hang) == (not names.has(opcode) and hangs_in(rom, opcode))
  }

  claim result.behaviors.size == 256
  claim every opcode: u8 {
    every machine: Machine {
      result.behaviors[opcode].describes(
        result.formulas.valuation(machine),
        steps_in(rom, opcode, machine),
      )
    }
  }

  claim every opcode: u8 {
    if result.kinds[opcode] is :duplicate(original) {
      names.has(original) and every machine: Machine {
        act_alike(machine, steps_in(rom, opcode, machine), steps_in(rom, original, machine))
      }
    }
  }

  var formulas = Formulas.new(), behaviors = List<Behavior>()
  for opcode in 0..256 {
    invariant behaviors.size == opcode

    behaviors.push(behavior_of(edit formulas, rom, u8(opcode)))
  }

  prove every machine: Machine {
    every opcode: u8 {
      behaviors[opcode].describes(formulas.valuation(machine), steps_in(rom, opcode, machine))
    }
  } by {
    every_machine_fits(formulas, machine)
  }

  groups = group_by_effect(formulas, behaviors, rom)
  kinds = List.filled_by(256, opcode => kind_of(behaviors, groups, names, u8(opcode)))
  Catalog { formulas, behaviors, groups, kinds }
}

fn group_by_effect(formulas: Formulas, behaviors: [Behavior], rom: Rom) -> Groups {
  proved require behaviors.size == 256
  proved require every v: Valuation {
    if v.fits(formulas) {
      every opcode: u8 {
        behaviors[opcode].describes(v, steps_in(rom, opcode, v.machine))
      }
    }
  }

  // From every starting state, an opcode does what its leader does.
  claim result.leaders.size == 256
  claim every opcode: u8 {
    result.leaders[opcode] == opcode or every machine: Machine {
      act_alike(
        machine,
        steps_in(rom, opcode, machine),
        steps_in(rom, result.leaders[opcode], machine),
      )
    }
  }

  tried = samples.run_all(rom)
  var comparer = Comparer.new(formulas), groups = Groups {}
  for opcode in 0..256 {
    invariant groups.leaders.size == opcode
    invariant every v: Valuation {
      if v.fits(comparer.formulas) {
        v.fits(formulas) and every at, leader in groups.leaders {
          leader == at or behaviors[at].acts_like(v, behaviors[leader])
        }
      }
    }

    var leader = u8(opcode)
    for other in 0..opcode {
      if groups.leaders[other] != other or tried[other] != tried[opcode] { continue }
      is_alike = behaviors[opcode].has_same_effect(
        behaviors[other],
        edit comparer,
      ) catch TooTangled(_) {
        groups.in_doubt.extend([u8(opcode), u8(other)])
        false
      }

      if is_alike {
        leader = u8(other)
        break
      }
    }

    groups.leaders.push(leader)
  }

  prove every machine: Machine {
    every opcode: u8 {
      groups.leaders[opcode] == opcode
        or act_alike(
          machine,
          steps_in(rom, opcode, machine),
          steps_in(rom, groups.leaders[opcode], machine),
        )
    }
  } by {
    every_machine_fits(comparer.formulas, machine)
  }

  groups
}

spec fn steps_in(rom: Rom, opcode: u8, machine: Machine) -> Schedule {
  rom.schedule(Instruction { opcode, flags: machine.registers.flags })
}

spec fn hangs_in(rom: Rom, opcode: u8) -> Bool {
  any flags: Flags {
    rom.schedule(Instruction { opcode, flags }).ending is :hangs(_)
  }
}

fn behavior_of(edit formulas: Formulas, rom: Rom, opcode: u8) -> Behavior {
  claim result.hangs() == hangs_in(rom, opcode)
  claim every v: Valuation {
    if v.fits(formulas) {
      v.fits(old formulas) and result.describes(v, steps_in(rom, opcode, v.machine))
    }
  }

  var cases = List<Case>()
  for at, flags in all_flags {
    invariant cases.size == at
    invariant every i in 0..at {
      cases[i].schedule.ending == rom.schedule(Instruction { opcode, flags: all_flags[i] }).ending
    }

    invariant every v: Valuation {
      if v.fits(formulas) {
        v.fits(old formulas) and every i in 0..at {
          cases[i].describes(v, all_flags[i], rom.schedule(Instruction {
            opcode,
            flags: all_flags[i],
          }))
        }
      }
    }

    steps = rom.schedule(Instruction { opcode, flags })
    effect = effect_of(edit formulas, steps)
    cases.push(Case { flags, schedule: steps, effect })
  }

  Behavior { cases }
}

fn kind_of(behaviors: [Behavior], groups: Groups, names: Map<u8, Text>, opcode: u8) -> Kind {
  if names.has(opcode) { return :documented }
  if behaviors[opcode].hangs() { return :hang }
  for other in 0..256 {
    if names.has(u8(other)) and groups.leaders[other] == groups.leaders[opcode] {
      return :duplicate(u8(other))
    }
  }

  :hybrid
}

// The first opcode before this one that has the same effect.
pub fn Catalog.earlier_twin(self, opcode: u8) -> u8? {
  leader = @groups.leaders[opcode]
  if leader == opcode { none } else { leader }
}

// Whether this is a hybrid that may really have the same effect as an opcode outside its group.
pub fn Catalog.is_in_doubt(self, opcode: u8) -> Bool {
  @kinds[opcode] is :hybrid and @groups.in_doubt.has(@groups.leaders[opcode])
}

fn Behavior.hangs(self) -> Bool { @cases.any(case => case.schedule.ending is :hangs(_)) }

// The timing may differ.
fn Behavior.has_same_effect(self, other: Behavior, edit comparer: Comparer) -> Bool {
  claim every v: Valuation {
    if v.fits(comparer.formulas) {
      v.fits(old comparer.formulas) and if succeeds and result { @acts_like(v, other) }
    }
  }

  for i, case in @cases {
    (some(mine), some(theirs)) = (case.effect, other.cases[i].effect) else return false
    if not comparer.are_alike(mine, theirs, case.flags) { return false }
  }

  true
}

spec fn Behavior.acts_like(self, v: Valuation, other: Behavior) -> Bool {
  every i, case in @cases { i < other.cases.size and case.acts_like(v, other.cases[i]) }
}

spec fn Case.acts_like(self, v: Valuation, other: Case) -> Bool {
  (some(mine), some(theirs)) = (@effect, other.effect) else return false
  v.machine.registers.flags != @flags or mine.outcome(v) == theirs.outcome(v)
}
