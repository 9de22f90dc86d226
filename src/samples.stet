// Tries each opcode on the same few machines. That tells nearly all different opcodes apart, far
// more cheaply than comparing their formulas would.
import random
import ./datapath { Machine, Registers, undriven }
import ./emulator { Rom }
import ./rows { Flags, Instruction }
import ./sequencer { Ending }

const machine_count = 256

// What one opcode left on one machine.
pub data Sample { machine: Machine, output: List<u8>, ending: Ending }

// Returns each opcode's samples. They're the same on every run.
pub fn run_all(rom: Rom) -> List<List<Sample>> {
  var rng = random.new(1)
  machines = List.filled_by(machine_count, _ => random_machine(edit rng))
  List.filled_by(256, opcode => machines.map(machine => run(rom, u8(opcode), machine)))
}

fn run(rom: Rom, opcode: u8, before: Machine) -> Sample {
  var machine = before, output = List<u8>()
  steps = rom.schedule(Instruction { opcode, flags: before.registers.flags })
  emulator.execute(edit machine, steps, (pulse, buses) => {
    if pulse.on.has(:output) { output.push(buses.result) }
  })

  machine.registers.w = undriven
  Sample { machine, output, ending: steps.ending }
}

fn random_machine(edit rng: random.Rng) -> Machine {
  var machine = Machine {
    registers: Registers {
      a: random_byte(edit rng),
      x: random_byte(edit rng),
      s: random_byte(edit rng),
      pc: random_byte(edit rng),
      flags: Flags { zero: rng.below(2) == 0, carry: rng.below(2) == 0 },
    },
  }

  for edit byte in machine.memory { byte = random_byte(edit rng) }
  machine
}

// A third are from FE to 02, so that addresses collide, results reach zero and ANDs keep some bits.
fn random_byte(edit rng: random.Rng) -> u8 {
  if rng.below(3) == 0 { u8.wrap(rng.below(5) - 2) } else { u8(rng.below(256)) }
}
