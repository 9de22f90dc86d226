// Runs programs. This module is given rows and never names, so it can't tell a documented opcode
// from an accident.
import ./datapath { Buses, Machine, Registers, memory_size, undriven }
import ./rows { Flags, Instruction, Row, are_same_rows }
import ./sequencer { Ending, Pulse, Schedule }

const instruction_count = 256 * 4

// The schedule of each opcode under each value of the flags, so that a run needn't scan the rows.
pub type Rom { schedules: List<Schedule> } where schedules.size == instruction_count

pub fn Rom.new(rows: [Row]) -> Rom {
  claim every instruction: Instruction {
    result.schedule(instruction) == sequencer.schedule(rows, instruction)
  }

  Rom {
    schedules: List.filled_by(instruction_count, slot => sequencer.schedule(rows, in_slot(slot))),
  }
}

pub inline fn Rom.schedule(self, instruction: Instruction) -> read Schedule {
  flags = instruction.flags
  @schedules[4 * Int(instruction.opcode) + 2 * Int(flags.zero) + Int(flags.carry)]
}

fn in_slot(slot: Int) -> Instruction {
  Instruction { opcode: u8(slot / 4), flags: Flags { zero: slot % 4 >= 2, carry: slot % 2 == 1 } }
}

// Shuffling the rows leaves the table as it was, and a run sees nothing else of them.
pub proof fn order_keeps_the_rom(rows: [Row], shuffled: [Row]) {
  require are_same_rows(rows, shuffled)
  claim Rom.new(rows) == Rom.new(shuffled)

  prove every slot in 0..instruction_count {
    Rom.new(rows).schedules[slot] == Rom.new(shuffled).schedules[slot]
  } by {
    sequencer.order_keeps_the_steps(rows, shuffled, in_slot(slot))
    prove Rom.new(rows).schedule(in_slot(slot)) == Rom.new(shuffled).schedule(in_slot(slot))
  }
}

pub data Fetch { address: u8, instruction: Instruction }

// What happened in one tick of the clock. A fetch has the registers from before it.
pub type Event = fetch(Registers, Instruction) | pulse(Pulse, Buses)

pub data Emulator {
  machine: Machine,
  last_fetch: Fetch? = none,
  instructions: Int = 0,
  steps: Int = 0,  // This includes the fetches.
}

pub type Program = List<u8> where it.size <= memory_size

// Loads the program at address 0. Everything else starts as zero.
pub fn Emulator.new(program: Program) -> Emulator {
  var machine = Machine {}
  machine.memory[..program.size].copy_from(program)
  Emulator { machine }
}

// Runs up to `count` instructions, and returns how the last one ended. A hang is run until a step
// is about to repeat.
pub inline fn Emulator.run(edit self, rom: Rom, count: Int, watch: fn(Event)) -> Ending {
  for _ in 0..count {
    address = @machine.registers.pc
    instruction = Instruction { opcode: @machine.memory[address], flags: @machine.registers.flags }
    @last_fetch = Fetch { address, instruction }
    watch(:fetch(@machine.registers, instruction))

    schedule = rom.schedule(instruction)
    execute(edit @machine, schedule, (pulse, buses) => watch(:pulse(pulse, buses)))
    @instructions += 1
    @steps += 1 + schedule.pulses.size
    if schedule.ending is not :fetches { return schedule.ending }
  }

  :fetches
}

// Carries out the instruction at PC, whose opcode has been read.
pub inline fn execute(edit machine: Machine, schedule: Schedule, watch: fn(Pulse, Buses)) {
  machine.registers.pc = machine.registers.pc +% 1

  // Resetting W keeps an instruction from depending on what the last one left there.
  machine.registers.w = undriven
  for pulse in schedule.pulses {
    buses = machine.settle(pulse.on)
    machine.latch(pulse.on, buses)
    watch(pulse, buses)
  }
}
