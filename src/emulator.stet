// Runs programs. This module is given rows and never names, so it can't tell a documented opcode
// from an accident.
import ./datapath { Buses, Machine, Registers, memory_size, ticked, undriven }
import ./rows { Flags, Instruction, Row, are_same_rows }
import ./sequencer { Ending, Pulse, Schedule }

const instruction_count = 256 * 4

// The schedule of each opcode under each value of the flags, so that a run needn't scan the rows.
pub type Rom { schedules: List<Schedule> } where schedules.size == instruction_count

pub fn Rom.new(rows: [Row]) -> Rom {
  claim every instruction: Instruction {
    result.schedule(instruction) == sequencer.schedule(rows, instruction)
  }

  Rom {
    schedules: List.filled_by(instruction_count, slot => sequencer.schedule(rows, in_slot(slot))),
  }
}

pub inline fn Rom.schedule(self, instruction: Instruction) -> read Schedule {
  flags = instruction.flags
  @schedules[4 * Int(instruction.opcode) + 2 * Int(flags.zero) + Int(flags.carry)]
}

fn in_slot(slot: Int) -> Instruction {
  Instruction { opcode: u8(slot / 4), flags: Flags { zero: slot % 4 >= 2, carry: slot % 2 == 1 } }
}

// Shuffling the rows leaves the table as it was, and a run sees nothing else of them.
pub proof fn order_keeps_the_rom(rows: [Row], shuffled: [Row]) {
  require are_same_rows(rows, shuffled)
  claim Rom.new(rows) == Rom.new(shuffled)

  prove every slot in 0..instruction_count {
    Rom.new(rows).schedules[slot] == Rom.new(shuffled).schedules[slot]
  } by {
    sequencer.order_keeps_the_steps(rows, shuffled, in_slot(slot))
  }
}

pub data Fetch { address: u8, instruction: Instruction }

// What happened in one tick of the clock. A fetch has the registers from before it.
pub type Event = fetch(Registers, Instruction) | pulse(Pulse, Buses)

pub data Emulator {
  machine: Machine,
  last_fetch: Fetch? = none,
  instructions: Int = 0,
  steps: Int = 0,  // This includes the fetches.
}

pub type Program = List<u8> where it.size <= memory_size

pub const too_long_message = "the program has more than the 256 bytes that memory holds"

// Loads the program at address 0. Everything else starts as zero.
pub fn Emulator.new(program: Program) -> Emulator {
  proved require not program.is_empty()  // Blank memory would halt, and pass for a good run.
  claim every address, byte in program { result.machine.memory[address] == byte }

  var machine = Machine {}
  machine.memory[..program.size].copy_from(program)
  Emulator { machine }
}

// Runs up to `count` instructions, and returns how the last one ended. A hang is run until a step
// is about to repeat.
pub inline fn Emulator.run(edit self, rom: Rom, count: Int, watch: fn(Event)) -> Ending {
  spec start = old @machine

  // Each instruction takes the table's steps for the byte at PC, and they're all counted.
  claim @machine == after_instructions(start, rom, @instructions - old @instructions)
  claim @steps == old @steps + steps_taken(start, rom, @instructions - old @instructions)

  // The run goes on until an instruction halts or hangs, or until its count.
  claim if count > 0 {
    is_run(start, rom, count, @instructions - old @instructions, result)
  }

  for at in 0..count {
    invariant @instructions == old @instructions + at
    invariant @machine == after_instructions(start, rom, at)
    invariant @steps == old @steps + steps_taken(start, rom, at)

    address = @machine.registers.pc
    instruction = Instruction { opcode: @machine.memory[address], flags: @machine.registers.flags }
    @last_fetch = Fetch { address, instruction }
    watch(:fetch(@machine.registers, instruction))

    schedule = rom.schedule(instruction)
    execute(edit @machine, schedule, (pulse, buses) => watch(:pulse(pulse, buses)))
    @instructions += 1
    @steps += 1 + schedule.pulses.size
    if schedule.ending is not :fetches { return schedule.ending }
  }

  :fetches
}

// Carries out the instruction at PC, whose opcode has been read.
pub inline fn execute(edit machine: Machine, schedule: Schedule, watch: fn(Pulse, Buses)) {
  claim machine == after_pulses(old machine, schedule.pulses)

  machine.registers.pc = machine.registers.pc +% 1

  // Resetting W keeps an instruction from depending on what the last one left there.
  machine.registers.w = undriven
  for pulse in schedule.pulses {
    buses = machine.settle(pulse.on)
    machine.latch(pulse.on, buses)
    watch(pulse, buses)
  }
}

// The machine after a fetch and then these ticks.
pub spec fn after_pulses(machine: Machine, pulses: [Pulse]) -> Machine {
  last = pulses.last() else {
    registers = Registers { ..machine.registers, pc: machine.registers.pc +% 1, w: 0xff }
    return Machine { ..machine, registers }
  }

  ticked(after_pulses(machine, pulses[..pulses.size - 1]), last.on)
}

// The bytes that those ticks put on the output port.
pub spec fn sent_by(machine: Machine, pulses: [Pulse]) -> [u8] {
  last = pulses.last() else return []
  earlier = pulses[..pulses.size - 1]
  buses = after_pulses(machine, earlier).settle(last.on)
  sent_by(machine, earlier) + if last.on.has(:output) { [buses.result] } else { [] }
}

spec fn after_instructions(machine: Machine, rom: Rom, count: Int) -> Machine {
  if count <= 0 { return machine }
  before = after_instructions(machine, rom, count - 1)
  after_pulses(before, schedule_at_pc(before, rom).pulses)
}

spec fn schedule_at_pc(machine: Machine, rom: Rom) -> Schedule {
  Registers { pc, flags, .. } = machine.registers
  rom.schedule(Instruction { opcode: machine.memory[pc], flags })
}

// The first instruction is number 0.
spec fn nth_schedule(machine: Machine, rom: Rom, n: Int) -> Schedule {
  schedule_at_pc(after_instructions(machine, rom, n), rom)
}

spec fn steps_taken(machine: Machine, rom: Rom, count: Int) -> Int {
  if count <= 0 { return 0 }
  steps_taken(machine, rom, count - 1) + 1 + nth_schedule(machine, rom, count - 1).pulses.size
}

spec fn is_run(machine: Machine, rom: Rom, count: Int, done: Int, ending: Ending) -> Bool {
  1 <= done <= count
    and (every n in 0..done - 1 { nth_schedule(machine, rom, n).ending is :fetches })
    and ending == nth_schedule(machine, rom, done - 1).ending
    and (done == count or ending is not :fetches)
}
