// Describes a run in words.
import ./datapath { Registers }
import ./emulator { Emulator, Event, Rom }
import ./hex
import ./rows { Instruction }
import ./sequencer { Ending, Schedule }
import ./transfers

const transfers_width = 48

fn registers_text(registers: Registers) -> Text {
  Registers { a, x, s, pc, flags, .. } = registers
  "A={hex.byte(a)} X={hex.byte(x)} S={hex.byte(s)} PC={hex.byte(pc)} Z={Int(flags.zero)} C={Int(flags.carry)}"
}

// Returns the line for one tick of the clock.
pub fn line(event: Event, names: Map<u8, Text>) -> Text {
  match event {
    :fetch(registers, Instruction { opcode, .. }) => {
      what = "fetch {hex.byte(opcode)}, {names.get(opcode) else "unassigned"}"
      "{hex.byte(registers.pc)}  T0  {what.pad_end(transfers_width)}  {registers_text(registers)}\n"
    }
    :pulse(pulse, buses) => {
      what = transfers.describe(pulse.on).pad_end(transfers_width)
      values = [
        ("addr", buses.addr),
        ("left", buses.left),
        ("right", buses.right),
        ("result", buses.result),
      ]
      "    T{pulse.step}  {what}  {values.map(((bus, value)) => "{bus}={hex.byte(value)}").join(" ")}\n"
    }
  }
}

// Names the steps that a hang repeats, as in "T2 T3".
pub fn repeated_steps(schedule: Schedule) -> Text {
  schedule.pulses[schedule.loop_start()..].map(pulse => "T{pulse.step}").join(" ")
}

// Says why the run stopped, and what it left in the registers.
pub fn summary(emulator: Emulator, rom: Rom, ending: Ending) -> Text {
  fetch = emulator.last_fetch else panic("a run has at least one instruction")
  at = hex.byte(fetch.address)
  reason = match ending {
    :fetches => "reached the limit"
    :halts => "halted at {at}"
    :hangs(_) => {
      repeated = repeated_steps(rom.schedule(fetch.instruction))
      "opcode {hex.byte(fetch.instruction.opcode)} at {at} hung, repeating {repeated},"
    }
  }

  instructions = emulator.instructions.with_noun("instruction", "instructions")
  steps = emulator.steps.with_noun("step", "steps")
  "{reason} after {instructions} and {steps}\n{registers_text(emulator.machine.registers)}"
}
