// Describes a run in words.
import ./datapath { Registers }
import ./emulator { Emulator, Rom }
import ./hex
import ./rows { Flags }
import ./sequencer { Ending, Schedule }

fn flags_text(flags: Flags) -> Text { "Z={Int(flags.zero)} C={Int(flags.carry)}" }

// Names the steps that a hang repeats, as in "T2 T3".
pub fn repeated_steps(schedule: Schedule) -> Text {
  :hangs(again) = schedule.ending else panic("only a hang repeats")
  start =
    schedule.pulses.find_where(pulse => pulse.step == again) else panic("a hang has been there")
  schedule.pulses[start..].map(pulse => "T{pulse.step}").join(" ")
}

// Says why the run stopped, and what it left in the registers.
pub fn summary(emulator: Emulator, rom: Rom, ending: Ending) -> Text {
  fetch = emulator.last_fetch else panic("a run has at least one instruction")
  at = hex.byte(fetch.address)
  reason = match ending {
    :fetches => "reached the limit"
    :halts => "halted at {at}"
    :hangs(_) => {
      steps = repeated_steps(rom.schedule(fetch.instruction))
      "opcode {hex.byte(fetch.instruction.opcode)} at {at} hung, repeating {steps},"
    }
  }

  Registers { a, x, s, pc, flags, .. } = emulator.machine.registers
  instructions = emulator.instructions.with_noun("instruction", "instructions")
  "{reason} after {instructions} and {emulator.steps.with_noun("step", "steps")}\n"
    + "A={hex.byte(a)} X={hex.byte(x)} S={hex.byte(s)} PC={hex.byte(pc)} {flags_text(flags)}"
}
