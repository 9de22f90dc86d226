// Works out which steps an instruction takes. The step counter is loaded from the `next` bus, and
// counts up if nothing drives that. When it reaches T0, the next instruction is fetched.
//
// The rows see only the latched opcode and flags, so the next step depends on nothing but the
// current one. An instruction that comes to a step twice therefore repeats for ever, and no time
// limit is needed to recognize a hang.
import ./rows { Instruction, Row, Step, are_same_rows, control_word, row_order_is_ignored }
import ./wires { Wire, Wires }

pub const fetch_step: Step = 0
const first_step: Step = 1

// The wire at each position puts that number on the `next` bus.
pub const go_to: [Wire; 8] = [
  :go_to_t0,
  :go_to_t1,
  :go_to_t2,
  :go_to_t3,
  :go_to_t4,
  :go_to_t5,
  :go_to_t6,
  :go_to_t7,
]

// The claims below go by this table, so it has to agree with the wires' names in the rows.
claim every n in 0..8 {
  go_to[n].destination == "next" and go_to[n].source.bytes == ['T', '0' + u8(n)]
}

// One tick of the clock.
pub data Pulse { step: Step, on: Wires }

// A hang holds the step that it comes back to.
pub type Ending = fetches | halts | hangs(Step)

// The steps after the fetch, in order. A hang's are listed up to the first one that would repeat.
pub data Schedule { pulses: List<Pulse>, ending: Ending }

pub fn next_step(step: Step, on: Wires) -> Step {
  // With any source on the bus, a bit is set only if it's set in all of them.
  claim if any n in 0..8 { on.has(go_to[n]) } {
    every bit in 0..3 {
      ((result >> bit) & 1 == 1) == every n in 0..8 { not on.has(go_to[n]) or (n >> bit) & 1 == 1 }
    }
  } else {
    result == (step + 1) % 8
  }

  var bus: u8 = 7, is_driven = false
  for n in 0..8 {
    if on.has(go_to[n]) {
      bus &= u8(n)
      is_driven = true
    }
  }

  if is_driven { bus } else { (step + 1) % 8 }
}

// Where the counter is after a number of ticks, with no look back at where it has been. It stays at
// T0 once the instruction has fetched or halted.
spec fn step_after(rows: [Row], instruction: Instruction, ticks: Int) -> Step {
  if ticks <= 0 { return 1 }  // T1 follows the fetch.
  step = step_after(rows, instruction, ticks - 1)
  on = control_word(rows, instruction, step)
  if step == fetch_step or on.has(:halt) { fetch_step } else { next_step(step, on) }
}

pub fn schedule(rows: [Row], instruction: Instruction) -> Schedule {
  claim terminates

  // The pulses are the steps that the counter goes through, each with its rows' wires.
  claim every tick, pulse in result.pulses {
    pulse.step == step_after(rows, instruction, tick)
      and pulse.step != fetch_step
      and pulse.on == control_word(rows, instruction, pulse.step)
  }

  // A hang comes back to a step that it has taken. Anything else is over after its pulses.
  claim if result.ending is :hangs(again) {
    again == step_after(rows, instruction, result.pulses.size)
      and any pulse in result.pulses { pulse.step == again }
  } else {
    step_after(rows, instruction, result.pulses.size) == fetch_step
  }

  // It halts exactly when one of its steps stops the clock, whatever is on the `next` bus then.
  claim (result.ending is :halts) == any pulse in result.pulses { pulse.on.has(:halt) }

  // No step is listed twice, so a hang is cut off just where the first would repeat.
  claim result.pulses.all_distinct(pulse => Int(pulse.step))

  var pulses = List<Pulse>(), step = first_step
  loop {
    decreases 8 - pulses.size

    // No step is listed twice and there are only seven, so the loop ends.
    invariant pulses.all_distinct(pulse => Int(pulse.step))
    invariant step != fetch_step and step == step_after(rows, instruction, pulses.size)

    proof pigeonhole_in_range(pulses, pulse => Int(pulse.step), 1, 8)
    if pulses.any(pulse => pulse.step == step) { return Schedule { pulses, ending: :hangs(step) } }
    on = control_word(rows, instruction, step)
    pulses.push(Pulse { step, on })
    if on.has(:halt) { return Schedule { pulses, ending: :halts } }
    step = next_step(step, on)
    if step == fetch_step { return Schedule { pulses, ending: :fetches } }
  }
}

// However long you waited, an instruction that's called a hang would neither fetch nor halt.
pub proof fn a_hang_never_ends(rows: [Row], instruction: Instruction, ticks: Int) {
  require schedule(rows, instruction).ending is :hangs(_)
  claim any pulse in schedule(rows, instruction).pulses {
    pulse.step == step_after(rows, instruction, ticks)
  }

  claim step_after(rows, instruction, ticks) != fetch_step

  spec pulses = schedule(rows, instruction).pulses
  if ticks <= 0 {
    prove pulses[0].step == first_step
  } else {
    a_hang_never_ends(rows, instruction, ticks - 1)
    prove every tick, pulse in pulses {
      if pulse.step == step_after(rows, instruction, ticks - 1) {
        step_after(rows, instruction, tick + 1) == step_after(rows, instruction, ticks)
          and (tick + 1 == pulses.size
            or pulses[tick + 1].step == step_after(rows, instruction, ticks))
      }
    }
  }
}

// Where a hang's loop begins. The pulses before that one only lead into it.
pub fn Schedule.loop_start(self) -> Int {
  :hangs(again) = @ending else panic("only a hang repeats")
  @pulses.find_where(pulse => pulse.step == again) else panic("a hang has been there")
}

// From that pulse on, the counter goes round the rest of the pulses, in order and for ever.
pub proof fn a_hang_goes_round_its_loop(rows: [Row], instruction: Instruction, ticks: Int) {
  spec hang = schedule(rows, instruction)

  require hang.ending is :hangs(_) and ticks >= 0

  claim hang.loop_start() returns _
  claim step_after(rows, instruction, hang.loop_start() + ticks)
    == hang.pulses[hang.loop_start() + ticks % (hang.pulses.size - hang.loop_start())].step

  spec start = hang.loop_start()
  spec size = hang.pulses.size - start
  if ticks > 0 {
    a_hang_goes_round_its_loop(rows, instruction, ticks - 1)
    spec before = (ticks - 1) % size
    prove ticks % size == if before + 1 == size { 0 } else { before + 1 }
  }
}

// Shuffling the rows changes none of an instruction's steps, nor how it ends.
pub proof fn order_keeps_the_steps(rows: [Row], shuffled: [Row], instruction: Instruction) {
  require are_same_rows(rows, shuffled)
  claim schedule(rows, instruction) == schedule(shuffled, instruction)

  spec one = schedule(rows, instruction).pulses
  spec other = schedule(shuffled, instruction).pulses
  prove every step: Step {
    control_word(rows, instruction, step) == control_word(shuffled, instruction, step)
  } by {
    row_order_is_ignored(rows, shuffled, instruction, step)
  }

  prove every ticks in 0..=one.size + other.size {
    step_after(rows, instruction, ticks) == step_after(shuffled, instruction, ticks)
  }

  // If one list were longer, its next pulse would be the fetch or a repeat.
  prove if one.size < other.size {
    other[one.size].step == step_after(rows, instruction, one.size)
  }

  prove if other.size < one.size {
    one[other.size].step == step_after(rows, instruction, other.size)
  }

  prove every tick in 0..min(one.size, other.size) { one[tick] == other[tick] }
}
