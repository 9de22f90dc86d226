// The decoder is a list of rows. A row that matches turns its wires on, and nothing turns one off.
import ./wires { Wire, Wires }

// T0 is the fetch, which is the same for every opcode. Rows belong to T1 through T7.
pub type Step = u8 where it <= 7

pub data Flags { zero: Bool = false, carry: Bool = false }

// All that the decoder sees of an instruction. The flags are latched with the opcode at the fetch,
// so an instruction that changes them doesn't change its own rows.
pub data Instruction { opcode: u8, flags: Flags }

// The bits in `mask` have to be as they are in `bits`. A flag that's none may have either value.
pub data Pattern { mask: u8, bits: u8, zero: Bool? = none, carry: Bool? = none }

pub data Row { pattern: Pattern, step: Step, wires: Wires }

pub fn Pattern.matches(self, instruction: Instruction) -> Bool {
  claim result
    == ((every bit in 0..8 {
      (@mask >> bit) & 1 == 0 or (@bits >> bit) & 1 == (instruction.opcode >> bit) & 1
    })
      and (@zero is none or @zero == instruction.flags.zero)
      and (@carry is none or @carry == instruction.flags.carry))

  (instruction.opcode ^ @bits) & @mask == 0
    and @zero != some(not instruction.flags.zero)
    and @carry != some(not instruction.flags.carry)
}

pub fn Row.fires(self, instruction: Instruction, step: Step) -> Bool {
  @step == step and @pattern.matches(instruction)
}

pub fn control_word(rows: [Row], instruction: Instruction, step: Step) -> Wires {
  // A wire is on exactly when it's named by a row that matches at this step.
  claim every wire: Wire {
    result.has(wire) == any row in rows {
      row.step == step and row.pattern.matches(instruction) and row.wires.has(wire)
    }
  }

  // So is each bit that no wire uses, which leaves the order no way to show in the word.
  claim every bit in 0..64 {
    has_bit(result.bits, bit) == any row in rows {
      row.fires(instruction, step) and has_bit(row.wires.bits, bit)
    }
  }

  var on = Wires {}
  for row in rows {
    if row.fires(instruction, step) { on = on.union(row.wires) }
  }

  on
}

// One list is the other shuffled, perhaps with some rows repeated.
pub spec fn are_same_rows(rows: [Row], shuffled: [Row]) -> Bool {
  (every row in rows { shuffled.has(row) }) and every row in shuffled { rows.has(row) }
}

// Shuffling the rows, or repeating some, turns no wire on or off.
pub proof fn row_order_is_ignored(
  rows: [Row],
  shuffled: [Row],
  instruction: Instruction,
  step: Step,
) {
  require are_same_rows(rows, shuffled)
  claim control_word(rows, instruction, step) == control_word(shuffled, instruction, step)

  same_bits_are_equal(
    control_word(rows, instruction, step).bits,
    control_word(shuffled, instruction, step).bits,
  )
}

proof fn same_bits_are_equal(one: u64, other: u64) {
  require every bit in 0..64 { has_bit(one, bit) == has_bit(other, bit) }
  claim one == other by bits
}
