// What the assembler and the disassembler need to know about a processor's opcodes.
import ./catalog { Behavior }
import ./formulas { Formulas }
import ./listing { Listing }
import ./notation
import ./source { Name }
import ./tokens

// In bytes, with the opcode.
pub type Length = Int where it >= 1

// A jump's second byte is its target. Each list but the names has an item for each opcode.
pub data InstructionSet { lengths: List<Length>, is_jump: List<Bool>, names: List<Name> }
  where lengths.size == 256 and is_jump.size == 256

pub fn InstructionSet.new(listing: Listing) -> InstructionSet {
  lengths = listing.catalog.behaviors.map(behavior => length_of(listing.catalog.formulas, behavior))
  is_jump = listing.catalog.behaviors.map(behavior => can_jump(listing.catalog.formulas, behavior))
  names = listing.decoder.names.map((opcode, name) => Name { opcode, tokens: tokens.split(name) })
  InstructionSet { lengths, is_jump, names }
}

// The most bytes that `explain` gives it for any flags. A jump is given none, but may read n.
fn length_of(formulas: Formulas, behavior: Behavior) -> Length {
  var length: Length = 1
  for case in behavior.cases {
    effect = case.effect else continue
    if notation.length(formulas, effect) is some(bytes) { length = max(length, bytes) }
    if notation.mentions_n(formulas, effect) { length = max(length, 2) }
  }

  length
}

// Whether `explain` gives it PC = n for some flags.
fn can_jump(formulas: Formulas, behavior: Behavior) -> Bool {
  behavior.cases.any(case => case.effect is some(effect) and notation.jumps_to_n(formulas, effect))
}
