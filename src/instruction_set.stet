// What the assembler and the disassembler need to know about a processor's opcodes.
import ./catalog { Behavior }
import ./effects { Effect }
import ./formulas { Formulas, Term, start, truth }
import ./listing { Listing }
import ./notation
import ./source { Name }
import ./tokens

// In bytes, with the opcode.
pub type Length = Int where it >= 1

pub data OpcodeFacts {
  length: Length,
  strides: List<Int>,  // How far on the next fetch may be, where it doesn't set PC.
  is_jump: Bool,       // A jump's second byte is its target.
  is_call: Bool,       // A call may be returned to, whether or not it's a jump.
}

pub data InstructionSet { facts: List<OpcodeFacts>, names: List<Name> } where facts.size == 256

pub fn InstructionSet.new(listing: Listing) -> InstructionSet {
  var formulas = copy listing.catalog.formulas
  facts = listing.catalog.behaviors.map(behavior => facts_of(edit formulas, behavior))
  names = listing.decoder.names.map((opcode, name) => Name { opcode, tokens: tokens.split(name) })
  InstructionSet { facts, names }
}

fn facts_of(edit formulas: Formulas, behavior: Behavior) -> OpcodeFacts {
  strides = strides_of(formulas, behavior)
  is_jump = can_jump(edit formulas, behavior)

  // Any bytes beyond its shortest stride are the next instruction's, which it sometimes skips.
  own_bytes = strides.min() else length_without_strides(formulas, behavior)
  length = max(own_bytes, if is_jump { 2 } else { 1 })
  OpcodeFacts { length, strides, is_jump, is_call: can_call(formulas, behavior) }
}

// The bytes that `explain` gives it, for the flags under which it doesn't halt.
fn strides_of(formulas: Formulas, behavior: Behavior) -> List<Int> {
  behavior.cases.filter_map(case => {
    effect = try case.effect
    if effect.halts { none } else { notation.stride(formulas, effect) }
  })
}

// One that always halts, hangs or sets PC has the most bytes that it steps over, and n if it reads
// that.
fn length_without_strides(formulas: Formulas, behavior: Behavior) -> Length {
  var length: Length = 1
  for case in behavior.cases {
    effect = case.effect else continue
    if notation.stride(formulas, effect) is some(bytes) { length = max(length, bytes) }
    if notation.mentions_n(formulas, effect) { length = max(length, 2) }
  }

  length
}

fn can_jump(edit formulas: Formulas, behavior: Behavior) -> Bool {
  behavior.cases.any(case => case.effect is some(effect) and jumps_to_n(edit formulas, effect))
}

// Whether it has PC = n, but for the chance that one of its own stores lands on n.
fn jumps_to_n(edit formulas: Formulas, effect: Effect) -> Bool {
  address_of_n = formulas.offset(start(:pc), 1)
  var misses = Map<Term, Term>()
  for store in effect.stores {
    is_hit = formulas.binary(:equal, address_of_n, store.address)
    if is_hit != truth(true) { misses[is_hit] = truth(false) }
  }

  pc = formulas.substitute(effect.pc, edit misses)
  notation.is_n(formulas, pc)
}

// Whether one of its effects both sets PC and stores to memory.
fn can_call(formulas: Formulas, behavior: Behavior) -> Bool {
  behavior.cases.any(case => {
    effect = case.effect else return false
    notation.sets_pc(formulas, effect) and not effect.stores.is_empty()
  })
}
