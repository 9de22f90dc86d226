// Divides a program into instructions, and decides which addresses get labels.
import ./emulator { Program }
import ./instruction_set { InstructionSet }
import ./paths

// An instruction, which may be cut short.
pub data Piece { address: u8, bytes: List<u8> }

// Where a jump goes, as a label's address and how far past it.
pub data Target { label: u8, offset: u8 = 0 }

// Each piece has an item in `targets`, which is none unless it's to be written with a label.
pub data Outline {
  pieces: List<Piece>,
  targets: List<Target?>,
  labels: Set<u8>,
  unreached_jumps: List<u8>,
}

spec fn Piece.end(self) -> Int { @address + @bytes.size }

// It has the program's bytes from its address on, and only the program's end cuts it short.
spec fn Piece.is_from(self, program: [u8], set: InstructionSet) -> Bool {
  @address < program.size
    and @end() == min(@address + set.facts[program[@address]].length, program.size)
    and @bytes == program[@address..@end()]
}

spec fn end_of(pieces: [Piece]) -> Int {
  if pieces.size == 0 { 0 } else { pieces[pieces.size - 1].end() }
}

// The pieces follow each other from 00.
spec fn are_from(pieces: [Piece], program: [u8], set: InstructionSet) -> Bool {
  every at, piece in pieces {
    piece.is_from(program, set) and piece.address == if at == 0 { 0 } else { pieces[at - 1].end() }
  }
}

spec fn Piece.can_take_label(self, end: Int, set: InstructionSet) -> Bool {
  @bytes.size >= 2
    and set.facts[@bytes[0]].is_jump
    and @bytes.size == set.facts[@bytes[0]].length
    and @bytes[1] <= end
}

// Nothing that's added between pieces can come between the target and its label.
spec fn Target.is_anchored(self, pieces: [Piece], end: Int) -> Bool {
  (@label == end and @offset == 0)
    or any piece in pieces { piece.address == @label and @offset < piece.bytes.size }
}

pub fn Outline.new(program: Program, set: InstructionSet) -> Outline {
  claim are_from(result.pieces, program, set) and end_of(result.pieces) == program.size

  // Just the whole jumps that are reached, and go no further than the end, get a target. It's their
  // second byte.
  claim result.targets.size == result.pieces.size
  claim every at, piece in result.pieces {
    (result.targets[at] is not none)
        == (piece.can_take_label(program.size, set)
          and paths.is_reached(piece.address, program, set))
      and if result.targets[at] is some(target) {
        target.label + target.offset == piece.bytes[1]
          and target.is_anchored(result.pieces, program.size)
      }
  }

  // An address gets a label exactly when a jump uses it.
  claim every label: u8 {
    result.labels.has(label) == any target in result.targets { target?.label == label }
  }

  // The jumps that lack a label only because they aren't reached are listed, for a warning.
  claim every address: u8 {
    result.unreached_jumps.has(address) == any piece in result.pieces {
      piece.address == address
        and piece.can_take_label(program.size, set)
        and not paths.is_reached(address, program, set)
    }
  }

  pieces = divide(program, set)
  reached = paths.reached_addresses(program, set)
  targets = pieces.map(piece => {
    if reached.has(piece.address) { piece.target(pieces, program.size, set) } else { none }
  })

  unreached = pieces.filter(piece => {
    not reached.has(piece.address) and piece.target(pieces, program.size, set) is not none
  })

  Outline {
    pieces,
    targets,
    labels: Set.of(targets.filter_map(target => target?.label)),
    unreached_jumps: unreached.map(piece => piece.address),
  }
}

fn divide(program: Program, set: InstructionSet) -> List<Piece> {
  claim are_from(result, program, set) and end_of(result) == program.size

  var pieces = List<Piece>(), address = 0
  while address < program.size {
    bytes = program[address..].first_items(set.facts[program[address]].length)
    pieces.push(Piece { address: u8(address), bytes })
    address += bytes.size
  }

  pieces
}

pub fn Piece.is_cut_short(self, set: InstructionSet) -> Bool {
  @bytes.size < set.facts[@bytes[0]].length
}

fn Piece.target(self, pieces: [Piece], end: Int, set: InstructionSet) -> Target? {
  if set.facts[@bytes[0]].is_jump and not @is_cut_short(set) {
    locate(@bytes[1], pieces, end)
  } else {
    none
  }
}

// A target moves with the piece that holds it, or with the program's end. Memory beyond that
// doesn't move when the program is patched, and so has no label.
fn locate(address: u8, pieces: [Piece], end: Int) -> Target? {
  if address > end { return none }
  if address == end { return Target { label: address } }
  holder = pieces.last_where(piece => piece.address <= address) else panic("a piece begins at 00")
  Target { label: holder.address, offset: address - holder.address }
}
