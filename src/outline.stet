// Divides a program into instructions, and decides which addresses get labels.
import ./emulator { Program }
import ./instruction_set { InstructionSet }
import ./paths

// Where a jump goes, as a label's address and how far past it.
pub data Target { label: u8, offset: u8 = 0 }

pub type Labeling =
  | no_target  // It isn't a whole jump, or it goes beyond the program's end.
  | unreached  // It has a target, but no path reaches it, so it stays in hex.
  | labeled(Target)

// An instruction, which may be cut short.
pub data Piece { address: u8, bytes: List<u8>, labeling: Labeling = :no_target }

pub data Outline { pieces: List<Piece>, labels: Set<u8> }

spec fn Piece.end(self) -> Int { @address + @bytes.size }

// It has the program's bytes from its address on, and only the program's end cuts it short.
spec fn Piece.is_from(self, program: [u8], set: InstructionSet) -> Bool {
  @address < program.size
    and @end() == min(@address + set.facts[program[@address]].length, program.size)
    and @bytes == program[@address..@end()]
}

spec fn end_of(pieces: [Piece]) -> Int {
  if pieces.size == 0 { 0 } else { pieces[pieces.size - 1].end() }
}

// The pieces follow each other from 00.
spec fn are_from(pieces: [Piece], program: [u8], set: InstructionSet) -> Bool {
  every at, piece in pieces {
    piece.is_from(program, set) and piece.address == if at == 0 { 0 } else { pieces[at - 1].end() }
  }
}

spec fn Piece.can_take_label(self, end: Int, set: InstructionSet) -> Bool {
  @bytes.size >= 2
    and set.facts[@bytes[0]].is_jump
    and @bytes.size == set.facts[@bytes[0]].length
    and @bytes[1] <= end
}

// Nothing that's added between pieces can come between the target and its label.
spec fn Target.is_anchored(self, pieces: [Piece], end: Int) -> Bool {
  (@label == end and @offset == 0)
    or any piece in pieces { piece.address == @label and @offset < piece.bytes.size }
}

pub fn Outline.new(program: Program, set: InstructionSet) -> Outline {
  claim are_from(result.pieces, program, set) and end_of(result.pieces) == program.size

  // Just the whole jumps that are reached, and go no further than the end, are labeled. The target
  // is their second byte.
  claim every piece in result.pieces {
    (piece.labeling is :labeled(_))
        == (piece.can_take_label(program.size, set)
          and paths.is_reached(piece.address, program, set))
      and if piece.labeling is :labeled(target) {
        target.label + target.offset == piece.bytes[1]
          and target.is_anchored(result.pieces, program.size)
      }
  }

  // An address gets a label exactly when a jump uses it.
  claim every label: u8 {
    result.labels.has(label)
      == any piece in result.pieces { piece.labeling is :labeled(target) and target.label == label }
  }

  // The jumps that lack a label only because they aren't reached are listed, for a warning.
  claim every address: u8 {
    result.unreached_jumps().has(address) == any piece in result.pieces {
      piece.address == address
        and piece.can_take_label(program.size, set)
        and not paths.is_reached(address, program, set)
    }
  }

  divided = divide(program, set)
  reached = paths.reached_addresses(program, set)
  pieces = divided.map(piece => {
    labeling: Labeling = match piece.target(divided, program.size, set) {
      none => :no_target
      some(target) if reached.has(piece.address) => :labeled(target)
      some(_) => :unreached
    }

    Piece { ..piece, labeling }
  })

  Outline { pieces, labels: Set.of(pieces.filter_map(piece => piece.label_used())) }
}

fn Piece.label_used(self) -> u8? {
  if @labeling is :labeled(target) { target.label } else { none }
}

pub fn Outline.unreached_jumps(self) -> List<u8> {
  @pieces.filter(piece => piece.labeling is :unreached).map(piece => piece.address)
}

fn divide(program: Program, set: InstructionSet) -> List<Piece> {
  claim are_from(result, program, set) and end_of(result) == program.size

  var pieces = List<Piece>(), address = 0
  while address < program.size {
    bytes = program[address..].first_items(set.facts[program[address]].length)
    pieces.push(Piece { address: u8(address), bytes })
    address += bytes.size
  }

  pieces
}

pub fn Piece.is_cut_short(self, set: InstructionSet) -> Bool {
  @bytes.size < set.facts[@bytes[0]].length
}

fn Piece.target(self, pieces: [Piece], end: Int, set: InstructionSet) -> Target? {
  if set.facts[@bytes[0]].is_jump and not @is_cut_short(set) {
    locate(@bytes[1], pieces, end)
  } else {
    none
  }
}

// A target moves with the piece that holds it, or with the program's end. Memory beyond that
// doesn't move when the program is patched, and so has no label.
fn locate(address: u8, pieces: [Piece], end: Int) -> Target? {
  if address > end { return none }
  if address == end { return Target { label: address } }
  holder = pieces.last_where(piece => piece.address <= address) else panic("a piece begins at 00")
  Target { label: holder.address, offset: address - holder.address }
}
