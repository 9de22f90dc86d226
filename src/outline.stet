// Divides a program into instructions, and decides which addresses get labels.
import ./emulator { Program }
import ./instruction_set { InstructionSet }

// An instruction, which may be cut short.
pub data Piece { address: u8, bytes: List<u8> }

// Where a jump goes, as a label's address and how far past it.
pub data Target { label: u8, offset: u8 = 0 }

// Each piece has an item in `targets`, which is none unless it's to be written with a label.
pub data Outline { pieces: List<Piece>, targets: List<Target?>, labels: Set<u8> }

pub fn Outline.new(program: Program, set: InstructionSet) -> Outline {
  pieces = divide(program, set)
  targets = pieces.map(piece => locate(try piece.destination(set), pieces, program.size))
  Outline { pieces, targets, labels: Set.of(targets.filter_map(target => target?.label)) }
}

fn divide(program: Program, set: InstructionSet) -> List<Piece> {
  var pieces = List<Piece>(), address = 0
  while address < program.size {
    bytes = program[address..].first_items(set.lengths[program[address]])
    pieces.push(Piece { address: u8(address), bytes })
    address += bytes.size
  }

  pieces
}

pub fn Piece.is_cut_short(self, set: InstructionSet) -> Bool {
  @bytes.size < set.lengths[@bytes[0]]
}

fn Piece.destination(self, set: InstructionSet) -> u8? {
  if set.is_jump[@bytes[0]] and not @is_cut_short(set) { @bytes[1] } else { none }
}

// A target moves with the piece that holds it, or with the program's end. Memory beyond that
// doesn't move when the program is patched, and so has no label.
fn locate(address: u8, pieces: [Piece], end: Int) -> Target? {
  if address > end { return none }
  if address == end { return Target { label: address } }
  holder = pieces.last_where(piece => piece.address <= address) else panic("a piece begins at 00")
  Target { label: holder.address, offset: address - holder.address }
}
