// Turns bytes into source, going straight through them without telling code from data.
import ./assembler
import ./emulator { Program }
import ./hex
import ./instruction_set { InstructionSet }
import ./listing { Listing }
import ./source { Source }
import ./tokens

const statement_width = 15

pub fn disassemble(program: Program, listing: Listing, set: InstructionSet) -> Text {
  claim assembles_to(result, program, set)

  var text = "", address = 0
  while address < program.size {
    bytes = program[address..].first_items(set.lengths[program[address]])
    text.add(describe(bytes, u8(address), listing, set))
    address += bytes.size
  }

  if not assembles_to(text, program, set) { panic("a disassembly gives back its bytes") }
  text
}

// The lines for one instruction, which may be cut short.
fn describe(bytes: [u8], address: u8, listing: Listing, set: InstructionSet) -> Text {
  opcode = bytes[0]
  place = "{hex.byte(address)}  {hex.spaced(bytes)}"
  if bytes.size < set.lengths[opcode] { return line("data {hex.spaced(bytes)}", place) }

  numbered = "?{hex.spaced(bytes)}"
  if listing.decoder.names.get(opcode) is some(name) {
    // A name may be shared, lack an n or look like something else, so ask the assembler.
    named = line(with_values(name, bytes[1..]), place)
    return if assembles_to(named, bytes, set) { named } else { line(numbered, place) }
  }

  var text = line(numbered, "{place}  {listing.heading(opcode)}")
  for way in listing.ways(opcode) { text.add(line("", "    {way.summary}")) }
  text
}

fn line(statement: Str, comment: Str) -> Text {
  "{statement.pad_end(statement_width)} # {comment}\n"
}

// Puts the operands in place of a name's words n, as far as they go.
fn with_values(name: Str, operands: [u8]) -> Text {
  var text = "", used = 0
  for token in tokens.with_spaces(name) {
    if token == "n" and used < operands.size {
      text.add(hex.byte(operands[used]))
      used += 1
    } else {
      text.add(token)
    }
  }

  text
}

// It may define no label, since that could clash with another line or change what one means.
fn assembles_to(text: Str, bytes: [u8], set: InstructionSet) -> Bool {
  assembly = assembler.assemble(Source.parse(text), set) catch _ { return false }
  assembly.program == bytes and assembly.layout.labels.is_empty()
}
