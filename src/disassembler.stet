// Turns bytes into source. It writes all of them as instructions, even those that are data, but
// gives labels only to the jumps that a path from 00 reaches.
import ./assembler { Layout }
import ./emulator { Program }
import ./hex
import ./instruction_set { InstructionSet }
import ./listing { Listing }
import ./outline { Outline, Piece, Target }
import ./source { Source, Value }
import ./tokens

const statement_width = 15

// The unreached jumps are the addresses of those that would otherwise have had labels.
pub data Disassembly { text: Text, unreached_jumps: List<u8> }

pub fn disassemble(program: Program, listing: Listing, set: InstructionSet) -> Disassembly {
  claim is_faithful(result.text, program, set)

  plan = Outline.new(program, set)
  labels = Set.of(plan.labels.map(address => label_name(address)))
  var text = ""
  for piece in plan.pieces {
    if plan.labels.has(piece.address) { text.add("{label_name(piece.address)}:\n") }
    text.add(describe(piece, labels, listing, set))
  }

  if u8.of(program.size) is some(end) and plan.labels.has(end) { text.add("{label_name(end)}:\n") }

  if not is_faithful(text, program, set) {
    panic("a disassembly gives back its bytes, and has just its jumps' labels")
  }

  Disassembly { text, unreached_jumps: plan.unreached_jumps() }
}

fn label_name(address: u8) -> Text { "at_{address.hex(2)}" }

// The lines for one instruction, in a disassembly that defines these labels.
fn describe(piece: Piece, labels: Set<Text>, listing: Listing, set: InstructionSet) -> Text {
  opcode = piece.bytes[0]
  place = "{hex.byte(piece.address)}  {hex.spaced(piece.bytes)}"
  if piece.is_cut_short(set) { return line("data {hex.spaced(piece.bytes)}", place) }

  var values = piece.bytes.map(byte => Value { offset: byte })
  if piece.labeling is :labeled(Target { label, offset }) {
    values[1] = Value { label: label_name(label), offset }
  }

  words = values.map(value => written(value))
  numbered = "?{words.join(" ")}"
  if listing.decoder.names.get(opcode) is some(name) {
    // A name may be shared, lack an n or look like something else, so ask the assembler.
    named = line(with_values(name, words[1..]), place)
    return if gives(named, values, labels, set) { named } else { line(numbered, place) }
  }

  var text = line(numbered, "{place}  {listing.heading(opcode)}")
  for way in listing.ways(opcode) { text.add(line("", "    {way.summary}")) }
  text
}

fn line(statement: Str, comment: Str) -> Text {
  "{statement.pad_end(statement_width)} # {comment}\n"
}

fn written(value: Value) -> Text {
  label = value.label else return hex.byte(value.offset)
  if value.offset == 0 { label } else { "{label}+{hex.byte(value.offset)}" }
}

// Puts the operands in place of a name's words n, as far as they go.
fn with_values(name: Str, operands: [Text]) -> Text {
  var text = "", used = 0
  for token in tokens.with_spaces(name) {
    if token == "n" and used < operands.size {
      text.add(operands[used])
      used += 1
    } else {
      text.add(token)
    }
  }

  text
}

// Whether a line gives just these values where these labels are defined. It may define none itself,
// since that could clash with another line or change what one means.
fn gives(text: Str, values: [Value], labels: Set<Text>, set: InstructionSet) -> Bool {
  {
    [only] = Source.parse(text).lines else return false
    only.label is none and assembler.place(only, 0, set.names, labels, set).values == values
  } catch _ {
    false
  }
}

// It assembles to the program, and each label has its address's name and is some jump's target. The
// assembler refuses a label that's defined twice.
fn is_faithful(text: Str, program: Program, set: InstructionSet) -> Bool {
  assembly = assembler.assemble(Source.parse(text), set) catch _ { return false }
  assembly.program == program and assembly.layout.labels.all((label, address) => {
    label == "at_{address.hex(2)}" and is_jumped_to(label, assembly.layout, program, set)
  })
}

fn is_jumped_to(label: Str, layout: Layout, program: Program, set: InstructionSet) -> Bool {
  layout.lines.any(placed => {
    placed.values is [_, second, ..]
      and second.label == label
      and set.facts[program[placed.address]].is_jump
  })
}
