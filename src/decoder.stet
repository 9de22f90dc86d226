// Reads the text that defines a processor: its rows, and the names of its documented opcodes.
import ./hex
import ./line_endings
import ./rows { Pattern, Row, Step }
import ./wires { Wire, Wires }

// Where a row came from, so that a listing can quote it.
pub data Origin { line_number: Int, text: Text }

pub type Decoder {
  pub readonly rows: List<Row> = [],
  pub readonly origins: List<Origin> = [],  // There's one for each row.
  pub readonly names: Map<u8, Text> = Map(),
}

pub table Problem | message: Str {
  bad_pattern     | "expected `name`, or a pattern of eight bits, each 0, 1 or x"
  bad_flags       | "expected a pattern for Z and C, such as xx or 1x"
  bad_step        | "expected a step from T1 to T7"
  bad_transfer    | "expected a transfer, such as A -> left"
  unknown_wire    | "the processor has no wire for that transfer"
  bad_name        | "expected two hex digits and a name in printable ASCII"
  named_twice     | "that opcode already has a name"
}

pub data BadLine { line_number: Int, problem: Problem }

pub fn Decoder.parse(text: Str) -> Decoder {
  var decoder = Decoder {}
  for index, line in line_endings.split(text) {
    line_number = index + 1
    words = line.cut('#').0.words().list()
    if words.is_empty() { continue }
    decoder.add_line(words, line_number) catch problem { fail BadLine { line_number, problem } }
  }

  decoder
}

fn Decoder.add_line(edit self, words: [Str], line_number: Int) {
  if words[0] == "name" {
    @add_name(words[1..])
  } else {
    @rows.push(parse_row(words))
    @origins.push(Origin { line_number, text: words.join(" ") })
  }
}

fn Decoder.add_name(edit self, words: [Str]) {
  if words.size < 2 { fail Problem.bad_name }
  opcode = hex.parse_byte(words[0]) else fail Problem.bad_name
  name = words[1..].join(" ")
  if not name.bytes.all(byte => byte is ' '..='~') { fail Problem.bad_name }
  if @names.has(opcode) { fail Problem.named_twice }
  @names[opcode] = name
}

// A row looks like `01xxx1xx xx T2 mem -> right`.
fn parse_row(words: [Str]) -> Row {
  (mask, bits) = parse_bits(words[0], 8) else fail Problem.bad_pattern
  flags = words.get(1) else fail Problem.bad_flags
  (flag_mask, flag_bits) = parse_bits(flags, 2) else fail Problem.bad_flags
  step_name = words.get(2) else fail Problem.bad_step
  step = parse_step(step_name) else fail Problem.bad_step
  pattern = Pattern {
    mask,
    bits,
    zero: if flag_mask & 0b10 == 0 { none } else { flag_bits & 0b10 != 0 },
    carry: if flag_mask & 0b01 == 0 { none } else { flag_bits & 0b01 != 0 },
  }

  Row { pattern, step, wires: parse_transfer(words[3..].join(" ")) }
}

// Returns which bits matter, and what they have to be.
fn parse_bits(word: Str, width: Int) -> (u8, u8)? {
  if word.size != width { return none }
  var mask: u8 = 0, bits: u8 = 0
  for symbol in word.bytes {
    if symbol is not '0' | '1' | 'x' { return none }
    mask = (mask << 1) | u8(symbol != 'x')
    bits = (bits << 1) | u8(symbol == '1')
  }

  (mask, bits)
}

fn parse_step(word: Str) -> Step? {
  if word.size == 2 and word[0] == 'T' and word[1] is '1'..='7' { word[1] - '0' } else { none }
}

// A transfer may cross several buses, as `mem -> right -> result -> W` does, with a wire for each
// hop.
fn parse_transfer(text: Str) -> Wires {
  stops = text.split_text("->").map(stop => stop.trim())
  if stops.size < 2 or stops.has("") { fail Problem.bad_transfer }
  var wires = List<Wire>()
  for i in 1..stops.size {
    hop = Wire.all.first_where(wire => wire.source == stops[i - 1] and wire.destination == stops[i])
    wires.push(hop else fail Problem.unknown_wire)
  }

  Wires.of(wires)
}
