import random
import ./decoders {
  jump_rows, listing_of, names_text, random_rows_text, thrift8_listing, thrift8_set,
}
import ./reader

// Disassembles a program, checks that it comes back, and returns the statements.
fn round_trip(program: Program, listing: Listing) -> List<Text> {
  set = InstructionSet.new(listing)
  text = disassemble(program, listing, set).text
  printed = assembler.assemble(Source.parse(text), set).hex_text()
  expect printed.lines().flat_map(line => hex.parse_line(line) else panic("run can read it"))
    == program
  Source.parse(text).lines.map(line => line.text)
}

// Opcodes from 10 to 1F are two bytes long, and so are the jumps from 20 to 2F. The others are one.
// The jumps depend on Z, so a path reaches every line.
const plain_rows = """
  0001xxxx xx T1 PC+1 -> PC
  0010xxxx xx T1 PC -> addr
  0010xxxx 1x T1 mem -> right -> result -> PC
  0010xxxx 0x T1 PC+1 -> PC
  """

fn statements(names: Str, program: Program) -> List<Text> {
  round_trip(program, listing_of("{plain_rows}\n{names}"))
}

test "on the Thrift-8, just the documented opcodes are written by name" {
  listing = thrift8_listing()
  set = InstructionSet.new(listing)
  for opcode in 0..256 {
    first = Source.parse(disassemble([u8(opcode), 0xab], listing, set).text).lines[0].text
    if listing.decoder.names.get(u8(opcode)) is some(name) {
      expect first == name.replace("n", "AB")
    } else {
      expect first.starts_with("?{hex.byte(u8(opcode))}")
    }
  }
}

test "a name is used for just the values with which it's unambiguous" {
  expect statements("name 10 RST n\nname 01 RST 08", [0x10, 0x07, 0x10, 0x08, 0x01])
    == ["RST 07", "?10 08", "?01"]
}

test "a name that would mean something else isn't used" {
  name = each("?02", "data 02", "name 02 X", "x:", "x: ?01", "x: data 01", "PUT n")
  expect statements("name 01 {name}", [1, 1, 2]) == ["?01", "?01", "?02"]
}

test "an odd name that does assemble is used" {
  name = each("EX AF,AF'", `SAY "`, `SAY "n"`, "ES: MOV", "?", "data", "in an_n")
  expect statements("name 01 {name}", [1, 1]) == [name, name]
}

test "an instruction that's cut short is data, even if a name looks like that" {
  expect statements("name 11 data n", [0x11, 0x10, 0x10]) == ["?11 10", "data 10"]
  expect statements("", []).is_empty()
}

test "a target inside a line is that line's label plus an offset" {
  expect statements("name 20 GO n", [0x20, 3, 0x10, 0, 0x20, 2, 0x21, 7])
    == ["GO at_02+01", "at_02:", "?10 00", "GO at_02", "at_06:", "?21 at_06+01"]
}

test "a target at the program's end gets a label, and one beyond it stays in hex" {
  expect statements("name 20 GO n", [0x20, 7, 0x20, 8, 0x21, 0xff, 0x10])
    == ["GO at_07", "GO 08", "?21 FF", "data 10", "at_07:"]
}

test "the last address can be a target, and the end of a full memory isn't taken for 00" {
  full = statements("", [0x20, 0, 0x20, 0xff] + [0; 252])
  expect full[..3] == ["at_00:", "?20 at_00", "?20 at_ff"]
  expect full.last_items(3) == ["?00", "at_ff:", "?00"]
  expect statements("", [0x20, 0xff] + [0; 253]).last() == "at_ff:"
}

test "an offset that would fit another name is written by number" {
  expect statements("name 20 GO n\nname 10 GO n+01", [0x20, 1, 0x20, 0])
    == ["at_00:", "?20 at_00+01", "GO at_00"]
}

test "a jump that's cut short is data, and its target gets no label" {
  // This makes 30 a jump if Z is set, and three bytes long if it isn't.
  rows = """
    00110000 1x T1 PC -> addr
    00110000 1x T1 mem -> right -> result -> PC
    00110000 0x T1 PC+1 -> PC
    00110000 0x T2 PC+1 -> PC
    """
  expect statements(rows, [0x30, 0, 0]) == ["at_00:", "?30 at_00 00"]
  expect statements(rows, [0x30, 0]) == ["data 30 00"]
  expect statements(rows, [0x20, 3, 0x30, 0]) == ["?20 at_02+01", "at_02:", "data 30 00"]
}

test "a jump whose name can't take its label is written by number, with the label" {
  name = each("GO", "GO 00", "?20 00", "data 20 00", "n: GO", "GO n,n")
  expect statements("name 20 {name}", [0x20, 0]) == ["at_00:", "?20 at_00"]
  expect statements("name 20 data n 20", [0x20, 0x20] + [0; 31])[0] == "?20 at_20"
}

test "a name that has a label's word in it is used unless that label makes it ambiguous" {
  names = "name 01 GO at_03\nname 20 GO n"
  expect statements(names, [0x20, 2, 1, 1]) == ["GO at_02", "at_02:", "GO at_03", "GO at_03"]
  expect statements(names, [0x20, 3, 1, 1]) == ["?20 at_03", "?01", "at_03:", "?01"]
  expect statements("name 01 GO at_00", [1, 0x20, 0]) == ["at_00:", "GO at_00", "?20 at_00"]
  expect statements("name 01 at_00:", [1, 0x20, 0]) == ["at_00:", "?01", "?20 at_00"]
}

test "a name that's only ambiguous in hex is used with a label" {
  expect statements("name 20 RST n\nname 01 RST 00", [0x20, 0, 1]) == ["at_00:", "RST at_00", "?01"]
}

test "the check at the end notices other bytes, and faults" {
  set = thrift8_set()
  expect is_faithful("JMP 01", [0x10, 1], set)
  expect not is_faithful(each("JMP 02", "JMP 01\nHALT", "", "JMP"), [0x10, 1], set)
}

test "the check at the end notices a label that's misplaced, repeated or no jump's target" {
  set = thrift8_set()
  expect is_faithful("at_00:\nJMP at_00\nLD A,02", [0x10, 0, 0x86, 2], set)
  wrong = each(
    "at_01:\nJMP at_01\nLD A,02",
    "at_00:\nat_00:\nJMP at_00\nLD A,02",
    "at_00:\nJMP 00\nLD A,02",
    "JMP 00\nat_02:\nLD A,at_02",
  )
  expect not is_faithful(wrong, [0x10, 0, 0x86, 2], set)
}

fn random_name(edit rng: random.Rng, parts: [Text], most_parts: Int) -> Text {
  List.filled_by(1 + rng.below(most_parts), _ => parts[rng.below(parts.size)]).join("")
}

// Few enough that names collide with each other, with labels and with the other statements.
const name_parts: List<Text> = [
  "n", "n", " n", " ", "LD", "x", ":", ",", "+", "'", "\"", "?", "00", "01", "0a", "data ", "name ",
  "#",
]

test "any program comes back from its disassembly, under any rows and names" {
  var rng = random.new(each(0..40))
  rows = random_rows_text(edit rng)
  names = names_text(_ => {
    name = random_name(edit rng, name_parts, 5)
    if rng.below(3) > 0 and not name.cut('#').0.is_blank() { name } else { none }
  })

  listing = listing_of(rows + names)
  for size in [1, 2, rng.below(256), 256] {
    _ = round_trip(
      List.filled_by(size, _ => u8(rng.below(if rng.below(3) == 0 { 2 } else { 256 }))),
      listing,
    )
  }
}

// These are ways for a name to collide with the labels of a short program.
const jump_name_parts: List<Text> = [
  "GO ", "GO n", "n", "at_00", "at_01", "at_02", "at_03", "+01", "+n", ":", "?00 ", "data 00 ",
  "00",
]

// Half of the bytes are addresses in the program, or just after it.
fn random_program(edit rng: random.Rng, size: Int) -> Program {
  List.filled_by(size, _ => u8(rng.below(if rng.below(2) == 0 { min(size + 2, 256) } else { 256 })))
}

// Follows the rule for paths, with the timings and effects that `explain` prints.
fn explained_as_reached(program: Program, listing: Listing, set: InstructionSet) -> Set<Int> {
  var reached = Set<Int>(), pending: List<Int> = [0]
  while pending.pop() is some(address) {
    if address >= program.size or reached.has(address) { continue }
    reached.add(address)
    opcode = program[address]
    after = address + set.facts[opcode].length
    if set.facts[opcode].is_jump and after <= program.size { pending.push(program[address + 1]) }
    for summary in reader.summaries_in(listing.explain(opcode)) {
      if summary.bytes_to_next_fetch() is some(bytes) { pending.push(address + bytes) }
      if summary.new_pc() is not none and summary.stores() { pending.push(after) }
    }
  }

  reached
}

// Reads a disassembly's text, and checks that just its reached jumps' targets have labels, and that
// just the jumps that lose one are listed.
fn check_labels(disassembly: Disassembly, size: Int, reached: Set<Int>, set: InstructionSet) {
  text = disassembly.text
  var defined = List<Text>(), used = Set<Text>(), lost = List<u8>(), address = 0
  for row in text.lines() {
    (statement, some(comment)) = row.cut_text(" # ") else {
      expect row == "at_{address.hex(2)}:"
      defined.push("at_{address.hex(2)}")
      continue
    }

    if statement.is_blank() { continue }
    bytes = hex.parse_line(comment.split_text("  ")[1]) else panic("the comment has the bytes")
    is_whole_jump = set.facts[bytes[0]].is_jump and bytes.size == set.facts[bytes[0]].length
    if is_whole_jump and not reached.has(address) {
      expect statement.contains(hex.byte(bytes[1]))
      if bytes[1] <= size { lost.push(u8(address)) }
    } else if is_whole_jump and bytes[1] <= size {
      // The target's line is the last that begins at or before it.
      start = if bytes[1] == size { size } else { start_of_line(text, bytes[1]) }
      label = "at_{start.hex(2)}"
      expect statement.contains(
        if start == bytes[1] { label } else { "{label}+0{bytes[1] - start}" }
      )
      used.add(label)
    }

    address += bytes.size
  }

  expect defined == used.keys().sorted()
  expect disassembly.unreached_jumps == lost
}

fn start_of_line(text: Str, target: u8) -> Int {
  var start = target
  while not text.contains(" # {hex.byte(start)}  ") { start -= 1 }
  start
}

test "under any rows and names, just the reached jumps' targets get labels" {
  var rng = random.new(each(0..30))
  rows = random_rows_text(edit rng, rng.below(40))
  names = names_text(opcode => {
    if rng.below(if opcode < 6 { 1 } else { 8 }) > 0 { return none }
    random_name(edit rng, jump_name_parts, 3)
  })

  listing = listing_of(jump_rows + rows + names)
  set = InstructionSet.new(listing)
  for size in [2, 3, 4, 5, 6, 8, rng.below(256), 255, 256] {
    program = random_program(edit rng, size)
    _ = round_trip(program, listing)
    reached = explained_as_reached(program, listing, set)
    check_labels(disassemble(program, listing, set), size, reached, set)
  }
}

test "wherever a NOP is added, each reached jump lands on the same byte, and nothing else changes" {
  listing = thrift8_listing()
  set = InstructionSet.new(listing)
  jumps = List.filled_by(256, i => u8(i)).filter(opcode => set.facts[opcode].is_jump)
  var rng = random.new(7)
  for _ in 0..100 {
    var program = random_program(edit rng, 1 + rng.below(30))
    for edit byte in program {
      if rng.below(3) == 0 { byte = jumps[rng.below(jumps.size)] }
    }

    disassembly = disassemble(program, listing, set)
    reached = explained_as_reached(program, listing, set)
    check_labels(disassembly, program.size, reached, set)
    lines = assembler.assemble(Source.parse(disassembly.text), set).layout.lines
    for at, after in lines {
      // The NOP goes before a line's label, and not between the two.
      if at > 0 and lines[at - 1].line.label is not none { continue }
      var patched = lines.map(placed => placed.line.text), expected = copy program
      patched.insert(at, "NOP")
      for placed in lines {
        if placed.opcode is some(opcode)
            and set.facts[opcode].is_jump
            and reached.has(placed.address) {
          if after.address <= program[placed.address + 1] <= program.size {
            expected[placed.address + 1] += 1
          }
        }
      }

      expected.insert(after.address, assembler.assemble(Source.parse("NOP"), set).program[0])
      expect assembler.assemble(Source.parse(patched.join("\n")), set).program == expected
    }
  }
}
