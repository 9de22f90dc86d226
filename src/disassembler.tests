import random
import ./decoder { Decoder }
import ./model
import ./thrift8

// Disassembles a program, checks that it comes back, and returns the statements.
fn round_trip(program: Program, listing: Listing) -> List<Text> {
  set = InstructionSet.new(listing)
  text = disassemble(program, listing, set)
  printed = assembler.assemble(Source.parse(text), set).hex_text()
  expect printed.lines().flat_map(line => hex.parse_line(line) else panic("run can read it"))
    == program
  Source.parse(text).lines.map(line => line.text)
}

// Opcodes from 10 to 1F are two bytes long, and the others are one.
fn statements(names: Str, program: Program) -> List<Text> {
  round_trip(program, Listing.new(Decoder.parse("0001xxxx xx T1 PC+1 -> PC\n{names}")))
}

test "on the Thrift-8, just the documented opcodes are written by name" {
  listing = Listing.new(thrift8.load())
  set = InstructionSet.new(listing)
  for opcode in 0..256 {
    first = Source.parse(disassemble([u8(opcode), 0xab], listing, set)).lines[0].text
    if listing.decoder.names.get(u8(opcode)) is some(name) {
      expect first == name.replace("n", "AB")
    } else {
      expect first.starts_with("?{hex.byte(u8(opcode))}")
    }
  }
}

test "a name is used for just the values with which it's unambiguous" {
  expect statements("name 10 RST n\nname 01 RST 08", [0x10, 0x07, 0x10, 0x08, 0x01])
    == ["RST 07", "?10 08", "?01"]
}

test "a name that would mean something else isn't used" {
  name = each("?02", "data 02", "name 02 X", "x:", "x: ?01", "x: data 01", "PUT n")
  expect statements("name 01 {name}", [1, 1, 2]) == ["?01", "?01", "?02"]
}

test "an odd name that does assemble is used" {
  name = each("EX AF,AF'", `SAY "`, `SAY "n"`, "ES: MOV", "?", "data", "in an_n")
  expect statements("name 01 {name}", [1, 1]) == [name, name]
}

test "an instruction that's cut short is data, even if a name looks like that" {
  expect statements("name 11 data n", [0x11, 0x10, 0x10]) == ["?11 10", "data 10"]
  expect statements("", []).is_empty()
}

test "the check at the end notices other bytes, and faults" {
  set = InstructionSet.new(Listing.new(thrift8.load()))
  expect assembles_to("JMP 01", [0x10, 1], set)
  expect not assembles_to(each("JMP 02", "JMP 01\nHALT", "", "JMP"), [0x10, 1], set)
}

// Few enough that names collide with each other, with labels and with the other statements.
const name_parts: List<Text> = [
  "n", "n", " n", " ", "LD", "x", ":", ",", "+", "'", "\"", "?", "00", "01", "0a", "data ", "name ",
  "#",
]

test "any program comes back from its disassembly, under any rows and names" {
  var rng = random.new(each(0..40))
  var lines = model.random_rows(edit rng).map(row => model.row_text(row))
  for opcode in 0..256 {
    name = List.filled_by(1 + rng.below(5), _ => name_parts[rng.below(name_parts.size)]).join("")
    if rng.below(3) > 0 and not name.cut('#').0.is_blank() {
      lines.push("name {hex.byte(u8(opcode))} {name}")
    }
  }

  listing = Listing.new(Decoder.parse(lines.join("\n")))
  for size in [1, 2, rng.below(256), 256] {
    _ = round_trip(
      List.filled_by(size, _ => u8(rng.below(if rng.below(3) == 0 { 2 } else { 256 }))),
      listing,
    )
  }
}
