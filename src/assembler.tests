import random
import ./decoders { set_of, thrift8_set }
import ./thrift8

fn bytes_of(text: Str) -> List<u8> { bytes_under(thrift8_set(), text) }

fn bytes_under(set: InstructionSet, text: Str) -> List<u8> {
  assemble(Source.parse(text), set).program
}

// The fault in a line that has a good one on each side.
fn problem_in(line: Str) -> Problem? {
  _ = bytes_of("top: ?20\n{line}\nend: ?00") catch fault {
    expect fault.line_number == 2
    return fault.problem
  }

  none
}

fn filler(size: Int) -> Text { "data \"{".".repeat(size)}\"" }

test "a label is the next byte's address, before or after its uses" {
  expect bytes_of("top: ?10 end\na:\n\nb: data \"\"\ndata top a b+10\nend:")
    == [0x10, 5, 0, 2, 0x12]
}

test "a label is defined just once" {
  expect problem_in("top:") == :defined_twice("top")
  expect problem_in(each("?10 ned", "data 00 ned+01")) == :undefined("ned")
}

test "an instruction is as long as its opcode" {
  expect problem_in("?35") == :wrong_length(0x35, 2, 1)
  expect problem_in("?34 00") == :wrong_length(0x34, 1, 2)
  expect problem_in("data 35") is none
}

test "a value is at most FF" {
  expect bytes_of("?20\nend: data end+FE") == [0x20, 0xff]
  expect problem_in("data end+FE") == :too_high("end", 0x100)
  expect bytes_of("?10 end\n{filler(254)}\nend:") fails source.Fault {
    line_number: 1,
    problem: :too_high("end", 0x100),
  }
}

test "a program is at most 256 bytes" {
  expect bytes_of("{filler(254)}\n?10 00\nend: data \"\"").size == 256
  expect bytes_of(filler(256)).size == 256
  expect bytes_of(filler(each(257, 100_000))) fails source.Fault {
    line_number: 1,
    problem: :too_long,
  }

  expect bytes_of("{filler(255)}\n?10 00\n?00") fails source.Fault {
    line_number: 2,
    problem: :too_long,
  }
}

test "a statement that means nothing gets a hint" {
  expect problem_in("Loop: ?00") == :bad_label("Loop")
  expect problem_in("ab:") == :bad_label("ab")
  expect problem_in("?10 1") == :bad_number
  expect problem_in(`data "open`) == :bad_data
  expect problem_in(each("name", "name 69", "name 6 X", "name 69 é", "name 69 # X")) == :bad_name
  expect problem_in(each("FLY", "a: b: ?00")) == :unknown_instruction
}

test "each of the Thrift-8's names gives its opcode" {
  set = thrift8_set()
  for opcode, name in thrift8.load().names {
    expected: List<u8> = if name.contains("n") { [opcode, 0xab] } else { [opcode] }
    expect bytes_under(set, name.replace("n", "aB")) == expected
  }
}

test "a value can stand beside a name's own punctuation" {
  expect bytes_of("LD A , [ t+X ]\nLD A,[t+01]\nLD A,[t+01+X]\nt:LD A,','\nn: JMP n")
    == [0x84, 6, 0x85, 7, 0x84, 7, 0x86, ',', 0x10, 8]
}

test "case, and the spaces between words, matter in a name" {
  expect problem_in(each("halt", "INCA", "IN C A", "INC A A", "JMP", "JMP 1", "JMP00", `JMP "a"`))
    == :unknown_instruction
  expect problem_in("JMP n") == :undefined("n")
  expect problem_in("LD A,[ned+X]") == :undefined("ned")
}

test "a name can be added anywhere, and for any opcode" {
  expect bytes_of("RZ x\nx: name 35 RZ n\nname 00 STOP\nSTOP\nHALT") == [0x35, 2, 0, 0]
  expect bytes_of("name 00 HALT\nname 00 HALT\nHALT") == [0]
  expect bytes_of("name 35 RZ\nRZ") fails source.Fault {
    line_number: 2,
    problem: :wrong_length(0x35, 2, 1),
  }
}

test "a name may have quotes, but a # ends it" {
  expect bytes_of("name 0D EX A,X' # it's\nEX A,X' # it's") == [0x0d]
  expect bytes_of("name 0D SAY '#'\nSAY '") == [0x0d]
}

test "an instruction fits just one opcode, whatever their lengths" {
  expect bytes_of("name 69 JMP 00\nJMP 01") == [0x10, 1]
  expect bytes_of("name 69 JMP 00\nJMP 00") fails source.Fault {
    line_number: 2,
    problem: :two_opcodes(0x10, 0x69),
  }
}

test "a word is a value only if it's a defined label" {
  expect bytes_of("name 69 JMP x\nJMP x") == [0x69]
  expect bytes_of("name 69 JMP x\nJMP x\nx:") fails source.Fault {
    line_number: 2,
    problem: :two_opcodes(0x10, 0x69),
  }
}

// Every opcode is four bytes long.
fn long_set() -> InstructionSet {
  rows = List.filled_by(3, i => "xxxxxxxx xx T{i + 1} PC+1 -> PC").join("\n")
  set_of("name 01 SUM n+n+n\n{rows}")
}

test "a plus may be the name's or a value's, so long as only one can be meant" {
  expect bytes_under(long_set(), "SUM a+01+02\na:") == [1, 4, 1, 2]
  expect bytes_under(long_set(), "SUM a+01+02+03\na:") == [1, 5, 2, 3]
  expect bytes_under(long_set(), "SUM a+01+a+02\na:") fails source.Fault {
    line_number: 1,
    problem: :two_readings(1),
  }
}

test "a name that fits in countless ways is refused at once" {
  expect bytes_of("name 10 {"n+".repeat(600)}\n{"a+01+".repeat(400)}\na:") fails source.Fault {
    line_number: 2,
    problem: :wrong_length(0x10, 2, 601),
  }
}

test "a name can't take the place of ?, data or a label, but can begin like them" {
  expect bytes_of("name 41 ?00\nname 10 data n\nname 42 x:\n?00\ndata 07\nx:") == [0, 7]
  expect bytes_of("name 41 ?A\nname 42 data\nname 49 X: name\n?A\ndata\nX: name")
    == [0x41, 0x42, 0x49]
}

// This covers what the claims leave out: reading the text, and matching the names.
test "a random program with a label on each line has the bytes that it was written from" {
  var rng = random.new(each(0..30))
  (names, set) = (thrift8.load().names, thrift8_set())
  opcodes = List.filled_by(1 + rng.below(120), _ => u8(rng.below(256)))
  var text = "", expected = List<u8>()
  for at, opcode in opcodes {
    target = rng.below(opcodes.size + 1)
    offset = u8(rng.below(16))
    value = "at{target} +{hex.byte(offset).lower_ascii()}"
    expected.push(opcode)
    var statement = "?{hex.byte(opcode)}"
    if set.facts[opcode].length == 2 {
      expected.push(u8(opcodes[..target].sum(earlier => set.facts[earlier].length) + offset))
      statement.add(" {value}")
    }

    if names.get(opcode) is some(name) { statement = name.replace("n", value) }
    text.add("at{at}:{["", " ", "\n", " # it's\n\t"][rng.below(4)]}{statement}\n")
  }

  expect bytes_under(set, "{text}at{opcodes.size}:") == expected
}
