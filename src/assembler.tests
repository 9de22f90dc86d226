import ./listing { Listing }
import ./thrift8

const thrift8_set = InstructionSet.new(Listing.new(thrift8.load()))

fn bytes_of(text: Str, set: InstructionSet = thrift8_set) -> List<u8> {
  assemble(Source.parse(text), set).program
}

// The fault in a line that has a good one on each side.
fn problem_in(line: Str) -> Problem? {
  _ = bytes_of("top: ?20\n{line}\nend: ?00") catch fault {
    expect fault.line_number == 2
    return fault.problem
  }

  none
}

fn filler(size: Int) -> Text { "data \"{".".repeat(size)}\"" }

test "a label is the next byte's address, before or after its uses" {
  expect bytes_of("top: ?10 end\na:\n\nb: data \"\"\ndata top a b+10\nend:")
    == [0x10, 5, 0, 2, 0x12]
}

test "a label is defined just once" {
  expect problem_in("top:") == :defined_twice("top")
  expect problem_in(each("?10 ned", "data 00 ned+01")) == :undefined("ned")
}

test "an instruction is as long as its opcode" {
  expect problem_in("?35") == :wrong_length(0x35, 2, 1)
  expect problem_in("?34 00") == :wrong_length(0x34, 1, 2)
  expect problem_in("data 35") is none
}

test "a value is at most FF" {
  expect bytes_of("?20\nend: data end+FE") == [0x20, 0xff]
  expect problem_in("data end+FE") == :too_high("end", 0x100)
  expect bytes_of("?10 end\n{filler(254)}\nend:") fails source.Fault {
    line_number: 1,
    problem: :too_high("end", 0x100),
  }
}

test "a program is at most 256 bytes" {
  expect bytes_of("{filler(254)}\n?10 00\nend: data \"\"").size == 256
  expect bytes_of("{filler(255)}\n?10 00\n?00") fails source.Fault {
    line_number: 2,
    problem: :too_long,
  }
}

test "a statement that means nothing gets a hint" {
  expect problem_in("Loop: ?00") == :bad_label("Loop")
  expect problem_in("ab:") == :bad_label("ab")
  expect problem_in("?10 1") == :bad_number
  expect problem_in(`data "open`) == :bad_data
  expect problem_in(each("FLY", "a: b: ?00")) == :unknown_instruction
}
