// Reads a program's bytes, raw or as hex. The input may be endless, so each reader stops as soon as
// it has more than the memory holds.
import io
import ./datapath { memory_size }
import ./emulator { Program, too_long_message }
import ./hex
import ./line_endings { LineReader }

pub type Problem = bad_hex(line_number: Int) | too_long

pub fn Problem.message(self) -> Text {
  match self {
    :bad_hex(number) => "line {number} of the program: expected bytes of two hex digits each"
    :too_long => too_long_message
  }
}

pub fn read_binary(take input: io.Reader) -> Program {
  _ = input.fill(memory_size + 1)
  as_program(input.buffered())
}

pub fn read_hex(take input: io.Reader) -> Program {
  var lines = LineReader.new(input), bytes = List<u8>(), line_number = 0
  while bytes.size <= memory_size and lines.read_line() is some(line) {
    line_number += 1
    more = hex.parse_line(line) else fail Problem.bad_hex(line_number)
    bytes.extend(more)
  }

  as_program(bytes)
}

fn as_program(take bytes: List<u8>) -> Program { Program.of(bytes) else fail Problem.too_long }
