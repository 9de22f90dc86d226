// Turns source into bytes. The first pass gives each line its address, and the second fills in the
// values that use labels.
import ./datapath { memory_size }
import ./emulator { Program }
import ./hex
import ./instruction_set { InstructionSet }
import ./names { Reading, choose }
import ./source { Line, Name, Problem, Source, Value }

const bytes_width = 7

// A line's part of the program, with a value for each byte. Only an instruction has an opcode.
pub data Placed { line: Line, address: Int, opcode: u8?, values: List<Value> }

pub data Layout { lines: List<Placed> = [], labels: Map<Text, Int> = Map(), size: Int = 0 }

pub data Assembly { layout: Layout, program: Program }

spec fn size_of(lines: [Placed]) -> Int { lines.sum(placed => placed.values.size) }

// It has the source's lines in order from 00, with no gaps, and each label is its line's address.
spec fn Layout.places(self, lines: [Line], set: InstructionSet) -> Bool {
  @lines.size == lines.size and @size == size_of(@lines) and every at, placed in @lines {
    placed.line == lines[at]
      and placed.address == size_of(@lines[..at])
      and placed.address + placed.values.size <= @size
      and placed.gives_its_statement(set)
      and if placed.line.label is some(label) { @labels.get(label) == placed.address }
  }
}

// Which opcode and values a name stands for is left to the tests.
spec fn Placed.gives_its_statement(self, set: InstructionSet) -> Bool {
  statement = @line.statement else return @values.size == 0
  match statement {
    :bytes(values) => @values == values
    :numbered(opcode, operands) => @is_whole(opcode, set) and @values[1..] == operands
    :named(_) => @opcode is some(opcode) and @is_whole(opcode, set)
  }
}

spec fn Placed.is_whole(self, opcode: u8, set: InstructionSet) -> Bool {
  @opcode == opcode
    and @values.size == set.facts[opcode].length
    and @values[0] == Value { offset: opcode }
}

// The sum is exact, so a value never wraps round.
spec fn stands_for(value: Value, byte: u8, labels: Map<Text, Int>) -> Bool {
  label = value.label else return byte == value.offset
  labels.get(label) is some(address) and byte == address + value.offset
}

spec fn Placed.is_in(self, program: [u8], labels: Map<Text, Int>) -> Bool {
  @address >= 0
    and @address + @values.size <= program.size
    and every at, value in @values { stands_for(value, program[@address + at], labels) }
}

pub fn assemble(source: Source, set: InstructionSet) -> Assembly {
  claim if succeeds { result.layout.places(source.lines, set) }

  // The program is just the lines' bytes, and each is where the layout and its labels say.
  claim if succeeds {
    result.program.size == result.layout.size
      and every placed in result.layout.lines { placed.is_in(result.program, result.layout.labels) }
  }

  // Each instruction is as long as the opcode that's loaded at its address.
  claim if succeeds {
    every at, line in source.lines {
      if line.statement is some(statement) and statement is not :bytes(_) {
        size_of(result.layout.lines[..at + 1]) - size_of(result.layout.lines[..at])
          == set.facts[result.program[size_of(result.layout.lines[..at])]].length
      }
    }
  }

  layout = lay_out(source, set) catch fault {
    // Such a source may not have been read to its end, and so may only seem to lack a definition.
    if source.is_too_long() and fault.problem != :too_long {
      fail source.lines[source.lines.size - 1].fault(:too_long)
    }

    fail fault
  }

  var program = List<u8>()
  for at, placed in layout.lines {
    invariant program.size == size_of(layout.lines[..at])

    for value in placed.values {
      program.push(resolve(value, layout.labels) catch problem { fail placed.line.fault(problem) })
    }
  }

  Assembly { layout, program }
}

fn lay_out(source: Source, set: InstructionSet) -> Layout {
  claim if succeeds {
    result.places(source.lines, set) and result.size <= memory_size
  }

  names = set.names + source.names
  var layout = Layout {}
  for line in source.lines {
    placed = place(line, layout.size, names, source.labels, set) catch problem {
      fail line.fault(problem)
    }

    if line.label is some(label) {
      if layout.labels.has(label) { fail line.fault(:defined_twice(label)) }
      layout.labels[label] = layout.size
    }

    layout.size += placed.values.size
    if layout.size > memory_size { fail line.fault(:too_long) }
    layout.lines.push(placed)
  }

  layout
}

// What one line gives, where these names and labels are defined.
pub fn place(
  line: Line,
  address: Int,
  names: [Name],
  labels: Set<Text>,
  set: InstructionSet,
) -> Placed {
  claim if succeeds {
    result.line == line and result.address == address and result.gives_its_statement(set)
  }

  statement = line.statement else return Placed { line, address, opcode: none, values: [] }
  Reading { opcode, operands } = match statement {
    :bytes(values) => return Placed { line, address, opcode: none, values }
    :numbered(number, values) => Reading { opcode: number, operands: values }
    :named(words) => choose(words, names, labels, set)
  }

  (length, given) = (set.facts[opcode].length, 1 + operands.size)
  if given != length { fail Problem.wrong_length(opcode, length, given) }
  Placed { line, address, opcode, values: [Value { offset: opcode }] + operands }
}

fn resolve(value: Value, labels: Map<Text, Int>) -> u8 {
  label = value.label else return value.offset
  address = labels.get(label) else fail Problem.undefined(label)
  total = address + value.offset
  u8.of(total) else fail Problem.too_high(label, total)
}

// The program as `run` reads it, with a line for each line of source that gives bytes.
pub fn Assembly.hex_text(self) -> Text {
  var text = ""
  for Placed { line, address, values, .. } in @layout.lines {
    if values.is_empty() { continue }
    bytes = hex.spaced(@program[address..address + values.size])
    text.add("{bytes.pad_end(bytes_width)} # {hex.byte(u8(address))}  {line.text}\n")
  }

  text
}
