// Turns source into bytes. The first pass gives each line its address, and the second fills in the
// values that use labels.
import ./datapath { memory_size }
import ./emulator { Program }
import ./hex
import ./instruction_set { InstructionSet }
import ./names { Reading, choose }
import ./source { Line, Name, Problem, Source, Value }

const bytes_width = 7

// A line's part of the program, with a value for each byte. Only an instruction has an opcode.
pub data Placed { line: Line, address: Int, opcode: u8?, values: List<Value> }

pub data Layout { lines: List<Placed> = [], labels: Map<Text, Int> = Map(), size: Int = 0 }

pub data Assembly { layout: Layout, program: Program }

pub fn assemble(source: Source, set: InstructionSet) -> Assembly {
  layout = lay_out(source, set) catch fault {
    // Such a source may not have been read to its end, and so may only seem to lack a definition.
    if source.is_too_long() and fault.problem != :too_long {
      fail source.lines[source.lines.size - 1].fault(:too_long)
    }

    fail fault
  }

  var program = List<u8>()
  for placed in layout.lines {
    for value in placed.values {
      program.push(resolve(value, layout.labels) catch problem { fail placed.line.fault(problem) })
    }
  }

  Assembly { layout, program }
}

fn lay_out(source: Source, set: InstructionSet) -> Layout {
  names = set.names + source.names
  var layout = Layout {}
  for line in source.lines {
    placed = place(line, layout.size, names, source.labels, set) catch problem {
      fail line.fault(problem)
    }

    if line.label is some(label) {
      if layout.labels.has(label) { fail line.fault(:defined_twice(label)) }
      layout.labels[label] = layout.size
    }

    layout.size += placed.values.size
    if layout.size > memory_size { fail line.fault(:too_long) }
    layout.lines.push(placed)
  }

  layout
}

fn place(
  line: Line,
  address: Int,
  names: [Name],
  labels: Set<Text>,
  set: InstructionSet,
) -> Placed {
  statement = line.statement else return Placed { line, address, opcode: none, values: [] }
  Reading { opcode, operands } = match statement {
    :bytes(values) => return Placed { line, address, opcode: none, values }
    :numbered(number, values) => Reading { opcode: number, operands: values }
    :named(words) => choose(words, names, labels, set)
  }

  (length, given) = (set.lengths[opcode], 1 + operands.size)
  if given != length { fail Problem.wrong_length(opcode, length, given) }
  Placed { line, address, opcode, values: [Value { offset: opcode }] + operands }
}

fn resolve(value: Value, labels: Map<Text, Int>) -> u8 {
  label = value.label else return value.offset
  address = labels.get(label) else fail Problem.undefined(label)
  total = address + value.offset
  u8.of(total) else fail Problem.too_high(label, total)
}

// The program as `run` reads it, with a line for each line of source that gives bytes.
pub fn Assembly.hex_text(self) -> Text {
  var text = ""
  for Placed { line, address, values, .. } in @layout.lines {
    if values.is_empty() { continue }
    bytes = hex.spaced(@program[address..address + values.size])
    text.add("{bytes.pad_end(bytes_width)} # {hex.byte(u8(address))}  {line.text}\n")
  }

  text
}
