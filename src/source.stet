// Reads a program's source into labels and statements.
import io
import ./datapath { memory_size }
import ./emulator { too_long_message }
import ./hex
import ./line_endings { LineReader }
import ./tokens

// A label's address plus the offset, or with no label, just the offset.
pub data Value { label: Text? = none, offset: u8 = 0 }

pub type Statement =
  | numbered(opcode: u8, operands: List<Value>)
  | bytes(List<Value>)
  | named(tokens: List<Text>)  // What this means depends on names and labels that may come later.

pub data Name { opcode: u8, tokens: List<Text> }

// The text has no comment and no outer spaces.
pub data Line { number: Int, text: Text, label: Text?, statement: Statement? }

// Blank lines aren't kept. A `name` goes in `names`, and leaves its line with no statement.
pub type Source {
  pub readonly lines: List<Line> = [],
  pub readonly labels: Set<Text> = Set(),
  pub readonly names: List<Name> = [],
  line_count: Int = 0,
  lines_with_bytes: Int = 0,
}

pub type Problem =
  | not_utf8
  | bad_label(Text)
  | bad_number
  | bad_data
  | bad_name
  | unknown_instruction
  | two_opcodes(u8, u8)
  | two_readings(opcode: u8)
  | defined_twice(label: Text)
  | undefined(label: Text)
  | too_high(label: Text, total: Int)
  | wrong_length(opcode: u8, length: Int, given: Int)
  | too_long

pub data Fault { line_number: Int, problem: Problem }

pub fn Line.fault(self, take problem: Problem) -> Fault { Fault { line_number: @number, problem } }

pub fn Problem.message(self) -> Text {
  match self {
    :not_utf8 => "the line isn't UTF-8"
    :bad_label(word) => {
      "{word} isn't a label, which has lower-case letters, digits and _, begins with a letter, and isn't two hex digits"
    }
    :bad_number => "expected ?, two hex digits, and values that are separated by spaces"
    :bad_data => "expected values or double-quoted text after data, separated by spaces"
    :bad_name => "expected two hex digits and a name in printable ASCII"
    :unknown_instruction => "the instruction fits no opcode's name"
    :two_opcodes(one, other) => "the instruction fits both {hex.byte(one)} and {hex.byte(other)}"
    :two_readings(opcode) => "the instruction fits {hex.byte(opcode)} with different values"
    :defined_twice(label) => "the label {label} is already defined"
    :undefined(label) => "the label {label} isn't defined"
    :too_high(label, total) =>
      "the value with {label} is {total.hex(3).upper_ascii()}, which is above FF"
    :wrong_length(opcode, length, given) => {
      "opcode {hex.byte(opcode)} is {length.with_noun("byte", "bytes")} long, but the instruction gives {given}"
    }
    :too_long => too_long_message
  }
}

fn Source.new() -> Source { Source {} }

pub fn Source.parse(text: Str) -> Source {
  var source = Source.new()
  for line in line_endings.split(text) { source.add_line(line) }
  source
}

// The input may be endless, so this stops as soon as it's too long.
pub fn Source.read(take input: io.Reader) -> Source {
  var lines = LineReader.new(input), source = Source.new()
  while not source.is_too_long() and lines.read_line() is some(line) { source.add_line(line) }
  source
}

fn Source.add_line(edit self, raw: [u8]) {
  @line_count += 1
  decoded = raw.utf8_lossy()
  spaced = tokens.with_spaces(decoded)
  code = spaced.join("")

  // Only a comment may have bytes that aren't UTF-8. Decoding replaces such bytes, so the code
  // before the comment differs from the raw line just if it had some.
  if not raw.starts_with(code) { fail Fault { line_number: @line_count, problem: :not_utf8 } }
  if code.trim().is_empty() { return }

  (label, words) = split_label(tokens.without_spaces(spaced))
  if label is some(defined) { @labels.add(defined) }
  name = parse_name(words)
  statement = if name is none { parse_statement(words) } else { none }
  if statement is not none and statement != :bytes([]) { @lines_with_bytes += 1 }
  if name is some(added) { @names.push(added) }
  @lines.push(Line { number: @line_count, text: code.trim(), label, statement })
}

// Whether it can't fit in the memory, whatever its statements mean and whatever lines follow.
pub fn Source.is_too_long(self) -> Bool { @lines_with_bytes > memory_size }

fn split_label(words: [Text]) -> (Text?, List<Text>) {
  if words is [first, ":", ..] and is_label(first) {
    (first, copy words[2..])
  } else {
    (none, copy words)
  }
}

pub fn is_label(word: Str) -> Bool {
  word.bytes is ['a'..='z', ..]
    and word.bytes.all(byte => byte is 'a'..='z' | '0'..='9' | '_')
    and hex.parse_byte(word) is none
}

fn parse_name(words: [Text]) -> Name? {
  ["name", digits, _, ..] = words else return none
  name = before_quoted_comment(words[2..])
  if not name.all(word => word.bytes.all(byte => byte is ' '..='~')) { return none }
  Name { opcode: try hex.parse_byte(digits), tokens: name }
}

// As in a decoder, a # ends a name even between quotes. What's left of that quotation isn't closed,
// so it may be several tokens.
fn before_quoted_comment(words: [Text]) -> List<Text> {
  at = words.find_where(word => word.has('#')) else return copy words
  copy words[..at] + tokens.split(words[at].cut('#').0)
}

// No name can get in the way of `?` or `data`, which is why any program can be disassembled.
fn parse_statement(words: [Text]) -> Statement? {
  if words.is_empty() { return none }
  if words is ["?", digits, ..]
      and hex.parse_byte(digits) is some(opcode)
      and parse_values(words[2..], allows_text: false) is some(operands) {
    return :numbered(opcode, operands)
  }

  if words is ["data", _, ..] and parse_values(words[1..], allows_text: true) is some(values) {
    return :bytes(values)
  }

  :named(copy words)
}

// Guesses what was meant by a statement that fits no name.
pub fn misfit(words: [Text]) -> Problem {
  match words {
    [word, ":", ..] if not is_label(word) => :bad_label(word)
    ["?", ..] => :bad_number
    ["data", ..] => :bad_data
    ["name", ..] => :bad_name
    else => :unknown_instruction
  }
}

fn parse_values(words: [Text], allows_text: Bool) -> List<Value>? {
  var values = List<Value>(), at = 0
  while at < words.size {
    if allows_text and tokens.quoted_text(words[at]) is some(text) {
      // This much is enough to get a long text refused, and a Value takes far more room than a
      // byte.
      for byte in text.bytes.first_items(memory_size + 1) { values.push(Value { offset: byte }) }
      at += 1
    } else {
      (value, size) = try values_at(words[at..]).last()
      values.push(value)
      at += size
    }
  }

  values
}

// Each value that these tokens begin with, and how many of them it takes. The longest is last.
pub fn values_at(words: [Text]) -> List<(Value, Int)> {
  first = words.first() else return []
  if (hex.parse_byte(first) else tokens.character(first)) is some(offset) {
    return [(Value { offset }, 1)]
  }

  if not is_label(first) { return [] }
  var values: List<(Value, Int)> = [(Value { label: first }, 1)]
  if words is [_, "+", digits, ..] and hex.parse_byte(digits) is some(offset) {
    values.push((Value { label: first, offset }, 3))
  }

  values
}
