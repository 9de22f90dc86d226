import random
import ./decoders
import ./model

test "rows, names, comments and blank lines" {
  decoder =
    Decoder.parse("# a comment\n\n10xxxxx1  1x  T3  mem -> right->result  # why\nname 8f LD  A,n")
  pattern = Pattern { mask: 0b1100_0001, bits: 0b1000_0001, zero: true }
  expect decoder.rows
    == [Row { pattern, step: 3, wires: Wires.of([:memory_to_right, :pass_right]) }]
  expect decoder.origins == [Origin { line_number: 3, text: "10xxxxx1 1x T3 mem -> right->result" }]
  expect decoder.names == Map.of_pairs([(0x8f, "LD A,n")])
}

test "every wire can be written" {
  for wire in Wire.all {
    decoder = Decoder.parse("xxxxxxxx x0 T7 {wire.source} -> {wire.destination}")
    expect decoder.rows == [
      Row { pattern: Pattern { mask: 0, bits: 0, carry: false }, step: 7, wires: Wires.of([wire]) },
    ]
  }
}

test "any row reads back as it was written" {
  var rng = random.new(each(0..20))
  var rows = model.random_rows(edit rng)
  text = decoders.rows_text(rows)
  for edit row in rows { row.pattern.bits &= row.pattern.mask }
  expect Decoder.parse(text).rows == rows
}

fn problem_in(line: Str) -> Problem? {
  _ = Decoder.parse("name 00 HLT\n{line}") catch e {
    expect e.line_number == 2
    return e.problem
  }

  none
}

test "a bad line is refused, with its number" {
  expect problem_in(each("xxxxxxx", "xxxxxxxxx", "xxxxxxx2 xx T1 A -> left")) == :bad_pattern
  expect problem_in(each("xxxxxxxx", "xxxxxxxx T1 A -> left")) == :bad_flags
  expect problem_in("xxxxxxxx xx {each("", "T0", "T8", "T11")}") == :bad_step
  expect problem_in("xxxxxxxx xx T1 {each("", "A", "A ->", "-> left")}") == :bad_transfer
  expect problem_in("xxxxxxxx xx T1 {each("A -> X", "A -> left -> A")}") == :unknown_wire
  expect problem_in(each("name", "name 01", "name 1 NOP", "name 01 é")) == :bad_name
  expect problem_in("name 00 STOP") == :named_twice
}

test "damaged text is read or refused, and never panics" (position: u8, symbol: Char?) {
  text = "name 86 LD A,n\n10xxxxx1 1x T3 mem -> right -> result\n"
  at = Int(position) % text.size
  damaged = if symbol is some(c) { "{text[..at]}{c}{text[at + 1..]}" } else { "{text[..at]}" }
  _ = Decoder.parse(damaged) catch e { expect 1 <= e.line_number <= 3 }
}
