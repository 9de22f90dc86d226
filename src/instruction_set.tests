import random
import ./decoder { Decoder }
import ./model
import ./reader
import ./thrift8

fn lengths_of(text: Str) -> List<Length> {
  InstructionSet.new(Listing.new(Decoder.parse(text))).lengths
}

test "lengths on the Thrift-8" {
  lengths = lengths_of(thrift8.text())
  expect lengths[0x34] == 1                         // RET reads the next byte, but ignores it.
  expect lengths[0x10] == 2                         // JMP never steps over its second byte.
  expect lengths[0x35] == 2                         // This skips a byte, unless it returns.
  expect lengths[0x3d] == 2 and lengths[0xd7] == 1  // A hang has no bytes and no effect.
  for opcode, name in thrift8.load().names {
    expect (name, lengths[opcode]) == (name, 1 + name.count("n"))
  }
}

test "an opcode that reads n without stepping over it is two bytes long" {
  expect lengths_of("xxxxxxx1 11 T1 PC -> addr\nxxxxxxxx xx T1 mem -> right -> result -> out")[..2]
    == [1, 2]
}

test "an opcode can be eight bytes long" {
  expect lengths_of(List.filled_by(7, i => "xxxxxxxx x1 T{i + 1} PC+1 -> PC").join("\n"))[0] == 8
}

// Follows the rule, with just the text that `explain` prints.
fn explained_length(explanation: Str) -> Int {
  var length = 1
  for line in explanation.cut_text("\n\n").0.lines() {
    (timing, some(effect)) = line.cut_text(": ") else continue
    if timing.cut_text(" steps, ").1 is some(bytes) {
      length = max(length, reader.leading_number(bytes))
    }

    if effect.replace("no effect", "").replace("new ", "").contains("n") { length = max(length, 2) }
  }

  length
}

test "under any rows, an opcode is as long as its explanation says" {
  var rng = random.new(each(0..20))
  text = model.random_rows(edit rng).map(row => model.row_text(row)).join("\n")
  listing = Listing.new(Decoder.parse(text))
  for opcode, length in InstructionSet.new(listing).lengths {
    explanation = listing.explain(u8(opcode))
    expect (explanation, length) == (explanation, explained_length(explanation))
  }
}
