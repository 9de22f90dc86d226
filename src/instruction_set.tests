import random
import ./decoder { Decoder }
import ./model
import ./reader
import ./thrift8

fn lengths_of(text: Str) -> List<Length> {
  InstructionSet.new(Listing.new(Decoder.parse(text))).lengths
}

test "lengths on the Thrift-8" {
  lengths = lengths_of(thrift8.text())
  expect lengths[0x34] == 1                         // RET reads the next byte, but ignores it.
  expect lengths[0x10] == 2                         // JMP never steps over its second byte.
  expect lengths[0x35] == 2                         // This skips a byte, unless it returns.
  expect lengths[0x3d] == 2 and lengths[0xd7] == 1  // A hang has no bytes and no effect.
  for opcode, name in thrift8.load().names {
    expect (name, lengths[opcode]) == (name, 1 + name.count("n"))
  }
}

test "an opcode that reads n without stepping over it is two bytes long" {
  expect lengths_of("xxxxxxx1 11 T1 PC -> addr\nxxxxxxxx xx T1 mem -> right -> result -> out")[..2]
    == [1, 2]
}

test "an opcode can be eight bytes long" {
  expect lengths_of(List.filled_by(7, i => "xxxxxxxx x1 T{i + 1} PC+1 -> PC").join("\n"))[0] == 8
}

// Follows the rule, with just the text that `explain` prints.
fn explained_length(explanation: Str) -> Int {
  var length = 1
  for line in explanation.cut_text("\n\n").0.lines() {
    (timing, some(effect)) = line.cut_text(": ") else continue
    if timing.cut_text(" steps, ").1 is some(bytes) {
      length = max(length, reader.leading_number(bytes))
    }

    if effect.replace("no effect", "").replace("new ", "").contains("n") { length = max(length, 2) }
  }

  length
}

test "under any rows, an opcode is as long as its explanation says" {
  var rng = random.new(each(0..20))
  text = model.random_rows(edit rng).map(row => model.row_text(row)).join("\n")
  listing = Listing.new(Decoder.parse(text))
  for opcode, length in InstructionSet.new(listing).lengths {
    explanation = listing.explain(u8(opcode))
    expect (explanation, length) == (explanation, explained_length(explanation))
  }
}

fn jumps_of(text: Str) -> List<Int> {
  set = InstructionSet.new(Listing.new(Decoder.parse(text)))
  List.filled_by(256, opcode => opcode).filter(opcode => set.is_jump[opcode])
}

test "jumps on the Thrift-8" {
  jumps = jumps_of(thrift8.text())
  expect [0x10, 0x11, 0x12, 0x14, 0x18, 0x38].all(documented => jumps.has(documented))
  expect [0x1c, 0x30, 0x39].all(accident => jumps.has(accident))
  expect not jumps.has(0x34) and not jumps.has(0x35)  // These return.
  expect not jumps.has(0x15)                          // Its two conditions veto each other.
}

test "a jump sets PC to plain n for some flags, whatever else it does" {
  rows = """
    00000xxx xx T1 PC -> addr
    00000xxx xx T1 mem -> right
    00000000 10 T1 right -> result -> PC
    00000000 0x T1 T1 -> next
    00000001 xx T1 right -> result -> PC
    00000001 xx T1 result -> A
    00000001 xx T1 0 -> clock
    00000010 xx T1 right+1 -> result -> PC
    00000011 xx T1 X -> left
    00000011 xx T1 left+right -> result -> PC
    00000100 xx T1 right -> result -> W
    00000100 xx T2 W -> addr
    00000100 xx T2 mem -> right -> result -> PC
    00000101 xx T1 right -> result -> PC
    00000101 xx T2 T2 -> next
    name 02 JMP n
    """
  expect jumps_of(rows) == [0, 1]
}

// Follows the rule, with just the text that `explain` prints. Places may share an assignment.
fn is_explained_as_jump(explanation: Str) -> Bool {
  explanation.cut_text("\n\n").0.lines().any(line => {
    (_, some(effect)) = line.cut_text(": ") else return false
    effect.split_text("; ").any(assignment => {
      assignment.ends_with(" = n") and assignment.split_text(" = ").has("PC")
    })
  })
}

test "under any rows, an opcode is a jump just if its explanation says so" {
  var rng = random.new(each(0..20))
  rows = model.random_rows(edit rng, rng.below(60)).map(row => model.row_text(row))
  listing = Listing.new(Decoder.parse("{model.jump_rows}\n{rows.join("\n")}"))
  for opcode, is_jump in InstructionSet.new(listing).is_jump {
    explanation = listing.explain(u8(opcode))
    expect (explanation, is_jump) == (explanation, is_explained_as_jump(explanation))
  }
}
