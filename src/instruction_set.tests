import random
import ./datapath { Machine, Registers }
import ./decoders { jump_rows, listing_of, random_rows_text, set_of }
import ./model
import ./reader
import ./rows { Flags, Row }
import ./thrift8

fn lengths_of(text: Str) -> List<Length> { set_of(text).facts.map(facts => facts.length) }

test "lengths on the Thrift-8" {
  lengths = lengths_of(thrift8.text())
  expect lengths[0x34] == 1                         // RET reads the next byte, but ignores it.
  expect lengths[0x10] == 2                         // JMP never steps over its second byte.
  expect lengths[0x35] == 2                         // This skips a byte, unless it returns.
  expect lengths[0x3d] == 2 and lengths[0xd7] == 1  // A hang has no bytes and no effect.
  for opcode, name in thrift8.load().names {
    expect (name, lengths[opcode]) == (name, 1 + name.count("n"))
  }
}

test "an opcode that reads n without stepping over it is one byte long, unless it always halts" {
  peek = "xxxxxxx1 11 T1 PC -> addr\nxxxxxxxx xx T1 mem -> right -> result -> out"
  expect lengths_of(peek)[..2] == [1, 1]
  expect lengths_of("{peek}\nxxxxxxxx xx T1 0 -> clock")[..2] == [1, 2]
}

test "a jump is two bytes long, even if it may go on to its second" {
  expect lengths_of(jump_rows)[..2] == [2, 1]
}

test "an opcode can be eight bytes long" {
  expect lengths_of(List.filled_by(7, i => "xxxxxxxx xx T{i + 1} PC+1 -> PC").join("\n"))[0] == 8
}

// Follows the rule, with just the text that `explain` prints.
fn explained_length(explanation: Str, is_jump: Bool) -> Int {
  summaries = reader.summaries_in(explanation)
  var most = 1
  for summary in summaries {
    if summary.bytes is some(bytes) { most = max(most, bytes) }
    if summary.mentions_n() { most = max(most, 2) }
  }

  fewest = summaries.filter_map(summary => summary.bytes_to_next_fetch()).min()
  max(fewest else most, if is_jump { 2 } else { 1 })
}

test "under any rows, an opcode is as long as its explanation says" {
  var rng = random.new(each(0..20))
  listing = listing_of(random_rows_text(edit rng))
  for opcode, OpcodeFacts { length, is_jump, .. } in InstructionSet.new(listing).facts {
    explanation = listing.explain(u8(opcode))
    expect (explanation, length) == (explanation, explained_length(explanation, is_jump))
  }
}

// Each row is for half of the opcodes, and its transfer is one of these.
fn listing_from(edit rng: random.Rng, transfers: [Text]) -> Listing {
  lines = List.filled_by(20, _ => {
    bit = rng.below(8)
    pattern = "{"x".repeat(bit)}{rng.below(2)}{"x".repeat(7 - bit)}"
    flags = ["xx", "xx", "0x", "1x", "x0", "x1"][rng.below(6)]
    "{pattern} {flags} T{1 + rng.below(7)} {transfers[rng.below(transfers.size)]}"
  })

  listing_of(lines.join("\n"))
}

test "an opcode that can't jump ends at the nearest byte that a run may fetch next" {
  var rng = random.new(each(0..10))
  listing = listing_from(edit rng, [
    "PC+1 -> PC",
    "PC+1 -> PC",
    "PC -> addr",
    "mem -> right -> result -> A",
    "T0 -> next",
    "0 -> clock",
  ])
  var machine = model.random_machine(edit rng)
  machine.registers.pc = 0
  for opcode, OpcodeFacts { length, .. } in InstructionSet.new(listing).facts {
    var fetched = List<Int>()
    for flags in 0..4 {
      machine.registers.flags = Flags { zero: flags >= 2, carry: flags % 2 == 1 }
      (fate, after, _) = model.seen_after(listing.decoder.rows, u8(opcode), machine)
      if fate is :fetches { fetched.push(after.registers.pc) }
    }

    if fetched.min() is some(nearest) { expect (opcode, length) == (opcode, nearest) }
  }
}

fn jumps_of(text: Str) -> List<Int> {
  set = set_of(text)
  List.filled_by(256, opcode => opcode).filter(opcode => set.facts[opcode].is_jump)
}

test "jumps on the Thrift-8" {
  jumps = jumps_of(thrift8.text())
  expect [0x10, 0x11, 0x12, 0x14, 0x18, 0x38].all(documented => jumps.has(documented))
  expect [0x1c, 0x30, 0x39].all(accident => jumps.has(accident))
  expect not jumps.has(0x34) and not jumps.has(0x35)  // These return.
  expect not jumps.has(0x15)                          // Its two conditions veto each other.
}

test "a jump sets PC to plain n for some flags, whatever else it does" {
  rows = """
    00000xxx xx T1 PC -> addr
    00000xxx xx T1 mem -> right
    00000000 10 T1 right -> result -> PC
    00000000 0x T1 T1 -> next
    00000001 xx T1 right -> result -> PC
    00000001 xx T1 result -> A
    00000001 xx T1 0 -> clock
    00000010 xx T1 right+1 -> result -> PC
    00000011 xx T1 X -> left
    00000011 xx T1 left+right -> result -> PC
    00000100 xx T1 right -> result -> W
    00000100 xx T2 W -> addr
    00000100 xx T2 mem -> right -> result -> PC
    00000101 xx T1 right -> result -> PC
    00000101 xx T2 T2 -> next
    name 02 JMP n
    """
  expect jumps_of(rows) == [0, 1]
}

// Whether the text that `explain` prints has PC = n, or that but for one store.
fn is_explained_as_jump(explanation: Str) -> Bool {
  reader.summaries_in(explanation).any(summary => {
    pc = summary.new_pc() else return false
    pc == "n" or (pc.ends_with(" : n") and (pc.contains("(PC+1) ==") or pc.contains("== (PC+1)")))
  })
}

test "under any rows, an opcode is a jump just if its explanation says so" {
  var rng = random.new(each(0..20))
  listing = listing_of(jump_rows + random_rows_text(edit rng, rng.below(60)))
  for opcode, OpcodeFacts { is_jump, .. } in InstructionSet.new(listing).facts {
    explanation = listing.explain(u8(opcode))
    expect (explanation, is_jump) == (explanation, is_explained_as_jump(explanation))
  }
}

// Each is the transfers of one step. Some store, and some bring a byte to W. None can disguise n,
// as in n & ((n & FE)+1), since a jump goes by how its effect is written.
const steps_before_a_jump: List<List<Text>> = [
  ["S-1 -> S"],
  ["S -> addr", "PC -> right", "right+1 -> result -> mem"],
  ["S -> addr", "W -> right -> result -> mem"],
  ["X -> addr", "A -> left -> result -> mem"],
  ["PC -> addr", "A -> left -> result -> mem"],
  ["PC -> addr", "mem -> right -> result -> W"],
  ["PC -> addr", "W -> right", "mem -> right -> result -> W"],
  ["S -> addr", "mem -> right -> result -> W"],
  ["W -> right", "right+1 -> result -> W"],
]

// PC is far from S and X, so no store lands on n by chance. The stores may hit each other.
fn machine_with_n_at_41(edit rng: random.Rng) -> Machine {
  var machine = model.random_machine(edit rng)
  machine.registers = Registers {
    ..machine.registers,
    x: u8(0x80 - rng.below(4)),
    s: 0x80,
    pc: 0x40,
  }

  machine
}

fn goes_to_n(rows: [Row], opcode: u8, machines: [Machine]) -> Bool {
  own_rows = rows.filter(row => row.pattern.bits == opcode)
  machines.all(machine => {
    model.seen_after(own_rows, opcode, machine).1.registers.pc == machine.memory[0x41]
  })
}

test "whatever an opcode stores first, it's a jump just if it goes to n where no store hits n" {
  var rng = random.new(each(0..8)), lines = List<Text>()
  for opcode in 0..256 {
    steps = List.filled_by(6, _ => steps_before_a_jump[rng.below(steps_before_a_jump.size)])
    for at, transfers in steps + [["W -> right -> result -> PC"]] {
      for transfer in transfers {
        lines.push("{opcode.to_radix(2, 8)} xx T{at + 1} {transfer}")
      }
    }
  }

  listing = listing_of(lines.join("\n"))
  machines = List.filled_by(60, _ => machine_with_n_at_41(edit rng))
  for opcode, OpcodeFacts { is_jump, .. } in InstructionSet.new(listing).facts {
    explanation = listing.explain(u8(opcode))
    expect (explanation, is_jump)
      == (explanation, goes_to_n(listing.decoder.rows, u8(opcode), machines))
  }
}
