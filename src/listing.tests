import random
import ./datapath { Machine }
import ./decoders { listing_of, names_text, random_rows_text, thrift8_listing }
import ./model { Model, seen_after }
import ./reader
import ./rows { Row }
import ./thrift8

fn entry_lines(opcode: u8) -> List<Text> {
  thrift8_listing().entry(opcode).lines().map(line => "{line}")
}

test "a duplicate's entry names its original, and compares their timing" {
  expect entry_lines(0x05) == [
    "05  duplicate of TEST A (61), 1 step faster",
    "    2 steps, 1 byte: Z = (A == 0)",
    "      T1  A -> A, Z; T0 -> next",
  ]
  expect entry_lines(0x0d)[0] == "0D  duplicate of LD X,A (09), with the same timing"
  expect entry_lines(0x30)[0] == "30  duplicate of JMP n (10), 4 steps slower"
  expect entry_lines(0x31)[0] == "31  duplicate of JZ n (11), with different timing"
}

test "an opcode that only sometimes hangs has both ways listed" {
  expect entry_lines(0x3d) == [
    "3D  hang if Z=1, from rows of JZ n (11) + RET (34) + CALL n (38)",
    "    if Z=0, 2 steps, 2 bytes: no effect",
    "      T1  [PC] -> W; PC+1 -> PC; T0 & T3 & T5 = T0 -> next",
    "    if Z=1, repeats T1 for ever",
    "      T1  [PC] -> W; PC+1 -> PC; T3 & T5 = T1 -> next",
  ]
}

test "a hybrid's entry names the opcodes that it mixes" {
  expect entry_lines(0x8e) == [
    "8E  hybrid, from rows of LD A,n (86) + LD X,n (8A)",
    "    3 steps, 2 bytes: A = X = n; Z = (new A == 0)",
    "      T1  [PC] -> W; PC+1 -> PC; T6 -> next",
    "      T6  W -> A, X, Z; T0 -> next",
  ]
  expect entry_lines(0x69)[0] == "69  hybrid, from rows of DEC A (49) + TEST A (61)"
  expect entry_lines(0x8f)[0].ends_with(", with the same effect as 8C")
}

// Without the carry, E0 tests whether FF - [n+X] is zero, and B0 whether [n+X] ^ FF is.
test "a hybrid names an earlier one that gets the same effect by other arithmetic" {
  listing = listing_of(thrift8.text().replace("1xxxxxxx xx T5 carry -> C", ""))
  expect listing.heading(0xe0).ends_with(", with the same effect as B0")
}

// Six steps follow pointers through memory that they change. Then 01 doubles X, as 00 does.
test "a hybrid that's too tangled to compare is marked, and plain duplicates are still found" {
  var text = """
    name 00 TANGLE
    xxxxxxxx xx T7 X -> left
    xxxxxxxx xx T7 X -> right
    xxxxxxx0 xx T7 right<<1 -> result -> X
    xxxxxxx1 xx T7 left+right -> result -> X
    """
  for step in 1..=6 {
    for transfer in ["X -> left", "X -> addr", "mem -> right", "left+right -> result -> X"] {
      text.add("\nxxxxxxxx xx T{step} {transfer}")
    }

    text.add("\nxxxxxxxx xx T{step} result -> mem")
  }

  listing = listing_of(text)
  expect listing.heading(0x01).starts_with("hybrid (too tangled to be sure), ")
  expect listing.heading(0x02) == "duplicate of TANGLE (00), with the same timing"
  expect listing.heading(0x03).starts_with("hybrid (too tangled to be sure), ")
  expect listing.heading(0x03).ends_with(", with the same effect as 01")
  expect listing.map().contains("0 hangs\nToo tangled to be sure of: 01 03 05 ")
}

test "conditions are written briefly" {
  (neither, zero, carry) = (Flags {}, Flags { zero: true }, Flags { carry: true })
  expect condition([zero]) == "Z=1 and C=0"
  expect condition([neither, zero]) == "C=0"
  expect condition([zero, carry]) == "Z=1 and C=0 or Z=0 and C=1"
  expect condition([neither, zero, carry]) == "Z=0 or C=0"
}

test "each unassigned opcode is listed once, in order, and in one class" {
  listing = thrift8_listing()
  listed = listed_opcodes(listing.unassigned(none))
  expect listed
    == List.filled_by(256, i => u8(i)).filter(opcode => not listing.decoder.names.has(opcode))
  expect Class.all.flat_map(class => listed_opcodes(listing.unassigned(class))).sorted() == listed
}

fn listed_opcodes(text: Str) -> List<u8> {
  text.lines().filter_map(line => hex.parse_byte(line.cut_text("  ").0))
}

fn check_order_is_ignored(edit rng: random.Rng, text: Str) {
  var lines = text.lines().map(line => "{line}")
  rng.shuffle(edit lines)
  expect listing_of(lines.join("\n")).unassigned(none) == listing_of(text).unassigned(none)
}

test "the order of the rows makes no difference to the catalog" {
  var rng = random.new(each(0..3))
  check_order_is_ignored(edit rng, thrift8.text())
}

// Checks that a reader of this entry would expect what the model does.
fn check_entry(entry: Str, rows: [Row], before: Machine) {
  var actual = Model { machine: before }
  fate = actual.execute(rows, opcode_in(entry))
  way = reader.way_for(entry, before.registers.flags)
  (next, followed) = reader.follow_steps(way.steps, before)
  expect (entry, followed) == (entry, actual)
  expect (next is none) == (fate == :halts) and (next == 0) == (fate == :fetches)

  if next is some(again) and again != 0 {
    taken = way.steps.map(line => line[..2])
    start = taken.find("T{again}") else panic("a hang comes back to a step")
    expect way.outcome == "repeats {taken[start..].join(" ")} for ever"
  } else {
    actual.machine.registers.w = before.registers.w
    expect (entry, reader.follow_effect(way.outcome, before)) == (entry, (fate, actual))
  }
}

// Checks what the entry's first line says about the opcode, under each value of the flags.
fn check_heading(entry: Str, decoder: Decoder, machine: Machine) {
  (opcode, heading) = (opcode_in(entry), entry.cut('\n').0[4..].cut_text(", from rows").0)
  twin = entry.cut_text("with the same effect as ").1.map(rest => opcode_in(rest))
  original = heading.strip_prefix("duplicate of ").map(rest => opcode_in(rest.cut('(').1 else ""))
  if original is some(other) {
    expect heading.starts_with("duplicate of {decoder.names[other]} (")
  }

  var extra_steps = Set<Int>()
  for (zero, carry) in [(false, false), (false, true), (true, false), (true, true)] {
    var before = machine
    before.registers.flags = Flags { zero, carry }
    seen = seen_after(decoder.rows, opcode, before)
    is_said_to_hang = heading == "hang"
      or (heading.strip_prefix("hang if ") is some(condition)
        and reader.is_met(condition, before.registers.flags))
    expect is_said_to_hang == (seen.0 == :hangs)

    other = original else twin else continue
    expect seen == seen_after(decoder.rows, other, before)
    extra_steps.add(steps_of(decoder, opcode, before) - steps_of(decoder, other, before))
  }

  if original is none { return }
  timing: Text = match extra_steps.keys() {
    [0] => "with the same timing"
    [more] if more > 0 => "{more.with_noun("step", "steps")} slower"
    [more] => "{(-more).with_noun("step", "steps")} faster"
    else => "with different timing"
  }

  expect heading.ends_with("), {timing}")
}

fn opcode_in(text: Str) -> u8 {
  hex.parse_byte(text.first_bytes(2)) else panic("{text} doesn't begin with an opcode")
}

fn steps_of(decoder: Decoder, opcode: u8, before: Machine) -> Int {
  var slow = Model { machine: before }
  _ = slow.execute(decoder.rows, opcode)
  slow.steps
}

// Reads each entry of the printed catalog, on a few random machines.
fn check_catalog(edit rng: random.Rng, listing: Listing, machines: Int) {
  text = listing.unassigned(none)
  entries = text.split_text("\n\n")
  expect entries.size == 256 - listing.decoder.names.size + 1
  for entry in entries[..entries.size - 1] {
    check_heading(entry, listing.decoder, model.random_machine(edit rng))
    for _ in 0..machines {
      check_entry(entry, listing.decoder.rows, model.random_machine(edit rng))
    }
  }
}

// The text of some random rows, with names for about a third of the opcodes.
fn random_decoder_text(edit rng: random.Rng) -> Text {
  rows = random_rows_text(edit rng)
  rows + names_text(opcode => if rng.below(3) == 0 { "OP{opcode}" } else { none })
}

test "the Thrift-8's catalog says what the model does" {
  var rng = random.new(1)
  check_catalog(edit rng, thrift8_listing(), machines: 30)
}

test "the catalog of any rows says what the model does" {
  var rng = random.new(each(0..40))
  listing = listing_of(random_decoder_text(edit rng))
  check_catalog(edit rng, listing, machines: 3)
}

test "the order of any rows and names makes no difference to the catalog" {
  var rng = random.new(each(0..10))
  text = random_decoder_text(edit rng)
  check_order_is_ignored(edit rng, text)
}
