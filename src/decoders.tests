// Decoders for the tests, as text and as what the program makes of that text.
import random
import ./decoder { Decoder }
import ./hex
import ./instruction_set { InstructionSet }
import ./listing { Listing }
import ./model
import ./rows { Pattern, Row }
import ./thrift8
import ./wires { Wire }

pub fn listing_of(text: Str) -> Listing { Listing.new(Decoder.parse(text)) }

pub fn set_of(text: Str) -> InstructionSet { InstructionSet.new(listing_of(text)) }

pub fn thrift8_listing() -> Listing { Listing.new(thrift8.load()) }

pub fn thrift8_set() -> InstructionSet { InstructionSet.new(thrift8_listing()) }

// Random rows seldom make a jump, so tests add these. Other rows then spoil some of the jumps.
pub const jump_rows = """
  xxxxxxx0 xx T1 PC -> addr
  xxxxxxx0 1x T1 mem -> right -> result -> PC
  xxxxxxx0 1x T1 T0 -> next

  """

// Each line of these texts is ended, so they can be joined with +.
pub fn random_rows_text(edit rng: random.Rng, attempts: Int? = none) -> Text {
  rows_text(model.random_rows(edit rng, attempts))
}

pub fn names_text(name_of: fn(u8) -> Text?) -> Text {
  var text = ""
  for opcode in 0..256 {
    if name_of(u8(opcode)) is some(name) { text.add("name {hex.byte(u8(opcode))} {name}\n") }
  }

  text
}

pub fn rows_text(rows: [Row]) -> Text { rows.map(row => "{row_text(row)}\n").join("") }

// Writes a row that has one wire, as a decoder's file would.
fn row_text(row: Row) -> Text {
  Pattern { mask, bits, zero, carry } = row.pattern
  var text = ""
  for bit in reverse 0..8 {
    text.add(if (mask >> bit) & 1 == 0 { "x" } else { "{(bits >> bit) & 1}" })
  }

  flags = [zero, carry].map(flag => flag.map(value => "{Int(value)}") else "x").join("")
  wire = Wire.all.first_where(each => row.wires.has(each)) else panic("a row has a wire")
  "{text} {flags} T{row.step} {wire.source} -> {wire.destination}"
}
