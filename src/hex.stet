// Bytes, written as two hex digits each.

pub fn parse_byte(word: [u8]) -> u8? {
  if word.size != 2 { return none }
  u8(try word.parse_digits(16))
}

pub fn byte(value: u8) -> Text { value.hex(2).upper_ascii() }

pub fn spaced(values: [u8]) -> Text { values.map(value => byte(value)).join(" ") }

// Reads bytes that are separated by spaces. A # begins a comment.
pub fn parse_line(line: [u8]) -> List<u8>? {
  var bytes = List<u8>()
  for word in line.cut('#').0.words() { bytes.push(try parse_byte(word)) }
  bytes
}

expect parse_line("\t86 41  # 00 LD A,n") == [0x86, 0x41]
expect parse_line("86 4101") is none

test "a byte reads back as it was written" (value: u8) { expect parse_byte(byte(value)) == value }

test "a byte has exactly two digits, in either case" {
  expect parse_byte("aF") == 0xaf
  expect parse_byte(each("", "1", "100", "+1", "g0")) is none
}
