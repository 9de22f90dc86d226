// Bytes, written as two hex digits each.

pub fn parse_byte(word: Str) -> u8? {
  if word.size != 2 { return none }
  u8(try word.parse_digits(16))
}

pub fn byte(value: u8) -> Text { value.hex(2).upper_ascii() }

test "a byte reads back as it was written" (value: u8) { expect parse_byte(byte(value)) == value }

test "a byte has exactly two digits, in either case" {
  expect parse_byte("aF") == 0xaf
  expect parse_byte(each("", "1", "100", "+1", "g0")) is none
}
