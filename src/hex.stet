// Bytes, written as two hex digits each.

pub fn parse_byte(word: Str) -> u8? {
  if word.size != 2 { return none }
  u8(try word.parse_digits(16))
}

pub fn byte(value: u8) -> Text { value.hex(2).upper_ascii() }

pub data BadByte { line_number: Int }

// Reads bytes that are separated by spaces or lines. A # begins a comment.
pub fn parse_bytes(text: Str) -> List<u8> {
  var bytes = List<u8>()
  for index, line in text.lines() {
    for word in line.cut('#').0.words() {
      bytes.push(parse_byte(word) else fail BadByte { line_number: index + 1 })
    }
  }

  bytes
}

expect parse_bytes("86 41  # 00 LD A,n\r\n\n\t01") == [0x86, 0x41, 0x01]
expect parse_bytes("86\n4101") fails BadByte { line_number: 2 }

test "a byte reads back as it was written" (value: u8) { expect parse_byte(byte(value)) == value }

test "a byte has exactly two digits, in either case" {
  expect parse_byte("aF") == 0xaf
  expect parse_byte(each("", "1", "100", "+1", "g0")) is none
}
