// Splits a line of source, or an opcode's name, into words, quotations and punctuation.

const word_bytes = ascii_set_where(byte => byte.is_letter() or byte.is_digit() or byte == '_')

pub fn split(line: Str) -> List<Text> { without_spaces(with_spaces(line)) }

pub fn without_spaces(tokens: [Str]) -> List<Text> {
  tokens.filter(token => not token[0].is_space()).map(token => "{token}")
}

// Each space is a token here, so joining these gives the line without its comment.
pub fn with_spaces(line: Str) -> List<Str> {
  var tokens = List<Str>(), rest = line
  while not rest.is_empty() and rest[0] != '#' {
    size = first_size(rest)
    tokens.push(rest[..size])
    rest = rest[size..]
  }

  tokens
}

// A quote that isn't closed is punctuation, so that a name such as `EX AF,AF'` can be used.
fn first_size(text: Str) -> Int {
  if text.bytes is ['\'', ' '..='~', '\'', ..] { return 3 }
  if text[0] == '"' and text[1..].find('"') is some(inside) { return inside + 2 }
  if word_bytes.has(text[0]) { return text.skip(0, word_bytes) }
  (_, size) = text.decode_char(0) else panic("the text isn't empty")
  size
}

// The byte in a token such as 'a'.
pub fn character(token: Str) -> u8? {
  if token.bytes is ['\'', byte, '\''] { byte } else { none }
}

// The text in a token such as "Hi!".
pub fn quoted_text(token: Str) -> Str? { (try token.strip_prefix("\"")).strip_suffix("\"") }

test "spaces only matter between words and inside quotes" {
  expect split(each("LD A,[text_1+X]", "\tLD  A , [ text_1 + X ]\r# why"))
    == ["LD", "A", ",", "[", "text_1", "+", "X", "]"]
  expect split(`' '"a  b"é`) == ["' '", `"a  b"`, "é"]
}

test "a comment doesn't begin inside quotes" {
  expect split(`'#' "#'" '"' ''' # "x"`) == ["'#'", `"#'"`, `'"'`, "'''"]
}

test "a quote that isn't closed hides nothing" {
  expect split(`AF' "a # b`) == ["AF", "'", `"`, "a"]
  expect split("'\t'") == ["'", "'"]
  expect quoted_text(`"`) is none and character("'") is none
}

test "nothing is lost but the comment" (line: Text) {
  comment = line.strip_prefix(with_spaces(line).join("")) else panic("the tokens are in the line")
  expect comment.is_empty() or comment.starts_with("#")
}
