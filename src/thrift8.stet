// The processor that's built in.
import ./decoder { Decoder }

const file: [u8] = embed "thrift8.rows"

pub fn text() -> Text { file.utf8_lossy() }

pub fn load() -> Decoder {
  Decoder.parse(text()) catch e { panic("line {e.line_number} of thrift8.rows is wrong") }
}
