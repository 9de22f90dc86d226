// Divides hex, source and decoders into lines. A line ends with LF, CR LF or a CR alone, and std's
// `lines` and `read_line` don't know the last. Like them, this drops a leading byte-order mark.
import io

const endings = ascii_set("\r\n")
const byte_order_mark = "\u{feff}"

pub fn split(text: Str) -> List<Text> {
  text.replace("\r\n", "\n").replace("\r", "\n").lines().map(line => "{line}")
}

// For input that may be endless. It never waits for anything beyond the line that it returns.
pub type LineReader { input: io.Reader, is_after_cr: Bool = false }

pub fn LineReader.new(take input: io.Reader) -> LineReader { LineReader { input } }

pub fn LineReader.read_line(edit self) -> List<u8>? {
  if @is_after_cr and @input.fill(1) > 0 and @input.buffered()[0] == '\n' { @input.skip(1) }
  if @input.fill(1) == 0 { return none }

  is_first = @input.position() == 0
  var line = List<u8>()
  while @input.fill(1) > 0 {
    chunk = @input.buffered()
    size = chunk.find_in(endings) else chunk.size
    line.extend(chunk[..size])
    if chunk.get(size) is some(ending) {
      @is_after_cr = ending == '\r'
      @input.skip(size + 1)
      break
    }

    @input.skip(size)
  }

  if is_first and line.starts_with(byte_order_mark) { line.remove_range(0, byte_order_mark.size) }
  line
}

expect split("\u{feff}a\r\r\nb\n\rc\r") == ["a", "", "b", "", "c"]
