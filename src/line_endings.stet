// Divides hex, source and decoders into lines. A line ends with LF, CR LF or a CR alone, and std's
// `lines` and `read_line` don't know the last. Like them, this drops a leading byte-order mark.
import io

const endings = ascii_set("\r\n")
const byte_order_mark = "\u{feff}"

pub fn split(text: Str) -> List<Text> {
  var splitter = Splitter {}, lines = List<Text>(), at = 0
  while at < text.size {
    (used, line) = splitter.feed(text.bytes[at..])
    at += used
    if take line is some(ended) { lines.push(as_text(ended)) }
  }

  if splitter.finish() is some(last) { lines.push(as_text(last)) }
  lines
}

fn as_text(take line: List<u8>) -> Text {
  line.into_text() else panic("no line ends inside a character")
}

// For input that may be endless. It never waits for anything beyond the line that it returns.
pub type LineReader { input: io.Reader, splitter: Splitter = Splitter {} }

pub fn LineReader.new(take input: io.Reader) -> LineReader { LineReader { input } }

pub fn LineReader.read_line(edit self) -> List<u8>? {
  while @input.fill(1) > 0 {
    (used, line) = @splitter.feed(@input.buffered())
    @input.skip(used)
    if line is not none { return line }
  }

  @splitter.finish()
}

// Gathers lines from bytes that may come in chunks, even between a CR and its LF.
type Splitter { line: List<u8> = [], is_first: Bool = true, is_after_cr: Bool = false }

// Takes a chunk up to its first line ending. Returns how many bytes it used, and the line if that
// has ended.
fn Splitter.feed(edit self, chunk: [u8]) -> (Int, List<u8>?) {
  start = if @is_after_cr and chunk.starts_with("\n") { 1 } else { 0 }
  rest = chunk[start..]
  size = rest.find_in(endings) else rest.size
  if size > 0 { @line.extend(rest[..size]) }  // The test keeps blank lines quick.
  @is_after_cr = rest.get(size) == '\r'
  if size < rest.size { (start + size + 1, @take_line()) } else { (chunk.size, none) }
}

// The last line needs no ending.
fn Splitter.finish(edit self) -> List<u8>? {
  if @line.is_empty() { none } else { @take_line() }
}

fn Splitter.take_line(edit self) -> List<u8> {
  var line = replace(edit @line, [])
  if @is_first and line.starts_with(byte_order_mark) { line.remove_range(0, byte_order_mark.size) }
  @is_first = false
  line
}

expect split("\u{feff}a\r\r\nb\n\rc\r") == ["a", "", "b", "", "c"]
expect split("\u{feff}\u{feff}a\n\u{feff}é") == ["\u{feff}a", "\u{feff}é"]
