// Writes an effect as assignments, such as `A = X = n; Z = (new A == 0)`. The right-hand sides use
// the values from before the instruction: PC is the opcode's address, and n is the byte after it.
import ./effects { Effect }
import ./formulas { Formulas, Operator, Term, constant, start, truth }
import ./hex

// Written out in full, a formula could grow tenfold with each step. So a part that's longer than
// this gets a name, and is written just once.
const longest_inline = 48

// How many bytes the effect steps PC on by, or none if it sets PC. An opcode's length is worked out
// from its strides, and may differ from them.
pub fn stride(formulas: Formulas, effect: Effect) -> Int? {
  (base, by) = formulas.split_offset(effect.pc)
  if base == start(:pc) and 1 <= by <= 8 { Int(by) } else { none }
}

// Whether it's written with an assignment to PC, in place of a count of bytes.
pub fn sets_pc(formulas: Formulas, effect: Effect) -> Bool { stride(formulas, effect) is none }

const separators = ascii_set_where(byte => not byte.is_letter())

// Whether the effect, as it's written, has the word n. The rule for lengths goes by what `explain`
// shows, so this asks the text. A walk over the formulas would have to repeat the choice of which
// parts are written, and could come to disagree with it.
pub fn mentions_n(formulas: Formulas, effect: Effect) -> Bool {
  describe(formulas, effect).split_in(separators).has("n")
}

// Whether the term is written as plain n.
pub fn is_n(formulas: Formulas, term: Term) -> Bool {
  formulas.get(term) is :load(address) and formulas.split_offset(address) == (start(:pc), 1)
}

pub fn describe(formulas: Formulas, effect: Effect) -> Text {
  var changes = List<(Text, Term)>(), writer = Writer {}
  if effect.a != start(:a) { changes.push(("A", effect.a)) }
  if effect.x != start(:x) { changes.push(("X", effect.x)) }
  if effect.s != start(:s) { changes.push(("S", effect.s)) }
  if sets_pc(formulas, effect) { changes.push(("PC", effect.pc)) }
  for store in effect.stores {
    changes.push(("[{writer.text(formulas, store.address)}]", store.value))
  }

  for value in effect.outputs { changes.push(("out", value)) }

  // Neighbors that get the same value share an assignment.
  var parts = List<Text>(), places = ""
  for i, (place, value) in changes {
    places.add("{place} = ")
    if i + 1 < changes.size and changes[i + 1].1 == value { continue }
    parts.push("{places}{writer.text(formulas, value)}")
    places.clear()
  }

  if effect.zero is some(term) {
    text = zero_test(formulas, effect, term) else writer.flag(formulas, term)
    parts.push("Z = {text}")
  }

  if effect.carry is some(term) { parts.push("C = {writer.flag(formulas, term)}") }
  if effect.halts { parts.push("halts") }
  if parts.is_empty() { return "no effect" }
  if writer.definitions.is_empty() { return parts.join("; ") }
  "{parts.join("; ")}; where {writer.definitions.join(", ")}"
}

// Z usually tests what was just put in a register, and that needn't be written twice.
fn zero_test(formulas: Formulas, effect: Effect, term: Term) -> Text? {
  :binary(:equal, tested, zero) = formulas.get(term) else return none
  if zero != constant(0) { return none }
  if tested == effect.a and tested != start(:a) { return "(new A == 0)" }
  if tested == effect.x and tested != start(:x) { return "(new X == 0)" }
  none
}

// A compound text needs parentheses when it's an operand.
data Written { text: Text, is_compound: Bool = false }

type Writer { written: Map<Term, Written> = Map(), definitions: List<Text> = [] }

fn Writer.text(edit self, formulas: Formulas, term: Term) -> Text { @write(formulas, term).text }

fn Writer.operand(edit self, formulas: Formulas, term: Term) -> Text {
  written = @write(formulas, term)
  if written.is_compound { "({written.text})" } else { written.text }
}

fn Writer.flag(edit self, formulas: Formulas, term: Term) -> Text {
  if term == truth(true) { "1" } else { @operand(formulas, term) }
}

fn Writer.write(edit self, formulas: Formulas, term: Term) -> Written {
  if @written.get(term) is some(known) { return known }
  var written = @spell_out(formulas, term)
  if written.text.size > longest_inline {
    name = "t{@definitions.size + 1}"
    @definitions.push("{name} = {written.text}")
    written = Written { text: name }
  }

  @written[term] = written
  written
}

fn Writer.spell_out(edit self, formulas: Formulas, term: Term) -> Written {
  text: Text = match formulas.get(term) {
    :constant(value) => return Written { text: number(value) }
    :start(register) => return Written { text: register.name.upper_ascii() }
    :load(_) if is_n(formulas, term) => return Written { text: "n" }
    :load(address) => return Written { text: "[{@text(formulas, address)}]" }
    :offset(base, by) => {
      change = if by < 0x80 { "+{number(by)}" } else { "-{number(0 -% by)}" }
      "{@operand(formulas, base)}{change}"
    }
    :binary(operator, left, right) => {
      (first, second) = (@operand(formulas, left), @operand(formulas, right))
      "{first} {symbol(operator)} {second}{if operator is :carries { " > FF" } else { "" }}"
    }
    :bit_and(parts) => parts.map(part => @operand(formulas, part)).join(" & ")
    :choice(condition, then, otherwise) => {
      texts = [condition, then, otherwise].map(part => @operand(formulas, part))
      "{texts[0]} ? {texts[1]} : {texts[2]}"
    }
  }

  Written { text, is_compound: true }
}

// Ten is 0A, so that it isn't taken for the register.
fn number(value: u8) -> Text {
  if value < 10 { "{value}" } else { hex.byte(value) }
}

table symbol(operator: Operator) -> Str {
  :add or :carries => "+"
  :subtract        => "-"
  :bit_or          => "|"
  :bit_xor         => "^"
  :shift_left      => "<<"
  :shift_right     => ">>"
  :less            => "<"
  :equal           => "=="
}
