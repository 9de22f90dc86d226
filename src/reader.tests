// Does what the catalog's text says, as a person who had read the README would. It sees no rows
// and no formulas, and refuses any text whose meaning would depend on a rule of precedence.
import ./datapath { Machine }
import ./model { Fate, Model }
import ./rows { Flags }

// The names that a formula may use, with their values, and the memory that `[…]` reads.
data Scope { values: Map<Text, Int>, machine: Machine }

fn scope_of(machine: Machine) -> Scope {
  registers = machine.registers
  values = Map.of_pairs<Text, Int>([
    ("A", registers.a),
    ("X", registers.x),
    ("S", registers.s),
    ("PC", registers.pc),
    ("n", machine.memory[registers.pc +% 1]),
  ])

  Scope { values, machine }
}

// `carry` is the AND of what the sums, differences and shifts that were read so far carried out.
data Formula { tokens: Deque<Text>, carry: Bool = true }

fn evaluate(text: Str, scope: Scope) -> u8 { evaluate_with_carry(text, scope).0 }

fn evaluate_with_carry(text: Str, scope: Scope) -> (u8, Bool) {
  var spaced = text.replace("new ", "new_"), formula = Formula { tokens: Deque() }
  for symbol in ["(", ")", "[", "]", "+", "-", "|", "^", "<<", ">>"] {
    spaced = spaced.replace(symbol, " {symbol} ")
  }

  for word in spaced.words() { formula.tokens.push_back(word) }
  value = formula.expression(scope)
  expect formula.tokens.is_empty()
  (u8(value), formula.carry)
}

fn Formula.next(edit self) -> Text { @tokens.pop_front() else panic("the formula is cut short") }

fn Formula.skip(edit self, token: Str) -> Bool {
  is_next = @tokens.first() == token
  if is_next { _ = @next() }
  is_next
}

fn Formula.expression(edit self, scope: Scope) -> Int {
  var left = @operand(scope)
  if @tokens.first() == "&" {
    while @skip("&") { left &= @operand(scope) }
    return left
  }

  if (@tokens.first() else ")") is ")" | "]" { return left }
  operator = @next()
  is_count = operator is "+" | "-" and @tokens.first() == "1"
  right = @operand(scope)
  exact = match operator {
    "+" => if @skip(">") { Int(left + right > @operand(scope)) } else { left + right }
    "-" => left - right
    "|" => left | right
    "^" => left ^ right
    "<<" => left << right
    ">>" => left >> right
    "<" => Int(left < right)
    "==" => Int(left == right)
    "?" => {
      expect @skip(":")
      otherwise = @operand(scope)
      if left != 0 { right } else { otherwise }
    }
    else => panic("{operator} isn't an operator")
  }

  if operator is "+" | "-" | "<<" and not is_count and 0 <= exact <= 255 { @carry = false }
  if operator == ">>" and left % 2 == 0 { @carry = false }
  exact.floor_mod(256)
}

fn Formula.operand(edit self, scope: Scope) -> Int {
  token = @next()
  if token is "(" | "[" {
    inner = @expression(scope)
    expect @skip(if token == "(" { ")" } else { "]" })
    return if token == "(" { inner } else { scope.machine.memory[inner] }
  }

  scope.values.get(token) else Int(token.parse_digits(16) else panic("{token} isn't defined"))
}

// Gives a value to a place such as `X`, `out` or `[S-1]`.
fn assign(edit state: Model, place: Str, value: u8, scope: Scope) {
  match place {
    "A" => state.machine.registers.a = value
    "X" => state.machine.registers.x = value
    "S" => state.machine.registers.s = value
    "PC" => state.machine.registers.pc = value
    "W" => state.machine.registers.w = value
    "out" => state.output.push(value)
    else => {
      expect place.starts_with("[") and place.ends_with("]")
      state.machine.memory[evaluate(place[1..place.size - 1], scope)] = value
    }
  }
}

// Places may share a formula, as in `A = X = n`.
pub data Assignment { places: List<Text>, formula: Text }

// The parts of a line such as `3 steps, 2 bytes: A = X = t1; halts; where t1 = n + A`.
pub data Summary {
  steps: Int,
  bytes: Int?,
  assignments: List<Assignment>,
  halts: Bool,
  definitions: List<Assignment>,
}

fn read_summary(line: Str) -> Summary {
  (timing, some(rest)) = line.cut_text(": ") else panic("there's no effect in {line}")
  (steps, bytes) = timing.cut_text(", ")
  (effect, definitions) = rest.cut_text("; where ")
  parts = if effect == "no effect" { List<Str>() } else { effect.split_text("; ") }
  Summary {
    steps: leading_number(steps),
    bytes: bytes.map(text => leading_number(text)),
    assignments: parts.filter(part => part != "halts").map(part => read_assignment(part)),
    halts: parts.has("halts"),
    definitions: (definitions.map(text => text.split_text(", ")) else []).map(
      text => read_assignment(text)
    ),
  }
}

fn read_assignment(text: Str) -> Assignment {
  sides = text.split_text(" = ").map(side => "{side}")
  expect sides.size >= 2
  Assignment { places: copy sides[..sides.size - 1], formula: sides[sides.size - 1] }
}

fn leading_number(text: Str) -> Int {
  text.cut(' ').0.to_int() else panic("{text} doesn't begin with a number")
}

// Reads what `explain` prints, and gives a summary for each way that doesn't hang.
pub fn summaries_in(explanation: Str) -> List<Summary> {
  ways = ways_in(explanation.cut_text("\n\n").0)
  ways.filter(way => not way.outcome.starts_with("repeats ")).map(way => read_summary(way.outcome))
}

// This is none if it halts or sets PC.
pub fn Summary.bytes_to_next_fetch(self) -> Int? {
  if @halts { none } else { @bytes }
}

// The formula that PC is set to, if it's set.
pub fn Summary.new_pc(self) -> Text? {
  @assignments.first_where(assignment => assignment.places.has("PC"))?.formula
}

pub fn Summary.stores(self) -> Bool {
  @assignments.any(assignment => assignment.places.any(place => place.starts_with("[")))
}

pub fn Summary.mentions_n(self) -> Bool {
  texts = (@assignments + @definitions).flat_map(each => each.places + [each.formula])
  texts.any(text => text.replace("new ", "").contains("n"))
}

// Follows a line such as `3 steps, 2 bytes: A = X = n; Z = (new A == 0)`, which leaves W alone.
pub fn follow_effect(line: Str, before: Machine) -> (Fate, Model) {
  summary = read_summary(line)
  var scope = scope_of(before), state = Model { machine: before, steps: summary.steps }
  for Assignment { places, formula } in summary.definitions {
    [name] = places else panic("a definition has one name")
    scope.values[name] = evaluate(formula, scope)
  }

  if summary.bytes is some(bytes) {
    state.machine.registers.pc = before.registers.pc +% u8(bytes)
  }

  for Assignment { places, formula } in summary.assignments {
    scope.values["new_A"] = state.machine.registers.a
    scope.values["new_X"] = state.machine.registers.x
    match places {
      ["Z"] => state.machine.registers.flags.zero = truth_of(formula, scope)
      ["C"] => state.machine.registers.flags.carry = truth_of(formula, scope)
      else => {
        value = evaluate(formula, scope)
        for place in places { assign(edit state, place, value, scope) }
      }
    }
  }

  (if summary.halts { Fate.halts } else { Fate.fetches }, state)
}

fn truth_of(text: Str, scope: Scope) -> Bool {
  value = evaluate(text, scope)
  expect value <= 1
  value == 1
}

// Whether a condition such as `Z=1 and C=0 or Z=0` is met.
pub fn is_met(condition: Str, flags: Flags) -> Bool {
  facts = ["Z={Int(flags.zero)}", "C={Int(flags.carry)}"]
  condition.split_text(" or ").any(choice => {
    choice.split_text(" and ").all(term => facts.any(fact => fact == term))
  })
}

// One way that an opcode can go. It has no condition if it's the only one.
pub data Way { condition: Text? = none, outcome: Text, steps: List<Text> = [] }

fn ways_in(entry: Str) -> List<Way> {
  var ways = List<Way>()
  for line in entry.lines()[1..] {
    if line.strip_prefix("      ") is some(step) {
      ways[ways.size - 1].steps.push(step)
    } else if line.strip_prefix("    if ") is some(rest) {
      (condition, some(outcome)) = rest.cut_text(", ") else panic("{line} has no outcome")
      ways.push(Way { condition, outcome })
    } else {
      ways.push(Way { outcome: line.trim() })
    }
  }

  ways
}

// Picks the part of an entry that applies to these flags. There has to be exactly one.
pub fn way_for(entry: Str, flags: Flags) -> Way {
  ways = ways_in(entry).filter(way => way.condition.map(text => is_met(text, flags)) else true)
  expect ways.size == 1
  ways[0]
}

// Follows lines such as `T1  [PC] -> W; PC+1 -> PC; T6 -> next`, from the fetch on. It returns the
// step that comes after them, or none if the clock was stopped.
pub fn follow_steps(lines: [Text], before: Machine) -> (Int?, Model) {
  var state = Model { machine: before, steps: 1 + lines.size }, next: Int? = 1
  state.machine.registers.pc = before.registers.pc +% 1
  state.machine.registers.w = 0xff
  for line in lines {
    step = next else panic("{line} comes after the clock has stopped")
    transfers = line.strip_prefix("T{step}  ") else panic("T{step} should come before {line}")
    next = follow_transfers(edit state, transfers, step)
  }

  (next, state)
}

fn follow_transfers(edit state: Model, transfers: Str, step: Int) -> Int? {
  var scope = scope_of(state.machine), loaded = Map<Text, u8>(), next: Int? = (step + 1) % 8
  scope.values["W"] = state.machine.registers.w
  for n in 0..8 { scope.values["T{n}"] = n }
  for transfer in transfers.split_text("; ") {
    match transfer.split_text(" -> ") {
      ["idle"] => expect transfers == "idle"
      ["stop the clock"] => next = none
      [jumps, "next"] => {
        steps = jumps.split_text(" = ").map(side => Int(evaluate(side, scope)))
        expect steps.min() == steps.max()
        next = steps[0]
      }
      [source, places] => {
        (value, carry) = evaluate_with_carry(source, scope)
        for place in places.split_text(", ") {
          match place {
            "Z" => state.machine.registers.flags.zero = value == 0
            "C" => state.machine.registers.flags.carry = carry
            else => loaded.get_or_insert(place, 0xff) &= value
          }
        }
      }
      else => panic("{transfer} isn't a transfer")
    }
  }

  for place, value in loaded { assign(edit state, place, value, scope) }
  next
}
