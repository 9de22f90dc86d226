// Does what the catalog's text says, as a person who had read the README would. It sees no rows
// and no formulas, and refuses any text whose meaning would depend on a rule of precedence.
import ./datapath { Machine }
import ./model { Fate, Model }
import ./rows { Flags }

// The names that a formula may use, with their values, and the memory that `[…]` reads.
data Scope { values: Map<Text, Int>, machine: Machine }

fn scope_of(machine: Machine) -> Scope {
  registers = machine.registers
  values = Map.of_pairs<Text, Int>([
    ("A", registers.a),
    ("X", registers.x),
    ("S", registers.s),
    ("PC", registers.pc),
    ("n", machine.memory[registers.pc +% 1]),
  ])

  Scope { values, machine }
}

// `carry` is the AND of what the sums, differences and shifts that were read so far carried out.
data Formula { tokens: Deque<Text>, carry: Bool = true }

fn evaluate(text: Str, scope: Scope) -> u8 { evaluate_with_carry(text, scope).0 }

fn evaluate_with_carry(text: Str, scope: Scope) -> (u8, Bool) {
  var spaced = text.replace("new ", "new_"), formula = Formula { tokens: Deque() }
  for symbol in ["(", ")", "[", "]", "+", "-", "|", "^", "<<", ">>"] {
    spaced = spaced.replace(symbol, " {symbol} ")
  }

  for word in spaced.words() { formula.tokens.push_back(word) }
  value = formula.expression(scope)
  expect formula.tokens.is_empty()
  (u8(value), formula.carry)
}

fn Formula.next(edit self) -> Text { @tokens.pop_front() else panic("the formula is cut short") }

fn Formula.skip(edit self, token: Str) -> Bool {
  is_next = @tokens.first() == token
  if is_next { _ = @next() }
  is_next
}

fn Formula.expression(edit self, scope: Scope) -> Int {
  var left = @operand(scope)
  if @tokens.first() == "&" {
    while @skip("&") { left &= @operand(scope) }
    return left
  }

  if (@tokens.first() else ")") is ")" | "]" { return left }
  operator = @next()
  is_count = operator is "+" | "-" and @tokens.first() == "1"
  right = @operand(scope)
  exact = match operator {
    "+" => if @skip(">") { Int(left + right > @operand(scope)) } else { left + right }
    "-" => left - right
    "|" => left | right
    "^" => left ^ right
    "<<" => left << right
    ">>" => left >> right
    "<" => Int(left < right)
    "==" => Int(left == right)
    "?" => {
      expect @skip(":")
      otherwise = @operand(scope)
      if left != 0 { right } else { otherwise }
    }
    else => panic("{operator} isn't an operator")
  }

  if operator is "+" | "-" | "<<" and not is_count and 0 <= exact <= 255 { @carry = false }
  if operator == ">>" and left % 2 == 0 { @carry = false }
  exact.floor_mod(256)
}

fn Formula.operand(edit self, scope: Scope) -> Int {
  token = @next()
  if token is "(" | "[" {
    inner = @expression(scope)
    expect @skip(if token == "(" { ")" } else { "]" })
    return if token == "(" { inner } else { scope.machine.memory[inner] }
  }

  scope.values.get(token) else Int(token.parse_digits(16) else panic("{token} isn't defined"))
}

// Gives a value to a place such as `X`, `out` or `[S-1]`.
fn assign(edit state: Model, place: Str, value: u8, scope: Scope) {
  match place {
    "A" => state.machine.registers.a = value
    "X" => state.machine.registers.x = value
    "S" => state.machine.registers.s = value
    "PC" => state.machine.registers.pc = value
    "W" => state.machine.registers.w = value
    "out" => state.output.push(value)
    else => {
      expect place.starts_with("[") and place.ends_with("]")
      state.machine.memory[evaluate(place[1..place.size - 1], scope)] = value
    }
  }
}

// Follows a line such as `3 steps, 2 bytes: A = X = n; Z = (new A == 0)`, which leaves W alone.
pub fn follow_effect(line: Str, before: Machine) -> (Fate, Model) {
  (timing, some(rest)) = line.cut_text(": ") else panic("there's no effect in {line}")
  (assignments, definitions) = rest.cut_text("; where ")
  var scope = scope_of(before), fate = Fate.fetches
  for definition in definitions.map(text => text.split_text(", ")) else [] {
    [name, formula] = definition.split_text(" = ") else panic("{definition} defines nothing")
    scope.values[name] = evaluate(formula, scope)
  }

  (steps, length) = timing.cut_text(", ")
  var state = Model { machine: before, steps: leading_number(steps) }
  if length is some(bytes) {
    state.machine.registers.pc = before.registers.pc +% u8(leading_number(bytes))
  }

  for assignment in assignments.split_text("; ") {
    scope.values["new_A"] = state.machine.registers.a
    scope.values["new_X"] = state.machine.registers.x
    sides = assignment.split_text(" = ")
    match sides {
      ["no effect"] => expect assignments == "no effect"
      ["halts"] => fate = :halts
      ["Z", test] => state.machine.registers.flags.zero = truth_of(test, scope)
      ["C", test] => state.machine.registers.flags.carry = truth_of(test, scope)
      else => {
        value = evaluate(sides[sides.size - 1], scope)
        for place in sides[..sides.size - 1] { assign(edit state, place, value, scope) }
      }
    }
  }

  (fate, state)
}

fn truth_of(text: Str, scope: Scope) -> Bool {
  value = evaluate(text, scope)
  expect value <= 1
  value == 1
}

pub fn leading_number(text: Str) -> Int {
  text.cut(' ').0.to_int() else panic("{text} doesn't begin with a number")
}

// Whether a condition such as `Z=1 and C=0 or Z=0` is met.
pub fn is_met(condition: Str, flags: Flags) -> Bool {
  facts = ["Z={Int(flags.zero)}", "C={Int(flags.carry)}"]
  condition.split_text(" or ").any(choice => {
    choice.split_text(" and ").all(term => facts.any(fact => fact == term))
  })
}

// One way that an opcode can go, without its condition.
pub data Way { outcome: Text, steps: List<Text> = [] }

// Picks the part of an entry that applies to these flags. There has to be exactly one.
pub fn way_for(entry: Str, flags: Flags) -> Way {
  var ways = List<Way>(), applies = false
  for line in entry.lines()[1..] {
    if line.strip_prefix("      ") is some(step) {
      if applies { ways[ways.size - 1].steps.push(step) }
    } else if line.strip_prefix("    if ") is some(rest) {
      (condition, some(outcome)) = rest.cut_text(", ") else panic("{line} has no outcome")
      applies = is_met(condition, flags)
      if applies { ways.push(Way { outcome }) }
    } else {
      applies = true
      ways.push(Way { outcome: line.trim() })
    }
  }

  expect ways.size == 1
  ways[0]
}

// Follows lines such as `T1  [PC] -> W; PC+1 -> PC; T6 -> next`, from the fetch on. It returns the
// step that comes after them, or none if the clock was stopped.
pub fn follow_steps(lines: [Text], before: Machine) -> (Int?, Model) {
  var state = Model { machine: before, steps: 1 + lines.size }, next: Int? = 1
  state.machine.registers.pc = before.registers.pc +% 1
  state.machine.registers.w = 0xff
  for line in lines {
    step = next else panic("{line} comes after the clock has stopped")
    transfers = line.strip_prefix("T{step}  ") else panic("T{step} should come before {line}")
    next = follow_transfers(edit state, transfers, step)
  }

  (next, state)
}

fn follow_transfers(edit state: Model, transfers: Str, step: Int) -> Int? {
  var scope = scope_of(state.machine), loaded = Map<Text, u8>(), next: Int? = (step + 1) % 8
  scope.values["W"] = state.machine.registers.w
  for n in 0..8 { scope.values["T{n}"] = n }
  for transfer in transfers.split_text("; ") {
    match transfer.split_text(" -> ") {
      ["idle"] => expect transfers == "idle"
      ["stop the clock"] => next = none
      [jumps, "next"] => {
        steps = jumps.split_text(" = ").map(side => Int(evaluate(side, scope)))
        expect steps.min() == steps.max()
        next = steps[0]
      }
      [source, places] => {
        (value, carry) = evaluate_with_carry(source, scope)
        for place in places.split_text(", ") {
          match place {
            "Z" => state.machine.registers.flags.zero = value == 0
            "C" => state.machine.registers.flags.carry = carry
            else => loaded.get_or_insert(place, 0xff) &= value
          }
        }
      }
      else => panic("{transfer} isn't a transfer")
    }
  }

  for place, value in loaded { assign(edit state, place, value, scope) }
  next
}
