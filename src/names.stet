// Finds the opcode whose name an instruction fits, with a value for each word n.
import ./instruction_set { InstructionSet }
import ./source { Name, Problem, Value, misfit, values_at }

pub data Reading { opcode: u8, operands: List<Value> }

// A way to fit the start of a name, and how many of the instruction's tokens it has used.
data Partial { used: Int, operands: List<Value> }

// The reading that's returned may still have the wrong length, if they all do.
pub fn choose(words: [Text], names: [Name], labels: Set<Text>, set: InstructionSet) -> Reading {
  found = names.flat_map(name => readings(words, name, label => labels.has(label)))
  first = found.first() else fail why_none_fits(words, names, labels)
  if found.first_where(other => other.opcode != first.opcode) is some(other) {
    fail Problem.two_opcodes(first.opcode, other.opcode)
  }

  whole = found.filter(reading => 1 + reading.operands.size == set.lengths[first.opcode])
  chosen = whole.first() else return first
  if whole.any(other => other != chosen) { fail Problem.two_readings(chosen.opcode) }
  chosen
}

// If a name would fit with more labels defined, the likely fault is a misspelled label.
fn why_none_fits(words: [Text], names: [Name], labels: Set<Text>) -> Problem {
  for name in names {
    for reading in readings(words, name, _ => true) {
      for value in reading.operands {
        if value.label is some(label) and not labels.has(label) { return :undefined(label) }
      }
    }
  }

  misfit(words)
}

// `a+01` may be one value or two, so a name with many n's could fit in countless ways. Two are
// enough to show that it's ambiguous, so no more are kept that have used the same tokens.
fn readings(words: [Text], name: Name, is_defined: fn(Str) -> Bool) -> List<Reading> {
  var partials: List<Partial> = [Partial { used: 0, operands: [] }]
  for token in name.tokens {
    var next = List<Partial>()
    for Partial { used, operands } in partials {
      if token != "n" {
        if words.get(used) == token { next.push(Partial { used: used + 1, operands }) }
        continue
      }

      for (value, size) in values_at(words[used..]) {
        if value.label is some(label) and not is_defined(label) { continue }
        if next.count(other => other.used == used + size) < 2 {
          next.push(Partial { used: used + size, operands: operands + [value] })
        }
      }
    }

    partials = next
  }

  partials
    .filter(partial => partial.used == words.size)
    .map(partial => Reading { opcode: name.opcode, operands: partial.operands })
}
