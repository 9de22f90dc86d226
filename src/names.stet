// Finds the opcode whose name an instruction fits, with a value for each word n.
import ./instruction_set { InstructionSet }
import ./source { Name, Problem, Value, misfit, values_at }

pub data Reading { opcode: u8, operands: List<Value> }

// The size is how many bytes the name gives. If that's wrong for the opcode, there are no operands.
data Fit { opcode: u8, size: Int, operands: List<Value> }

pub fn choose(words: [Text], names: [Name], labels: Set<Text>, set: InstructionSet) -> Reading {
  found = names.flat_map(name => fits(words, name, set, label => labels.has(label)))
  first = found.first() else fail why_none_fits(words, names, labels, set)
  if found.first_where(other => other.opcode != first.opcode) is some(other) {
    fail Problem.two_opcodes(first.opcode, other.opcode)
  }

  length = set.facts[first.opcode].length
  whole = found.filter(fit => fit.size == length)
  chosen = whole.first() else fail Problem.wrong_length(first.opcode, length, first.size)
  if whole.any(other => other != chosen) { fail Problem.two_readings(chosen.opcode) }
  Reading { opcode: chosen.opcode, operands: chosen.operands }
}

// If a name would fit with more labels defined, the likely fault is a misspelled label.
fn why_none_fits(words: [Text], names: [Name], labels: Set<Text>, set: InstructionSet) -> Problem {
  for name in names {
    for fit in fits(words, name, set, _ => true) {
      for value in fit.operands {
        if value.label is some(label) and not labels.has(label) { return :undefined(label) }
      }
    }
  }

  misfit(words)
}

// A way to fit the start of a name, and how many of the instruction's tokens it has used.
data Partial { used: Int, operands: List<Value> }

// `a+01` may be one value or two, so a name with many n's could fit in countless ways. Such a name
// is too long for any opcode, and leaving out its operands makes those ways all the same.
fn fits(words: [Text], name: Name, set: InstructionSet, is_defined: fn(Str) -> Bool) -> List<Fit> {
  size = 1 + name.tokens.count(token => token == "n")
  is_whole = size == set.facts[name.opcode].length
  var partials = Set.of([Partial { used: 0, operands: [] }])
  for token in name.tokens {
    var next = Set<Partial>()
    for Partial { used, operands } in partials {
      if token != "n" {
        if words.get(used) == token { next.add(Partial { used: used + 1, operands }) }
        continue
      }

      for (value, taken) in values_at(words[used..]) {
        if value.label is some(label) and not is_defined(label) { continue }
        next.add(Partial {
          used: used + taken,
          operands: if is_whole { copy operands + [value] } else { [] },
        })
      }
    }

    if next.is_empty() { return [] }
    partials = next
  }

  finished = partials.keys().filter(partial => partial.used == words.size)
  finished.map(partial => Fit { opcode: name.opcode, size, operands: partial.operands })
}
