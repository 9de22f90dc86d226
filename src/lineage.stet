// Explains an accident by the documented opcodes whose rows it fires.
import ./catalog { Behavior }
import ./rows { Instruction, Row }

// The positions of the rows that an opcode fires in the steps that it takes, with any flags.
pub fn fired_rows(rows: [Row], opcode: u8, behavior: Behavior) -> Set<Int> {
  var fired = Set<Int>()
  for at, row in rows {
    does_fire = behavior.cases.any(case => {
      case.schedule.pulses.any(
        pulse => row.fires(Instruction { opcode, flags: case.flags }, pulse.step)
      )
    })

    if does_fire { fired.add(at) }
  }

  fired
}

// Picks a few documented opcodes that between them fire this one's rows. `fired` has each opcode's.
// Each pick explains the most rows that are left. A tie goes to the opcode that looks most like
// this one, since a distant one may share a row only by chance.
pub fn parents(fired: [Set<Int>], documented: [u8], opcode: u8) -> List<u8> {
  var picked = List<u8>(), unexplained = copy fired[opcode]
  loop {
    best = documented.min_by(other => {
      explained = fired[other].intersection(unexplained).size
      (-explained, (other ^ opcode).count_ones(), (Int(other) - opcode).abs(), other)
    }) else break

    if not fired[best].has_any(unexplained) { break }
    picked.push(best)
    unexplained = unexplained.difference(fired[best])
  }

  picked.sorted()
}

test "parents cover the rows that any documented opcode fires" {
  fired: List<Set<Int>> = [
    Set.of([0, 1, 7]),
    Set.of([0, 1]),
    Set.of([0, 2]),
    Set.of([0, 1, 2, 9]),
    Set.of([8]),
  ]
  expect parents(fired, [0, 1, 2], 3) == [1, 2]
  expect parents(fired, [0, 1, 2], 4).is_empty()
  expect parents(fired, [], 3).is_empty()
}
