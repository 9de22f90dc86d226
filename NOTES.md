# Notes

## Open questions
- SPEC.md has three classes, and doesn't say what makes a hybrid "useful". Here every unassigned
  opcode that neither hangs nor duplicates a documented one is a hybrid, even if it only skips a
  byte. The catalog gives its effect, and the reader judges its use.
- SPEC.md doesn't say what to call an opcode that hangs for only some values of the flags. Here
  it's a hang, and the catalog says for which values, and what it does for the others.
- Should a name be allowed a `#`, as in the usual `LD A,#n`? Here `#` begins a comment anywhere, so
  that name silently becomes `LD A,`. The alternative is to start a comment only at a `#` that
  stands alone as a word, which would refuse some comments that work today.

## Rules that must always hold
1. Documented and accidental opcodes run through exactly the same rows. A name changes nothing.
2. A bus with several sources carries their bitwise AND.
3. The order of the rows never matters.
4. An opcode is called a hang only if its steps repeat without fetching another instruction, and
   every unassigned opcode that does so is called one.
5. An opcode is called a duplicate only if it always does what the documented one does, and every
   one that does is called one, or else is marked as too tangled to be sure.
6. The catalog lists every unassigned opcode once, and what it says is what happens in a run.

## Other rules that a user would notice
- Rows see the flags as they were at the fetch, so an instruction can't change its own steps.
- A line ends with LF or CR LF. A CR alone is a space, so a comment runs on past it.
- A program is read only until it's too long for the memory. A decoder, and a line of hex, may be
  any length, and are read to their end.
- A bus with no source is all ones. With no source for the next step, the counter counts up, and
  goes from T7 to the fetch.
- If PC or S is loaded and stepped at once, it takes the AND, as a bus does.
- Each fetch sets W to FF, so what an opcode leaves in W is no part of its effect.
- Stopping the clock is a halt and never a hang. Nor is a program that loops, since it fetches.
- A run takes each of a hang's steps once, and stops where the first would repeat.
- An unassigned opcode that hangs is a hang, even if a documented one hangs in the same way.
- A hybrid with the same effect as an earlier hybrid stays a hybrid, and its entry names that one.
- The work of comparing is limited for a whole catalog, so one tangled pair can leave simpler
  hybrids marked too. Opcodes with the very same formulas are always matched. The totals list the
  marked ones, and the exit code is still 0.
- Effects are compared on the same memory, so an opcode that reads its own byte can still be a
  duplicate.
- "From rows of" names a few documented opcodes that share the rows. Others may share them too.
