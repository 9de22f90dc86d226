# Notes

## Open questions
- SPEC.md has three classes, and doesn't say what makes a hybrid "useful". Here every unassigned
  opcode that neither hangs nor duplicates a documented one is a hybrid, even if it only skips a
  byte. The catalog gives its effect, and the reader judges its use.
- SPEC.md doesn't say what to call an opcode that hangs for only some values of the flags. Here
  it's a hang, and the catalog says for which values, and what it does for the others.

## Rules that must always hold
1. Documented and accidental opcodes run through exactly the same rows. A name changes nothing.
2. A bus with several sources carries their bitwise AND.
3. The order of the rows never matters.
4. An opcode is called a hang only if its steps repeat without fetching another instruction, and
   every unassigned opcode that does so is called one.
5. An opcode is called a duplicate only if it always does what the documented one does.
6. The catalog lists every unassigned opcode once, and what it says is what happens in a run.
