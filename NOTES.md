# Notes

## Rules that must always hold
1. Documented and accidental opcodes run through exactly the same rows. A name changes nothing.
2. A bus with several sources carries their bitwise AND.
3. The order of the rows never matters.
4. An unassigned opcode is called a hang exactly when, for some value of the flags, its steps repeat
   without a fetch or a halt. That's so even if a documented opcode hangs in the same way.
5. An opcode is called a duplicate only if it always does what the documented one does, and every
   one that does is called one, or else is marked as too tangled to be sure.
6. The catalog lists every unassigned opcode once, and what it says is what happens in a run.
7. Under any decoder, assembling the disassembly of any program gives back exactly its bytes.
8. In an assembled program, each label is the address where the byte after it is loaded, and each
   instruction is as long as its opcode.
9. A disassembly defines each label once, at the address that its name gives, and only if a jump uses
   it. A jump that no path from 00 reaches is never written with a label.
10. A file gives the same answers whichever line endings it has.

## Other rules that a user would notice
Running:
- Rows see the flags as they were at the fetch, so an instruction can't change its own steps.
- A bus with no source is all ones. With no source for the next step, the counter counts up, and
  goes from T7 to the fetch.
- Each fetch sets W to FF.
- A run takes each of a hang's steps once, and stops where the first would repeat.

The catalog:
- A hybrid with the same effect as an earlier hybrid stays a hybrid, and its entry names that one.
- The work of comparing is limited for a whole catalog, so one tangled pair can leave simpler
  hybrids marked too. Opcodes with the very same formulas are always matched. The totals list the
  marked ones, and the exit code is still 0.
- "From rows of" names a few documented opcodes that share the rows. Others may share them too.
- A hang has no effect and is given no bytes, so an opcode that always hangs is 1 byte long.

Reading input:
- A program is read only until it's too long for the memory, and a source only until 257 of its lines
  give bytes. A decoder, and a line of hex or of source, may be any length, and are read to their end.
- If a source is cut off in that way, its fault is always that it's too long, unless a line isn't
  UTF-8. The line that's named is the first that doesn't fit, or the last that was read if an earlier
  one couldn't be assembled.
- In a source, only a comment may have bytes that aren't UTF-8.

Assembling:
- An instruction that fits two opcodes is a fault, even if only one has the right length. So is one
  that fits its opcode with two different sets of values. A word is a value only if it's a defined
  label, so defining `x` can make `ld a,x` fit `ld a,n` as well.
- A name's own words have to match exactly, even those that look like hex. A quoted `n` is no value.
- Whatever reads as a label, or as a `?`, `data` or `name` statement, is one, whatever the decoder's
  names are.
- `data` needs a value or a text, though `""` gives no bytes. It never gets a warning.
- A label may follow the 256th byte, but using it is a fault.
- Only one fault is reported, and then no warnings are.

Disassembling:
- `disasm` judges each name with all of its labels defined, and never writes one that would define a
  label. If a jump's name can't take its label, it's written with `?` and the label, and never by
  name in hex. An opcode that's named `GO at_04` is written with `?` too, if that label is defined
  and another is named `GO n`.
- A path follows a jump or a call even if that effect also halts. It doesn't wrap round from FF.
