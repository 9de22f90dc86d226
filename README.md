# The Opcodes Nobody Designed

An emulator for the Thrift-8, an invented eight-bit processor whose decoder is 99 rows of bit
patterns. Its manual has 78 opcodes. The other 178 match some of the same rows, and this command
finds out what they do.

    stet build -o tmp/opcodes

    tmp/opcodes map                              # all 256 opcodes at a glance
    tmp/opcodes catalog                          # each unassigned one, with transfers and timing
    tmp/opcodes catalog --only hang              # or duplicate, or hybrid
    tmp/opcodes explain 69                       # one opcode, and the rows that it fires
    tmp/opcodes run examples/count-bits.hex      # a program that uses 69 to count bits
    echo 8E 41 D7 | tmp/opcodes run --trace -    # watch the buses, up to a hang

Opcode 69 fires the rows of two instructions, whose results meet on one bus. It clears A's lowest
set bit:

    69  hybrid, from rows of DEC A (49) + TEST A (61)
        3 steps, 1 byte: A = A & (A-1); Z = (new A == 0)
          T1  idle
          T2  A & (A-1) -> A, Z; T0 -> next

Numbers are in hex, `n` is the byte after the opcode, and `[n]` is the memory at that address. An
effect's formulas use the values from before the instruction, and its steps include the fetch. Also
try 1C (jump if greater), 35 (return if zero), 8E (load both registers) and 3D (hang if Z is set).

## The processor
It has 256 bytes of memory, an output port, the registers A, X, S and PC, the flags Z and C, and a
scratch register W. Step T0 fetches an opcode. In T1 to T7, every row that matches the opcode, the
flags and the step enables its transfer:

    01x01xxx xx T2 right-1 -> result
    011xxxxx xx T2 right -> result

A bus carries the AND of its sources. The next step comes from a bus too, so an opcode that asks for
both T3 and T5 goes back to T1.

- A **hang** repeats its steps without fetching another instruction.
- A **duplicate** has the same effect as a documented opcode, though its timing may differ.
- A **hybrid** is any other unassigned opcode.

To invent your own processor, edit the rows. The file's first lines list the transfers.

    tmp/opcodes rows > tmp/mine.rows
    tmp/opcodes --decoder tmp/mine.rows map

Effects are compared by their values, so A+A is a duplicate of A<<1. With very tangled rows, such as
six steps that each follow a pointer and store through it, that would take too long. A hybrid that
may then really be a duplicate, or match another hybrid, is marked "too tangled to be sure".

## Running a program
A program is hex bytes with `#` comments, or raw bytes with `--binary`. It's loaded at 00, with
everything else zero, and runs until it halts or hangs, or for `--limit N` instructions. The output
port is standard output, and the final registers go to standard error. The exit code is 0 for a
halt, 1 for a hang, 2 for bad input, 3 for lost output and 4 at the limit.

## What's proved
These hold for any rows, and not just the Thrift-8's. They start from rows that have been read, and
stop before anything is printed. They're about the calls that return, so they don't rule out a crash.
- A transfer is enabled exactly when a row for it matches. The emulator's table of steps is what the
  rows give, for every opcode alike.
- Shuffling or repeating the rows changes no opcode's steps, class, original or effect.
- Each bus carries the AND of its sources. So does a register that's loaded, as when PC or S is
  loaded and stepped at once. Any register, flag or byte of memory that isn't loaded keeps its value.
- A run takes the table's steps for the byte at PC, and counts them. It goes on until an instruction
  halts or hangs, or it has run as many as it was asked to.
- An instruction halts exactly when one of its steps stops the clock.
- An unassigned opcode is classed as a hang exactly when, for some value of the flags, its steps
  repeat and never reach a fetch or a halt. It then goes round just the steps that are found to be
  its loop, in that order.
- Every opcode gets a class, unless it has a name.
- From any starting state in which an opcode doesn't hang, the formulas of its effect give the
  registers, flags, memory and output that the emulator's steps give, and say whether it halts.
- From any starting state, a duplicate does what its original does, apart from its timing and what
  it leaves in W, and the original is documented. That a duplicate gets found is only tested.

## What's only tested
- Whole runs match a slow model, on random rows in shuffled order. That includes handing the bytes
  on the output port to the caller, which no proof covers.
- The catalog's text says what the model does, on the Thrift-8 and on random rows. A reader that
  sees only the text follows each entry's effect and transfers, and its conditions, timing, loop
  and heading are checked too. Shuffling the decoder's lines doesn't change that text.
- "From rows of", `explain`, `map` and the trace are compared with examples.
- Each documented opcode does what its name says.
- No duplicate is missed: on the Thrift-8 and on random rows, each hybrid differs from every
  documented opcode on some machine. The mark on a tangled hybrid is compared with an example.
- Reading and loading programs, reading rows, `--limit` and the exit codes.

## What's checked at run time
- A new formula refers only to formulas that already exist. The proof about effects relies on that,
  and the catalog would stop with a panic if one didn't.
