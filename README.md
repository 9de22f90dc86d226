# The Opcodes Nobody Designed

An emulator for the Thrift-8, an invented eight-bit processor whose decoder is 99 rows of bit
patterns. Its manual has 78 opcodes. The other 178 match some of the same rows, and this command
finds out what they do.

    stet build -o tmp/opcodes

    tmp/opcodes map                              # all 256 opcodes at a glance
    tmp/opcodes catalog                          # each unassigned one, with transfers and timing
    tmp/opcodes catalog --only hang              # or duplicate, or hybrid
    tmp/opcodes explain 69                       # one opcode, and the rows that it fires
    tmp/opcodes run examples/count-bits.hex      # a program that uses 69 to count bits
    echo 8E 41 D7 | tmp/opcodes run --trace -    # watch the buses, up to a hang

Opcode 69 fires the rows of two instructions, whose results meet on one bus. It clears A's lowest
set bit:

    69  hybrid, from rows of DEC A (49) + TEST A (61)
        3 steps, 1 byte: A = A & (A-1); Z = (new A == 0)
          T1  idle
          T2  A & (A-1) -> A, Z; T0 -> next

Numbers are in hex, `n` is the byte after the opcode, and `[n]` is the memory at that address. An
effect's formulas use the values from before the instruction, and its steps include the fetch. Also
try 1C (jump if greater), 35 (return if zero), 8E (load both registers) and 3D (hang if Z is set).

## The processor
It has 256 bytes of memory, an output port, the registers A, X, S and PC, the flags Z and C, and a
scratch register W. Step T0 fetches an opcode. In T1 to T7, every row that matches the opcode, the
flags and the step enables its transfer:

    01x01xxx xx T2 right-1 -> result
    011xxxxx xx T2 right -> result

A bus carries the AND of its sources. The next step comes from a bus too, so an opcode that asks for
both T3 and T5 goes back to T1.

- A **hang** repeats its steps without fetching another instruction.
- A **duplicate** has the same effect as a documented opcode, though its timing may differ.
- A **hybrid** is any other unassigned opcode.

To invent your own processor, edit the rows. The file's first lines list the transfers.

    tmp/opcodes rows > tmp/mine.rows
    tmp/opcodes --decoder tmp/mine.rows map

## Running a program
A program is hex bytes with `#` comments, or raw bytes with `--binary`. It's loaded at 00, with
everything else zero, and runs until it halts or hangs, or for `--limit N` instructions. The output
port is standard output, and the final registers go to standard error. The exit code is 0 for a
halt, 1 for a hang, 2 for bad input, 3 for lost output and 4 at the limit.

## What's proved
These hold for any rows, and not just the Thrift-8's.
- A transfer is enabled exactly when a row for it matches, so the order of the rows doesn't matter.
- The emulator's table of steps is what the rows give, for every opcode alike.
- Each bus carries the AND of its sources. Loading registers from the buses is only tested.
- An unassigned opcode is classed as a hang exactly when, for some value of the flags, its steps
  repeat and never reach a fetch or a halt.
- Every opcode gets a class, unless it has a name.

## What's only tested
- Whole runs match a slow model, on random rows in shuffled order.
- Each documented opcode does what its name says.
- The formulas behind the catalog's effects predict what the model does, on the Thrift-8 and on
  random rows.
- The Thrift-8's duplicates act like their originals on random machines, and each of its hybrids
  differs from every documented opcode on some machine. Duplicates are found by comparing simplified
  formulas, so with your own rows, one that takes deeper algebra to see is listed as a hybrid.
- Reading programs and rows, and all that's printed.
