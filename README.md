# The Opcodes Nobody Designed

This command emulates the Thrift-8, an invented eight-bit processor, and finds out what its
undocumented opcodes do. It's for people who enjoy the accidental instructions of old computers.

The Thrift-8's decoder is 99 rows of bit patterns, and its manual has 78 opcodes. The other 178 are
accidents, which match some of the same rows and so do strange but repeatable things. You can catalog
them, use them in programs, and change the rows to invent a processor of your own.

## Getting started
Build the command in this folder, and have it catalog the accidents:

    stet build -o tmp/opcodes
    tmp/opcodes catalog

It prints an entry for each of the 178, and then the totals. This is the entry for opcode 69:

    69  hybrid, from rows of DEC A (49) + TEST A (61)
        3 steps, 1 byte: A = A & (A-1); Z = (new A == 0)
          T1  idle
          T2  A & (A-1) -> A, Z; T0 -> next

That opcode fires the rows of two instructions, whose results meet on one bus, and so it clears A's
lowest set bit. The second line gives its timing and its effect, and the rest give each step's
transfers. Numbers are in hex, `n` is the byte after the opcode, and `[n]` is the memory at that
address. An effect's formulas use the values from before the instruction, and its steps include the
fetch.

One of the examples uses 69 to count the bits that are set in B7:

    tmp/opcodes run examples/count-bits.hex

It prints the count, and then says how the run ended:

    6
    halted at 0C after 24 instructions and 68 steps
    A=0A X=36 S=00 PC=0D Z=0 C=0

Here are the other things to try:

| Command | What it does |
|-|-|
| `tmp/opcodes map` | It draws all 256 opcodes as a grid. |
| `tmp/opcodes catalog --only hang` | It lists one class, which is `hang`, `duplicate` or `hybrid`. |
| `tmp/opcodes explain 69` | It describes one opcode, and quotes the rows that it fires. |
| `tmp/opcodes asm examples/count-bits.s` | It assembles the counting program from its source. |
| `tmp/opcodes disasm examples/count-bits.hex` | It turns that program back into source. |
| `tmp/opcodes run --trace examples/hello.hex` | It shows the buses at each step of a run. |

Some other accidents are worth a look with `explain`. Opcode 1C jumps if greater, 35 returns if zero,
8E loads both registers, and 3D hangs if Z is set.

## The processor
The processor has 256 bytes of memory, an output port, the registers A, X, S and PC, the flags Z and
C, and a scratch register W. Step T0 fetches an opcode. In T1 to T7, every row that matches the
opcode, the flags and the step enables its transfer:

    01x01xxx xx T2 right-1 -> result
    011xxxxx xx T2 right -> result

A bus carries the AND of its sources. The next step comes from a bus too, so an opcode that asks for
both T3 and T5 goes back to T1. Each accident is in one of three classes:

- A **hang** repeats its steps without fetching another instruction. A program that loops isn't one.
- A **duplicate** has the same effect as a documented opcode, though its timing may differ. Effects
  are compared by their values, so A+A is a duplicate of A<<1.
- A **hybrid** is any other unassigned opcode.

To invent your own processor, edit the rows. The file's first lines list the transfers.

    tmp/opcodes rows > tmp/mine.rows
    tmp/opcodes --decoder tmp/mine.rows map

## Running a program
A program is hex bytes with `#` comments, or raw bytes with `--binary`. It's loaded at 00, with
everything else zero, and runs until it halts or hangs, or for `--limit N` instructions. The output
port is standard output, and the final registers go to standard error. The exit code is 0 for a
halt, 1 for a hang, 2 for bad input, 3 for lost output and 4 at the limit. A program with no bytes is
bad input to `run`, though `asm` and `disasm` accept one.

In hex, source and decoders, a line ends with LF, CR LF or a CR alone, even inside a comment or quotes.

## Assembling
This is examples/count-bits.s. `run --source` assembles and runs it, and `asm` prints it as hex.

    # Counts the bits that are set in B7, with an opcode that isn't in the manual.
    name 69 CLEAR A         # clears A's lowest set bit

            LD A,B7
            LD X,'0'        # the count, as a digit
    loop:   INC X
            CLEAR A
            JNZ loop
            OUT X
            LD A,0A         # a newline
            OUT A
            HALT

A line has a label, a statement and a `#` comment, each optional. Case matters, except in hex digits.
Extra spaces, and spaces beside punctuation, don't matter outside quotes.

| Statement | What it gives |
|-|-|
| `LD A,[text+X]` | the opcode with that name, and a value for each word `n` in the name |
| `?69` or `?35 00` | any opcode by number, and its further bytes as values |
| `data "Hi!" 0A end` | values, and text in UTF-8 with no escapes |
| `name 69 CLEAR A` | no bytes, but a name to use anywhere in this source. An accident remains one |

- A **label** is lower-case letters, digits and `_`, begins with a letter, and isn't two hex digits.
  It's defined once, before or after its uses, and stands for the next byte's address.
- A **value** is two hex digits, a printable ASCII character such as `'#'`, a label, or a label plus
  two hex digits, such as `patch+01`. It can't be above FF.
- An instruction has to fit exactly one opcode, and give as many bytes as that opcode is long. Its
  **length** is the fewest bytes that `explain` gives it for any flags under which it doesn't halt,
  and at least 2 for a jump. So 35 is 2 bytes, and an opcode that may skip the next instruction is 1.
  Where that gives no number, it's the most bytes that it's given for any flags: at least 1, and at
  least 2 if an effect mentions n. So HALT and RET are 1 byte, and JMP is 2.

An instruction that can hang gets a warning on standard error. A fault, such as more than 256 bytes,
is reported with its line's number, and the exit code is 2.

## Disassembling
`disasm` reads a program as `run` does, and divides all of it into instructions from 00, even the
bytes that are data. It writes an opcode with `?` unless its name would assemble back to the same
bytes. An instruction that's cut short is written as `data`, so it never has a label for a value. An
accident's comments have its heading, timing and effect:

    at_04:
    INC X           # 04  42
    ?69             # 05  69  hybrid, from rows of DEC A (49) + TEST A (61)
                    #     3 steps, 1 byte: A = A & (A-1); Z = (new A == 0)
    JNZ at_04       # 06  14 04

A jump's target is written with a label, so you can add or remove instructions and assemble the
result. A **jump** is any opcode, named or not, for which `explain` gives `PC = n` for some flags, or
would but for the chance that one of its own stores lands on n. So CALL and 1C are jumps, and RET and
35 aren't. A label is `at_` and its address. A target inside an instruction is written as `at_04+01`,
and one just after the last byte gets a label on the last line.

Text can look like a jump, so a jump gets a label only if its own address is **reached**. 00 is
reached. From the opcode at a reached address, even inside a line, a path goes on to:
- the address as many bytes on as `explain` gives, for any flags under which it doesn't halt;
- its target, if it's a whole jump;
- the address just after it, if one effect both sets PC and stores to memory, as CALL's does.

A path stops at the program's end. A jump that loses its label this way stays in hex, and gets a
warning on standard error with its address. The exit code is still 0.

## Limits
The catalog has these limits:
- **Some hybrids are "too tangled to be sure".** Comparing very tangled effects would take too long,
  as when six steps each follow a pointer and store through it. A hybrid that may then really be a
  duplicate, or match another hybrid, gets that mark. It doesn't need contrived rows. It came up in 2
  of about 1,000 random decoders, both with over 120 rows.
- **A duplicate can't always stand in for its original.** The two are compared on the same memory, so
  swapping one for the other can change a program, or an opcode, that reads that very byte.

Source has these limits:
- **`#` begins a comment in a name,** even between quotes, and in a decoder too. After
  `name 04 LD A,#FF`, the name is just `LD A,`, so the line `LD A,#41` assembles to 04.
- **An opcode that always jumps is at most 2 bytes long,** so it can't take its target from a third.

A disassembly that you patch may no longer work, for these reasons:
- **Addresses of data stay in hex,** as in `LD A,[0A]`, and so do all other values, such as an address
  of code that's pushed. If you move what they point to, even by adding an instruction before it, you
  have to change them yourself.
- **Code that's entered only through a computed address keeps its jumps in hex.** The warnings list
  them, and you have to change those too.
- **Data that a path runs into is taken for code.** If it looks like a jump, it gets a label, and
  changes when that label moves.
- **Data can swallow a real jump's opcode.** That jump gets no label and no warning. In
  `10 03 44 10 06 00 86 41 01 00`, the data byte 44 takes the opcode of `JMP 06` as its operand.
- **A target beyond the end stays in hex,** with no warning, so a patched program can grow into it.
  `10 04 01` halts silently, but with two NOPs at its top, `JMP 04` lands on `OUT A`.
- **A jump goes by how its effect is written.** One with `PC = n & (n | A)` gets no label, even as a
  duplicate of JMP.

## What's proved
These hold for any rows, and not just the Thrift-8's. Reading the input and printing the answers
aren't proved, and no proof rules out a crash.

This is proved about a run:
- A transfer is enabled exactly when a row for it matches, for every opcode alike.
- Shuffling or repeating the rows changes no opcode's steps, class, original or effect.
- Each bus carries the AND of its sources. So does a register that's loaded, as when PC or S is
  loaded and stepped at once. Any register, flag or byte of memory that isn't loaded keeps its value.
- Each byte of a program is loaded at its own address, and a program with no bytes is never run.
- A run takes the steps that the rows give for the byte at PC, and counts them. It stops at the first
  instruction that halts or hangs. Stopping at `--limit`, and not before, is only tested.
- An instruction halts exactly when one of its steps stops the clock.

This is proved about the catalog:
- Every opcode without a name gets a class.
- It's a hang exactly when, for some value of the flags, its steps repeat and never reach a fetch or
  a halt. The steps that are found to repeat are the ones that do, in that order.
- Wherever an opcode doesn't hang, its effect gives the registers, flags, memory and output that
  running it would, and says whether it halts.
- A duplicate's original is documented. From the same registers, flags and memory, the two do the
  same thing, apart from their timing and what they leave in W. That every duplicate gets found is
  only tested.

The proofs about `asm` and `disasm` take as given each opcode's length, how far on it may go, and
whether it jumps or calls. Working those out is only tested. This is proved from them:
- If a source assembles, its lines' bytes follow each other from 00, and each instruction is as long
  as its opcode. That a correct source does assemble is only tested. So is which opcode and values a
  name stands for.
- Each label is the address of the byte after it. A value that uses a label is that address plus its
  offset, and never wraps.
- `disasm` divides a whole program into instructions, in order from 00.
- It chooses a label for a jump exactly when a path from 00 reaches that jump, unless it's cut short or
  its target is beyond the program's end. The label and an offset add up to the target. The label is
  at the instruction that holds the target, or else at the end, and it chooses no others.
- It picks out for a warning just the jumps that lack a label only because they aren't reached.
  Printing those warnings, and each jump with its label or in hex, is only tested.

It doesn't follow that a patched program still works, as the limits above explain.

## What's only tested
- Whole runs match a slow model, on random rows in shuffled order. That includes handing the bytes
  on the output port to the caller, which no proof covers.
- The catalog's text says what the model does, on the Thrift-8 and on random rows. A reader that
  sees only the text follows each entry's effect and transfers, and its conditions, timing, loop
  and heading are checked too. Shuffling the decoder's lines doesn't change that text.
- "From rows of", `explain`, `map` and the trace are compared with examples.
- Each documented opcode does what its name says.
- No duplicate is missed: on the Thrift-8 and on random rows, each hybrid differs from every
  documented opcode on some machine. The mark on a tangled hybrid is compared with an example.
- Each opcode's length, and whether it's a jump, is what the text of `explain` says, on random rows.
  With random skips and halts, an opcode ends at the nearest byte that the slow model may fetch next.
  With random stores before its read of n, it's a jump just if the model goes to n when they miss n.
- Random sources for the Thrift-8 assemble to the bytes that they were written from. Faults, warnings
  and the layouts of `asm` and `disasm` are compared with examples.
- Random programs come back from `disasm` and `asm`, under random rows and awkward names, and their
  jumps are written with labels just where a path that follows `explain`'s text reaches them. On the
  Thrift-8, adding a NOP between two instructions of a random disassembly leaves each labeled jump
  landing on the same byte, and changes no other byte.
- Reading programs, source and rows is checked with examples, and so are `--limit` and the exit codes.
  Random files of each kind give the same answers with each line ending.

## What's checked at run time
- Each formula in an effect is built only from earlier ones. The proof about effects relies on that,
  and the command would stop with a panic if one weren't.
- A disassembly assembles back to exactly the program's bytes. It defines each label once, only if a
  jump uses it, and at the address that its name gives. `disasm` checks all that on every call, before
  it prints, and would stop with a panic if it didn't hold.
