# Reviews

## 2027-01-09, after labels in disassemblies
**No bug found.**

### What I tried
- 2,000 decoders against a separate emulator: half the Thrift-8 with a few rows changed, half random,
  and most with awkward names. I compared the hangs, duplicates and twins. Under each, three programs
  of 1 to 256 bytes went through `disasm`, `asm` and `run`, comparing the bytes, the accidents' lengths
  and labels, the output, the registers and the count of steps.
- A search for missed duplicates in 500 more decoders, and 400 decoders built to be tangled. No
  catalog took over half a second.
- Jumps to themselves, into an instruction, into `data`, to the end and past it. Labels at FF and 100.
- Labels called `n`, `data` and `name`, quotes and `#` inside each other, UTF-8, a byte-order mark,
  CR LF, empty input, a 200 MB line, a million values, and a name with 4,000 n's.
- Slow pipes, closed and full outputs, the edges of `--limit`, and the commands piped into each other.

### For the owner to decide
Each of these follows a ticket or NOTES.md, but can give a user a wrong result. Only the last warns.
1. **Patching a disassembly can change its data.** The characters 0 to 3, 8, 9, `:` and `;` are jumps.
   `8A 00 84 0B 11 0A 01 42 10 02 00 30 0A 00` prints `0` and a newline, and that text is written as
   `?30 at_0a`. Add a NOP at the top, and change `[0B+X]` to `[0C+X]` as README.md says. It now prints
   0B in place of the newline.
2. **Data can hide a real jump, which then gets no label.** In `10 03 44 10 06 00 86 41 01 00`, the data
   byte 44 swallows the opcode of `JMP 06`, giving `INC [10]` and `LD A,X`. It prints `A`, but with a NOP
   at the top it prints nothing.
3. **A target past the end stays in hex, and the program can grow into it.** `10 04 01` halts silently.
   With two NOPs at the top, `JMP 04` lands on `OUT A`. This is an open question in NOTES.md.
4. **A CALL that pushes before it reads its target isn't a jump,** since the push could overwrite n.
   `explain` gives it `PC = ((S-1) == (PC+1)) ? (PC+2) : n`. Under these rows, `01 02 00` is written as
   `CALL 02`, with no label. The Thrift-8's own CALL reads first, and so isn't affected.

       name 01 CALL n
       00000001 xx T1 S-1 -> S
       00000001 xx T2 S -> addr
       00000001 xx T2 PC -> right
       00000001 xx T2 right+1 -> result -> mem
       00000001 xx T3 PC -> addr
       00000001 xx T3 mem -> right -> result -> PC

5. **A duplicate that reads its own byte can't stand in for its original.** Under these rows, 03 is a
   "duplicate of SELF (01)", but 01 always prints 01 and 03 always prints 03.

       name 01 SELF
       000000x1 xx T1 PC -> right
       000000x1 xx T1 right-1 -> result -> W
       000000x1 xx T2 W -> addr
       000000x1 xx T2 mem -> right -> result -> out

6. **A file whose lines end in CR alone is one line.** If it begins with a comment, it's empty. Such a
   source "halts at 00" with exit code 0, and such a copy of the Thrift-8's rows has 256 hybrids.
7. **`#` in a name can hide a wrong operand.** After `name 04 LD A,#FF`, the line `LD A,#41` assembles
   to 04, which loads FF.
8. **"Too tangled to be sure" doesn't need rows that were built for it.** It came up in 2 of about 1,000
   random decoders, with 121 and 143 rows, and in none of the edited Thrift-8s.

## 2027-01-09, a second look, where the first didn't go
**No bug found.**

### What I tried
- The printed text, against a separate emulator, under 600 edited or random decoders: each catalog
  entry's effect, conditions, timing, loop and "from rows of", `map`, `--only`, the rows that `explain`
  quotes, and the buses and registers in 1,800 traces.
- 10,000 sources against a separate assembler that I wrote from the ticket. Most had typos put in, and
  6,002 were faulty. I compared the bytes, and the lines that faults and warnings name.
- Large decoders: the Thrift-8 with rows for each opcode and flag (20,000 lines), and up to 50,000 random
  rows with 128 names. No catalog or disassembly took more than about a second.
- Signals during endless runs, typing a program at a terminal, non-blocking pipes, links, folders,
  UTF-16 and Latin-1, files replaced during a run, a decoder given twice, and one cut short at 1,919 places.

### For the owner to decide
The first four follow the tickets' rules for an opcode's length and for what a jump is. The Thrift-8
has no such opcode, so each adds a few lines to the output of `rows`.

9. **A skip instruction can't be assembled by its name, and hides the jump after it.** The bytes that it
   skips count as its own, so `SKZ` is refused: "opcode 21 is 3 bytes long". `86 41 21 10 06 00 01 00`
   prints `A`, but its `SKZ` and `JMP 06` are written as `?21 10 06`, with no label. With a NOP at the
   top, it prints nothing.

       name 21 SKZ
       00100001 1x T2 PC+1 -> PC
       00100001 1x T3 PC+1 -> PC

10. **A "duplicate of JMP n" may get no label.** Duplicates are judged by value, and jumps by how the
    effect is written. Here 30 is still a duplicate of JMP, with `PC = n & (n | A)`. `86 41 30 05 00 01 00`
    prints `A`, and is written with `?30 05`. With a NOP at the top, it prints nothing.

        00110000 xx T6 A -> left
        00110000 xx T6 left|right -> result

11. **An opcode that reads n without stepping over it is given a byte that then runs.** Here `explain`
    says "1 byte: X = n", but `asm` refuses `?21` as too short. `?21 00` assembles with no warning, and
    halts on the 00. Even a "duplicate of NOP" can be 2 bytes long, with `A = A & (n | A)`, and `disasm`
    then takes the next opcode for its operand.

        00100001 xx T2 PC -> addr
        00100001 xx T2 mem -> right -> result -> X

12. **An opcode that always jumps is never more than 2 bytes long.** This one loads A and jumps to its
    third byte. `STJ 41,04` is refused, and `21 41 04` is written as `?21 41` and `?04`, with no label.

        name 21 STJ n,n
        00100001 xx T1 PC -> addr
        00100001 xx T1 mem -> right -> result -> A
        00100001 xx T1 PC+1 -> PC
        00100001 xx T2 PC -> addr
        00100001 xx T2 mem -> right -> result -> PC
        00100001 xx T2 T0 -> next

13. **An address of code stays in hex if no jump holds it.** On the Thrift-8, `86 05 29 34 00 86 41 01 00`
    pushes 05, returns there and prints `A`. With a NOP at the top of its disassembly, it prints nothing.
    The ticket asks for `LD A,05`, but README.md only tells the reader to mend addresses of data.
14. **An empty program counts as a good run.** So `echo 'JMP nowhere' | opcodes asm - | opcodes run -`
    prints the fault, then "halted at 00", and its exit code is 0. `run --source` gives 2.
