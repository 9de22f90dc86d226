// Tests of `disasm`: what it prints, then labels, then which jumps are reached, and then patching.
import server/scenarios { CommandResult, run_command, write_file }
import ../main { count_bits, odd_names, with_tool }

fn unreached(address: Str) -> Text {
  "opcodes: warning: no path reaches the jump at {address}, so its target stays in hex\n"
}

test "disasm prints source, and explains each accident" with scenarios {
  with_tool(() => {
    expect run_command("disasm -", input: "86 0a 69 84 20 35 00 87 20 2C 34 38\n").stdout.lines()
      == [
        "LD A,0A         # 00  86 0A",
        "?69             # 02  69  hybrid, from rows of DEC A (49) + TEST A (61)",
        "                #     3 steps, 1 byte: A = A & (A-1); Z = (new A == 0)",
        "LD A,[20+X]     # 03  84 20",
        "?35 00          # 05  35 00  hybrid, from rows of JZ n (11) + RET (34)",
        "                #     if Z=0, 2 steps, 2 bytes: no effect",
        "                #     if Z=1, 4 steps: S = S+1; PC = [S]",
        "?87 20          # 07  87 20  duplicate of LD A,[n+X] (84), with the same timing",
        "                #     5 steps, 2 bytes: A = [n + X]; Z = (new A == 0)",
        "?2C             # 09  2C  hang, from rows of POP X (26) + PUSH X (2A)",
        "                #     repeats T1 for ever",
        "RET             # 0A  34",
        "data 38         # 0B  38",
      ]
  })
}

test "disasm writes a number where a name wouldn't assemble back" with scenarios {
  with_tool(() => {
    write_file("mine.rows", odd_names)
    printed =
      run_command("--decoder mine.rows disasm -", input: "10 41 11 42 01 02 30 0A 0B 00 30 0C\n")
    expect printed.stdout.lines() == [
      "?10 41          # 00  10 41",
      "ld a,42         # 02  11 42",
      "?01             # 04  01",
      "?02             # 05  02",
      "SKIP 0A,0B      # 06  30 0A 0B",
      "STOP            # 09  00",
      "data 30 0C      # 0A  30 0C",
    ]
  })
}

test "disasm reads a program as run does" with scenarios {
  with_tool(() => {
    write_file("raw", [u8(0x86), 'k', 0x35])
    expect run_command("disasm --binary raw")
      == CommandResult { stdout: "LD A,6B         # 00  86 6B\ndata 35         # 02  35\n" }
    expect run_command("disasm -", input: "") == CommandResult {}
    bad = each("00\nzz", "00 ".repeat(257))
    expect run_command("disasm -", input: bad) == run_command("run -", input: bad)
  })
}

test "disasm gives a label to a jump's target" with scenarios {
  with_tool(() => {
    printed = run_command("disasm -", input: "86 B7 8A 30 42 69 14 04 02 86 0A 01 00\n")
    expect printed.exit_code == 0
      and printed.stdout.lines() == [
        "LD A,B7         # 00  86 B7",
        "LD X,30         # 02  8A 30",
        "at_04:",
        "INC X           # 04  42",
        "?69             # 05  69  hybrid, from rows of DEC A (49) + TEST A (61)",
        "                #     3 steps, 1 byte: A = A & (A-1); Z = (new A == 0)",
        "JNZ at_04       # 06  14 04",
        "OUT X           # 08  02",
        "LD A,0A         # 09  86 0A",
        "OUT A           # 0B  01",
        "HALT            # 0C  00",
      ]
  })
}

test "jumps share a label, and other values stay in hex" with scenarios {
  with_tool(() => {
    printed = run_command("disasm -", input: "38 0A 86 0A 85 0A 12 00 10 08 49 14 0A 34\n")
    expect printed.exit_code == 0
      and printed.stdout.lines() == [
        "at_00:",
        "CALL at_0a      # 00  38 0A",
        "LD A,0A         # 02  86 0A",
        "LD A,[0A]       # 04  85 0A",
        "JC at_00        # 06  12 00",
        "at_08:",
        "JMP at_08       # 08  10 08",
        "at_0a:",
        "DEC A           # 0A  49",
        "JNZ at_0a       # 0B  14 0A",
        "RET             # 0D  34",
      ]
  })
}

test "an accident gets a label if it sets PC to n" with scenarios {
  with_tool(() => {
    printed = run_command("disasm -", input: "1C 08 35 08 39 0A 15 08 30 00 34\n")
    expect printed.exit_code == 0
      and printed.stdout.lines() == [
        "at_00:",
        "?1C at_08       # 00  1C 08  hybrid, from rows of JNZ n (14) + JNC n (18)",
        "                #     if Z=0 and C=0, 3 steps: PC = n",
        "                #     if C=1 or Z=1, 2 steps, 2 bytes: no effect",
        "?35 08          # 02  35 08  hybrid, from rows of JZ n (11) + RET (34)",
        "                #     if Z=0, 2 steps, 2 bytes: no effect",
        "                #     if Z=1, 4 steps: S = S+1; PC = [S]",
        "?39 at_0a       # 04  39 0A  hybrid, from rows of JZ n (11) + CALL n (38)",
        "                #     if Z=0, 2 steps, 2 bytes: no effect",
        "                #     if Z=1, 5 steps: S = S-1; PC = n; [S-1] = PC+2",
        "?15 08          # 06  15 08  hybrid, from rows of JZ n (11) + JNZ n (14)",
        "                #     2 steps, 2 bytes: no effect",
        "at_08:",
        "?30 at_00       # 08  30 00  duplicate of JMP n (10), 4 steps slower",
        "                #     7 steps: PC = n",
        "at_0a:",
        "RET             # 0A  34",
      ]
  })
}

test "a data line can have a label" with scenarios {
  with_tool(() => {
    printed = run_command("disasm --binary -", input: "\u{11}\u{05}B\u{10}\u{02}8")
    expect printed.exit_code == 0
      and printed.stdout.lines() == [
        "JZ at_05        # 00  11 05",
        "at_02:",
        "INC X           # 02  42",
        "JMP at_02       # 03  10 02",
        "at_05:",
        "data 38         # 05  38",
      ]
  })
}

test "a CALL that pushes before it reads its target gets a label" with scenarios {
  with_tool(() => {
    write_file(
      "mine.rows",
      """
        name 00 STOP
        name 01 CALL n
        00000000 xx T1 0 -> clock
        00000001 xx T1 S-1 -> S
        00000001 xx T2 S -> addr
        00000001 xx T2 PC -> right
        00000001 xx T2 right+1 -> result -> mem
        00000001 xx T3 PC -> addr
        00000001 xx T3 mem -> right -> result -> PC
        """,
    )
    expect run_command("-d mine.rows explain 01").stdout
      .contains("PC = ((S-1) == (PC+1)) ? (PC+2) : n;")
    expect run_command("-d mine.rows disasm -", input: "01 04 01 00 00\n") == CommandResult {
      stdout: """
        at_00:
        CALL at_04      # 00  01 04
        CALL at_00      # 02  01 00
        at_04:
        STOP            # 04  00

        """,
    }
  })
}

const odd_jumps = """
  name 00 STOP
  name 10 GO n
  name 11 JMP n
  name 12 VIA [n+X]
  name 13 BZ n,n
  00000000 xx T1 0 -> clock
  000100xx xx T1 PC -> addr
  000100xx xx T1 mem -> right -> result -> W
  000100xx xx T1 PC+1 -> PC
  00010000 xx T2 W -> right -> result -> PC
  00010001 xx T2 W -> right -> result -> A
  00010010 xx T2 X -> left
  00010010 xx T2 W -> right
  00010010 xx T2 left+right -> result -> PC
  00010011 1x T2 W -> right -> result -> PC
  00010011 0x T2 PC+1 -> PC
  xxxxxxxx xx T2 T0 -> next
  """

test "an opcode's effect makes it a jump, whatever its name" with scenarios {
  with_tool(() => {
    write_file("mine.rows", odd_jumps)
    printed = run_command("--decoder mine.rows disasm -", input: "11 04 12 04 13 09 04 10 04 00\n")
    expect printed.exit_code == 0
      and printed.stdout.lines() == [
        "JMP 04          # 00  11 04",
        "VIA [04+X]      # 02  12 04",
        "BZ 09,04        # 04  13 09 04",
        "GO 04           # 07  10 04",
        "STOP            # 09  00",
      ]
    expect printed.stderr == unreached("04") + unreached("07")

    // Nothing is reached through VIA, so this has it last.
    expect run_command("--decoder mine.rows disasm -", input: "11 02 13 07 02 10 02 12 02").stdout
        .lines()
      == [
        "JMP 02          # 00  11 02",
        "at_02:",
        "BZ at_07,02     # 02  13 07 02",
        "GO at_02        # 05  10 02",
        "at_07:",
        "VIA [02+X]      # 07  12 02",
      ]
  })
}

test "a path goes on after a CALL and through an operand, but not after HALT or RET"
    with scenarios {
  with_tool(() => {
    printed = run_command("disasm -", input: "38 07 14 00 00 10 02 10 0A 86 20 12 07 34 11 04\n")
    expect printed == CommandResult {
      stdout: """
        at_00:
        CALL at_07      # 00  38 07
        JNZ at_00       # 02  14 00
        HALT            # 04  00
        JMP 02          # 05  10 02
        at_07:
        JMP at_09+01    # 07  10 0A
        at_09:
        LD A,20         # 09  86 20
        JC at_07        # 0B  12 07
        RET             # 0D  34
        JZ 04           # 0E  11 04

        """,
      stderr: unreached("05") + unreached("0E"),
    }
  })
}

test "the counting example's disassembly still counts with a NOP at its top" with scenarios {
  with_tool(() => {
    write_file("count.hex", count_bits)
    ran = run_command("run --source -", input: "NOP\n" + run_command("disasm count.hex").stdout)
    expect ran.exit_code == 0 and ran.stdout == "6\n"
  })
}

test "a jump into an instruction, or to the program's end, survives a patch" with scenarios {
  with_tool(() => {
    // The first jump lands on 01, which is OUT A.
    printed = run_command("disasm -", input: "86 41 10 05 86 01 10 09 01").stdout
    expect printed.lines() == [
      "LD A,41         # 00  86 41",
      "JMP at_04+01    # 02  10 05",
      "at_04:",
      "LD A,01         # 04  86 01",
      "JMP at_09       # 06  10 09",
      "OUT A           # 08  01",
      "at_09:",
    ]

    ran = run_command("run --source --limit 99 -", input: "NOP\n".repeat(each(0..4)) + printed)
    expect ran.exit_code == 0 and ran.stdout == "A"
  })
}

test "text that looks like a jump keeps its bytes when the program is patched" with scenarios {
  with_tool(() => {
    printed = run_command("disasm -", input: "8A 00 84 0B 11 0A 01 42 10 02 00 30 0A 00\n")
    patched = "NOP\n" + printed.stdout.replace("[0B+X]", "[0C+X]")
    expect run_command("run --source -", input: patched).stdout == "0\n"
    expect printed == CommandResult {
      stdout: """
        LD X,00         # 00  8A 00
        at_02:
        LD A,[0B+X]     # 02  84 0B
        JZ at_0a        # 04  11 0A
        OUT A           # 06  01
        INC X           # 07  42
        JMP at_02       # 08  10 02
        at_0a:
        HALT            # 0A  00
        ?30 0A          # 0B  30 0A  duplicate of JMP n (10), 4 steps slower
                        #     7 steps: PC = n
        HALT            # 0D  00

        """,
      stderr: unreached("0B"),
    }
  })
}
