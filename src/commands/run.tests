// Tests of `run`: how a run ends, then its options, and then `run --source`.
import server/scenarios { CommandResult, run_command, start_command, write_file }
import ../main { count_bits, refused, with_tool }
import ../thrift8

const hello: [u8] = embed "../../examples/hello.hex"
const count_bits_source: [u8] = embed "../../examples/count-bits.s"

test "a program prints, halts and reports its registers" with scenarios {
  with_tool(() => {
    write_file("hello", hello)
    expect run_command("run hello") == CommandResult {
      stdout: "Hello!\n",
      stderr: "halted at 0A after 39 instructions and 118 steps\nA=00 X=07 S=00 PC=0B Z=1 C=0\n",
    }

    write_file("raw", [u8(0x86), 'k', 0x01])
    expect run_command("run --binary raw").stdout == "k"
    expect run_command("run -", input: "\u{feff}86 41  # 00 LD A,n\r\n\n\t01").stdout == "A"
    expect run_command("run -", input: "00").stderr
      .starts_with("halted at 00 after 1 instruction and 2 steps")
  })
}

test "a program can use an accident" with scenarios {
  with_tool(() => {
    write_file("count", count_bits)
    expect run_command("run count").stdout == "6\n"
  })
}

test "run refuses a program with no bytes, which asm and disasm accept" with scenarios {
  with_tool(() => {
    empty = refused("the program is empty")
    piped = run_command("asm -", input: "JMP nowhere\n").stdout
    expect run_command("run -", input: piped) == empty
    expect run_command("run --trace -", input: "# nothing yet\n") == empty
    expect run_command("run --binary -", input: "") == empty

    no_bytes = "# nothing yet\nname 69 CLEAR A\ntop: data \"\"\n"
    expect run_command("run --source -", input: no_bytes) == empty
    expect run_command("asm -", input: no_bytes) == CommandResult {}
    expect run_command("disasm -", input: "# nothing yet\n") == CommandResult {}
  })
}

test "an opcode that repeats its steps is a hang" with scenarios {
  with_tool(() => {
    expect run_command("run -", input: "86 41 01 D7") == CommandResult {
      exit_code: 1,
      stdout: "A",
      stderr: "opcode D7 at 03 hung, repeating T1, after 3 instructions and 7 steps\nA=41 X=00 S=00 PC=05 Z=0 C=0\n",
    }
  })
}

test "the steps that lead into a hang's loop aren't said to repeat" with scenarios {
  with_tool(() => {
    write_file(
      "late",
      """
        xxxxxxxx xx T1 T6 -> next
        xxxxxxxx xx T6 A -> right
        xxxxxxxx xx T6 right+1 -> result -> A
        xxxxxxxx xx T7 T3 -> next
        xxxxxxxx xx T3 T7 -> next
        """,
    )
    expect run_command("-d late run -", input: "00") == CommandResult {
      exit_code: 1,
      stderr: "opcode 00 at 00 hung, repeating T7 T3, after 1 instruction and 5 steps\nA=01 X=00 S=00 PC=01 Z=0 C=0\n",
    }

    expect run_command("-d late catalog").stdout.lines()[..6] == [
      "00  hang",
      "    repeats T7 T3 for ever",
      "      T1  T6 -> next",
      "      T6  A+1 -> A",
      "      T7  T3 -> next",
      "      T3  T7 -> next",
    ]
  })
}

test "a reader that goes away ends an endless program" with scenarios {
  with_tool(() => {
    write_file("forever", "01 10 00")
    process = start_command("run forever")
    process.close_output()
    expect process.wait_for_exit(1m) == 141
  })
}

test "a program that jumps to itself keeps fetching, so it isn't a hang" with scenarios {
  with_tool(() => {
    expect run_command("run - --limit 20001", input: "10 00") == CommandResult {
      exit_code: 4,
      stderr: "reached the limit after 20,001 instructions and 60,003 steps\nA=00 X=00 S=00 PC=00 Z=0 C=0\n",
    }

    expect run_command("run - --limit 2", input: "20 00").exit_code == 0
  })
}

test "what a program prints before the limit is kept" with scenarios {
  with_tool(() => {
    ran = run_command("run --limit 7 -", input: "86 41 01 41 10 02\n")
    expect ran.exit_code == 4 and ran.stdout == "AB" and ran.stderr.starts_with("reached the limit")
  })
}

test "a trace shows each step" with scenarios {
  with_tool(() => {
    expect run_command("run --trace -", input: "8E 41 00").stdout.lines() == [
      "00  T0  fetch 8E, unassigned                              A=00 X=00 S=00 PC=00 Z=0 C=0",
      "    T1  [PC] -> W; PC+1 -> PC; T6 -> next                 addr=01 left=FF right=41 result=41",
      "    T6  W -> A, X, Z; T0 -> next                          addr=FF left=00 right=41 result=41",
      "02  T0  fetch 00, HALT                                    A=41 X=41 S=00 PC=02 Z=0 C=0",
      "    T1  stop the clock                                    addr=FF left=FF right=FF result=FF",
    ]
  })
}

test "a trace of a hang stops where a step would repeat" with scenarios {
  with_tool(() => {
    ran = run_command("run --trace -", input: "8E 41 D7 07\n")
    expect ran.exit_code == 1 and ran.stderr.starts_with("opcode D7 at 02 hung")
    expect ran.stdout.lines() == [
      "00  T0  fetch 8E, unassigned                              A=00 X=00 S=00 PC=00 Z=0 C=0",
      "    T1  [PC] -> W; PC+1 -> PC; T6 -> next                 addr=01 left=FF right=41 result=41",
      "    T6  W -> A, X, Z; T0 -> next                          addr=FF left=00 right=41 result=41",
      "02  T0  fetch D7, unassigned                              A=41 X=41 S=00 PC=02 Z=0 C=0",
      "    T1  [PC] -> W; PC+1 -> PC; T3 & T5 = T1 -> next       addr=03 left=FF right=07 result=07",
    ]
  })
}

test "the printed rows can be edited and run" with scenarios {
  with_tool(() => {
    write_file("mine", run_command("rows").stdout + "00000001 xx T1 right-1 -> result\n")
    expect run_command("--decoder mine run -", input: "86 43 01").stdout == "B"
  })
}

test "names make no difference to a run" with scenarios {
  with_tool(() => {
    write_file("hello", hello)
    write_file("nameless", thrift8.text().replace("\nname ", "\n# "))
    expect run_command("--decoder nameless run hello") == run_command("run hello")
  })
}

test "the counting example's source runs just as its hex does" with scenarios {
  with_tool(() => {
    write_file("count.hex", count_bits)
    write_file("count.s", count_bits_source)
    options = each("", " --trace", " --limit 5")
    expect run_command("run --source count.s{options}") == run_command("run count.hex{options}")
  })
}

test "a program can patch itself through a label" with scenarios {
  with_tool(() => {
    text = """
              CALL print
              LD A,second
              ST A,[patch+01]
              CALL print
              HALT
      print:  LD X,00
      patch:  LD A,[first+X]
              RZ 00            # 35 returns if Z is set, and else skips a byte
              OUT A
              INC X
              JMP patch
      first:  data "Hello, " 00
      second: data "Thrift #8" 0A 00
      name 35 RZ n
      """
    ran = run_command("run --source -", input: text)
    expect ran.exit_code == 0 and ran.stdout == "Hello, Thrift #8\n"
    expect ran.stderr.starts_with("halted at 08 ")
  })
}

test "run --source has asm's warnings and faults, and isn't for raw bytes" with scenarios {
  with_tool(() => {
    expect run_command("run --source -", input: "?D7") == CommandResult {
      exit_code: 1,
      stderr: run_command("asm -", input: "?D7").stderr + run_command("run -", input: "D7").stderr,
    }

    expect run_command("run --source -", input: "OUT A\nFLY")
      == refused("line 2 of the source: the instruction fits no opcode's name")
    both = run_command("run --source --binary -", input: "HALT")
    expect both.exit_code == 2 and both.stdout == ""
    expect both.stderr.contains("--source can't be used with --binary")
  })
}
