// Tests of `asm`: what it prints, then other decoders, and then its faults and warnings.
import server/scenarios { CommandResult, run_command, write_file }
import ../main { odd_names, refused, with_tool }

test "asm prints hex that run reads" with scenarios {
  with_tool(() => {
    hex_text =
      run_command("asm -", input: "\u{feff}?8E 41 # both\r\n\n ?01\nend:\ndata 00 \"#\tb\"").stdout
    expect hex_text
      == "8E 41   # 00  ?8E 41\n01      # 02  ?01\n00 23 09 62 # 03  data 00 \"#\tb\"\n"
    expect run_command("run -", input: hex_text).stdout == "A"
    expect run_command("asm -", input: "") == CommandResult {}
  })
}

test "asm puts each line's address and source in a comment" with scenarios {
  with_tool(() => {
    write_file(
      "count.s",
      """
        # Counts the bits that are set in B7.
        name 69 CLEAR A
                LD A,b7
                LD X,'0'     # the count, as a digit
        loop:   INC X
                CLEAR A
                JNZ loop
                OUT X
                LD A, [ text+01 ]
                OUT A
                HALT
        text:
                data '#' 0A "a#b" loop
        """,
    )
    expect run_command("asm count.s") == CommandResult {
      stdout: """
        86 B7   # 00  LD A,b7
        8A 30   # 02  LD X,'0'
        42      # 04  loop:   INC X
        69      # 05  CLEAR A
        14 04   # 06  JNZ loop
        02      # 08  OUT X
        85 0E   # 09  LD A, [ text+01 ]
        01      # 0B  OUT A
        00      # 0C  HALT
        23 0A 61 23 62 04 # 0D  data '#' 0A "a#b" loop

        """,
    }
  })
}

test "asm goes by the decoder's names" with scenarios {
  with_tool(() => {
    write_file("mine.rows", odd_names)
    expect run_command("--decoder mine.rows asm -", input: "ld a,'A'\nSKIP 01,02\nSTOP\n").stdout
      == "11 41   # 00  ld a,'A'\n30 01 02 # 02  SKIP 01,02\n00      # 05  STOP\n"
    expect run_command("--decoder mine.rows asm -", input: "ld a,'A'\nSKIP 01,02\nPUT\nSTOP\n")
      == refused("line 3 of the source: the instruction fits both 01 and 02")
  })
}

const skip_rows = """
  name 00 STOP
  name 01 SKZ
  name 02 GO n
  name 04 PEEK
  00000000 xx T1 0 -> clock
  00000001 1x T1 PC+1 -> PC
  00000001 1x T2 PC+1 -> PC
  00000xx0 xx T1 PC -> addr
  00000010 xx T1 mem -> right -> result -> PC
  00000100 xx T1 mem -> right -> result -> A
  xxxxxxxx xx T2 T0 -> next
  """

test "the bytes that an opcode may skip, or only peeks at, aren't its own" with scenarios {
  with_tool(() => {
    write_file("mine.rows", skip_rows)
    expect run_command("-d mine.rows asm -", input: "SKZ\nGO end\nPEEK\nend: STOP\n")
      == CommandResult {
        stdout: "01      # 00  SKZ\n02 04   # 01  GO end\n04      # 03  PEEK\n00      # 04  end: STOP\n",
      }

    expect run_command("-d mine.rows disasm -", input: "01 02 05 02 00 00\n") == CommandResult {
      stdout: """
        at_00:
        SKZ             # 00  01
        GO at_05        # 01  02 05
        GO at_00        # 03  02 00
        at_05:
        STOP            # 05  00

        """,
    }
  })
}

test "a fault in the source is refused, with its line" with scenarios {
  with_tool(() => {
    expect run_command("asm x") == refused("\"x\": no such file or folder")
    expect run_command("asm -", input: "TEST A\n\n?35\nOUT A\n")
      == refused("line 3 of the source: opcode 35 is 2 bytes long, but the instruction gives 1")
    expect run_command("asm -", input: "JMP end\ndata \"{".".repeat(254)}\"\nend:\n")
      == refused("line 1 of the source: the value with end is 100, which is above FF")
  })
}

test "a source that's too long isn't blamed for what its unread lines define" with scenarios {
  with_tool(() => {
    too_long = "of the source: the program has more than the 256 bytes that memory holds"
    expect run_command("asm -", input: "JMP end\n".repeat(300) + "end:")
      == refused("line 257 {too_long}")
    expect run_command("asm -", input: "JMP 00\n".repeat(300)) == refused("line 129 {too_long}")
    expect run_command(
      "asm -",
      input: "NOP\ndata \"\"\nname 69 X\n\n".repeat(256) + "end:",
    ).exit_code == 0
  })
}

test "each instruction that can hang gets a warning, and is still assembled" with scenarios {
  with_tool(() => {
    expect run_command("asm -", input: "?8E 41\n?3d end\n?01\nend: HALT\n") == CommandResult {
      stdout: "8E 41   # 00  ?8E 41\n3D 05   # 02  ?3d end\n01      # 04  ?01\n00      # 05  end: HALT\n",
      stderr: "opcodes: warning: line 2 of the source: opcode 3D hangs if Z=1\n",
    }

    expect run_command("asm -", input: "name D7 STICK\nSTICK\ndata D7\nJMP D7\n?D7").stderr.lines()
      == [
        "opcodes: warning: line 2 of the source: opcode D7 hangs for any flags",
        "opcodes: warning: line 5 of the source: opcode D7 hangs for any flags",
      ]
    expect run_command("asm -", input: "?D7\nJMP ned")
      == refused("line 2 of the source: the label ned isn't defined")
  })
}

test "a documented opcode that can hang gets a warning too" with scenarios {
  with_tool(() => {
    write_file("tiny", "name 00 WAIT\nxxxxxxxx 01 T1 T1 -> next")
    expect run_command("-d tiny asm -", input: "WAIT") == CommandResult {
      stdout: "00      # 00  WAIT\n",
      stderr: "opcodes: warning: line 1 of the source: opcode 00 hangs if Z=0 and C=1\n",
    }
  })
}
