// Tests of `catalog`, `explain` and `map`.
import server/scenarios { CommandResult, run_command, write_file }
import ../main { refused, with_tool }

// 03 mixes the two increments, and FF hangs if C is set. The other accidents do nothing.
const counting_rows = """
  name 00 STOP
  name 01 INC A
  name 02 INC X
  name 04 NOP
  00000000 xx T1 0 -> clock
  000000x1 xx T1 A -> right
  0000001x xx T1 X -> right
  000000xx xx T1 right+1 -> result
  000000x1 xx T1 result -> A
  0000001x xx T1 result -> X
  0xxxxxxx xx T1 T0 -> next
  11111111 x1 T2 T1 -> next
  """

test "the catalog can be limited to one class" with scenarios {
  with_tool(() => {
    write_file("tiny", "name 00 NOP\n11111111 xx T2 T1 -> next")
    expect run_command("-d tiny catalog --only hang").stdout.lines() == [
      "FF  hang",
      "    repeats T1 T2 for ever",
      "      T1  idle",
      "      T2  T1 -> next",
      "",
      "1 documented, 255 unassigned: 254 duplicates, 0 hybrids, 1 hang",
    ]
  })
}

test "a hybrid's entry has its parents, timing, effect and transfers" with scenarios {
  with_tool(() => {
    write_file("mine.rows", counting_rows)
    expect run_command("--decoder mine.rows catalog --only hybrid") == CommandResult {
      stdout: """
        03  hybrid, from rows of INC A (01) + INC X (02)
            2 steps, 1 byte: A = X = (A & X)+1
              T1  (A & X)+1 -> A, X; T0 -> next

        4 documented, 252 unassigned: 250 duplicates, 1 hybrid, 1 hang

        """,
    }
  })
}

test "a hang's entry has each way that it can go" with scenarios {
  with_tool(() => {
    write_file("mine.rows", counting_rows)
    expect run_command("--decoder mine.rows catalog --only hang") == CommandResult {
      stdout: """
        FF  hang if C=1
            if C=0, 8 steps, 1 byte: no effect
              T1  idle
              T2  idle
              T3  idle
              T4  idle
              T5  idle
              T6  idle
              T7  idle
            if C=1, repeats T1 T2 for ever
              T1  idle
              T2  T1 -> next

        4 documented, 252 unassigned: 250 duplicates, 1 hybrid, 1 hang

        """,
    }
  })
}

test "explain quotes the rows that an opcode fires, in the order of their steps" with scenarios {
  with_tool(() => {
    write_file(
      "tiny",
      """
        name 01 CLEAR
        xxxxxxxx xx T2 T0 -> next
        xxxxxxxx xx T3 0 -> clock  # This is never reached.
        xxxxxxx1 xx T1 left^right -> result -> A
        xxxxxx1x xx T1 result -> X
        """,
    )
    expect run_command("-d tiny explain 01").stdout.lines() == [
      "01  documented as CLEAR",
      "    3 steps, 1 byte: A = 0",
      "      T1  FF^FF -> A",
      "      T2  T0 -> next",
      "",
      "00000001 fires 2 rows",
      "    line   4:  xxxxxxx1 xx T1 left^right -> result -> A",
      "    line   2:  xxxxxxxx xx T2 T0 -> next",
    ]
    expect run_command("explain 100") == refused("an opcode is two hex digits, such as 8E")
  })
}

test "explain describes an opcode that fires no rows" with scenarios {
  with_tool(() => {
    write_file("mine.rows", counting_rows)
    expect run_command("--decoder mine.rows explain 80") == CommandResult {
      stdout: """
        80  duplicate of NOP (04), 6 steps slower
            8 steps, 1 byte: no effect
              T1  idle
              T2  idle
              T3  idle
              T4  idle
              T5  idle
              T6  idle
              T7  idle

        10000000 fires 0 rows

        """,
    }
  })
}

test "explain gives the lines of the Thrift-8's own rows" with scenarios {
  with_tool(() => {
    expect run_command("explain 69") == CommandResult {
      stdout: """
        69  hybrid, from rows of DEC A (49) + TEST A (61)
            3 steps, 1 byte: A = A & (A-1); Z = (new A == 0)
              T1  idle
              T2  A & (A-1) -> A, Z; T0 -> next

        01101001 fires 7 rows
            line 101:  01xxxxx1 xx T2 A -> right
            line 103:  01xxxxxx xx T2 W -> addr
            line 106:  01x01xxx xx T2 right-1 -> result
            line 109:  011xxxxx xx T2 right -> result
            line 110:  01xxxxx1 xx T2 result -> A
            line 113:  01xxxxxx xx T2 result -> Z
            line 115:  01xxxxxx xx T2 T0 -> next

        """,
    }
  })
}

test "the map has a cell for each opcode" with scenarios {
  with_tool(() => {
    map = run_command("map").stdout
    lines = map.lines()
    expect lines[0]
      == "     x0   x1   x2   x3   x4   x5   x6   x7   x8   x9   xA   xB   xC   xD   xE   xF"
    expect lines[3]
      == "2x  NOP  =20  =20  =20    *  POP  POP    *    * PUSH PUSH    *   !!   !!   !!   !!"
    expect lines[1..=16].all(line => line.words().count() == 17)
    expect lines.last() == "78 documented, 178 unassigned: 24 duplicates, 134 hybrids, 20 hangs"
  })
}

test "the map goes by the decoder's names and classes" with scenarios {
  with_tool(() => {
    write_file("mine.rows", counting_rows)
    expect run_command("--decoder mine.rows map") == CommandResult {
      stdout: """
             x0   x1   x2   x3   x4   x5   x6   x7   x8   x9   xA   xB   xC   xD   xE   xF
        0x STOP  INC  INC    *  NOP  =04  =04  =04  =04  =04  =04  =04  =04  =04  =04  =04
        1x  =04  =04  =04  =04  =04  =04  =04  =04  =04  =04  =04  =04  =04  =04  =04  =04
        2x  =04  =04  =04  =04  =04  =04  =04  =04  =04  =04  =04  =04  =04  =04  =04  =04
        3x  =04  =04  =04  =04  =04  =04  =04  =04  =04  =04  =04  =04  =04  =04  =04  =04
        4x  =04  =04  =04  =04  =04  =04  =04  =04  =04  =04  =04  =04  =04  =04  =04  =04
        5x  =04  =04  =04  =04  =04  =04  =04  =04  =04  =04  =04  =04  =04  =04  =04  =04
        6x  =04  =04  =04  =04  =04  =04  =04  =04  =04  =04  =04  =04  =04  =04  =04  =04
        7x  =04  =04  =04  =04  =04  =04  =04  =04  =04  =04  =04  =04  =04  =04  =04  =04
        8x  =04  =04  =04  =04  =04  =04  =04  =04  =04  =04  =04  =04  =04  =04  =04  =04
        9x  =04  =04  =04  =04  =04  =04  =04  =04  =04  =04  =04  =04  =04  =04  =04  =04
        Ax  =04  =04  =04  =04  =04  =04  =04  =04  =04  =04  =04  =04  =04  =04  =04  =04
        Bx  =04  =04  =04  =04  =04  =04  =04  =04  =04  =04  =04  =04  =04  =04  =04  =04
        Cx  =04  =04  =04  =04  =04  =04  =04  =04  =04  =04  =04  =04  =04  =04  =04  =04
        Dx  =04  =04  =04  =04  =04  =04  =04  =04  =04  =04  =04  =04  =04  =04  =04  =04
        Ex  =04  =04  =04  =04  =04  =04  =04  =04  =04  =04  =04  =04  =04  =04  =04  =04
        Fx  =04  =04  =04  =04  =04  =04  =04  =04  =04  =04  =04  =04  =04  =04  =04   !!

        =NN duplicate of NN   * hybrid   !! hang
        4 documented, 252 unassigned: 250 duplicates, 1 hybrid, 1 hang

        """,
    }
  })
}
