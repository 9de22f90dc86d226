// Tests of `catalog`, `explain` and `map`.
import server/scenarios { run_command, write_file }
import ../main { refused, with_tool }

test "the catalog can be limited to one class" with scenarios {
  with_tool(() => {
    write_file("tiny", "name 00 NOP\n11111111 xx T2 T1 -> next")
    expect run_command("-d tiny catalog --only hang").stdout.lines() == [
      "FF  hang",
      "    repeats T1 T2 for ever",
      "      T1  idle",
      "      T2  T1 -> next",
      "",
      "1 documented, 255 unassigned: 254 duplicates, 0 hybrids, 1 hang",
    ]
  })
}

test "explain quotes the rows that an opcode fires, in the order of their steps" with scenarios {
  with_tool(() => {
    write_file(
      "tiny",
      """
        name 01 CLEAR
        xxxxxxxx xx T2 T0 -> next
        xxxxxxxx xx T3 0 -> clock  # This is never reached.
        xxxxxxx1 xx T1 left^right -> result -> A
        xxxxxx1x xx T1 result -> X
        """,
    )
    expect run_command("-d tiny explain 01").stdout.lines() == [
      "01  documented as CLEAR",
      "    3 steps, 1 byte: A = 0",
      "      T1  FF^FF -> A",
      "      T2  T0 -> next",
      "",
      "00000001 fires 2 rows",
      "    line   4:  xxxxxxx1 xx T1 left^right -> result -> A",
      "    line   2:  xxxxxxxx xx T2 T0 -> next",
    ]
    expect run_command("explain 100") == refused("an opcode is two hex digits, such as 8E")
  })
}

test "the map has a cell for each opcode" with scenarios {
  with_tool(() => {
    map = run_command("map").stdout
    lines = map.lines()
    expect lines[0]
      == "     x0   x1   x2   x3   x4   x5   x6   x7   x8   x9   xA   xB   xC   xD   xE   xF"
    expect lines[3]
      == "2x  NOP  =20  =20  =20    *  POP  POP    *    * PUSH PUSH    *   !!   !!   !!   !!"
    expect lines[1..=16].all(line => line.words().count() == 17)
    expect lines.last() == "78 documented, 178 unassigned: 24 duplicates, 134 hybrids, 20 hangs"
  })
}
