// Tests of what the commands share in reading their input: refusing it, stopping early, and line
// endings.
import random
import server/scenarios { run_command, start_command, write_file }
import ../main { refused, with_tool }

test "bad input is refused" with scenarios {
  with_tool(() => {
    expect run_command("run x") == refused("\"x\": no such file or folder")
    expect run_command("-d x map") == refused("\"x\": no such file or folder")
    expect run_command("run -", input: "00\nzz")
      == refused("line 2 of the program: expected bytes of two hex digits each")
    expect run_command("run -", input: "00 ".repeat(256)).exit_code == 0
    expect run_command("run -", input: "00 ".repeat(257))
      == refused("the program has more than the 256 bytes that memory holds")
    expect run_command("run --binary -", input: "\0".repeat(256)).exit_code == 0
    expect run_command("run --binary -", input: "\0".repeat(257))
      == refused("the program has more than the 256 bytes that memory holds")
    expect run_command("run - --limit 0").exit_code == 2
    write_file("bad", "xxxxxxxx xx T0 A -> left")
    expect run_command("-d bad run -")
      == refused("line 1 of the decoder: expected a step from T1 to T7")
  })
}

test "a decoder can't use a wire that the processor lacks" with scenarios {
  with_tool(() => {
    write_file("mine.rows", "name 00 STOP\n00000001 xx T1 A -> X\n")
    expect run_command("--decoder mine.rows map")
      == refused("line 2 of the decoder: the processor has no wire for that transfer")
  })
}

test "a program that's too long is refused without waiting for its end" with scenarios {
  (command, input) = each(("run --binary -", "x".repeat(257)), ("run -", "00\n".repeat(257)))
  with_tool(() => {
    process = start_command(command)
    process.type_text(input)
    expect process.wait_for_exit(1m) == 2
  })
}

test "a source that's too long is refused without waiting for its end" with scenarios {
  with_tool(() => {
    process = start_command(each("asm -", "run --source -"))
    process.type_text("NOP\n".repeat(257))
    expect process.wait_for_exit(1m) == 2
  })
}

test "a CR alone ends a line of source" with scenarios {
  with_tool(() => {
    ran = run_command("run --source -", input: "# hi\rLD A,41\rOUT A\rHALT\r")
    expect ran.exit_code == 0 and ran.stdout == "A"
    expect run_command("asm -", input: "# Greets\rLD A,41 # A\r\nOUT A\n\rJMP nowhere\r")
      == refused("line 5 of the source: the label nowhere isn't defined")
    expect run_command("asm -", input: "NOP\rdata \"a\rb\"") == refused(
      "line 2 of the source: expected values or double-quoted text after data, separated by spaces"
    )
  })
}

test "a CR alone ends a line of hex or of a decoder, but is just a byte in binary" with scenarios {
  with_tool(() => {
    rows = """
      # Mine
      name 00 STOP
      name 01 PUT n # prints n
      00000000 xx T1 0 -> clock
      00000001 xx T1 PC -> addr
      00000001 xx T1 mem -> right -> result -> out
      00000001 xx T1 PC+1 -> PC

      """
    write_file("mine.rows", rows.replace("\n", "\r"))
    ran = run_command("-d mine.rows run -", input: "# Greets\r01 48 # H\r01 69 # i\r\n01 0A\n00\r")
    expect ran.exit_code == 0 and ran.stdout == "Hi\n" and ran.stderr.starts_with("halted")
    expect run_command("-d mine.rows run --binary -", input: "\u{01}\r\u{01}\n").stdout == "\r\n"
  })
}

const endings: List<Text> = ["\n", "\r\n", "\r"]

// For each way to read a file, some lines that it may have. The last is faulty.
const readers: List<(Text, List<Text>)> = [
  ("run --limit 99 file", ["86 41", "01 # OUT A", "41 01", "4"]),
  ("disasm file", ["86 41", "01 # OUT A", "14 00", "4"]),
  ("asm file", ["LD A,'#'", "OUT A # A", "?D7", `data "a b"`, `data "a`]),
  ("run --source --limit 99 file", ["LD A,41", "OUT A # A", "?3D 00", "JMP nowhere"]),
  ("-d file explain 01", ["xxxxxxx1 xx T1 result -> A # A", "xxxxxxxx xx T2 T0 -> next", "name"]),
]

test "a file gives the same answers whichever line endings it has" with scenarios {
  (command, choices) = readers[each(0..readers.size)]
  var rng = random.new(each(0..6))
  usual: List<Text> = ["", " ", "# why"] + choices[..choices.size - 1]
  var rows = List.filled_by(2 + rng.below(10), _ => usual[rng.below(usual.size)])
  if rng.below(3) == 0 {
    rows.insert(rng.below(rows.size + 1), choices[choices.size - 1])
  }

  if rng.below(3) == 0 { rows[0].insert(0, "\u{feff}") }

  var mixed = ""
  for row in rows {
    // An LF straight after a CR wouldn't end a line of its own.
    first = Int(row.is_empty() and mixed.ends_with("\r"))
    mixed.add("{row}{endings[first + rng.below(3 - first)]}")
  }

  with_tool(() => {
    write_file("file", rows.join("\n"))
    expected = run_command(command)
    for text in [rows.join("\r\n"), rows.join("\r"), mixed] {
      write_file("file", text)
      expect (text, run_command(command)) == (text, expected)
    }
  })
}

test "input that comes a byte at a time is read just as far, with any line ending" with scenarios {
  (command, row, complaint) =
    each(("run -", "00", "the program has more than"), ("asm -", "NOP", "line 257 of the source"))
  ending = endings[each(0..3)]
  with_tool(() => {
    process = start_command(command)
    for byte in "\u{feff}{row}{ending}{row}{ending}".bytes {
      process.type_bytes([byte])
      scenarios.wait(1ms)
    }

    process.type_text("{row}{ending}".repeat(255))
    expect process.wait_for_exit(1m) == 2 and process.stderr().contains(complaint)
  })
}
