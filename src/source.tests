fn statement_in(line: Str) -> Statement? { Source.parse(line).lines[0].statement }

fn literals(bytes: [u8]) -> List<Value> { bytes.map(offset => Value { offset }) }

test "a label, a statement and a comment are each optional" {
  source = Source.parse("# why\n\n  top :\n\t?0a  # how\nend_2:?00")
  expect source.lines == [
    Line { number: 3, text: "top :", label: "top", statement: none },
    Line { number: 4, text: "?0a", label: none, statement: :numbered(0x0a, []) },
    Line { number: 5, text: "end_2:?00", label: "end_2", statement: :numbered(0, []) },
  ]
  expect source.labels == Set.of(["top", "end_2"])
}

test "a label is lower case, begins with a letter, and isn't a byte" {
  expect is_label(each("a", "n", "data", "abc", "ag", "a_1"))
  expect not is_label(each("", "A", "aB", "1a", "_a", "ab", "f0", "é"))
}

test "an opcode's further bytes are values" {
  expect statement_in("? 35 fF '#' end end + 0a") == :numbered(0x35, [
    Value { offset: 0xff },
    Value { offset: '#' },
    Value { label: "end" },
    Value { label: "end", offset: 0x0a },
  ])
}

test "text is UTF-8, with no escapes" {
  expect statement_in(`data "é\n" 00 "" " #"`) == :bytes(literals("é\\n\0 #"))
  expect statement_in(`data ""`) == :bytes([])
}

test "anything else can only be a name" {
  line = each(
    "?3",
    "?350",
    `?35 "a"`,
    "data",
    "DATA 00",
    "data 1",
    "data 01,02",
    "data 01+01",
    "data 'é'",
    "data 'ab'",
    `data "a`,
    "data a+b",
    "Top:",
    "ab:",
  )
  expect statement_in(line) == :named(tokens.split(line))
}

test "a quoted # ends a name, and leaves the quotation open" {
  expect Source.parse(`x: name 0D SAY "a" "b c#é" d`).names
    == [Name { opcode: 0x0d, tokens: ["SAY", `"a"`, `"`, "b", "c"] }]
}

test "only a comment may be in another encoding" {
  var source = Source.new()
  source.add_line(concat(["?00 # caf", [u8(0xe9)]]))
  expect source.add_line(concat([`data "caf`, [u8(0xe9)], `"`])) fails Fault {
    line_number: 2,
    problem: :not_utf8,
  }
}
