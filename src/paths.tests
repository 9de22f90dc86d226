import ./decoders { set_of }

// 00 halts, 01 is one byte long and 02 may skip two more. The rest go to n: 10 always, 11 only if Z
// is set and else as three bytes, and 12 as it halts. 20 and 21 store, and 20 goes to X.
const rows = """
  00000000 xx T1 0 -> clock
  00000010 1x T1 PC+1 -> PC
  00000010 1x T2 PC+1 -> PC
  000100xx xx T1 PC -> addr
  000100x0 xx T1 mem -> right -> result -> PC
  00010001 1x T1 mem -> right -> result -> PC
  00010001 0x T1 PC+1 -> PC
  00010001 0x T2 PC+1 -> PC
  00010010 xx T1 0 -> clock
  0010000x xx T1 A -> right -> result -> mem
  00100000 xx T2 X -> right -> result -> PC
  00100001 xx T2 0 -> clock
  00110000 xx T1 T1 -> next
  """

fn reached_in(program: Program) -> List<Int> { reached_addresses(program, set_of(rows)).sorted() }

test "a path takes each stride, and ends at a halt or a hang" {
  expect reached_in([0x02, 0x00, 0x01, 0x01, 0x30, 0x01]) == [0, 1, 3, 4]
  expect reached_in([]).is_empty()
}

test "a path follows a jump only if it's whole, and even if it halts" {
  expect reached_in([0x11, 0x01, 0x00]) == [0, 1, 2]
  expect reached_in([0x11, 0x01]) == [0]
  expect reached_in([0x12, 0x03, 0x00, 0x00]) == [0, 3]
}

test "a path follows a jump that's inside a line" {
  expect reached_in([0x10, 0x03, 0x10, 0x10, 0x06, 0x00, 0x00]) == [0, 3, 6]
}

test "a path goes on after an opcode that stores and sets PC, even if it's no jump" {
  expect reached_in([0x20, 0x21, 0x01]) == [0, 1]
}

test "a path stops at the program's end, and doesn't wrap round" {
  expect reached_in([0x10, 0xff] + [0; 253] + [0x02]) == [0, 0xff]
  expect reached_in([0x10, 0x03, 0x01]) == [0]
}
