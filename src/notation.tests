import ./decoder { Decoder }
import ./rows { Flags, Instruction }
import ./thrift8
import ./sequencer

fn effect_text(decoder: Decoder, opcode: u8) -> Text {
  var formulas = Formulas.new()
  schedule = sequencer.schedule(decoder.rows, Instruction { opcode, flags: Flags {} })
  effect = effects.effect_of(edit formulas, schedule) else panic("it hangs")
  describe(formulas, effect)
}

test "effects on the Thrift-8" {
  decoder = thrift8.load()
  expect effect_text(decoder, 0x00) == "halts"
  expect effect_text(decoder, 0x20) == "no effect"
  expect effect_text(decoder, 0x03) == "out = A & X"
  expect effect_text(decoder, 0x04) == "A = FF; Z = 0"
  expect effect_text(decoder, 0x38) == "S = S-1; PC = n; [S-1] = PC+2"
  expect effect_text(decoder, 0x69) == "A = A & (A-1); Z = (new A == 0)"
  expect effect_text(decoder, 0x8e) == "A = X = n; Z = (new A == 0)"
  expect effect_text(decoder, 0x09) == "X = A; Z = (new X == 0)"
  expect effect_text(decoder, 0xf6) == "Z = ((A - n) == 0); C = (A < n)"
  expect effect_text(decoder, 0xd6) == "A = n + A; Z = (new A == 0); C = (n + A > FF)"
}

test "a load may see the instruction's own store" {
  decoder = Decoder.parse("""
    xxxxxxxx xx T1 X -> addr
    xxxxxxxx xx T1 A -> left -> result -> mem
    xxxxxxxx xx T2 S -> addr
    xxxxxxxx xx T2 mem -> right -> result -> A
    """)
  expect effect_text(decoder, 0) == "A = (S == X) ? A : [S]; [X] = A"
}

test "a formula that's tangled at every step stays short" {
  var text = ""
  for step in 1..=7 {
    for transfer in [
      "A -> left",
      "X -> right",
      "X -> addr",
      "mem -> right",
      "left+right -> result -> A",
      "left-right -> result -> X",
      "left^right -> result -> mem",
      "left|right -> result",
      "right>>1 -> result",
    ] {
      text.add("xxxxxxxx xx T{step} {transfer}\n")
    }
  }

  written = effect_text(Decoder.parse(text), 0)
  expect written.contains("; where t1 = ") and written.size < 3000
}

test "a number is never written like a register" {
  expect [u8(9), 0x0a, 0x0c, 0x10].map(value => number(value)) == ["9", "0A", "0C", "10"]
}
