// A slow and obvious processor, for the tests to compare with. It scans the rows in every tick,
// goes by the names at the ends of each wire, and keeps a list of the values on each bus.
import random
import ./datapath { Machine, Registers }
import ./rows { Flags, Pattern, Row }
import ./wires { Wire, Wires }

pub data Model { machine: Machine, output: List<u8> = [], steps: Int = 0 }

pub type Fate = fetches | halts | hangs

// Runs one instruction. It gives up when a step comes round again, or with `patience`, only after
// that many ticks.
pub fn Model.execute(edit self, rows: [Row], opcode: u8, patience: Int? = none) -> Fate {
  flags = @machine.registers.flags
  @machine.registers.pc = @machine.registers.pc +% 1
  @machine.registers.w = 0xff
  @steps += 1
  var step = 1, taken = List<Int>()
  while step != 0 {
    if patience == some(taken.size) or (patience is none and taken.has(step)) { return :hangs }
    taken.push(step)
    fired = rows.filter(row => row.step == step and matches(row.pattern, opcode, flags))
    on = Wire.all.filter(wire => fired.any(row => row.wires.has(wire)))
    driven = @tick(on)
    if driven.has("clock") { return :halts }
    step = driven.get("next") else (step + 1) % 8
  }

  :fetches
}

// All that a later instruction or the user could see, after the model has run this opcode.
pub fn seen_after(rows: [Row], opcode: u8, before: Machine) -> (Fate, Machine, List<u8>) {
  var slow = Model { machine: before }
  fate = slow.execute(rows, opcode)
  slow.machine.registers.w = 0
  (fate, slow.machine, slow.output)
}

fn matches(pattern: Pattern, opcode: u8, flags: Flags) -> Bool {
  pattern.mask & opcode == pattern.mask & pattern.bits
    and (pattern.zero else flags.zero) == flags.zero
    and (pattern.carry else flags.carry) == flags.carry
}

// Returns the value that reached each destination. The wires are listed in the order in which
// values flow, so each bus has settled before it's read.
fn Model.tick(edit self, on: [Wire]) -> Map<Text, Int> {
  var driven = Map<Text, Int>()
  for wire in on {
    value = @value_of(wire.source, driven)
    driven[wire.destination] = (driven.get(wire.destination) else 0xff) & value.floor_mod(256)
    carry: Bool? = match wire.source {
      "left+right" | "left-right" | "right<<1" => not 0 <= value <= 255
      "right>>1" => @value_of("right", driven) % 2 == 1
      else => none
    }

    if carry == some(false) { driven["carry"] = 0 }
  }

  for destination, value in driven {
    match destination {
      "A" => @machine.registers.a = u8(value)
      "X" => @machine.registers.x = u8(value)
      "S" => @machine.registers.s = u8(value)
      "PC" => @machine.registers.pc = u8(value)
      "W" => @machine.registers.w = u8(value)
      "Z" => @machine.registers.flags.zero = value == 0
      "C" => @machine.registers.flags.carry = value != 0
      "mem" => @machine.memory[driven.get("addr") else 0xff] = u8(value)
      "out" => @output.push(u8(value))
      else => {}
    }
  }

  @steps += 1
  driven
}

fn Model.value_of(self, source: Str, driven: Map<Text, Int>) -> Int {
  registers = @machine.registers
  left = driven.get("left") else 0xff
  right = driven.get("right") else 0xff
  match source {
    "A" => registers.a
    "X" => registers.x
    "S" => registers.s
    "PC" => registers.pc
    "W" => registers.w
    "mem" => @machine.memory[driven.get("addr") else 0xff]
    "left" | "right" | "result" | "carry" => driven.get(source) else 0xff
    "left+right" => left + right
    "left-right" => left - right
    "left|right" => left | right
    "left^right" => left ^ right
    "right+1" => right + 1
    "right-1" => right - 1
    "right<<1" => right * 2
    "right>>1" => right / 2
    "PC+1" => Int(registers.pc) + 1
    "S+1" => Int(registers.s) + 1
    "S-1" => Int(registers.s) - 1
    else => source.trim_prefix("T").to_int() else panic("the rest are steps, and the clock's 0")
  }
}

// Half of the bytes come from a few values, so that addresses collide and results reach zero.
fn random_byte(edit rng: random.Rng) -> u8 {
  if rng.below(2) == 0 { [u8(0), 1, 0x80, 0xff][rng.below(4)] } else { u8(rng.below(256)) }
}

pub fn random_machine(edit rng: random.Rng) -> Machine {
  var machine = Machine {
    registers: Registers {
      a: random_byte(edit rng),
      x: random_byte(edit rng),
      s: random_byte(edit rng),
      pc: random_byte(edit rng),
      w: random_byte(edit rng),
      flags: Flags { zero: rng.below(2) == 0, carry: rng.below(2) == 0 },
    },
  }

  for edit byte in machine.memory { byte = random_byte(edit rng) }
  machine
}

// The patterns are loose, so that many rows overlap. Few rows jump or halt, so that most
// instructions take several steps. Each attempt adds a row at most.
pub fn random_rows(edit rng: random.Rng, attempts: Int? = none) -> List<Row> {
  var rows = List<Row>()
  for _ in 0..(attempts else rng.below(150)) {
    wire = Wire.all[rng.below(Wire.all.size)]
    if wire.destination is "next" | "clock" and rng.below(3) > 0 { continue }
    pattern = Pattern {
      mask: u8(1 << rng.below(8)),
      bits: u8(rng.below(256)),
      zero: if rng.below(8) == 0 { rng.below(2) == 0 } else { none },
      carry: if rng.below(8) == 0 { rng.below(2) == 0 } else { none },
    }

    rows.push(Row { pattern, step: u8(1 + rng.below(7)), wires: Wires.of([wire]) })
  }

  rows
}
