// Checks that the rows make each documented opcode do what its name says.
import random
import ./datapath { Machine }
import ./emulator { Rom }
import ./model
import ./rows { Instruction }

data Manual { machine: Machine, output: List<u8> = [] }

fn Manual.read(self, place: Str, n: u8) -> u8 {
  registers = @machine.registers
  match place {
    "A" => registers.a
    "X" => registers.x
    "n" => n
    "[n]" => @machine.memory[n]
    else => @machine.memory[n +% registers.x]
  }
}

fn Manual.write(edit self, place: Str, n: u8, value: u8) {
  match place {
    "A" => @machine.registers.a = value
    "X" => @machine.registers.x = value
    "[n]" => @machine.memory[n] = value
    else => @machine.memory[n +% @machine.registers.x] = value
  }
}

fn Manual.push(edit self, value: u8) {
  @machine.registers.s = @machine.registers.s -% 1
  @machine.memory[@machine.registers.s] = value
}

fn Manual.pop(edit self) -> u8 {
  @machine.registers.s = @machine.registers.s +% 1
  @machine.memory[@machine.registers.s -% 1]
}

fn Manual.execute(edit self, name: Str) {
  (verb, operands) = name.cut(' ')
  (first, second) = (operands else "A").cut(',')
  n = @machine.memory[@machine.registers.pc +% 1]
  @machine.registers.pc = @machine.registers.pc +% if name.has('n') { 2 } else { 1 }
  flags = @machine.registers.flags
  one = @read(first, n)
  match verb {
    "HALT" | "NOP" => {}
    "OUT" => @output.push(one)
    "JMP" => @machine.registers.pc = n
    "JZ" => if flags.zero { @machine.registers.pc = n }
    "JC" => if flags.carry { @machine.registers.pc = n }
    "JNZ" => if not flags.zero { @machine.registers.pc = n }
    "JNC" => if not flags.carry { @machine.registers.pc = n }
    "PUSH" => @push(one)
    "POP" => @write(first, n, @pop())
    "RET" => @machine.registers.pc = @pop()
    "CALL" => {
      @push(@machine.registers.pc)
      @machine.registers.pc = n
    }
    "ST" => @write(second else "", n, one)
    else => {
      exact = calculate(verb, one, @read(second else "A", n))
      if verb != "CMP" { @write(first, n, u8.wrap(exact)) }
      @machine.registers.flags.zero = u8.wrap(exact) == 0
      if verb is "ADD" | "SUB" | "CMP" | "SHL" {
        @machine.registers.flags.carry = not 0 <= exact <= 255
      }

      if verb == "SHR" { @machine.registers.flags.carry = one % 2 == 1 }
    }
  }
}

fn calculate(verb: Str, one: Int, other: Int) -> Int {
  match verb {
    "LD" => other
    "AND" => one & other
    "OR" => one | other
    "XOR" => one ^ other
    "ADD" => one + other
    "SUB" | "CMP" => one - other
    "INC" => one + 1
    "DEC" => one - 1
    "SHL" => one * 2
    "SHR" => one / 2
    "TEST" => one
    else => panic("the manual has no {verb}")
  }
}

test "each documented opcode does what its name says" {
  thrift8 = load()
  rom = Rom.new(thrift8.rows)
  expect thrift8.names.size == 78
  var rng = random.new(8)
  for _ in 0..200 {
    start = model.random_machine(edit rng)
    for opcode, name in thrift8.names {
      var expected = Manual { machine: start }, machine = start, output = List<u8>()
      expected.execute(name)
      schedule = rom.schedule(Instruction { opcode, flags: start.registers.flags })
      emulator.execute(edit machine, schedule, (pulse, buses) => {
        if pulse.on.has(:output) { output.push(buses.result) }
      })

      machine.registers.w = start.registers.w  // The manual doesn't mention W.
      expect (name, Manual { machine, output }) == (name, expected)
      expect schedule.ending == if name == "HALT" { :halts } else { :fetches }
    }
  }
}
