// The command line. This is the only module that opens or writes anything.
import cli
import io
import system
import ./assembler { Assembly }
import ./decoder { Decoder }
import ./disassembler { disassemble }
import ./emulator { Emulator, Program, Rom }
import ./hex
import ./instruction_set { InstructionSet }
import ./listing { Class, Listing }
import ./loader
import ./source { Fault, Source }
import ./thrift8
import ./trace

// Emulates a processor whose opcodes come from overlapping decoder rows, and catalogs the ones that
// nobody designed.
data Options {
  decoder: cli.File?,  // use these rows in place of the Thrift-8's
  command: Command,
}

type Command =
  | run(program: cli.FileOrDash, RunOptions)        // run a program that's written as hex bytes
  | asm(source: cli.FileOrDash)                     // assemble a program, and print it as hex bytes
  | disasm(program: cli.FileOrDash, DisasmOptions)  // print a program as source
  // list the unassigned opcodes, with their effects, transfers and timing
  | catalog(CatalogOptions)
  | explain(opcode: Text)  // describe one opcode, such as 8E, and quote the rows that it fires
  | map                    // draw all 256 opcodes as a grid
  | rows                   // print the Thrift-8's decoder, to read or to edit

data RunOptions {
  binary: Bool,   // read the program as raw bytes
  source: Bool,   // read the program as source, and assemble it
  trace: Bool,    // print each step and its buses, in place of the program's output
  limit: Limit?,  // stop after N instructions
} where not (source and binary), "--source can't be used with --binary"

data DisasmOptions {
  binary: Bool,  // read the program as raw bytes
}

data CatalogOptions {
  only: Class?,  // list just one class
}

type Limit = Int where it >= 1

Options is cli.Cli { decoder as "-d --decoder FILE", command as "COMMAND" }
CatalogOptions is cli.Cli { only as "--only" }
RunOptions is cli.Cli { limit as "--limit N" }

const exit_hung: u8 = 1
const exit_bad_input: u8 = 2
const exit_output_lost: u8 = 3
const exit_limit: u8 = 4

// A program may never stop, so its output is written after each batch of this many instructions.
const batch_size = 20_000

type Failure { exit_code: u8, message: Text }

fn bad_input(message: Str) -> Failure { Failure { exit_code: exit_bad_input, message } }

fn write(bytes: [u8]) {
  io.with_stdout(add => add(bytes)) catch e {
    fail Failure { exit_code: exit_output_lost, message: "the output is incomplete: {e}" }
  }
}

fn read_decoder(file: cli.File?) -> Decoder {
  named = file else return thrift8.load()
  text = io.read_text(named.path()) catch e { fail bad_input("{e}") }
  Decoder.parse(text) catch e {
    fail bad_input("line {e.line_number} of the decoder: {e.problem.message}")
  }
}

fn read_program(file: cli.FileOrDash, is_binary: Bool) -> Program {
  {
    input = io.reader_or_stdin(file.path())
    if is_binary { loader.read_binary(input) } else { loader.read_hex(input) }
  } catch e {
    match e {
      io.Error(reason) => fail bad_input("{reason}")
      loader.Problem(problem) => fail bad_input(problem.message())
    }
  }
}

// The warnings are printed only if there's no fault.
fn assemble_file(file: cli.FileOrDash, listing: Listing) -> Assembly {
  assembly = {
    input = io.reader_or_stdin(file.path())
    assembler.assemble(Source.read(input), InstructionSet.new(listing))
  } catch e {
    match e {
      io.Error(reason) => fail bad_input("{reason}")
      Fault(fault) =>
        fail bad_input("line {fault.line_number} of the source: {fault.problem.message()}")
    }
  }

  for placed in assembly.layout.lines {
    if placed.opcode is some(opcode) and listing.hang_warning(opcode) is some(warning) {
      io.print_error("opcodes: warning: line {placed.line.number} of the source: {warning}")
    }
  }

  assembly
}

fn write_disassembly(program: Program, listing: Listing) {
  disassembly = disassemble(program, listing, InstructionSet.new(listing))
  for address in disassembly.unreached_jumps {
    io.print_error(
      "opcodes: warning: no path reaches the jump at {hex.byte(address)}, so its target stays in hex"
    )
  }

  write(disassembly.text)
}

fn run_program(decoder: Decoder, program: Program, options: RunOptions) -> u8 {
  if program.is_empty() { fail bad_input("the program is empty") }

  rom = Rom.new(decoder.rows)
  var emulator = Emulator.new(program), output = List<u8>()
  loop {
    count = if options.limit is some(limit) {
      min(limit - emulator.instructions, batch_size)
    } else {
      batch_size
    }

    ending = emulator.run(rom, count, event => {
      if options.trace {
        output.extend(trace.line(event, decoder.names))
      } else if event is :pulse(pulse, buses) and pulse.on.has(:output) {
        output.push(buses.result)
      }
    })

    if not output.is_empty() { write(output) }
    output.clear()
    exit_code: u8 = match ending {
      :halts => 0
      :hangs(_) => exit_hung
      :fetches if options.limit is some(limit) and emulator.instructions == limit => exit_limit
      :fetches => continue
    }

    io.print_error(trace.summary(emulator, rom, ending))
    return exit_code
  }
}

fn perform(options: Options) -> u8 {
  decoder = read_decoder(options.decoder)
  match options.command {
    :run(file, run) => {
      program = if run.source {
        assemble_file(file, Listing.new(decoder)).program
      } else {
        read_program(file, run.binary)
      }

      return run_program(decoder, program, run)
    }
    :asm(file) => write(assemble_file(file, Listing.new(decoder)).hex_text())
    :disasm(file, disasm) =>
      write_disassembly(read_program(file, disasm.binary), Listing.new(decoder))
    :catalog(catalog) => write(Listing.new(decoder).unassigned(catalog.only))
    :explain(digits) => {
      opcode = hex.parse_byte(digits) else fail bad_input("an opcode is two hex digits, such as 8E")
      write(Listing.new(decoder).explain(opcode))
    }
    :map => write(Listing.new(decoder).map())
    :rows => write(thrift8.text())
  }

  0
}

fn main() -> u8 {
  options = cli.read<Options>("opcodes") catch e { return cli.report(e) }
  perform(options) catch failure {
    io.report(failure.exit_code, "opcodes: {system.unquoted_line(failure.message)}")
  }
}
