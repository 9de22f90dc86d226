// Helpers for the tests in commands/, which run the real main on a simulated machine.
import server/scenarios { CommandResult }

pub const count_bits: [u8] = embed "../examples/count-bits.hex"

pub fn with_tool(scene: fn()) { scenarios.run(main, autostart: false, files: [], scene) }

pub fn refused(message: Str) -> CommandResult {
  CommandResult { exit_code: 2, stderr: "opcodes: {message}\n" }
}

// Two opcodes share a name, one name has a # in it, and one has two values.
pub const odd_names = """
  name 00 STOP
  name 01 PUT
  name 02 PUT
  name 10 LD A,#n
  name 11 ld a,n
  name 30 SKIP n,n
  00000000 xx T1 0 -> clock
  0000xxx1 xx T1 A -> right -> result -> out
  0000xx1x xx T1 X -> right -> result -> out
  0001xxxx xx T1 PC -> addr
  0001xxxx xx T1 mem -> right -> result -> A
  00x1xxxx xx T1 PC+1 -> PC
  0011xxxx xx T2 PC+1 -> PC
  xxxxxxxx xx T2 T0 -> next
  """
