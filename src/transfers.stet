// Describes a control word as register transfers, such as `(A & X) - W -> A, X; T0 -> next`.
import ./sequencer
import ./wires { Wire, Wires }

pub fn describe(on: Wires) -> Text {
  var parts = List<Text>()
  loaded = Wire.all.filter(wire => on.has(wire) and wire.source is "result" | "carry")
  if not loaded.is_empty() {
    places = loaded.map(wire => with_buses(on, wire.destination))
    parts.push("{bus_text(on, "result")} -> {places.join(", ")}")
  }

  for wire in [Wire.pc_up, :s_up, :s_down] {
    if on.has(wire) { parts.push("{wire.source} -> {wire.destination}") }
  }

  jumps = sources(on, "next")
  if on.has(:halt) {
    parts.push("stop the clock")
  } else if jumps.size == 1 {
    parts.push("{jumps[0]} -> next")
  } else if jumps.size > 1 {
    // The bus is driven, so the current step makes no difference.
    parts.push("{jumps.join(" & ")} = T{sequencer.next_step(0, on)} -> next")
  }

  if parts.is_empty() { "idle" } else { parts.join("; ") }
}

fn sources(on: Wires, bus: Str) -> List<Text> {
  Wire.all
    .filter(wire => on.has(wire) and wire.destination == bus)
    .map(wire => with_buses(on, wire.source))
}

fn bus_text(on: Wires, bus: Str) -> Text {
  texts = sources(on, bus)
  match texts {
    [] => "FF"
    [only] => only
    else => texts.map(text => grouped(text)).join(" & ")
  }
}

// Puts what drives a bus in place of the bus's name.
fn with_buses(on: Wires, end: Str) -> Text {
  if end == "mem" { return "[{bus_text(on, "addr")}]" }
  var text: Text = end
  for bus in ["left", "right"] {
    if end == bus { return bus_text(on, bus) }
    if end.contains(bus) { text = text.replace(bus, grouped(bus_text(on, bus))) }
  }

  text
}

fn grouped(text: Str) -> Text {
  is_one_load = text.starts_with("[") and text.find(']') == text.size - 1
  if is_one_load or text.bytes.all(byte => byte.is_letter()) { text } else { "({text})" }
}

expect describe(Wires {}) == "idle"
expect describe(Wires.of([:load_a, :store])) == "FF -> A, [FF]"
expect describe(Wires.of([:go_to_t3, :go_to_t5, :pc_up])) == "PC+1 -> PC; T3 & T5 = T1 -> next"
expect describe(Wires.of([:halt, :go_to_t0])) == "stop the clock"

test "sources that share a bus are shown ANDed" {
  expect describe(Wires.of([:a_to_left, :x_to_left, :w_to_right, :subtract, :load_a, :load_carry]))
    == "(A & X)-W -> A, C"
  expect describe(Wires.of([
    :w_to_addr,
    :s_to_addr,
    :memory_to_right,
    :pass_right,
    :decrement,
    :output,
  ])) == "[W & S] & ([W & S]-1) -> out"
}
