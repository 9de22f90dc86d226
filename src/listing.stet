// The catalog as text.
import ./catalog { Behavior, Case, Catalog, Kind }
import ./decoder { Decoder }
import ./hex
import ./lineage
import ./notation
import ./rows { Flags }
import ./sequencer { Schedule }
import ./trace
import ./transfers

const cell_width = 5

pub table Class | plural: Str {
  duplicate     | "duplicates"
  hybrid        | "hybrids"
  hang          | "hangs"
}

table class_of(kind: Kind) -> Class? {
  :documented   => none
  :duplicate(_) => :duplicate
  :hybrid       => :hybrid
  :hang         => :hang
}

// One way that an opcode can go. The summary has its condition, timing and effect.
pub data Way { summary: Text, schedule: Schedule }

pub data Listing { decoder: Decoder, catalog: Catalog, fired_rows: List<Set<Int>> }

pub fn Listing.new(take decoder: Decoder) -> Listing {
  catalog = Catalog.new(decoder.rows, decoder.names)
  fired_rows = List.filled_by(
    256,
    opcode => lineage.fired_rows(decoder.rows, u8(opcode), catalog.behaviors[opcode]),
  )
  Listing { decoder, catalog, fired_rows }
}

// Lists the unassigned opcodes, or just those of one class.
pub fn Listing.unassigned(self, only: Class?) -> Text {
  var text = ""
  for opcode, kind in @catalog.kinds {
    class = class_of(kind) else continue
    if only is none or only == class { text.add("{@entry(u8(opcode))}\n") }
  }

  "{text}{@totals()}"
}

// One opcode's entry, whether or not it's documented, and the rows that it fires.
pub fn Listing.explain(self, opcode: u8) -> Text {
  fired = @fired_rows[opcode].keys().sorted_by(at => (@decoder.rows[at].step, at))
  var text =
    "{@entry(opcode)}\n{opcode.to_radix(2, 8)} fires {fired.size.with_noun("row", "rows")}\n"
  for at in fired {
    origin = @decoder.origins[at]
    text.add("    line {"{origin.line_number}".pad_start(3)}:  {origin.text}\n")
  }

  text
}

// All 256 opcodes in a grid, with the high digit down the side.
pub fn Listing.map(self) -> Text {
  var text = "  "
  for low in 0..16 {
    text.add("x{low.hex(1).upper_ascii()}".pad_start(cell_width))
  }

  for opcode, kind in @catalog.kinds {
    if opcode % 16 == 0 { text.add("\n{(opcode / 16).hex(1).upper_ascii()}x") }
    cell: Text = match kind {
      :documented => @name(u8(opcode)).cut(' ').0.first_bytes(cell_width - 1)
      :duplicate(original) => "={hex.byte(original)}"
      :hybrid => "*"
      :hang => "!!"
    }

    text.add(cell.pad_start(cell_width))
  }

  "{text}\n\n=NN duplicate of NN   * hybrid   !! hang\n{@totals()}"
}

fn Listing.totals(self) -> Text {
  counts = Class.all.map(class => {
    @catalog.kinds.count(kind => class_of(kind) == class).with_noun(class.name, class.plural)
  })

  totals = "{@decoder.names.size} documented, {256 - @decoder.names.size} unassigned: {counts.join(", ")}\n"
  in_doubt = List.filled_by(256, i => u8(i)).filter(opcode => @catalog.is_in_doubt(opcode))
  if in_doubt.is_empty() { return totals }
  "{totals}Too tangled to be sure of: {in_doubt.map(opcode => hex.byte(opcode)).join(" ")}\n"
}

// A heading, and then each way that the opcode can go.
fn Listing.entry(self, opcode: u8) -> Text {
  var text = "{hex.byte(opcode)}  {@heading(opcode)}\n"
  for way in @ways(opcode) {
    text.add("    {way.summary}\n")
    for pulse in way.schedule.pulses {
      text.add("      T{pulse.step}  {transfers.describe(pulse.on)}\n")
    }
  }

  text
}

pub fn Listing.ways(self, opcode: u8) -> List<Way> {
  cases = @catalog.behaviors[opcode].cases
  var ways = List<Way>()
  for i, case in cases {
    if cases[..i].any(earlier => earlier.schedule == case.schedule) { continue }
    alike = cases.filter(other => other.schedule == case.schedule).map(other => other.flags)
    summary = "{condition(alike).map(words => "if {words}, ") else ""}{@outcome(case)}"
    ways.push(Way { summary, schedule: case.schedule })
  }

  ways
}

pub fn Listing.heading(self, opcode: u8) -> Text {
  behavior = @catalog.behaviors[opcode]
  match @catalog.kinds[opcode] {
    :documented => "documented as {@name(opcode)}"
    :duplicate(original) => {
      "duplicate of {@cite(original)}, {compare_timing(behavior, @catalog.behaviors[original])}"
    }
    :hybrid => {
      twin =
        @catalog.earlier_twin(opcode).map(other => ", with the same effect as {hex.byte(other)}")
      doubt = if @catalog.is_in_doubt(opcode) { " (too tangled to be sure)" } else { "" }
      "hybrid{doubt}{@parentage(opcode)}{twin else ""}"
    }
    :hang => {
      "hang{condition(@hanging_flags(opcode)).map(words => " if {words}") else ""}{@parentage(opcode)}"
    }
  }
}

// Says for which flags an opcode hangs, whether or not it's documented, or is none if it never
// does.
pub fn Listing.hang_warning(self, opcode: u8) -> Text? {
  hanging = @hanging_flags(opcode)
  if hanging.is_empty() { return none }
  "opcode {hex.byte(opcode)} hangs {condition(hanging).map(words => "if {words}") else "for any flags"}"
}

fn Listing.hanging_flags(self, opcode: u8) -> List<Flags> {
  cases = @catalog.behaviors[opcode].cases
  cases.filter(case => case.schedule.ending is :hangs(_)).map(case => case.flags)
}

fn Listing.parentage(self, opcode: u8) -> Text {
  parents = lineage.parents(@fired_rows, @decoder.names.keys(), opcode)
  if parents.is_empty() {
    ""
  } else {
    ", from rows of {parents.map(parent => @cite(parent)).join(" + ")}"
  }
}

fn Listing.cite(self, opcode: u8) -> Text { "{@name(opcode)} ({hex.byte(opcode)})" }

fn Listing.name(self, opcode: u8) -> Str {
  @decoder.names.get(opcode) else panic("it's documented")
}

// The timing and the effect. The count of steps includes the fetch.
fn Listing.outcome(self, case: Case) -> Text {
  effect = case.effect else return "repeats {trace.repeated_steps(case.schedule)} for ever"
  stride = notation.stride(@catalog.formulas, effect)
      .map(bytes => ", {bytes.with_noun("byte", "bytes")}")
    else ""
  "{1 + case.schedule.pulses.size} steps{stride}: {notation.describe(@catalog.formulas, effect)}"
}

fn compare_timing(behavior: Behavior, original: Behavior) -> Text {
  extra = List.filled_by(behavior.cases.size, i => {
    behavior.cases[i].schedule.pulses.size - original.cases[i].schedule.pulses.size
  })

  if extra.any(steps => steps != extra[0]) { return "with different timing" }
  if extra[0] == 0 { return "with the same timing" }
  "{extra[0].abs().with_noun("step", "steps")} {if extra[0] > 0 { "slower" } else { "faster" }}"
}

// Describes some different values of the flags, or returns none if it's all four.
fn condition(values: [Flags]) -> Text? {
  if values.size == 4 { return none }
  var terms = List<Text>()
  for flags in values {
    (zero, carry) = ("Z={Int(flags.zero)}", "C={Int(flags.carry)}")
    ignores_carry = values.has(Flags { ..flags, carry: not flags.carry })
    ignores_zero = values.has(Flags { ..flags, zero: not flags.zero })
    if ignores_carry { terms.push_unique(zero) }
    if ignores_zero { terms.push_unique(carry) }
    if not ignores_carry and not ignores_zero { terms.push("{zero} and {carry}") }
  }

  terms.join(" or ")
}
