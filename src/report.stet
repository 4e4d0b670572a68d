// Describes a scheme for the person who has to implement it.
import unicode
import ./decode { Recognized }
import ./encodings { Encoding }
import ./footprint
import ./layouts { Layout }
import ./listing
import ./literals
import ./machine { Machine }
import ./offers { Cost }
import ./samples { Demonstration }
import ./schema { Alternative, Field, Variant }
import ./scheme { Scheme }
import ./shapes { Slot }

// A jump table on the word is pointed out if it has more entries than this.
const max_quiet_entries = 4096

pub fn describe_machine(machine: Machine) -> Text {
  prices = machine.prices
  spare = machine.tag_bits.with_noun("spare bit")
  "Machine: {machine.word_bits}-bit words, {spare} in each reference\n"
    + "Prices: test {prices.test}, jump {prices.jump}, shift {prices.shift}, load {prices.load}, "
    + "store {prices.store}, allocate {prices.allocate}\n"
}

pub fn describe_type(machine: Machine, variant: Variant, encoding: Encoding) -> Text {
  note = cut_sign_note(machine, variant, encoding)
  "\ntype {variant.name}\n"
    + section("Encodings", encodings_table(machine, variant, encoding) + note)
    + section("Test sequence", listing.test_sequence(variant, encoding))
    + section("Costs", costs_table(machine, variant, encoding))
}

pub fn describe_samples(scheme: Scheme, variant: Size, shown: [Demonstration]) -> Text {
  if shown.is_empty() {
    return section("Samples", "None: its values are endless or very large.")
  }

  section("Samples", shown.map(each => describe_sample(scheme, variant, each)).join(""))
}

fn describe_sample(scheme: Scheme, variant: Size, shown: Demonstration) -> Text {
  digits = scheme.machine.word_bits / 4
  var rows: List<List<Text>> = [["  word", shown.encoded.word.hex(digits)]]
  for object in shown.encoded.memory.objects {
    rows.push([
      "  at {object.address.hex(4)}",
      object.words.map(word => word.hex(digits)).join(" "),
    ])
  }

  decoded = literals.show(scheme.schema, variant, shown.decoded)
  rows.push(["  decoded", "{decoded}, after {describe_route(shown.recognized)}"])
  "{literals.show(scheme.schema, variant, shown.sample)}\n" + unicode.format_table(rows, [])
}

fn describe_route(recognized: Recognized) -> Text {
  var text = recognized.route.tests.with_noun("test")
  if recognized.route.jumps > 0 { text.add(", {recognized.route.jumps.with_noun("jump")}") }
  if recognized.has_loaded_header { text.add(", 1 header load") }
  text
}

fn section(title: Str, body: Str) -> Text {
  var text = "\n  {title}\n"
  for line in body.lines() { text.add("    {line}\n") }
  text
}

fn encodings_table(machine: Machine, variant: Variant, encoding: Encoding) -> Text {
  var rows: List<List<Text>> = [["alternative", "storage", "tag", "contents"]]
  for at, layout in encoding.layouts {
    alternative = variant.alternatives[at]
    described = contents(machine, alternative, at, layout)
    rows.push([alternative.name, layout.storage.name, "{layout.tag}", described])
  }

  unicode.format_table(rows, [:left, :left, :right])
}

fn cut_sign_note(machine: Machine, variant: Variant, encoding: Encoding) -> Text {
  width = encoding.cut_width else return ""
  for at, layout in encoding.layouts {
    if layout.extends_sign(machine, variant.alternatives[at]) {
      return "Where a field has only some bits of this word, "
        + "the sign ends at bit {width - 1}, not {machine.word_bits - 1}.\n"
    }
  }

  ""
}

fn contents(machine: Machine, alternative: Alternative, header: Size, layout: Layout) -> Text {
  var parts = List<Text>()
  if layout.shape.header is some(slot) {
    parts.push("header {header} {place_in_object(machine, slot, is_signed: false)}")
  }

  for at, slot in layout.shape.slots {
    field = alternative.fields[at]
    place = if at == layout.shape.slots.size - 1 and layout.extends_sign(machine, alternative) {
      "in {bit_range(Slot { ..slot, width: machine.word_bits - slot.offset })}"
    } else if layout.storage == :immediate {
      "in {bit_range(slot)}"
    } else {
      place_in_object(machine, slot, field.is_signed())
    }

    parts.push("{stored_form(field)} {place}")
  }

  parts.join(", ")
}

fn place_in_object(machine: Machine, slot: Slot, is_signed: Bool) -> Text {
  if slot.is_empty() { return "in no bits" }
  start = "at +{slot.word * machine.word_bytes()}"
  if not slot.is_whole { return "{start} {bit_range(slot)}" }
  words = machine.words_for(slot.width)

  // There are zeros above the field, so only its width says which bit is the sign.
  if is_signed and slot.width < words * machine.word_bits {
    low_bits = "low {slot.width.with_noun("bit")}"
    return if words > 1 { "{start} ({low_bits} of {words} words)" } else { "{start} ({low_bits})" }
  }

  if words > 1 { "{start} ({words} words)" } else { start }
}

fn bit_range(slot: Slot) -> Text {
  match slot.width {
    0 => "no bits"
    1 => "bit {slot.offset}"
    else => "bits {slot.offset}-{slot.offset + slot.width - 1}"
  }
}

fn stored_form(field: Field) -> Text {
  :scalar(scalar) = field.kind else return field.name
  low = scalar.range.low
  if scalar.range.is_signed() { return "signed {field.name}" }
  if low > 0 {
    "({field.name} - {low})"
  } else if low < 0 {
    "({field.name} + {-low})"
  } else {
    field.name
  }
}

fn costs_table(machine: Machine, variant: Variant, encoding: Encoding) -> Text {
  // The table ends with the two totals, and the first is never the greater.
  spec chosen = encoding.costs.sum()
  spec with_headers = encoding.all_header_costs.sum()
  claim unicode.format_table.calls.size == 1
  claim before unicode.format_table(shown, _) {
    shown.last() is some([.., first, second])
      and spells(first.bytes, chosen)
      and spells(second.bytes, with_headers)
      and chosen <= with_headers
  }

  routes = encoding.sequence.routes(variant.alternatives.size)
  var rows: List<List<Text>> = [
    ["alternative", "created", "inspected", "tests", "jumps", "cost", "with all headers"],
  ]

  for at, alternative in variant.alternatives {
    rows.push([
      alternative.name,
      alternative.created.with_commas(),
      alternative.inspected.with_commas(),
      "{routes[at].tests}",
      "{routes[at].jumps}",
      with_commas(encoding.costs[at]),
      with_commas(encoding.all_header_costs[at]),
    ])
  }

  (cost, baseline) = (encoding.costs.sum(), encoding.all_header_costs.sum())
  rows.push(["(total)", "", "", "", "", with_commas(cost), with_commas(baseline)])
  unicode.format_table(rows, [:left, :right, :right, :right, :right, :right, :right])
    + "{saving(cost, baseline)}\n"
    + bytes_note(machine, variant, encoding)
    + "{search_outcome(encoding.is_cheapest)}\n"
    + holders_note(encoding)
    + large_table_note(encoding)
}

fn bytes_note(machine: Machine, variant: Variant, encoding: Encoding) -> Text {
  if not machine.packs or not encoding.has_objects() { return "" }
  taken = footprint.measure(machine, variant, encoding)
  "Its objects take {taken.bytes.decimal().with_commas()} bytes, "
    + "and would take {taken.unpacked_bytes.decimal().with_commas()} unpacked.\n"
}

fn search_outcome(is_cheapest: Bool) -> Text {
  if is_cheapest { return "No other choice of storage costs less." }
  "There were too many choices to try them all, so a cheaper one may exist."
}

fn holders_note(encoding: Encoding) -> Text {
  cost = encoding.cost_as_immediates else return ""
  "As all immediates it would cost {with_commas(cost)}, and its holders might cost less.\n"
}

fn large_table_note(encoding: Encoding) -> Text {
  if not encoding.sequence.on_word.has_table() { return "" }
  entries = i128(1) << listing.word_table_width(encoding)
  if entries <= max_quiet_entries { return "" }
  "The jump table on the word has {with_commas(entries)} entries, and its size isn't priced.\n"
}

// Rounds down, so that it never overstates the saving.
fn saving(cost: Cost, baseline: Cost) -> Text {
  proved require cost <= baseline

  if cost == baseline { return "This costs the same as giving everything a header." }
  thousandths = (baseline - cost) * 1000 / baseline
  "This costs {thousandths / 10}.{thousandths % 10}% less than giving everything a header."
}

spec fn spells(text: [u8], number: Int) -> Bool {
  text.filter(c => c != ',') == signed_decimal(number)
}

// A cost can be too large for `Int.with_commas`. `Str.with_commas` would do for its digits, but it
// doesn't claim `spells`, which `costs_table` needs to prove that it prints the right totals.
fn with_commas(cost: Cost) -> Text {
  claim spells(result.bytes, cost)

  proof last_three_digits(cost)
  if cost < 1000 { "{cost}" } else { "{with_commas(cost / 1000)},{Int(cost % 1000).zero_pad(3)}" }
}

proof fn last_three_digits(number: Int) {
  claim if number >= 1000 {
    signed_decimal(number) == signed_decimal(number / 1000) + zero_padded(number % 1000, 3)
  }

  claim spells(signed_decimal(number), number)
  claim zero_padded(number % 1000, 3).filter(c => c != ',') == zero_padded(number % 1000, 3)

  if number >= 1000 {
    prove decimal(number)
        == decimal(number / 1000)
          + [u8(48 + number / 100 % 10), u8(48 + number / 10 % 10), u8(48 + number % 10)] by {
      unfold decimal(number) 3
    }

    prove zero_padded(number % 1000, 3)
        == [u8(48 + number / 100 % 10), u8(48 + number / 10 % 10), u8(48 + number % 10)] by {
      unfold decimal(number % 1000) 3
    }
  }
}
