import ./parse

fn described(alternatives: Str, machine: Machine = Machine {}) -> Text {
  chosen = scheme.choose(machine, parse.parse("type T \{ {alternatives} }"))
  describe_type(machine, chosen.schema.variants[0], chosen.encodings[0])
}

test "each field's place and stored form are given" {
  text = described("A(a: 1900..2155, b: i4, c: bool, d: 5..5, e: -1..2) created 1 inspected 1")
  expect text.contains(
    "(a - 1900) in bits 0-7, signed b in bits 8-11, c in bit 12, (d - 5) in no bits, "
      + "(e + 1) in bits 13-14\n"
  )

  expect text.contains("\n    always: A\n")
  expect described("A(a: f64, b: T) created 1 inspected 1", Machine { word_bits: 32 })
    .contains("a at +0 (2 words), b at +8\n")
}

test "a last field of no bits keeps the signed one before it from being extended" {
  expect described("A(a: i4, b: 0..0) created 1 inspected 1", Machine { extends_signs: true })
    .contains("signed a in bits 0-3, b in no bits\n")
}

// Each alternative is a bit narrower than the one before it, so its tag has to be a bit longer.
fn staircase(count: Size, inspected: fn(Size) -> Int) -> Text {
  List
    .filled_by(count, at => {
      top = (i128(1) << max(63 - at, 0)) - 1
      "A{at}(n: 0..{top}) created 100 inspected {inspected(at)}"
    })
    .join(" ")
}

test "the size of a large table on the word is exact" {
  (count, entries) = each((40, "549,755,813,888"), (65, "18,446,744,073,709,551,616"))
  expect described(staircase(count, _ => 1)).ends_with(
    "costs less.\n    The jump table on the word has {entries} entries, and its size isn't priced.\n"
  )
}

test "long tags that aren't in a table don't count toward its size" {
  no_table = described(staircase(20, _ => 0))
  expect no_table.contains("otherwise: A19") and no_table.ends_with("costs less.\n")

  small_table = described(staircase(14, at => if at < 12 { 1 } else { 1000 }))
  expect small_table.contains("if word & 0x1fff ==")
  expect small_table.contains("jump on word & 0xfff:") and small_table.ends_with("costs less.\n")
}

test "the line about holders comes after giving up, and before a large table" {
  // With dear shifts, Rare is cheaper as an object.
  types = parse.parse(
    "type T \{ {staircase(20, _ => 1)} Rare(n: u8) created 0 inspected 1 }"
      + `type Holder { Holder(t: T) created 1 inspected 1 }`
  )

  target = Machine { tag_bits: 30, prices: machine.Prices { shift: 5 } }
  chosen = scheme.choose(target, types, effort: 0)
  text = describe_type(target, types.variants[0], chosen.encodings[0])
  expect text.lines().last_items(3) == [
    "    There were too many choices to try them all, so a cheaper one may exist.",
    "    As all immediates it would cost 10,210, and its holders might cost less.",
    "    The jump table on the word has 1,048,576 entries, and its size isn't priced.",
  ]
}

test "a large table on the header isn't pointed out" {
  alternatives = List.filled_by(5000, at => "A{at}(n: u64) created 1 inspected 1")
  text = described(alternatives.join(" "), Machine { tag_bits: 0 })
  expect text.contains("jump on header:") and text.ends_with("costs less.\n")
}

const no_tags = Machine { tag_bits: 0, packs: true }

test "a header's load is masked only if a header shares its word" {
  shared = described("A(a: bool, t: text) created 1 inspected 1  B created 1 inspected 1", no_tags)
  expect shared.contains("header 0 at +0 bit 0, a at +0 bit 1, t at +8\n")
  expect shared.contains("header = load(word - 0) & 0x1\n")

  alone = described("A(a: 0..0, t: text) created 1 inspected 1  B created 1 inspected 1", no_tags)
  expect alone.contains("header 0 at +0, a in no bits, t at +8\n")
  expect alone.contains("header = load(word - 0)\n")
}

test "the bytes that objects take are exact, and leave out constants" {
  expect described(
    "A created 1 inspected 1  B created 1 inspected 1  C(t: text) created 0 inspected 1",
    no_tags,
  ).contains("Its objects take 0 bytes, and would take 0 unpacked.\n")

  most = Int.max_value()
  expect described("A(a: u8, b: u8, t: text) created {most} inspected {most}", no_tags).contains(
    "take 147,573,952,589,676,412,912 bytes, and would take 221,360,928,884,514,619,368 unpacked.\n"
  )
}

test "a saving is rounded down" {
  expect saving(1, 3) == "This costs 66.6% less than giving everything a header."
  expect saving(0, 0) == "This costs the same as giving everything a header."
}

expect with_commas(100_000_000_000_000_002_003) == "100,000,000,000,000,002,003"
