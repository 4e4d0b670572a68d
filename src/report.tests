import ./parse

fn described(alternatives: Str, machine: Machine = Machine {}) -> Text {
  chosen = scheme.choose(machine, parse.parse("type T \{ {alternatives} }"))
  describe_type(machine, chosen.schema.variants[0], chosen.encodings[0])
}

test "each field's place and stored form are given" {
  text = described("A(a: 1900..2155, b: i4, c: bool, d: 5..5, e: -1..2) created 1 inspected 1")
  expect text.contains(
    "(a - 1900) in bits 0-7, signed b in bits 8-11, c in bit 12, (d - 5) in no bits, "
      + "(e + 1) in bits 13-14\n"
  )

  expect text.contains("\n    always: A\n")
  expect described("A(a: f64, b: T) created 1 inspected 1", Machine { word_bits: 32 })
    .contains("a at +0 (2 words), b at +8\n")
}

test "a saving is rounded down" {
  expect saving(1, 3) == "This costs 66.6% less than giving everything a header."
  expect saving(0, 0) == "This costs the same as giving everything a header."
}

expect with_commas(100_000_000_000_000_002_003) == "100,000,000,000,000,002,003"
