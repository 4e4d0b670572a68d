import ./parse

fn offers_for(fields: Str, machine: Machine = Machine {}) -> Candidate {
  types = parse.parse("type T \{ A{fields} created 100 inspected 1000 }")
  alternative = types.variants[0].alternatives[0]
  candidate(
    machine,
    alternative,
    alternative.fields.map(field => field_width(field.kind, [none])),
    header_bits: 1,
  )
}

test "the costs of a pair of bytes, worked by hand" {
  expect offers_for("(a: u8, b: i8)") == Candidate {
    inspected: 1000,
    immediate: Offer { cost: 1100 * 2, longest_tag: 48 },
    tagged: Offer { cost: 100 * (10 + 2) + 1000 * 2 * 4, longest_tag: 3 },
    header: Offer { cost: 100 * (10 + 3) + 1000 * 2 * 4, longest_tag: 3 },
  }
}

test "a constant is never allocated" {
  constant = offers_for("")
  expect constant.immediate == Offer { cost: 0, longest_tag: 64 }
  expect constant.tagged is none and constant.header.cost == 0
}

test "an immediate is offered only if every value fits" {
  expect offers_for("(a: u32, b: i32)").immediate?.longest_tag == 0
  expect offers_for("(a: u32, b: i32, c: bool)").immediate is none
  expect offers_for("(a: 1..256)").immediate?.longest_tag == 56
  expect offers_for("(a: 0..256)").immediate?.longest_tag == 55
  expect offers_for("(a: text)").immediate is none and offers_for("(a: T)").immediate is none
}

test "a field that's wider than a word takes several" {
  wide = offers_for("(a: u33)", Machine { word_bits: 16, tag_bits: 1 })
  expect wide.immediate is none
  expect wide.tagged == Offer { cost: 100 * (10 + 3) + 1000 * 3 * 4, longest_tag: 1 }
}
