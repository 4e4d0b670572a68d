import ./helpers
import ./parse

fn offers_for(fields: Str, machine: Machine = Machine {}) -> Candidate {
  types = parse.parse("type T \{ A{fields} created 100 inspected 1000 }")
  helpers.problem_for(machine, types).candidates[0]
}

test "the costs of a pair of bytes, worked by hand" {
  expect offers_for("(a: u8, b: i8)") == Candidate {
    inspected: 1000,
    immediate: Offer { cost: 1100 * 2, longest_tag: 48 },
    tagged: Offer { cost: 100 * (10 + 2) + 1000 * 2 * 4, longest_tag: 3 },
    header: Offer { cost: 100 * (10 + 3) + 1000 * 2 * 4, longest_tag: 3 },
    only_header_cost: 100 * (10 + 3) + 1000 * 2 * 4,
  }
}

test "a constant is never allocated" {
  constant = offers_for("")
  expect constant.immediate == Offer { cost: 0, longest_tag: 64 }
  expect constant.tagged is none and constant.header.cost == 0
}

test "an immediate is offered only if every value fits" {
  expect offers_for("(a: u32, b: i32)").immediate?.longest_tag == 0
  expect offers_for("(a: u32, b: i32, c: bool)").immediate is none
  expect offers_for("(a: 1..256)").immediate?.longest_tag == 56
  expect offers_for("(a: 0..256)").immediate?.longest_tag == 55
  expect offers_for("(a: text)").immediate is none and offers_for("(a: T)").immediate is none
}

test "a field that's wider than a word takes several" {
  wide = offers_for("(a: u33)", Machine { word_bits: 16, tag_bits: 1 })
  expect wide.immediate is none
  expect wide.tagged == Offer { cost: 100 * (10 + 3) + 1000 * 3 * 4, longest_tag: 1 }
}

const packer = Machine { packs: true }

test "the costs of two bytes and a text when they're packed, worked by hand" {
  creating = 100 * (10 + 2 + 2)
  expect offers_for("(a: u8, t: text, b: u8)", packer) == Candidate {
    inspected: 1000,
    immediate: none,
    tagged: Offer { cost: creating + 1000 * (2 * 4 + 2), longest_tag: 3 },
    header: Offer { cost: creating + 1000 * (4 + 2), longest_tag: 3 },
    only_header_cost: creating + 1000 * (2 * 4 + 2),
  }
}

test "packing is judged separately for each storage" {
  // Only a loaded header saves enough to pay for the shift.
  (packed, plain) = (offers_for("(a: u8, t: text)", packer), offers_for("(a: u8, t: text)"))
  expect packed.tagged == plain.tagged
  expect packed.header.cost == 100 * (10 + 2 + 1) + 1000 * (4 + 1)
  expect packed.only_header_cost == plain.header.cost
}

test "an object isn't packed into nothing" {
  (packed, plain) = (offers_for("(a: 1..1, b: 2..2)", packer), offers_for("(a: 1..1, b: 2..2)"))
  expect packed.tagged == plain.tagged
  expect packed.header.cost == 100 * (10 + 1 + 2) + 1000 * 2
  expect packed.only_header_cost == packed.header.cost
}
