fn problem(text: Str) -> Text {
  _ = parse(text) catch e { return "{e.line}:{e.column}: {e.message}" }
  "accepted"
}

fn with_field(kind: Str) -> Text { "type T \{ A(x: {kind}) created 0 inspected 0 }" }

fn range_of(kind: Str) -> (i128, i128)? {
  :scalar(found) =
    parse(with_field(kind)).variants[0].alternatives[0].fields[0].kind else return none
  (found.range.low, found.range.high)
}

test "types may refer to themselves and to later ones" {
  types = parse(`
    type Tree {  # a comment
      Leaf created 1_000 inspected 2
      Node(label: Label, left: Tree) created 3 inspected 4
    }
    type Label { Name(name: text) created 0 inspected 0 }
    `)
  fields: List<Field> = [
    Field { name: "label", kind: :variant(1) },
    Field { name: "left", kind: :variant(0) },
  ]

  expect types.variants.map(variant => variant.name) == ["Tree", "Label"]
  expect types.variants[0].alternatives == [
    Alternative { name: "Leaf", fields: [], created: 1000, inspected: 2 },
    Alternative { name: "Node", fields, created: 3, inspected: 4 },
  ]
}

test "each scalar has its range" {
  expect range_of("u1") == (0, 1) and range_of("i1") == (-1, 0)
  expect range_of("u64") == (0, 18_446_744_073_709_551_615)
  expect range_of("i64") == (-9_223_372_036_854_775_808, 9_223_372_036_854_775_807)
  expect range_of("-3..12") == (-3, 12) and range_of("7..7") == (7, 7)
  expect range_of("char") == (0, 0x10ffff) and range_of("f32") == (0, 0xffff_ffff)
}

test "a bad field is refused, with its position" {
  expect problem(with_field("u65")) == "1:15: there's no type called u65"
  expect problem(with_field("2..1")) == "1:15: this range is empty"
  expect problem(with_field("-1..18446744073709551615"))
    == "1:15: this range needs more than 64 bits"
  expect problem(with_field("0..18446744073709551616"))
    == "1:18: this number needs more than 64 bits"
  expect problem(with_field("u8, x: u8")) == "1:19: there's already a field called x"
}

test "a bad type is refused, with its position" {
  expect problem("") == "1:1: expected `type`"
  expect problem(`type T {}`) == "1:9: expected the name of an alternative"
  expect problem(`type u8 {`) == "1:6: u8 is a built-in type"
  expect problem(`type T { A inspected 1 }`) == "1:12: expected `created`"
  expect problem(`type T { A created -1`) == "1:20: a count is from 0 to 2^63 - 1"
  expect problem(`type T { A created many`) == "1:20: expected a whole number"
  expect problem(`type T { A created 1 inspected 1 A`) == "1:34: A is already in this type"
  expect problem(with_field("u8") + "\ntype T") == "2:6: there's already a type called T"
}
