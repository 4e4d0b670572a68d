import ./parse as input_file

// Returns a sample as it's shown after it has been read, or else why it was refused.
fn reread(kind: Str, literal: Str) -> Text {
  text =
    "type T \{ A(x: {kind}) created 0 inspected 0 B created 0 inspected 0 }\nsample T: {literal}"
  types = input_file.parse(text) catch e { return "{e.column}: {e.message}" }
  show(types, 0, types.variants[0].samples[0])
}

test "each kind of field is shown as it was written" {
  (kind, literal) = each(
    ("T", "A(A(B))"),
    ("i64", "A(-9223372036854775808)"),
    ("u64", "A(18446744073709551615)"),
    ("bool", "A(true)"),
    ("char", "A('é')"),
    ("char", `A('\'')`),
    ("char", `A('\u{d800}')`),
    ("f32", "A(0.1)"),
    ("f32", "A(-Infinity)"),
    ("f32", "A(-0)"),
    ("f64", "A(-0)"),
    ("f64", "A(5e-324)"),
    ("f64", "A(NaN)"),
    ("text", `A("")`),
    ("text", `A(" # \"a\"\n\\ \u{1b}")`),
  )

  expect reread(kind, literal) == literal
}

test "a sample that isn't a value of its type is refused" {
  expect reread("u8", "A(256)") == "13: this is outside 0..255"
  expect reread("3..9", "A(2)") == "13: this is outside 3..9"
  expect reread("u8", "C") == "11: T has no alternative called C"
  expect reread("u8", "A(1, 2)") == "14: expected `)`"
  expect reread("u8", "B(1)") == "12: expected types, and then samples"
  expect reread("u8", "B sample U: B") == "20: there's no type called U"
  expect reread("bool", "A(1)") == "13: expected true or false"
  expect reread("f32", "A(1e39)") == "13: expected a number that fits an f32"
  expect reread("char", "A('ab')") == "15: expected a closing quote"
  expect reread("text", `A("ab`) == "16: expected a closing quote"
  expect reread("text", `A("\u{d800}")`) == "14: this isn't a character"
  expect reread("text", `A("\q")`).starts_with(`14: expected \n`)
}

test "nesting has a limit" {
  deepest = "A(".repeat(1999) + "B" + ")".repeat(1999)
  expect reread("T", deepest) == deepest
  expect reread("T", "A({deepest})") == "11: this sample is nested more than 2000 deep"
}
