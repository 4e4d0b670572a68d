import ./helpers
import ./literals

// Returns the samples for the first type.
fn invented(text: Str) -> List<Text> {
  types = helpers.parse_with_counts(text)
  Inventor(types).samples(0).map(sample => literals.show(types, 0, sample))
}

test "each alternative is tried at both ends of its fields" {
  expect invented(`type T { Cons(n: i8, rest: T); Nil; Real(x: f32, name: text); }`) == [
    "Cons(-128, Nil)",
    "Cons(127, Nil)",
    "Nil",
    `Real(-3.4028235e+38, "")`,
    `Real(3.4028235e+38, "sample")`,
  ]
}

test "an alternative without a finite value is left out" {
  expect invented(`type T { A(s: Stream); B; } type Stream { More(rest: Stream); }`) == ["B"]
}

test "a type that doubles at each level doesn't hang" {
  levels = List.filled_by(80, n => "type T{n} \{ Two(a: T{n + 1}, b: T{n + 1}); }")
  expect invented(levels.join(" ") + ` type T80 { Leaf; }`).is_empty()
}
