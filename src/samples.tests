import ./helpers
import ./machine { Machine }

// With its reference, an empty text takes 4 of the 61,440 bytes, and "sample" takes 10.
test "each made-up sample is judged alone" {
  fields = List.filled_by(8000, at => "f{at}: text").join(", ")
  text = "type T \{ A({fields}); B({fields}); C(t: text); }"
  types = helpers.parse_with_counts(text)
  chosen = scheme.choose(Machine { word_bits: 16, tag_bits: 1 }, types)

  shown = demonstrate_type(chosen, Inventor(types), 0)
  expect shown.map(each => (each.sample.alternative, each.sample.fields[0]))
    == [(0, :text("")), (1, :text("")), (2, :text("")), (2, :text("sample"))]
}
