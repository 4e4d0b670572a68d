import ./helpers

test "inner types come first, and those that contain a recursive type come last" {
  text = `
    type Drawing { D(rest: Pixels); }
    type Pixels { More(first: Pixel, rest: Pixels); End; }
    type Pixel { P(front: Color, back: Color); }
    type Color { Red; Green; }
    `
  types = helpers.parse_with_counts(text)
  expect innermost_first(types) == [3, 2, 0, 1]
}
