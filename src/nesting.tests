import ./parse

test "inner types come first, and those that contain a recursive type come last" {
  text = `
    type Drawing { D(rest: Pixels); }
    type Pixels { More(first: Pixel, rest: Pixels); End; }
    type Pixel { P(front: Color, back: Color); }
    type Color { Red; Green; }
    `
  types = parse.parse(text.replace(";", " created 1 inspected 1 "))
  expect innermost_first(types) == [3, 2, 0, 1]
}
