test "a header has the fewest bits that number the alternatives, and at least one" {
  (count, width) = each((1, 1), (2, 1), (3, 2), (4, 2), (5, 3), (65_536, 16), (65_537, 17))
  expect header_width(count) == width
}

test "unpacked, the header and every field have whole words, even a field of no bits" {
  shape = unpacked(Machine { word_bits: 16 }, 2, [0, 33, none, 1])
  expect shape.slots.map(slot => slot.word) == [1, 2, 5, 6] and shape.words == 7
  expect shape.header?.is_whole == true and shape.slots.all(slot => slot.is_whole)
}
