test "objects are aligned so that the tag bits are spare" {
  var memory = Memory(Machine { word_bits: 32, tag_bits: 4 })
  expect memory.allocate([1, 2, 3, 4, 5]) == 0x1000
  expect memory.allocate([6]) == 0x1020
  expect memory.load(0x1000, 4) == 5 and memory.load(0x1020, 0) == 6
}

test "every address fits in a word" {
  var memory = Memory(Machine { word_bits: 16, tag_bits: 1 })
  _ = memory.allocate(List.filled((0xfffe - 0x1000) / 2, u64(0)))
  expect memory.allocate([0, 0]) fails Full {}
  expect memory.allocate([0]) == 0xfffe
}
