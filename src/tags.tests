fn shown(longest: [Width]) -> Text { assign(longest).map(tag => "{tag}").join(" ") }

expect shown([3]) == "none"
expect shown([64, 64, 64]) == "00 01 10"

// A wide integer takes half of the words, and constants share what the references leave.
expect shown([3, 1, 3, 3, 64, 64]) == "001 0 011 101 0111 1111"

test "tags of every length use up all the words" {
  longest = List<Width>.filled_by(65, at => min(at + 1, 64))
  expect assign(longest).last() == Tag { width: 64, value: u64.max_value() }
}

type Short = Int where 0 <= it <= 8

test "no word matches two tags" (drawn: List<Short>) {
  var longest = List<Width>()
  for width in drawn {
    if has_room(longest + [width], 64) { longest.push(width) }
  }

  tags = assign(longest)
  for word in 0..256 {
    expect tags.count(tag => word % (1 << tag.width) == tag.value) <= 1
  }
}
