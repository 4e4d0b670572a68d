import ./worlds { Word }

fn whole(word: Size, width: Width) -> Slot { Slot { word, width, is_whole: true } }

test "the ticket's Add takes three words, with or without a header" {
  widths: List<Width?> = [20, none, 1, none, 10]
  expect pack(Machine {}, none, widths).words == 3
  expect pack(Machine {}, 3, widths) == Shape {
    header: Slot { width: 3 },
    slots: [
      Slot { offset: 3, width: 20 },
      whole(1, 64),
      Slot { offset: 33, width: 1 },
      whole(2, 64),
      Slot { offset: 23, width: 10 },
    ],
    words: 3,
  }
}

test "a field of no bits takes no room, and shares no word" {
  expect pack(Machine {}, none, [0, 0]).words == 0
  expect pack(Machine {}, 2, [0, 63])
    == Shape { header: whole(0, 2), slots: [Slot { width: 0 }, whole(1, 63)], words: 2 }
}

test "a header may fill its word" {
  expect pack(Machine { word_bits: 16 }, 16, [1])
    == Shape { header: whole(0, 16), slots: [whole(1, 1)], words: 2 }
}

// Follows the three steps in README.md. Each word lists the widths of what's in it.
fn plainly_packed(word_bits: Width, header_bits: HeaderBits?, widths: [Width?]) -> Shape {
  var words = List<List<Int>>(), small = List<(Size, Width)>()
  var slots = List.filled(widths.size, Slot { width: 0 })
  if header_bits is some(bits) { words.push([bits]) }
  for at, known in widths {
    if known is some(width) and width < word_bits {
      if width > 0 { small.push((at, width)) }
    } else {
      slots[at] = whole(words.size, known else word_bits)
      words.grow_by(slots[at].width.ceil_div(word_bits), [word_bits])
    }
  }

  for (at, width) in small.sorted_by(field => -field.1) {
    word = words.find_where(held => held.sum() + width <= word_bits) else words.size
    words.grow_to(word + 1, [])
    slots[at] = Slot { word, offset: words[word].sum(), width }
    words[word].push(width)
  }

  for (at, _) in small { slots[at].is_whole = words[slots[at].word].size == 1 }
  header = header_bits.map(width => Slot { width, is_whole: words[0].size == 1 })
  Shape { header, slots, words: words.size }
}

type DrawnBits = Int where 1 <= it <= 16

test "packing agrees with a plain first fit" (word: Word, bits: DrawnBits, drawn: List<Width?>) {
  header_bits: HeaderBits? = each(none, bits)
  widths = each(drawn, drawn + drawn.reversed())  // The second has ties.
  expect pack(Machine { word_bits: word.bits }, header_bits, widths)
    == plainly_packed(word.bits, header_bits, widths)
}
