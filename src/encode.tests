import ./packing
import ./parse

fn encoded(text: Str, machine: Machine) -> Encoded {
  chosen = scheme.choose(machine, parse.parse(text))
  encode(chosen, 0, chosen.schema.variants[0].samples[0])
}

test "a list on a 16-bit machine, worked by hand" {
  list = encoded(
    `
      type T {
        Cons(wide: u20, name: text, tail: T) created 9 inspected 9
        End(n: i4, flag: bool) created 1 inspected 1
      }
      sample T: Cons(74565, "abc", End(-2, true))
      `,
    Machine { word_bits: 16, tag_bits: 1 },
  )

  expect list.word == 0x1006
  expect list.memory.objects == [
    memory.Object { address: 0x1000, words: [3, 0x6261, 0x63] },
    memory.Object { address: 0x1006, words: [0x2345, 0x1, 0x1000, 0b1_1110_1] },
  ]
}

test "a constant with a header has one object, however often it's used" {
  pair = encoded(
    `
      type T { Pair(a: T, b: T) created 1 inspected 1  Nil created 1 inspected 1 }
      sample T: Pair(Nil, Nil)
      `,
    Machine { tag_bits: 0 },
  )

  expect pair.memory.objects.map(object => object.words) == [[1], [0, 0x1000, 0x1000]]
}

test "a packed object's fields are beside its header, and its unused bits are zero" {
  machine = Machine { word_bits: 16 }
  shape = packing.pack(machine, 2, [3, 20, 0, 8, 15])
  layout = Layout {
    storage: :header,
    tag: Tag { width: 0, value: 0 },
    slots: shape.slots,
    header: shape.header,
    words: shape.words,
  }

  expect object_words(machine, layout, 2, [0b101, 0xabcde, 0, 0xff, 0x7fff])
    == [0b101_11111111_10, 0xbcde, 0xa, 0x7fff]
}
