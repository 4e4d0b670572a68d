import ./packing
import ./parse

fn encoded(text: Str, machine: Machine) -> Encoded {
  chosen = scheme.choose(machine, parse.parse(text))
  encode(chosen, 0, chosen.schema.variants[0].samples[0])
}

test "a list on a 16-bit machine, worked by hand" {
  list = encoded(
    `
      type T {
        Cons(wide: u20, name: text, tail: T) created 9 inspected 9
        End(n: i4, flag: bool) created 1 inspected 1
      }
      sample T: Cons(74565, "abc", End(-2, true))
      `,
    Machine { word_bits: 16, tag_bits: 1 },
  )

  expect list.word == 0x1006
  expect list.memory.objects == [
    memory.Object { address: 0x1000, words: [3, 0x6261, 0x63] },
    memory.Object { address: 0x1006, words: [0x2345, 0x1, 0x1000, 0b1_1110_1] },
  ]
}

test "a constant with a header has one object, however often it's used" {
  pair = encoded(
    `
      type T { Pair(a: T, b: T) created 1 inspected 1  Nil created 1 inspected 1 }
      sample T: Pair(Nil, Nil)
      `,
    Machine { tag_bits: 0 },
  )

  expect pair.memory.objects.map(object => object.words) == [[1], [0, 0x1000, 0x1000]]
}

test "a packed object's fields are beside its header, and its unused bits are zero" {
  machine = Machine { word_bits: 16 }
  shape = packing.pack(machine, 2, [3, 20, 0, 8, 15])
  layout = Layout { storage: :header, tag: Tag { width: 0, value: 0 }, shape }
  expect object_words(machine, layout, 2, [0b101, 0xabcde, 0, 0xff, 0x7fff])
    == [0b101_11111111_10, 0xbcde, 0xa, 0x7fff]
}

// Small has 6 bits, and the word for Signed(-2) is fffc.
fn holding_small(fields: Str, values: Str, packs: Bool = false) -> Encoded {
  text = """
    type T \{ A({fields}) created 1 inspected 1 }
    type Small \{ Signed(n: i3) created 9 inspected 9  Unsigned(n: u5) created 1 inspected 1 }
    sample T: A({values})
    """
  encoded(text, Machine { word_bits: 16, tag_bits: 1, packs, extends_signs: true })
}

test "in an immediate, a held sign stops at the top of its field" {
  expect holding_small("a: Small", "Signed(-2)").word == 0b111100
  expect holding_small("a: Small, b: Small", "Signed(-2), Unsigned(16)").word == 0b100001_111100
  expect holding_small("a: Small, n: i2", "Signed(-2), 1").word == 0b01_111100
  expect holding_small("a: Small, n: i2", "Signed(1), -2").word == 0b1111111110_000010
}

test "an object holds an extended word whole, unless the field shares its word" {
  (fields, values) = ("a: Small, n: i4, wide: u16", "Signed(-2), -8, 7")
  expect holding_small(fields, values).memory.objects[0].words == [0xfffc, 0b1000, 7]
  expect holding_small(fields, values, packs: true).memory.objects[0].words == [7, 0b1000_111100]

  alone = holding_small("a: Small, b: u12, n: i2", "Signed(-2), 0, -1", packs: true)
  expect alone.memory.objects[0].words == [0x3000, 0xfffc]
}
