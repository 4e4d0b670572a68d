import random
import ./parse
import ./worlds { World }

fn layouts(text: Str, machine: Machine = Machine {}) -> List<Layout> {
  choose(machine, parse.parse(text)).encodings[0].layouts
}

test "a list has an immediate end and tagged cells" {
  list = layouts(
    `
      type List {
        Nil created 10 inspected 10
        Cons(head: u40, tail: List) created 90 inspected 90
      }
      `,
    Machine { word_bits: 32, tag_bits: 2 },
  )
  slots: List<Slot> = [Slot { offset: 0, width: 40 }, Slot { offset: 64, width: 32 }]

  expect list == [
    Layout { storage: :immediate, tag: Tag { width: 1, value: 1 }, slots: [] },
    Layout { storage: :tagged, tag: Tag { width: 1, value: 0 }, slots },
  ]
}

test "63 bits leave room for a tag, and 64 don't" {
  (width, expected) = each((63, Storage.immediate), (64, Storage.tagged))
  text = "type T \{ A(n: i{width}) created 9 inspected 9 B created 1 inspected 1 }"
  expect layouts(text)[0].storage == expected
}

test "a field whose type is all immediates is packed like a number" {
  pixels = layouts(`
    type Pixel {
      Plain(color: Color, alpha: u8) created 9 inspected 9
      Named(name: Name) created 1 inspected 1
    }
    type Color { Red created 1 inspected 1  Gray(level: u4) created 1 inspected 1 }
    type Name { Blank created 1 inspected 1  Given(name: text) created 1 inspected 1 }
    `)

  expect pixels.map(each => each.storage) == [:immediate, :tagged]
  expect pixels[0].slots == [Slot { offset: 1, width: 5 }, Slot { offset: 6, width: 8 }]
}

type Few = Int where 0 <= it <= 2
data Small { holds_next: Bool, holds_number: Bool, created: Few, inspected: Few }
type Level = List<Small> where 1 <= it.size <= 4
type Levels = List<Level> where 1 <= it.size <= 10

// A level adds at most six bits, so everything fits. At the usual prices, an object never saves
// anything among so few alternatives.
test "small types are never allocated, at any depth and in any order" (levels: Levels, seed: u32) {
  var types = List<Text>()
  for depth, level in levels {
    var body = ""
    for at, small in level {
      var fields = List<Text>()
      if small.holds_next and depth + 1 < levels.size { fields.push("next: T{depth + 1}") }
      if small.holds_number { fields.push("n: u4") }
      listed = if fields.is_empty() { "" } else { "({fields.join(", ")})" }
      body.add("A{at}{listed} created {small.created} inspected {small.inspected} ")
    }

    types.push("type T{depth} \{ {body}}")
  }

  var rng = random.new(seed)
  rng.shuffle(edit types)
  for chosen in choose(Machine {}, parse.parse(types.join("\n"))).encodings {
    expect chosen.layouts.all(each => each.storage == :immediate)
  }
}

test "a type can't have more alternatives than a header can number" {
  constant = schema.Alternative { name: "A", fields: [], created: 0, inspected: 0 }
  huge = Variant { name: "T", alternatives: List.filled(65_537, constant) }
  expect encoding(Machine { word_bits: 16 }, huge, [none]) fails TooManyAlternatives {
    variant: "T",
  }
}

test "an immediate has room for all its values, and a reference's tag is spare" (world: World) {
  machine = world.machine()
  scheme = choose(machine, world.schema())
  for at, chosen in scheme.encodings[0].layouts {
    if chosen.storage != :immediate {
      expect chosen.tag.width <= machine.tag_bits
      continue
    }

    var values: i128 = 1
    for field in scheme.schema.variants[0].alternatives[at].fields {
      :scalar(scalar) = field.kind else panic("an immediate holds a reference")
      values *= scalar.range.high - scalar.range.low + 1
    }

    expect values <= i128(1) << (machine.word_bits - chosen.tag.width)
  }
}
