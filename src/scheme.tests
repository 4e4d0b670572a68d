import random
import ./layouts { Layout }
import ./offers { Cost, Storage }
import ./parse
import ./schema { Alternative }
import ./shapes { Shape, Slot }
import ./tags { Tag }
import ./worlds { Profile, World }

fn layouts(text: Str, machine: Machine = Machine {}) -> List<Layout> {
  choose(machine, parse.parse(text)).encodings[0].layouts
}

test "a list has an immediate end and tagged cells" {
  list = layouts(
    `
      type List {
        Nil created 10 inspected 10
        Cons(head: u40, tail: List) created 90 inspected 90
      }
      `,
    Machine { word_bits: 32, tag_bits: 2 },
  )
  slots: List<Slot> = [
    Slot { word: 0, width: 40, is_whole: true },
    Slot { word: 2, width: 32, is_whole: true },
  ]

  expect list == [
    Layout { storage: :immediate, tag: Tag { width: 1, value: 1 }, shape: Shape { slots: [] } },
    Layout { storage: :tagged, tag: Tag { width: 1, value: 0 }, shape: Shape { slots, words: 3 } },
  ]
}

test "63 bits leave room for a tag, and 64 don't" {
  (width, expected) = each((63, Storage.immediate), (64, Storage.tagged))
  text = "type T \{ A(n: i{width}) created 9 inspected 9 B created 1 inspected 1 }"
  expect layouts(text)[0].storage == expected
}

test "a field whose type is all immediates is stored like a number" {
  pixels = layouts(`
    type Pixel {
      Plain(color: Color, alpha: u8) created 9 inspected 9
      Named(name: Name) created 1 inspected 1
    }
    type Color { Red created 1 inspected 1  Gray(level: u4) created 1 inspected 1 }
    type Name { Blank created 1 inspected 1  Given(name: text) created 1 inspected 1 }
    `)

  expect pixels.map(each => each.storage) == [:immediate, :tagged]
  expect pixels[0].shape.slots == [Slot { offset: 1, width: 5 }, Slot { offset: 6, width: 8 }]
}

test "a wrapper around one reference stays an object" {
  expect layouts(`type Name { Name(t: text) created 9 inspected 9 }`)[0].storage == :tagged
}

test "a header that's never read is chosen if the fields pack better beside it" {
  // The header pushes `b` out of the first word, and it needs no shift when it's alone.
  only = layouts(`type T { A(a: u9, b: u7, c: u2, d: u2) created 1 inspected 1 }`, Machine {
    word_bits: 16,
    packs: true,
  })[0]

  expect only.storage == :header and only.shape.slots.map(slot => slot.word) == [0, 1, 0, 0]
}

test "when packing, a tag wins a tie with a header" {
  unseen = `type T { A(t: text) created 0 inspected 0  B(t: text) created 0 inspected 0 }`
  expect layouts(unseen).all(each => each.storage == :header)
  expect layouts(unseen, Machine { packs: true }).all(each => each.storage == :tagged)
}

type Few = Int where 0 <= it <= 2
data Small { holds_next: Bool, holds_number: Bool, created: Few, inspected: Few }
type Level = List<Small> where 1 <= it.size <= 4
type Levels = List<Level> where 1 <= it.size <= 10

// A level adds at most six bits, so everything fits. At the usual prices, an object never saves
// anything among so few alternatives.
test "small types are never allocated, at any depth and in any order" (levels: Levels, seed: u32) {
  var types = List<Text>()
  for depth, level in levels {
    var body = ""
    for at, small in level {
      var fields = List<Text>()
      if small.holds_next and depth + 1 < levels.size { fields.push("next: T{depth + 1}") }
      if small.holds_number { fields.push("n: u4") }
      listed = if fields.is_empty() { "" } else { "({fields.join(", ")})" }
      body.add("A{at}{listed} created {small.created} inspected {small.inspected} ")
    }

    types.push("type T{depth} \{ {body}}")
  }

  var rng = random.new(seed)
  rng.shuffle(edit types)
  for chosen in choose(Machine {}, parse.parse(types.join("\n"))).encodings {
    expect chosen.layouts.all(each => each.storage == :immediate)
  }
}

// Returns the encoding of the first type, when another holds it.
fn when_held(machine: Machine, types: Schema) -> Encoding {
  fields: List<schema.Field> = [schema.Field { name: "inner", kind: :variant(0) }]
  only = Alternative { name: "Holder", fields, created: 1, inspected: 1 }
  holder = Variant { name: "Holder", alternatives: [only] }
  choose(machine, Schema { variants: types.variants + [holder] }).encodings[0]
}

// Finds the least width in another way than the code does. One more bit tells the two narrowest
// apart, and they then count as one, as in Huffman's method.
fn least_width(take widths: List<Int>) -> Int {
  while widths.size > 1 {
    widths.sort()
    _ = widths.remove(0)
    widths[0] += 1
  }

  widths[0]
}

// Follows README.md's rule for the lengths of the tags within a width.
fn tag_lengths(payloads: [Int], width: Int) -> List<Int> {
  for longest in 0..=width {
    lengths = payloads.map(payload => min(longest, width - payload))
    if lengths.sum(length => i128(1) << (longest - length)) <= i128(1) << longest { return lengths }
  }

  panic("no tags fit in this width")
}

type Drawn = List<(u8, Few)> where it.size > 0

test "a held type has the least width, and even tags within it" (word: worlds.Word, drawn: Drawn) {
  payloads = drawn.map(((bits, _)) => Int(bits) % (word.bits + 1))
  alternatives = List.filled_by(drawn.size, at => {
    "A{at}(n: 0..{(i128(1) << payloads[at]) - 1}) created 1 inspected {drawn[at].1}"
  })

  // With free jumps, a type is all immediates whenever that fits.
  target = Machine { word_bits: word.bits, prices: machine.Prices { jump: 0 } }
  chosen = when_held(target, parse.parse("type T \{ {alternatives.join(" ")} }"))
  least = least_width(payloads)
  if least > word.bits {
    expect chosen.width() is none
  } else {
    expect chosen.width() == least
    expect chosen.layouts.map(each => Int(each.tag.width)) == tag_lengths(payloads, least)
  }
}

test "being held changes no storage or cost, and no tag of a type with an object" (world: World) {
  alone = choose(world.machine(), world.schema()).encodings[0]
  held = when_held(world.machine(), world.schema())
  expect held.layouts.map(each => each.storage) == alone.layouts.map(each => each.storage)
  expect held.sequence == alone.sequence and held.costs == alone.costs
  if alone.width() is none { expect held.layouts == alone.layouts }
}

test "extending signs changes no choice, in a type or in one that holds it" (world: World) {
  fields: List<schema.Field> = [schema.Field { name: "inner", kind: :variant(0) }]
  both = Alternative { name: "Both", fields: fields + fields, created: 1, inspected: 1 }
  types = Schema {
    variants: world.schema().variants + [Variant { name: "Pair", alternatives: [both] }],
  }

  plain = choose(Machine { ..world.machine(), extends_signs: false }, types)
  extended = choose(Machine { ..world.machine(), extends_signs: true }, types)
  for at, chosen in extended.encodings {
    before = plain.encodings[at]
    expect chosen.layouts == before.layouts and chosen.sequence == before.sequence
    expect chosen.costs == before.costs and chosen.all_header_costs == before.all_header_costs
  }
}

type TwoToTwentyFour = Int where 2 <= it <= 24

// The efforts run from giving up on every machine, through giving up on some, to finishing on all.
test "no total rises with more spare bits or with packing, whatever the effort" (
  drawn: World,
  size: TwoToTwentyFour,
  profile: Profile,
  seed: u32,
) {
  // The quick method doesn't weigh tests and jumps, so it does worst when they're dear.
  prices = each(drawn.prices, worlds.DrawnPrices.custom(5, 30, 1, 4, 1, 10))
  world = World { ..drawn, prices }.grown_to(size, profile, seed)
  for doublings in 0..=16 {
    effort = 1 << doublings
    (plain, packed) = (totals(world, effort, packs: false), totals(world, effort, packs: true))
    expect plain.reversed().is_sorted() and packed.reversed().is_sorted()
    for tag_bits, total in packed { expect total <= plain[tag_bits] }
  }
}

// Returns the type's total with each number of spare bits from 0 to 4.
fn totals(world: World, effort: Int, packs: Bool) -> List<Cost> {
  List.filled_by(5, tag_bits => {
    target = Machine { ..world.machine(), tag_bits, packs }
    choose(target, world.schema(), effort).encodings[0].costs.sum()
  })
}

test "a type can't have more alternatives than a header can number" {
  constant = schema.Alternative { name: "A", fields: [], created: 0, inspected: 0 }
  huge = Variant { name: "T", alternatives: List.filled(65_537, constant) }
  expect choose_encoding(
    Machine { word_bits: 16 },
    huge,
    [none],
    is_held: false,
    effort: search.usual_effort,
  ) fails TooManyAlternatives { variant: "T" }
}

test "an immediate has room for all its values, and a reference's tag is spare" (world: World) {
  machine = world.machine()
  scheme = choose(machine, world.schema())
  for at, chosen in scheme.encodings[0].layouts {
    if chosen.storage != :immediate {
      expect chosen.tag.width <= machine.tag_bits
      continue
    }

    var values: i128 = 1
    for field in scheme.schema.variants[0].alternatives[at].fields {
      :scalar(scalar) = field.kind else panic("an immediate holds a reference")
      values *= scalar.range.high - scalar.range.low + 1
    }

    expect values <= i128(1) << (machine.word_bits - chosen.tag.width)
  }
}
