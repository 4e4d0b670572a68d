import random
import ./dispatch { Dispatch }
import ./encode { encode }
import ./helpers
import ./machine
import ./parse
import ./schema { Variant }
import ./worlds { Profile, World }

// Returns a value of one alternative, or none if it has nested too deep. A third of its numbers are
// at each end of their range.
fn draw(edit rng: random.Rng, variant: Variant, alternative: Size, depth: Int = 0) -> Instance? {
  if depth > 4 { return none }
  var fields = List<Value>()
  for field in variant.alternatives[alternative].fields {
    fields.push(match field.kind {
      :scalar(scalar) => {
        range = scalar.range
        between = range.low + (i128(rng.below(1 << 62)) * 4 + rng.below(4)) % range.size()
        :scalar([range.low, range.high, between][rng.below(3)])
      }
      :text => :text("é\u{0}a".repeat(rng.below(6)))
      :variant(_) => {
        inner = rng.below(variant.alternatives.size)
        :instance(try draw(edit rng, variant, inner, depth + 1))
      }
    })
  }

  Instance { alternative, fields }
}

test "every value decodes exactly" (world: World, seed: u32) {
  chosen = scheme.choose(world.machine(), world.schema())
  variant = chosen.schema.variants[0]
  var rng = random.new(seed)
  for alternative in 0..variant.alternatives.size {
    for _ in 0..4 {
      value = draw(edit rng, variant, alternative) else continue
      encoded = encode(chosen, 0, value)
      expect decode(chosen, 0, encoded.memory, encoded.word) == value
    }
  }
}

// Runs a test sequence one test at a time, as the report prints it.
fn walk(encoding: Encoding, memory: Memory, word: u64) -> Recognized {
  sequence = encoding.sequence
  var route = Route {}
  step = branch(sequence.on_word, edit route, position => {
    encoding.layouts[sequence.members(sequence.by_word[position])[0]].tag.matches(word)
  })

  members = sequence.members(sequence.by_word[step])
  if members is [only] {
    return Recognized { alternative: only, route, has_loaded_header: false }
  }

  header = memory.load(word - encoding.layouts[members[0]].tag.value, 0)
    & (encoding.header_mask() else u64.max_value())
  rank = branch(sequence.on_header, edit route, position => header == u64(members[position]))
  Recognized { alternative: members[rank], route, has_loaded_header: true }
}

// Returns the branch that's taken, and adds the tests and jumps that were made to `route`.
fn branch(dispatch: Dispatch, edit route: Route, matches: fn(Size) -> Bool) -> Size {
  for position in 0..dispatch.tested {
    route.tests += 1
    if matches(position) { return position }
  }

  if not dispatch.has_table() { return dispatch.tested }

  // Finding the entry that matches stands in for indexing the table.
  route.jumps += 1
  for position in dispatch.tested..dispatch.branches {
    if matches(position) { return position }
  }

  panic("a jump table has no entry for a value")
}

type OneToTwenty = Int where 1 <= it <= 20

test "looking a branch up agrees with running the tests" (
  world: World,
  size: OneToTwenty,
  profile: Profile,
  seed: u32,
) {
  chosen = scheme.choose(world.machine(), world.grown_to(size, profile, seed).schema())
  var rng = random.new(seed)
  for at in 0..size {
    encoded = encode(chosen, 0, draw(edit rng, chosen.schema.variants[0], at) else continue)
    expect recognize(chosen.encodings[0], encoded.memory, encoded.word)
      == walk(chosen.encodings[0], encoded.memory, encoded.word)
  }
}

fn is_in_word(target: machine.Machine, slot: Slot, word: Size) -> Bool {
  not slot.is_empty() and slot.word <= word < slot.word + target.words_for(slot.width)
}

// Counts what the encoder and the test sequence really do for the outermost object or word.
test "the reported cost is that of the work done" (world: World, seed: u32) {
  prices = world.machine().prices
  chosen = scheme.choose(world.machine(), world.schema())
  variant = chosen.schema.variants[0]
  var rng = random.new(seed)
  for at, alternative in variant.alternatives {
    encoded = encode(chosen, 0, draw(edit rng, variant, at) else continue)
    found = walk(chosen.encodings[0], encoded.memory, encoded.word)
    var creating = 0, inspecting = found.route.tests * prices.test + found.route.jumps * prices.jump
    if found.has_loaded_header { inspecting += prices.load }
    var shifts = alternative.fields.size
    if encoded.memory.objects.last() is some(object) {
      if alternative.fields.size > 0 {
        creating += prices.allocate + object.words.size * prices.store
      }

      layout = chosen.encodings[0].layouts[at]
      for word in 0..object.words.size {
        held = layout.shape.slots.filter(slot => is_in_word(chosen.machine, slot, word))
        has_header = word == 0 and layout.storage == :header
        if held.size > 0 and not (has_header and found.has_loaded_header) {
          inspecting += prices.load
        }

        if held is [alone] and alone.word == word and not has_header { shifts -= 1 }
      }
    }

    creating += shifts * prices.shift
    inspecting += shifts * prices.shift
    expect chosen.encodings[0].costs[at]
      == alternative.created * creating + alternative.inspected * inspecting
  }
}

test "immediates that fill a 16-bit machine have a word each" {
  types = parse.parse(`
    type T {
      A(n: i15) created 9 inspected 9
      B(n: -8000..8383) created 8 inspected 8
      C(n: u13) created 7 inspected 7
      D(n: i13) created 6 inspected 6
    }
    `)
  chosen = scheme.choose(machine.Machine { word_bits: 16, tag_bits: 2 }, types)

  var words = Set<u64>()
  for alternative, (low, high) in [(-16384, 16383), (-8000, 8383), (0, 8191), (-4096, 4095)] {
    for n in low..=high {
      encoded = encode(chosen, 0, Instance { alternative, fields: [:scalar(n)] })
      expect encoded.memory.objects.is_empty() and encoded.word < 1 << 16
      words.add(encoded.word)
    }
  }

  expect words.size == 1 << 16
}

type SignedWidth = Int where 1 <= it <= 64

test "a held immediate with an extended sign decodes exactly, wherever it's held" (
  word: worlds.Word,
  width: SignedWidth,
  packs: Bool,
) {
  range = schema.signed(width)
  text = """
    type Outer \{ Two(a: Inner, b: Inner); Last(a: Inner, n: i3); Boxed(a: Inner, n: i3, t: text); }
    type Inner \{ Signed(n: i{width}); Unsigned(n: u4); }
    sample Outer: Two(Signed({range.low}), Signed({range.high}))
    sample Outer: Two(Unsigned(15), Signed(-1))
    sample Outer: Last(Signed(-1), 0)
    sample Outer: Last(Signed(0), -4)
    sample Outer: Boxed(Signed({range.low}), 0, "")
    """
  types = helpers.parse_with_counts(text, count: 9)
  target = machine.Machine { word_bits: word.bits, packs, extends_signs: true }
  chosen = scheme.choose(target, types)
  for value in types.variants[0].samples {
    encoded = encode(chosen, 0, value)
    expect decode(chosen, 0, encoded.memory, encoded.word) == value
  }
}

type Spare = Int where 0 <= it <= 8

test "a nested immediate decodes exactly, however near it comes to filling the word" (
  word: worlds.Word,
  spare: Spare,
) {
  top = (i128(1) << (word.bits - spare)) - 1
  text = """
    type Outer \{ Both(inner: Inner, n: i3); Only(inner: Inner); None; }
    type Inner \{ Wide(n: 0..{top}); Unit; }
    sample Outer: Both(Wide({top}), -1)
    sample Outer: Both(Unit, -4)
    sample Outer: Only(Wide({top}))
    """
  types = helpers.parse_with_counts(text, count: 9)
  chosen = scheme.choose(machine.Machine { word_bits: word.bits }, types)
  for value in types.variants[0].samples {
    encoded = encode(chosen, 0, value)
    expect decode(chosen, 0, encoded.memory, encoded.word) == value
  }
}
