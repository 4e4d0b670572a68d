// Turns a word back into a value, by running the test sequences as the report prints them.
import ./bits
import ./dispatch { Dispatch, Route }
import ./meaning { stands_for }
import ./memory { Memory, words_at }
import ./schema { Instance, Kind, Value }
import ./scheme { Encoding, Scheme, Slot }

pub data Recognized { alternative: Size, route: Route, has_loaded_header: Bool }

pub fn recognize(encoding: Encoding, memory: Memory, word: u64) -> Recognized {
  claim every at, layout in encoding.layouts {
    words = meaning.object_of(layout, memory.objects, word)
    if meaning.is_marked(layout, at, word, words) { result.alternative == at }
  }

  sequence = encoding.sequence
  var route = Route {}
  step = branch(sequence.on_word, edit route, position => {
    sequence.members(sequence.by_word[position]) is [first, ..]
      and encoding.layouts[first].tag.matches(word)
  })

  members = sequence.members(sequence.by_word[step])
  if members is [only] {
    return Recognized { alternative: only, route, has_loaded_header: false }
  }

  header = memory.load(word - encoding.layouts[members[0]].tag.value, 0)
  rank = branch(sequence.on_header, edit route, position => header == u64(members[position]))
  Recognized { alternative: members[rank], route, has_loaded_header: true }
}

// Returns the branch that's taken, and adds the tests and jumps that were made to `route`.
fn branch(dispatch: Dispatch, edit route: Route, matches: fn(Size) -> Bool) -> Size {
  for position in 0..dispatch.tested {
    route.tests += 1
    if matches(position) { return position }
  }

  if not dispatch.has_table() { return dispatch.tested }

  // Finding the entry that matches stands in for indexing the table.
  route.jumps += 1
  for position in dispatch.tested..dispatch.branches {
    if matches(position) { return position }
  }

  panic("a jump table has no entry for a value")
}

pub fn decode(scheme: Scheme, variant: Size, memory: Memory, word: u64) -> Instance {
  proved require memory.machine == scheme.machine
  claim every value: Instance {
    if stands_for(scheme, memory.objects, :variant(variant), word, :instance(value)) {
      result == value
    }
  }

  encoding = scheme.encodings[variant]
  alternative = recognize(encoding, memory, word).alternative
  layout = encoding.layouts[alternative]

  var fields = List<Value>()
  for at, field in scheme.schema.variants[variant].alternatives[alternative].fields {
    invariant fields.size == at and every value: Instance {
      if stands_for(scheme, memory.objects, :variant(variant), word, :instance(value)) {
        value.alternative == alternative
          and every done in 0..at { fields[done] == value.fields[done] }
      }
    }

    slot = layout.slots[at]
    stored = if layout.storage == :immediate {
      bits.extract(word, slot.offset, slot.width)
    } else {
      load_field(memory, word - layout.tag.value, slot)
    }

    fields.push(decode_field(scheme, field.kind, memory, stored))
  }

  Instance { alternative, fields }
}

fn decode_field(scheme: Scheme, kind: Kind, memory: Memory, stored: u64) -> Value {
  proved require memory.machine == scheme.machine
  claim every value: Value {
    if stands_for(scheme, memory.objects, kind, stored, value) { result == value }
  }

  match kind {
    :scalar(scalar) => :scalar(bits.to_number(scalar.range, stored))
    :text => :text(load_text(memory, stored))
    :variant(variant) => :instance(decode(scheme, variant, memory, stored))
  }
}

fn load_field(memory: Memory, address: u64, slot: Slot) -> u64 {
  spec words = words_at(memory.objects, address)
  spec first = slot.offset / memory.machine.word_bits
  spec end = first + memory.machine.words_for(slot.width)
  claim end <= words.size and result == meaning.joined(memory.machine, words[first..end])

  word_bits = memory.machine.word_bits
  var field = u64(0)
  for at in 0..memory.machine.words_for(slot.width) {
    invariant field <= bits.mask(at * word_bits)
    invariant if at == 0 {
      field == 0
    } else {
      first + at <= words.size and field == meaning.joined(memory.machine, words[first..first + at])
    }

    word = memory.load(address, slot.offset / word_bits + at)
    field = bits.insert(field, at * word_bits, word_bits, word)
  }

  field
}

fn load_text(memory: Memory, address: u64) -> Text {
  claim meaning.spells(memory.machine, words_at(memory.objects, address), result.bytes)

  word_bytes = memory.machine.word_bytes()
  bytes = List.filled_by(Size(memory.load(address, 0)), at => {
    u8(bits.extract(memory.load(address, 1 + at / word_bytes), at % word_bytes * 8, 8))
  })

  bytes.into_text() else panic("a text was encoded as UTF-8")
}
