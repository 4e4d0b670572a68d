// Turns a word back into a value, by running the test sequences as the report prints them.
import ./bits
import ./memory { Memory }
import ./schema { Instance, Kind, Value }
import ./scheme { Encoding, Scheme, Slot }

pub data Recognized { alternative: Size, tests: Int, has_loaded_header: Bool }

pub fn recognize(encoding: Encoding, memory: Memory, word: u64) -> Recognized {
  sequence = encoding.sequence
  var tests = 0
  step = first_match(sequence.by_word.size, edit tests, position => {
    sequence.members(sequence.by_word[position]) is [first, ..]
      and encoding.layouts[first].tag.matches(word)
  })

  members = sequence.members(sequence.by_word[step])
  if members is [only] {
    return Recognized { alternative: only, tests, has_loaded_header: false }
  }

  header = memory.load(word - encoding.layouts[members[0]].tag.value, 0)
  rank = first_match(members.size, edit tests, position => header == u64(members[position]))
  Recognized { alternative: members[rank], tests, has_loaded_header: true }
}

// The last branch is taken without a test.
fn first_match(branches: Size, edit tests: Int, passes: fn(Size) -> Bool) -> Size {
  for position in 0..branches - 1 {
    tests += 1
    if passes(position) { return position }
  }

  branches - 1
}

pub fn decode(scheme: Scheme, variant: Size, memory: Memory, word: u64) -> Instance {
  encoding = scheme.encodings[variant]
  alternative = recognize(encoding, memory, word).alternative
  layout = encoding.layouts[alternative]

  var fields = List<Value>()
  for at, field in scheme.schema.variants[variant].alternatives[alternative].fields {
    slot = layout.slots[at]
    stored = if layout.storage == :immediate {
      bits.extract(word, slot.offset, slot.width)
    } else {
      load_field(memory, word - layout.tag.value, slot)
    }

    fields.push(decode_field(scheme, field.kind, memory, stored))
  }

  Instance { alternative, fields }
}

fn decode_field(scheme: Scheme, kind: Kind, memory: Memory, stored: u64) -> Value {
  match kind {
    :scalar(scalar) => :scalar(bits.to_number(scalar.range, stored))
    :text => :text(load_text(memory, stored))
    :variant(variant) => :instance(decode(scheme, variant, memory, stored))
  }
}

fn load_field(memory: Memory, address: u64, slot: Slot) -> u64 {
  word_bits = memory.machine.word_bits
  var field = u64(0)
  for at in 0..memory.machine.words_for(slot.width) {
    word = memory.load(address, slot.offset / word_bits + at)
    field = bits.insert(field, at * word_bits, word_bits, word)
  }

  field
}

fn load_text(memory: Memory, address: u64) -> Text {
  word_bytes = memory.machine.word_bytes()
  bytes = List.filled_by(Size(memory.load(address, 0)), at => {
    u8(bits.extract(memory.load(address, 1 + at / word_bytes), at % word_bytes * 8, 8))
  })

  bytes.into_text() else panic("a text was encoded as UTF-8")
}
