// Turns a word back into a value, by taking the first branch of the test sequence that matches.
import ./bits
import ./dispatch { Route }
import ./encodings { Encoding }
import ./meaning { stands_for }
import ./memory { Memory, words_at }
import ./schema { Instance, Kind, Value }
import ./scheme { Scheme }
import ./shapes { Slot }

pub data Recognized { alternative: Size, route: Route, has_loaded_header: Bool }

pub fn recognize(encoding: Encoding, memory: Memory, word: u64) -> Recognized {
  claim every at, layout in encoding.layouts {
    words = meaning.object_of(layout, memory.objects, word)
    if meaning.is_marked(layout, at, word, words) { result.alternative == at }
  }

  // A sequence can have a test for every alternative, so the branch is looked up.
  sequence = encoding.sequence
  position = encoding.word_branches.first_match(word) else panic("a word has no branch")
  step = sequence.by_word[position]
  (first, route) = (sequence.first_member(step), sequence.on_word.route(position))
  if step != :headers or not sequence.loads_header() {
    return Recognized { alternative: first, route, has_loaded_header: false }
  }

  header = memory.load(word - encoding.layouts[first].tag.value, 0)
  rank = encoding.header_branches.first_match(header) else panic("a header has no branch")
  Recognized {
    alternative: sequence.by_header[rank],
    route: route.then(sequence.on_header.route(rank)),
    has_loaded_header: true,
  }
}

pub fn decode(scheme: Scheme, variant: Size, memory: Memory, word: u64) -> Instance {
  proved require memory.machine == scheme.machine
  claim every value: Instance {
    if stands_for(scheme, memory.objects, :variant(variant), word, :instance(value)) {
      result == value
    }
  }

  encoding = scheme.encodings[variant]
  alternative = recognize(encoding, memory, word).alternative
  layout = encoding.layouts[alternative]

  var fields = List<Value>()
  for at, field in scheme.schema.variants[variant].alternatives[alternative].fields {
    invariant fields.size == at and every value: Instance {
      if stands_for(scheme, memory.objects, :variant(variant), word, :instance(value)) {
        value.alternative == alternative
          and every done in 0..at { fields[done] == value.fields[done] }
      }
    }

    slot = layout.shape.slots[at]
    stored = if layout.storage == :immediate {
      bits.extract(word, slot.offset, slot.width)
    } else {
      load_field(memory, word - layout.tag.value, slot)
    }

    fields.push(decode_field(scheme, field.kind, memory, stored))
  }

  Instance { alternative, fields }
}

fn decode_field(scheme: Scheme, kind: Kind, memory: Memory, stored: u64) -> Value {
  proved require memory.machine == scheme.machine
  claim every value: Value {
    if stands_for(scheme, memory.objects, kind, stored, value) { result == value }
  }

  match kind {
    :scalar(scalar) => :scalar(bits.to_number(scalar.range, stored))
    :text => :text(load_text(memory, stored))
    :variant(variant) => :instance(decode(scheme, variant, memory, stored))
  }
}

fn load_field(memory: Memory, address: u64, slot: Slot) -> u64 {
  spec words = words_at(memory.objects, address)
  spec first = slot.word
  claim if slot.is_inside(memory.machine, slot.end(memory.machine)) {
    result == meaning.bits_at(memory.machine, slot, words)
  }

  if slot.is_empty() { return 0 }
  if not slot.is_whole {
    return bits.extract(memory.load(address, slot.word), slot.offset, slot.width)
  }

  word_bits = memory.machine.word_bits
  var field = u64(0)
  for at in 0..memory.machine.words_for(slot.width) {
    invariant field <= bits.mask(at * word_bits)
    invariant if at == 0 {
      field == 0
    } else {
      first + at <= words.size and field == meaning.joined(memory.machine, words[first..first + at])
    }

    word = memory.load(address, slot.word + at)
    field = bits.insert(field, at * word_bits, word_bits, word)
  }

  field
}

fn load_text(memory: Memory, address: u64) -> Text {
  claim meaning.spells(memory.machine, words_at(memory.objects, address), result.bytes)

  word_bytes = memory.machine.word_bytes()
  bytes = List.filled_by(Size(memory.load(address, 0)), at => {
    u8(bits.extract(memory.load(address, 1 + at / word_bytes), at % word_bytes * 8, 8))
  })

  bytes.into_text() else panic("a text was encoded as UTF-8")
}
