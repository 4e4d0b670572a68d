// Says which value a word stands for, and proves that it never stands for two. Nothing here runs.
// The encoder and the decoder are each proved against it.
import ./bits
import ./layouts { Layout }
import ./machine { Machine }
import ./memory { Object }
import ./schema { Instance, Kind, Value }
import ./scheme { Scheme }
import ./shapes { Slot }

// `stored` is a field's bits, or a whole word, and `objects` is the memory that it may lead to.
pub spec fn stands_for(
  scheme: Scheme,
  objects: [Object],
  kind: Kind,
  stored: u64,
  value: Value,
) -> Bool {
  match value {
    :scalar(number) => kind is :scalar(scalar)
      and scalar.range.has(number)
      and stored == bits.from_number(scalar.range, number)
    :text(text) =>
      kind == :text and spells(scheme.machine, memory.words_at(objects, stored), text.bytes)
    :instance(instance) => {
      :variant(variant) = kind else return false
      if not has_alternative(scheme, variant, instance.alternative) { return false }
      layout = scheme.encodings[variant].layouts[instance.alternative]
      fields = scheme.schema.variants[variant].alternatives[instance.alternative].fields
      words = object_of(layout, objects, stored)
      is_marked(layout, instance.alternative, stored, words)
        and instance.fields.size == fields.size
        and every at, field in instance.fields {
          stands_for(
            scheme,
            objects,
            fields[at].kind,
            bits_in(scheme.machine, layout, at, stored, words),
            field,
          )
        }
    }
  }
}

pub spec fn has_alternative(scheme: Scheme, variant: Size, alternative: Size) -> Bool {
  variant < scheme.encodings.size and alternative < scheme.encodings[variant].layouts.size
}

// Returns the words of the object that a word refers to. An immediate has none.
pub spec fn object_of(layout: Layout, objects: [Object], word: u64) -> [u64] {
  if layout.storage == :immediate { [] } else { memory.words_at(objects, word - layout.tag.value) }
}

// The word has this alternative's tag, and refers to its header and its fields if it should.
pub spec fn is_marked(layout: Layout, alternative: Size, word: u64, words: [u64]) -> Bool {
  layout.tag.matches(word)
    and (layout.storage == :immediate or words.size > 0)
    and (if layout.shape.header is some(header) { has_header(header, words[0], alternative) })
}

// If signs are extended and an immediate's last field is signed, one arithmetic shift of the whole
// word gives that field. Any other immediate has zeros above its fields.
pub spec fn has_right_top(scheme: Scheme, variant: Size, instance: Instance, word: u64) -> Bool {
  if not has_alternative(scheme, variant, instance.alternative) { return false }
  layout = scheme.encodings[variant].layouts[instance.alternative]
  fields = scheme.schema.variants[variant].alternatives[instance.alternative].fields
  if layout.storage != :immediate { return true }
  if scheme.machine.extends_signs
      and fields.last() is some(last)
      and last.kind is :scalar(scalar)
      and scalar.range.is_signed() {
    instance.fields.last() is some(:scalar(number))
      and layout.shape.slots.last() is some(slot)
      and bits.as_signed(word, scheme.machine.word_bits) >> slot.offset == number
  } else {
    word < 1 << layout.immediate_width()
  }
}

// A header that has its word to itself reads the same without a mask.
pub spec fn has_header(header: Slot, word: u64, alternative: Size) -> Bool {
  word & bits.mask(header.width) == alternative and (not header.is_whole or word == alternative)
}

// Returns the bits of the field at this position, from the word or from its object's words.
pub spec fn bits_in(machine: Machine, layout: Layout, at: Int, word: u64, words: [u64]) -> u64 {
  slot = layout.shape.slots.get(at) else return 0
  if layout.storage == :immediate {
    return if slot.offset + slot.width <= 64 {
      bits.extract(word, slot.offset, slot.width)
    } else {
      0
    }
  }

  bits_at(machine, slot, words)
}

// Returns what a slot of an object holds.
pub spec fn bits_at(machine: Machine, slot: Slot, words: [u64]) -> u64 {
  if slot.is_empty() or not slot.is_inside(machine, words.size) { return 0 }
  if slot.is_whole { return joined(machine, words[slot.word..slot.end(machine)]) }
  bits.extract(words[slot.word], slot.offset, slot.width)
}

// A field's words are lowest first.
pub spec fn joined(machine: Machine, words: [u64]) -> u64 {
  last = words.last() else return 0
  shift = (words.size - 1) * machine.word_bits
  joined(machine, words[..words.size - 1]) | if shift < 64 { last <<% shift } else { 0 }
}

// A text's object has its size in bytes, and then its bytes, lowest first.
pub spec fn spells(machine: Machine, words: [u64], text: [u8]) -> Bool {
  words.first() == text.size and every at, byte in text { byte_in(machine, words, at) == byte }
}

pub spec fn byte_in(machine: Machine, words: [u64], at: Size) -> u64? {
  word = try words.get(1 + at / machine.word_bytes())
  bits.extract(word, at % machine.word_bytes() * 8, 8)
}

// No two different values share an encoding.
pub proof fn is_unambiguous(
  scheme: Scheme,
  objects: [Object],
  kind: Kind,
  stored: u64,
  a: Value,
  b: Value,
) {
  about stands_for(scheme, objects, kind, stored, a), stands_for(scheme, objects, kind, stored, b)

  require stands_for(scheme, objects, kind, stored, a), stands_for(scheme, objects, kind, stored, b)

  claim a == b

  if kind is :variant(variant) and a is :instance(first) and b is :instance(second) {
    layout = scheme.encodings[variant].layouts[first.alternative]
    fields = scheme.schema.variants[variant].alternatives[first.alternative].fields
    words = object_of(layout, objects, stored)
    prove every at, field in first.fields { field == second.fields[at] } by {
      is_unambiguous(
        scheme,
        objects,
        fields[at].kind,
        bits_in(scheme.machine, layout, at, stored, words),
        field,
        second.fields[at],
      )
    }
  }
}

// A word goes on standing for its value as more objects are allocated.
pub proof fn is_kept(
  scheme: Scheme,
  before: [Object],
  after: [Object],
  kind: Kind,
  stored: u64,
  value: Value,
) {
  about before.is_prefix_of(after), stands_for(scheme, before, kind, stored, value)

  require before.is_prefix_of(after), stands_for(scheme, before, kind, stored, value)

  claim stands_for(scheme, after, kind, stored, value)

  if kind is :variant(variant) and value is :instance(instance) {
    layout = scheme.encodings[variant].layouts[instance.alternative]
    fields = scheme.schema.variants[variant].alternatives[instance.alternative].fields
    words = object_of(layout, before, stored)
    prove every at, field in instance.fields {
      stands_for(
        scheme,
        after,
        fields[at].kind,
        bits_in(scheme.machine, layout, at, stored, words),
        field,
      )
    } by {
      is_kept(
        scheme,
        before,
        after,
        fields[at].kind,
        bits_in(scheme.machine, layout, at, stored, words),
        field,
      )
    }
  }
}
