// Turns a value into a word, and the objects that the word leads to.
part proofs/encode

import ./bits
import ./layouts { Layout, is_wide_enough }
import ./machine { Machine }
import ./meaning { stands_for }
import ./memory { Memory, Object }
import ./offers { Storage }
import ./schema { Instance, Kind, Value, Width }
import ./scheme { Scheme }
import ./shapes { Slot }
import ./tags { Tag }

pub data Encoded { word: u64, memory: Memory }

type Encoder {
  scheme: read Scheme,
  memory: Memory,
  constants: Map<(Size, Size), u64> = Map(),  // the shared objects, by type and alternative
}
  claim @memory.machine == @scheme.machine
  claim every key, word in @constants { is_constant(@scheme, @memory.objects, key.0, key.1, word) }

pub fn encode(scheme: Scheme, variant: Size, instance: Instance) -> Encoded {
  claim if succeeds {
    result.memory.machine == scheme.machine
      and result.word <= bits.mask(scheme.machine.word_bits)
      and stands_for(
        scheme,
        result.memory.objects,
        :variant(variant),
        result.word,
        :instance(instance),
      )
  }

  claim if succeeds {
    meaning.has_right_top(scheme, variant, instance, result.word)
  }

  var encoder = Encoder { scheme, memory: Memory(scheme.machine) }
  word = encoder.instance(variant, instance)
  Encoded { word, memory: take encoder.memory }
}

// Two different values of a type never get the same word and the same objects.
pub proof fn different_values_differ(scheme: Scheme, variant: Size, a: Instance, b: Instance) {
  claim if a != b
      and encode(scheme, variant, a) returns first
      and encode(scheme, variant, b) returns second {
    first.word != second.word or first.memory.objects != second.memory.objects
  }
}

fn Encoder.instance(edit self, variant: Size, instance: Instance) -> u64 {
  claim @extends(old self)
  claim if succeeds { @has_encoded(:variant(variant), :instance(instance), result) }
  claim if succeeds { meaning.has_right_top(@scheme, variant, instance, result) }

  scheme = @scheme
  layout = scheme.encodings[variant].layouts[instance.alternative]
  alternative = scheme.schema.variants[variant].alternatives[instance.alternative]
  fields = alternative.fields
  if instance.fields.size != fields.size { panic("a value has its alternative's fields") }
  if @constants.get((variant, instance.alternative)) is some(shared) { return shared }

  var stored = List<u64>()
  for at, field in fields {
    invariant @extends(old self) and stored.size == at
    invariant every done in 0..at {
      @has_encoded(fields[done].kind, instance.fields[done], stored[done])
        and stored[done] <= bits.mask(layout.shape.slots[done].capacity(scheme.machine))
    }

    whole = @field(field.kind, instance.fields[at])
    proof cutting_keeps_value(
      scheme,
      @memory.objects,
      layout.storage,
      layout.shape.slots[at],
      field.kind,
      whole,
      instance.fields[at],
    )
    stored.push(cut_to(layout.shape.slots[at], whole))
  }

  prove every at, slot in layout.shape.slots {
    stored[at] <= bits.mask(slot.capacity(scheme.machine))
  }

  if layout.storage == :immediate {
    word = immediate_word(scheme.machine, layout, stored)
    if not layout.extends_sign(scheme.machine, alternative) { return word }

    last = layout.shape.slots[fields.size - 1]
    extended = bits.extend_sign(word, last.offset + last.width, scheme.machine.word_bits)
    proof low_bits_decide(
      scheme,
      @memory.objects,
      variant,
      instance,
      extended,
      word,
      last.offset + last.width,
    )
    proof if fields[fields.size - 1].kind is :scalar(scalar)
        and instance.fields[fields.size - 1] is :scalar(number) {
      bits.shift_reads_top_field(word, last.offset, scalar.range, number)
    }

    return extended
  }

  words = object_words(scheme.machine, layout, instance.alternative, stored)
  spec object = words

  // allow(slow-guard): checking the words takes no longer than building them did.
  address = @memory.allocate(words)
  reference = add_tag(scheme.machine, address, layout.tag)
  prove meaning.object_of(layout, @memory.objects, reference) == object
  prove every at, field in fields {
    stands_for(scheme, @memory.objects, field.kind, stored[at], instance.fields[at])
  }

  if fields.is_empty() { @constants[(variant, instance.alternative)] = reference }
  reference
}

// An immediate that's held in part of a word loses the copies of its sign that don't fit there.
fn cut_to(slot: Slot, field: u64) -> u64 {
  if slot.is_whole { field } else { field & bits.mask(slot.width) }
}

fn add_tag(machine: Machine, address: u64, tag: Tag) -> u64 {
  proved require tag.width <= machine.tag_bits,
    address & bits.mask(machine.tag_bits) == 0,
    address <= bits.mask(machine.word_bits)
  claim tag.matches(result)
    and result - tag.value == address
    and result <= bits.mask(machine.word_bits)

  address | tag.value
}

// `stored` has the bits of each field.
fn immediate_word(machine: Machine, layout: Layout, stored: [u64]) -> u64 {
  proved require layout.storage == :immediate,
    layout.is_arranged(machine),
    fit(machine, layout, stored)
  claim layout.tag.matches(result) and result < 1 << layout.immediate_width()
  claim every at, field in stored { meaning.bits_in(machine, layout, at, result, []) == field }

  var word = layout.tag.value
  for at, slot in layout.shape.slots {
    invariant layout.tag.matches(word) and word < 1 << layout.end_of(at)
    invariant every done in 0..at {
      meaning.bits_in(machine, layout, done, word, []) == stored[done]
    }

    spec before = word
    word = bits.insert(word, slot.offset, slot.width, stored[at])
    proof bits.low_fields_agree(word, before, slot.offset, 0, layout.tag.width)
    prove every done in 0..at {
      meaning.bits_in(machine, layout, done, word, []) == stored[done]
    } by {
      bits.low_fields_agree(
        word,
        before,
        slot.offset,
        layout.shape.slots[done].offset,
        layout.shape.slots[done].width,
      )
    }
  }

  word
}

fn object_words(machine: Machine, layout: Layout, alternative: Size, stored: [u64]) -> List<u64> {
  proved require layout.storage != :immediate,
    layout.is_arranged(machine),
    fit(machine, layout, stored)
  proved require if layout.shape.header is some(header) { alternative <= bits.mask(header.width) }
  claim memory.can_be_object(machine, result)
  claim if layout.shape.header is some(header) {
    meaning.has_header(header, result[0], alternative)
  }

  claim every at, field in stored { meaning.bits_in(machine, layout, at, 0, result) == field }

  var words = List.filled(layout.shape.words, u64(0))
  if layout.shape.header is some(header) { write(edit words, machine, header, u64(alternative)) }

  for at, slot in layout.shape.slots {
    // Writing a field leaves the earlier ones as they were.
    invariant every done in 0..at {
      meaning.bits_at(machine, layout.shape.slots[done], words) == stored[done]
    }

    write(edit words, machine, slot, stored[at])
  }

  proof if layout.shape.header is some(header) {
    header_is_readable(machine, header, words, alternative)
  }

  words
}

fn Encoder.field(edit self, kind: Kind, value: Value) -> u64 {
  claim @extends(old self)
  claim if succeeds { @has_encoded(kind, value, result) }

  match (kind, value) {
    (:scalar(scalar), :scalar(number)) => bits.from_number(scalar.range, number)
    (:text, :text(text)) => @text(text)
    (:variant(variant), :instance(instance)) => @instance(variant, instance)
    else => panic("a value has its field's kind")
  }
}

// A text is an object of its own, with its size in bytes and then its UTF-8, lowest byte first.
fn Encoder.text(edit self, text: Str) -> u64 {
  claim @extends(old self)
  claim if succeeds {
    meaning.spells(@scheme.machine, memory.words_at(@memory.objects, result), text.bytes)
      and result <= bits.mask(@scheme.machine.word_bits)
  }

  machine = @memory.machine
  if u64(text.size) > bits.mask(machine.word_bits) { fail memory.Full {} }

  // allow(slow-guard): checking the words takes no longer than building them did.
  @memory.allocate(text_words(machine, text.bytes))
}

fn text_words(machine: Machine, text: [u8]) -> List<u64> {
  proved require text.size <= bits.mask(machine.word_bits)
  claim memory.can_be_object(machine, result) and meaning.spells(machine, result, text)

  var words: List<u64> = [u64(text.size)]
  size = machine.word_bytes()
  for index in 0..text.size.ceil_div(size) {
    invariant words.size == index + 1 and words[0] == text.size

    words.push(joined_bytes(text[index * size..].first_items(size)))
  }

  words
}

fn joined_bytes(bytes: [u8]) -> u64 {
  proved require bytes.size <= 8
  claim result <= bits.mask(bytes.size * 8)
  claim every at, byte in bytes { bits.extract(result, at * 8, 8) == byte }

  var word = u64(0)
  for at, byte in bytes {
    invariant word <= bits.mask(at * 8)
    invariant every done in 0..at { bits.extract(word, done * 8, 8) == bytes[done] }

    spec before = word
    word = bits.insert(word, at * 8, 8, byte)
    prove every done in 0..at { bits.extract(word, done * 8, 8) == bytes[done] } by {
      bits.low_fields_agree(word, before, at * 8, done * 8, 8)
    }
  }

  word
}

// Puts a field or a header in its slot of an object.
fn write(edit words: List<u64>, machine: Machine, slot: Slot, field: u64) {
  proved require memory.can_be_object(machine, words)
  proved require slot.is_inside(machine, words.size), field <= bits.mask(slot.capacity(machine))
  claim words.size == old words.size and memory.can_be_object(machine, words)
  claim meaning.bits_at(machine, slot, words) == field
  claim every other: Slot {
    if shapes.are_apart(machine, other, slot) {
      meaning.bits_at(machine, other, words) == meaning.bits_at(machine, other, old words)
    }
  } by {
    other_slot_is_kept(machine, old words, words, slot, field, other)
  }

  if slot.is_whole {
    write_words(edit words, machine, slot.word, machine.words_for(slot.width), field)
  } else if not slot.is_empty() {
    proof bits.deposit_fits(words[slot.word], slot.offset, slot.width, field, machine.word_bits)
    words[slot.word] = bits.deposit(words[slot.word], slot.offset, slot.width, field)
  }
}

// Splits a field into words, lowest first.
fn write_words(edit words: List<u64>, machine: Machine, first: Size, count: Size, field: u64) {
  proved require memory.can_be_object(machine, words), first + count <= words.size
  proved require count * machine.word_bits <= 64, field < 1 << (count * machine.word_bits)
  claim words.size == old words.size and memory.can_be_object(machine, words)
  claim meaning.joined(machine, words[first..first + count]) == field
  claim every at, word in words { first <= at < first + count or word == (old words)[at] }

  for at in 0..count {
    invariant meaning.joined(machine, words[first..first + at])
      == field & bits.mask(at * machine.word_bits)

    words[first + at] = bits.extract(field, at * machine.word_bits, machine.word_bits)
  }
}
