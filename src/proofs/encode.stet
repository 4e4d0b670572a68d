// Why the encoder's word stands for the value that it was given.
part of encode

spec fn Encoder.extends(self, earlier: Encoder) -> Bool {
  identical(@scheme, earlier.scheme) and earlier.memory.objects.is_prefix_of(@memory.objects)
}

spec fn Encoder.has_encoded(self, kind: Kind, value: Value, stored: u64) -> Bool {
  stands_for(@scheme, @memory.objects, kind, stored, value) and is_narrow(@scheme, kind, stored)
}

// The bits are no more than this kind of field was given room for.
spec fn is_narrow(scheme: Scheme, kind: Kind, stored: u64) -> Bool {
  is_word = stored <= bits.mask(scheme.machine.word_bits)
  match kind {
    :scalar(scalar) => stored <= bits.mask(scalar.range.width())
    :text => is_word
    :variant(at) => is_word and stored <= bits.mask((scheme.type_widths.get(at) else none) else 64)
  }
}

spec fn is_constant(
  scheme: Scheme,
  objects: [Object],
  variant: Size,
  alternative: Size,
  word: u64,
) -> Bool {
  stands_for(scheme, objects, :variant(variant), word, :instance(Instance {
    alternative,
    fields: [],
  })) and is_narrow(scheme, :variant(variant), word)
}

// Writing a field to its slot leaves alone any slot that's apart from it.
proof fn other_slot_is_kept(
  machine: Machine,
  before: [u64],
  after: [u64],
  slot: Slot,
  field: u64,
  other: Slot,
) {
  require after.size == before.size,
    slot.is_inside(machine, before.size),
    field <= bits.mask(slot.width)
  require every at, word in after {
    if slot.is_empty() or at < slot.word or at >= slot.end(machine) {
      word == before[at]
    } else {
      slot.is_whole or word == bits.deposit(before[at], slot.offset, slot.width, field)
    }
  }

  require shapes.are_apart(machine, other, slot)
  claim meaning.bits_at(machine, other, after) == meaning.bits_at(machine, other, before)

  if not other.is_empty() and other.is_inside(machine, before.size) {
    if not other.is_whole and other.word == slot.word and not slot.is_empty() {
      bits.deposit_keeps(
        before[slot.word],
        slot.offset,
        slot.width,
        field,
        other.offset,
        other.width,
      )
    }
  }
}

proof fn header_is_readable(machine: Machine, header: Slot, words: [u64], alternative: Size) {
  require header.word == 0, header.offset == 0, header.width <= machine.word_bits, words.size > 0
  require alternative <= bits.mask(header.width),
    meaning.bits_at(machine, header, words) == alternative
  claim meaning.has_header(header, words[0], alternative)

  if header.is_whole { prove header.end(machine) == 1 }
}

spec fn fit(layout: Layout, stored: [u64]) -> Bool {
  stored.size == layout.slots.size
    and every at, slot in layout.slots { stored[at] <= bits.mask(slot.width) }
}
