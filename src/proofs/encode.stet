// Why the encoder's word stands for the value that it was given.
part of encode

spec fn Encoder.extends(self, earlier: Encoder) -> Bool {
  identical(@scheme, earlier.scheme) and earlier.memory.objects.is_prefix_of(@memory.objects)
}

spec fn Encoder.has_encoded(self, kind: Kind, value: Value, stored: u64) -> Bool {
  stands_for(@scheme, @memory.objects, kind, stored, value) and is_narrow(@scheme, kind, stored)
}

// A scalar has only the bits that its range needs, and anything else is one word.
spec fn is_narrow(scheme: Scheme, kind: Kind, stored: u64) -> Bool {
  match kind {
    :scalar(scalar) => stored <= bits.mask(scalar.range.width())
    :text | :variant(_) => stored <= bits.mask(scheme.machine.word_bits)
  }
}

// What an immediate stands for doesn't depend on any bits above its slots.
proof fn low_bits_decide(
  scheme: Scheme,
  objects: [Object],
  variant: Size,
  instance: Instance,
  whole: u64,
  cut: u64,
  width: Width,
) {
  require meaning.has_alternative(scheme, variant, instance.alternative)

  spec layout = scheme.encodings[variant].layouts[instance.alternative]

  require layout.storage == :immediate,
    layout.immediate_width() <= width,
    whole & bits.mask(width) == cut

  claim stands_for(scheme, objects, :variant(variant), whole, :instance(instance))
    == stands_for(scheme, objects, :variant(variant), cut, :instance(instance))

  bits.low_fields_agree(whole, cut, width, 0, layout.tag.width)
  prove every at, slot in layout.shape.slots {
    meaning.bits_in(scheme.machine, layout, at, whole, [])
      == meaning.bits_in(scheme.machine, layout, at, cut, [])
  } by {
    bits.low_fields_agree(whole, cut, width, slot.offset, slot.width)
  }
}

// A field that's cut to its slot fits there, and stands for the same value.
proof fn cutting_keeps_value(
  scheme: Scheme,
  objects: [Object],
  storage: Storage,
  slot: Slot,
  kind: Kind,
  whole: u64,
  value: Value,
) {
  require is_wide_enough(scheme.machine, storage, slot, kind, scheme.type_widths)
  require stands_for(scheme, objects, kind, whole, value), is_narrow(scheme, kind, whole)

  spec cut = cut_to(slot, whole)
  claim cut <= bits.mask(slot.capacity(scheme.machine)) and is_narrow(scheme, kind, cut)
  claim stands_for(scheme, objects, kind, cut, value)

  if not slot.is_whole and kind is :variant(variant) and value is :instance(instance) {
    low_bits_decide(scheme, objects, variant, instance, whole, cut, slot.width)
  }
}

spec fn is_constant(
  scheme: Scheme,
  objects: [Object],
  variant: Size,
  alternative: Size,
  word: u64,
) -> Bool {
  stands_for(scheme, objects, :variant(variant), word, :instance(Instance {
    alternative,
    fields: [],
  }))
    and is_narrow(scheme, :variant(variant), word)
    and scheme.encodings[variant].layouts[alternative].storage != :immediate
}

// Writing a field to its slot leaves alone any slot that's apart from it.
proof fn other_slot_is_kept(
  machine: Machine,
  before: [u64],
  after: [u64],
  slot: Slot,
  field: u64,
  other: Slot,
) {
  require after.size == before.size,
    slot.is_inside(machine, before.size),
    field <= bits.mask(slot.capacity(machine))
  require every at, word in after {
    if slot.is_empty() or at < slot.word or at >= slot.end(machine) {
      word == before[at]
    } else {
      slot.is_whole or word == bits.deposit(before[at], slot.offset, slot.width, field)
    }
  }

  require shapes.are_apart(machine, other, slot)
  claim meaning.bits_at(machine, other, after) == meaning.bits_at(machine, other, before)

  if not other.is_empty() and other.is_inside(machine, before.size) {
    if not other.is_whole and other.word == slot.word and not slot.is_empty() {
      bits.deposit_keeps(
        before[slot.word],
        slot.offset,
        slot.width,
        field,
        other.offset,
        other.width,
      )
    }
  }
}

proof fn header_is_readable(machine: Machine, header: Slot, words: [u64], alternative: Size) {
  require header.word == 0, header.offset == 0, header.width <= machine.word_bits, words.size > 0
  require alternative <= bits.mask(header.width),
    meaning.bits_at(machine, header, words) == alternative
  claim meaning.has_header(header, words[0], alternative)

  if header.is_whole { prove header.end(machine) == 1 }
}

spec fn fit(machine: Machine, layout: Layout, stored: [u64]) -> Bool {
  stored.size == layout.shape.slots.size
    and every at, slot in layout.shape.slots { stored[at] <= bits.mask(slot.capacity(machine)) }
}
