// Why the encoder's word stands for the value that it was given.
part of encode

spec fn Encoder.extends(self, earlier: Encoder) -> Bool {
  identical(@scheme, earlier.scheme) and earlier.memory.objects.is_prefix_of(@memory.objects)
}

spec fn Encoder.has_encoded(self, kind: Kind, value: Value, stored: u64) -> Bool {
  stands_for(@scheme, @memory.objects, kind, stored, value) and is_narrow(@scheme, kind, stored)
}

// The bits are no more than this kind of field was given room for.
spec fn is_narrow(scheme: Scheme, kind: Kind, stored: u64) -> Bool {
  is_word = stored <= bits.mask(scheme.machine.word_bits)
  match kind {
    :scalar(scalar) => stored <= bits.mask(scalar.range.width())
    :text => is_word
    :variant(at) => is_word and stored <= bits.mask((scheme.type_widths.get(at) else none) else 64)
  }
}

spec fn is_constant(
  scheme: Scheme,
  objects: [Object],
  variant: Size,
  alternative: Size,
  word: u64,
) -> Bool {
  stands_for(scheme, objects, :variant(variant), word, :instance(Instance {
    alternative,
    fields: [],
  })) and is_narrow(scheme, :variant(variant), word)
}

spec fn fit(layout: Layout, stored: [u64]) -> Bool {
  stored.size == layout.slots.size
    and every at, slot in layout.slots { stored[at] <= bits.mask(slot.width) }
}
