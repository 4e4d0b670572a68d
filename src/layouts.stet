// Where one alternative's tag and fields go, once its storage has been chosen.
import ./machine { Machine }
import ./offers { Storage }
import ./schema { Alternative, Kind, Width }
import ./shapes { Header, Shape, Slot }
import ./tags { Tag }

// A header holds the position of its alternative in the type. An immediate's shape has only slots.
pub data Layout { storage: Storage, tag: Tag, shape: Shape }

pub spec fn Layout.immediate_width(self) -> Int {
  @tag.width + @shape.slots.sum(slot => slot.width)
}

// In an immediate, each field starts where the one before it ends, and the last ends inside the
// word. A reference's tag has only spare bits, and nothing in its object overlaps.
pub spec fn Layout.is_arranged(self, machine: Machine) -> Bool {
  if @storage == :immediate {
    (every at, slot in @shape.slots { slot.offset == @end_of(at) and not slot.is_whole })
      and @immediate_width() <= machine.word_bits
  } else {
    @tag.width <= machine.tag_bits and @shape.words > 0 and @shape.is_sound(machine)
  }
}

// Returns where an immediate's tag and its first `count` fields end.
pub spec fn Layout.end_of(self, count: Int) -> Int {
  require 0 <= count <= @shape.slots.size

  @tag.width + @shape.slots[..count].sum(slot => slot.width)
}

pub spec fn Layout.holds(
  self,
  machine: Machine,
  alternative: Alternative,
  type_widths: [Width?],
) -> Bool {
  @shape.slots.size == alternative.fields.size
    and (@storage != :tagged or @shape.slots.size > 0)
    and every at, slot in @shape.slots {
      is_wide_enough(machine, @storage, slot, alternative.fields[at].kind, type_widths)
    }
}

// What may be a reference needs a whole word of an object.
pub spec fn is_wide_enough(
  machine: Machine,
  storage: Storage,
  slot: Slot,
  kind: Kind,
  type_widths: [Width?],
) -> Bool {
  is_whole_word = storage != :immediate and slot.is_whole and slot.width == machine.word_bits
  match kind {
    :scalar(scalar) => slot.width == scalar.range.width()
    :text => is_whole_word
    :variant(at) => at < type_widths.size and (type_widths[at] == slot.width or is_whole_word)
  }
}

// Returns whether the last field runs on from its slot to the top of the word, in copies of its
// sign bit. No slot includes those, so they have no effect on what's chosen, here or in a holder.
pub fn Layout.extends_sign(self, machine: Machine, alternative: Alternative) -> Bool {
  machine.extends_signs and @storage == :immediate and alternative.ends_signed()
}

// Each field has its width, and an object has the shape that it was priced at.
pub spec fn Layout.is_laid_out(
  self,
  machine: Machine,
  alternative: Alternative,
  widths: [Width?],
  header: Header,
) -> Bool {
  its_header = if @storage == :header { header } else { none }
  @is_arranged(machine)
    and @shape.holds(machine, its_header?.bits, widths)
    and (@storage != :tagged or widths.size > 0)
    and (@storage == :immediate
      or @shape == offers.object_shape(machine, alternative, widths, its_header))
}

// `header` is the one that the object gets if its storage calls for one.
pub fn Layout.of(
  machine: Machine,
  alternative: Alternative,
  storage: Storage,
  tag: Tag,
  widths: [Width?],
  header: Header,
) -> Layout {
  proved require match storage {
    :immediate => fit_in_word(machine, tag, widths)
    :tagged => tag.width <= machine.tag_bits and widths.size > 0
    :header => tag.width <= machine.tag_bits
  }

  claim result.storage == storage and result.tag == tag
  claim result.is_laid_out(machine, alternative, widths, header)

  shape = match storage {
    :immediate => Shape { slots: word_slots(machine, tag, widths) }
    :tagged => offers.object_shape(machine, alternative, widths, header: none)
    :header => offers.object_shape(machine, alternative, widths, header)
  }

  Layout { storage, tag, shape }
}

spec fn fit_in_word(machine: Machine, tag: Tag, widths: [Width?]) -> Bool {
  widths.all(width => width is not none)
    and tag.width + widths.sum(width => width else 0) <= machine.word_bits
}

fn word_slots(machine: Machine, tag: Tag, widths: [Width?]) -> List<Slot> {
  proved require fit_in_word(machine, tag, widths)

  // Each field gets all the bits that it needs, above the tag and the fields before it, and inside
  // the word.
  claim result.size == widths.size
  claim every at, slot in result {
    widths[at] == slot.width and tag.width <= slot.offset <= machine.word_bits - slot.width
  }

  claim every slot in result { not slot.is_whole }
  claim every at in 1..result.size {
    result[at].offset == result[at - 1].offset + result[at - 1].width
  }

  var slots = List<Slot>(), offset: Size = tag.width
  for at, known in widths {
    invariant offset == tag.width + widths[..at].sum(width => width else 0)

    width = known else panic("a reference was put in an immediate")
    slots.push(Slot { offset, width })
    offset += width
  }

  slots
}
