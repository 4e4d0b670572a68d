// Packs an object's small fields into words that they share with each other and with the header.
import ./machine { Machine }
import ./schema { Width }
import ./shapes { HeaderBits, Shape, Slot }

// `used` has how many of each word's low bits are taken. A small field's slot is empty until it's
// placed.
type Packer { machine: Machine, header: Slot?, slots: List<Slot>, used: List<Width> }
  claim is_draft(@machine, @header, @slots, @used)

spec fn is_draft(machine: Machine, header: Slot?, slots: [Slot], used: [Width]) -> Bool {
  (if header is some(first) {
    is_counted(machine, first, used)
      and every slot in slots { shapes.are_apart(machine, first, slot) }
  })
    and (every slot in slots { is_counted(machine, slot, used) })
    and every i, a in slots {
      every j, b in slots { i == j or shapes.are_apart(machine, a, b) }
    }
}

// All of the slot's bits are among those that are taken.
spec fn is_counted(machine: Machine, slot: Slot, used: [Width]) -> Bool {
  slot.is_empty()
    or (slot.is_inside(machine, used.size)
      and if slot.is_whole {
        every word in slot.word..slot.end(machine) { used[word] == machine.word_bits }
      } else {
        slot.offset + slot.width <= used[slot.word]
      })
}

// The fields of at least `least` bits have their slots, and the rest have empty ones.
spec fn is_placed(machine: Machine, slot: Slot, known: Width?, least: Int) -> Bool {
  width = known else machine.word_bits
  (slot.is_whole or known is not none) and slot.width == if width >= least { width } else { 0 }
}

spec fn Packer.has_placed(self, widths: [Width?], least: Int) -> Bool {
  @slots.size == widths.size
    and every at, slot in @slots { is_placed(@machine, slot, widths[at], least) }
}

// A field has no width if it may be a reference.
pub fn pack(machine: Machine, header_bits: HeaderBits?, widths: [Width?]) -> Shape {
  require if header_bits is some(bits) { bits <= machine.word_bits }
  claim result.is_sound(machine) and result.holds(machine, header_bits, widths)

  var packer = Packer(machine, header_bits, widths)
  for width in reverse 1..machine.word_bits {
    // The fields are placed from the widest down.
    invariant packer.has_placed(widths, width)

    packer.place_all(widths, width)
  }

  Shape {
    header: packer.header.map(slot => whole_if_alone(slot, packer.used)),
    slots: packer.slots.map(slot => whole_if_alone(slot, packer.used)),
    words: packer.used.size,
  }
}

// Places the header and the fields that aren't small.
fn Packer.new(machine: Machine, header_bits: HeaderBits?, widths: [Width?]) -> Packer {
  proved require if header_bits is some(bits) { bits <= machine.word_bits }
  claim result.machine == machine and result.header == header_bits.map(width => Slot { width })
  claim result.has_placed(widths, machine.word_bits)

  header = header_bits.map(width => Slot { width })
  var slots = List<Slot>(), used = List<Width>()
  if header_bits is some(bits) { used.push(bits) }
  for known in widths {
    width = known else machine.word_bits
    if width < machine.word_bits {
      slots.push(Slot { width: 0 })
    } else {
      slots.push(Slot { word: used.size, width, is_whole: true })
      used.grow_by(machine.words_for(width), machine.word_bits)
    }
  }

  Packer { machine, header, slots, used }
}

// Puts each field of this width in the first word that has room. A word that had none for one of
// them has none for the next, so one pass over the words serves them all.
fn Packer.place_all(edit self, widths: [Width?], width: Width) {
  proved require 0 < width < @machine.word_bits, @has_placed(widths, width + 1)
  claim @machine == old @machine and @header == old @header and @has_placed(widths, width)

  var word: Size = 0
  for at, known in widths {
    invariant is_draft(@machine, @header, @slots, @used)
      and @slots.size == widths.size
      and word <= @used.size

    // The fields before this one are placed down to this width, and the rest only above it.
    invariant every each, slot in @slots {
      is_placed(@machine, slot, widths[each], if each < at { width } else { width + 1 })
    }

    if known != width { continue }
    while word < @used.size and @used[word] + width > @machine.word_bits { word += 1 }
    if word == @used.size { @used.push(0) }
    @slots[at] = Slot { word, offset: @used[word], width }
    @used[word] += width
  }
}

fn whole_if_alone(slot: Slot, used: [Width]) -> Slot {
  if slot.width > 0 and used[slot.word] == slot.width {
    Slot { ..slot, is_whole: true }
  } else {
    slot
  }
}
