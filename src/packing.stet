// Packs an object's small fields into words that they share with each other and with the header.
import ./machine { Machine }
import ./schema { Width }
import ./shapes { Shape, Slot }

// `used` has how many of each word's low bits are taken. A small field's slot is empty until it's
// placed.
type Packer { machine: Machine, header: Slot, slots: List<Slot>, used: List<Width> }

// `header_bits` is 0 if there's no header. A field has no width if it may be a reference.
pub fn pack(machine: Machine, header_bits: Width, widths: [Width?]) -> Shape {
  require header_bits <= machine.word_bits
  claim result.is_sound(machine) and result.holds(machine, header_bits, widths)

  var packer = Packer(machine, header_bits, widths)
  for width in reverse 1..machine.word_bits { packer.place_all(widths, width) }

  Shape {
    header: whole_if_alone(packer.header, packer.used),
    slots: packer.slots.map(slot => whole_if_alone(slot, packer.used)),
    words: packer.used.size,
  }
}

// Places the header and the fields that aren't small.
fn Packer.new(machine: Machine, header_bits: Width, widths: [Width?]) -> Packer {
  var slots = List<Slot>(), used = List<Width>()
  if header_bits > 0 { used.push(header_bits) }
  for known in widths {
    width = known else machine.word_bits
    if width < machine.word_bits {
      slots.push(Slot { width: 0 })
    } else {
      slots.push(Slot { word: used.size, width, is_whole: true })
      used.grow_by(machine.words_for(width), machine.word_bits)
    }
  }

  Packer { machine, header: Slot { width: header_bits }, slots, used }
}

// Puts each field of this width in the first word that has room. A word that had none for one of
// them has none for the next, so one pass over the words serves them all.
fn Packer.place_all(edit self, widths: [Width?], width: Width) {
  var word: Size = 0
  for at, known in widths {
    if known != width { continue }
    while word < @used.size and @used[word] + width > @machine.word_bits { word += 1 }
    if word == @used.size { @used.push(0) }
    @slots[at] = Slot { word, offset: @used[word], width }
    @used[word] += width
  }
}

fn whole_if_alone(slot: Slot, used: [Width]) -> Slot {
  if slot.width > 0 and used[slot.word] == slot.width {
    Slot { ..slot, is_whole: true }
  } else {
    slot
  }
}
