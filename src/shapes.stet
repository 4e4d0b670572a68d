// Where an object's header and fields go, and what the object then costs.
import ./machine { Machine, Prices }
import ./offers { Cost }
import ./schema { Alternative, Width }

// Where a field or a header is. `word` is a position in the object, and `offset` counts bits from
// the bottom of that word, or of an immediate. A whole slot has its words to itself.
pub data Slot { word: Size = 0, offset: Size = 0, width: Width, is_whole: Bool = false }

// The slots are in the fields' declared order. `words` is the size of the object.
pub data Shape { header: Slot? = none, slots: List<Slot>, words: Size = 0 }

// A header always has some bits. An object without one has `none` in its place.
pub type HeaderBits = Int where 1 <= it <= 64

// A header is loaded if the test sequence has to read it.
pub data Header { bits: HeaderBits, is_loaded: Bool }

// Returns the fewest bits that can number a type's alternatives, and at least one.
pub fn header_width(alternatives: Size) -> HeaderBits {
  claim result >= 1 and alternatives <= 1 << result
  claim result == 1 or alternatives > 1 << (result - 1)

  if alternatives <= 2 { 1 } else { u64(alternatives - 1).bit_width() }
}

// Such a slot takes no room, and is in no word.
pub fn Slot.is_empty(self) -> Bool { @width == 0 and not @is_whole }

// Returns the position after the slot's last word.
pub spec fn Slot.end(self, machine: Machine) -> Int {
  @word + if @is_whole { machine.words_for(@width) } else { 1 }
}

// Returns how many bits the slot can hold.
pub spec fn Slot.capacity(self, machine: Machine) -> Width {
  if @is_whole { machine.words_for(@width) * machine.word_bits } else { @width }
}

// Only a whole slot may run on from one word to the next.
pub spec fn Slot.is_inside(self, machine: Machine, words: Int) -> Bool {
  @is_empty()
    or (@end(machine) <= words
      and if @is_whole { @offset == 0 } else { @offset + @width <= machine.word_bits })
}

// A whole slot owns every bit of its words, even those that it doesn't use.
pub spec fn Slot.owns(self, machine: Machine, word: Int, bit: Int) -> Bool {
  @word <= word < @end(machine) and (@is_whole or @offset <= bit < @offset + @width)
}

pub spec fn are_apart(machine: Machine, a: Slot, b: Slot) -> Bool {
  a.is_empty()
    or b.is_empty()
    or a.end(machine) <= b.word
    or b.end(machine) <= a.word
    or (not a.is_whole
      and not b.is_whole
      and (a.offset + a.width <= b.offset or b.offset + b.width <= a.offset))
}

// The header comes first, everything is inside the object, and nothing overlaps.
pub spec fn Shape.is_sound(self, machine: Machine) -> Bool {
  (if @header is some(header) {
    header.word == 0
      and header.offset == 0
      and header.width <= machine.word_bits
      and header.is_inside(machine, @words)
      and every slot in @slots { are_apart(machine, header, slot) }
  })
    and (every slot in @slots { slot.is_inside(machine, @words) })
    and every i, a in @slots {
      every j, b in @slots { i == j or are_apart(machine, a, b) }
    }
}

// Each field has its width. One without a width may be a reference, and has a word to itself.
pub spec fn Shape.holds(
  self,
  machine: Machine,
  header_bits: HeaderBits?,
  widths: [Width?],
) -> Bool {
  @header?.width == header_bits and @slots.size == widths.size and every at, slot in @slots {
    slot.width == (widths[at] else machine.word_bits) and (slot.is_whole or widths[at] is not none)
  }
}

pub spec fn unpacked_words(machine: Machine, header_bits: HeaderBits?, widths: [Width?]) -> Int {
  (if header_bits is none { 0 } else { 1 })
    + widths.sum(width => machine.words_for(width else machine.word_bits))
}

// Gives the header, if there's one, and then each field whole words.
pub fn unpacked(machine: Machine, header_bits: HeaderBits?, widths: [Width?]) -> Shape {
  require if header_bits is some(bits) { bits <= machine.word_bits }
  claim result.is_sound(machine) and result.holds(machine, header_bits, widths)
  claim result.words == unpacked_words(machine, header_bits, widths) and result.words >= widths.size
  claim if result.header is some(slot) { slot.is_whole }
  claim every slot in result.slots { slot.is_whole }

  header = header_bits.map(width => Slot { width, is_whole: true })
  var slots = List<Slot>(), words: Size = if header is none { 0 } else { 1 }
  for at, known in widths {
    invariant words == unpacked_words(machine, header_bits, widths[..at]) and words >= at

    width = known else machine.word_bits
    slots.push(Slot { word: words, width, is_whole: true })
    words += machine.words_for(width)
  }

  Shape { header, slots, words }
}

// Covers creating the objects and reading their fields, but not telling them from other values.
pub fn Shape.cost(self, prices: Prices, alternative: Alternative, header: Header?) -> Cost {
  // Every word holds a field, unless it has just the header.
  loads = if @header?.is_whole == true or header?.is_loaded == true { @words - 1 } else { @words }
  shifting = @slots.count(slot => not slot.is_whole) * prices.shift
  Cost(alternative.created) * (prices.allocate + @words * prices.store + shifting)
    + Cost(alternative.inspected) * (loads * prices.load + shifting)
}
