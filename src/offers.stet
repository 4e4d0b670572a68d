// The ways in which one alternative could be stored, and what each of them would cost.
import ./machine { Machine, Prices }
import ./packing
import ./schema { Alternative, Count, Kind, Variant, Width }
import ./shapes { Header, HeaderBits, Shape }

pub type Storage =
  | immediate  // the fields are in the word, above its tag
  | tagged     // the word refers to the fields, and has a tag of its own
  | header     // the word has a shared tag, and refers to a header that's followed by the fields

// Counts are multiplied by prices, so a cost can pass 64 bits.
pub type Cost = i128

// The cost covers creating the values and reading their fields, but not telling them from others.
pub data Offer { cost: Cost, longest_tag: Width }

// For all that a header costs, see `header_cost`.
pub data Candidate {
  inspected: Count,
  immediate: Offer?,
  tagged: Offer?,
  header: Offer,
  only_header_cost: Cost,
}

pub fn Candidate.offer(self, storage: Storage) -> Offer? {
  match storage {
    :immediate => @immediate
    :tagged => @tagged
    :header => @header
  }
}

// Returns what the alternative costs with a header, apart from tests and jumps.
//
// If its type has several headers, the test sequence loads the header's word. The offer leaves that
// load out, and reads any fields in that word for free. A type's only header is never loaded, so
// its object is priced separately, and may even be laid out differently.
pub fn Candidate.header_cost(self, prices: Prices, is_only: Bool) -> Cost {
  if is_only { @only_header_cost } else { @header.cost + Cost(@inspected) * prices.load }
}

// Returns the bits that a field needs, or none if it may be a reference. `type_widths` has the
// same answer for each variant type.
pub fn field_width(kind: Kind, type_widths: [Width?]) -> Width? {
  match kind {
    :scalar(scalar) => scalar.range.width()
    :text => none
    :variant(at) => type_widths[at]
  }
}

// Returns the result of `field_width` for each field of each alternative.
pub fn field_widths(variant: Variant, type_widths: [Width?]) -> List<List<Width?>> {
  variant.alternatives.map(alternative => {
    alternative.fields.map(field => field_width(field.kind, type_widths))
  })
}

// Returns the bits that all the fields need together, or none if one of them may be a reference.
pub fn payload_width(widths: [Width?]) -> Size? {
  claim (result is none) == widths.any(width => width is none)
  claim if result is some(total) { total == widths.sum(width => width else 0) }

  var total: Size = 0
  for width in widths { total += try width }
  total
}

// `widths` has the result of `field_width` for each of the alternative's fields, and `header_bits`
// is the width of its type's headers.
pub fn candidate(
  machine: Machine,
  alternative: Alternative,
  widths: [Width?],
  header_bits: HeaderBits,
) -> Candidate {
  // An immediate is offered exactly when the fields fit in a word, and its tag may use only the
  // rest.
  spec payload = widths.sum(width => width else 0)
  claim (result.immediate is not none)
    == (widths.all(width => width is not none) and payload <= machine.word_bits)
  claim if result.immediate is some(offer) { offer.longest_tag + payload == machine.word_bits }

  // A tagged reference needs fields to point at.
  claim (result.tagged is none) == widths.is_empty()

  // A reference's tag may use only the spare bits.
  claim if result.tagged is some(offer) { offer.longest_tag == machine.tag_bits }
  claim result.header.longest_tag == machine.tag_bits

  // An object is offered at the cost of the shape that it would get.
  claim if result.tagged is some(offer) {
    offer.cost == object_cost(machine, alternative, widths, header: none)
      and result.header.cost
        == object_cost(machine, alternative, widths, Header { bits: header_bits, is_loaded: true })
      and result.only_header_cost
        == object_cost(machine, alternative, widths, Header { bits: header_bits, is_loaded: false })
  }

  prices = machine.prices
  (created, inspected) = (Cost(alternative.created), Cost(alternative.inspected))

  var immediate: Offer? = none
  if payload_width(widths) is some(needed) and needed <= machine.word_bits {
    cost = (created + inspected) * widths.size * prices.shift
    immediate = Offer { cost, longest_tag: machine.word_bits - needed }
  }

  // Without fields, there's nothing for a tagged reference to point at, and every use of the
  // alternative can share one header that was set up in advance.
  longest_tag = machine.tag_bits
  if widths.is_empty() {
    return Candidate {
      inspected: alternative.inspected,
      immediate,
      tagged: none,
      header: Offer { cost: 0, longest_tag },
      only_header_cost: 0,
    }
  }

  tagged = object_cost(machine, alternative, widths, header: none)
  loaded = object_cost(machine, alternative, widths, Header { bits: header_bits, is_loaded: true })
  unloaded =
    object_cost(machine, alternative, widths, Header { bits: header_bits, is_loaded: false })
  Candidate {
    inspected: alternative.inspected,
    immediate,
    tagged: Offer { cost: tagged, longest_tag },
    header: Offer { cost: loaded, longest_tag },
    only_header_cost: unloaded,
  }
}

fn object_cost(
  machine: Machine,
  alternative: Alternative,
  widths: [Width?],
  header: Header?,
) -> Cost {
  object_shape(machine, alternative, widths, header).cost(machine.prices, alternative, header)
}

// An object is packed only if that makes it shorter, though not empty, and costs no more.
pub fn object_shape(
  machine: Machine,
  alternative: Alternative,
  widths: [Width?],
  header: Header?,
) -> Shape {
  claim result.is_sound(machine) and result.holds(machine, header?.bits, widths)
  claim widths.is_empty() or result.words > 0

  // It's never longer or dearer than with whole words for the header and for each field.
  spec words = shapes.unpacked_words(machine, header?.bits, widths)
  spec loads = shapes.unpacked_words(machine, none, widths)
  claim result.words <= words
  claim result.cost(machine.prices, alternative, header)
    <= alternative.created * (machine.prices.allocate + words * machine.prices.store)
      + alternative.inspected * (loads * machine.prices.load)

  plain = shapes.unpacked(machine, header?.bits, widths)
  if not machine.packs { return plain }

  packed = packing.pack(machine, header?.bits, widths)
  is_better = 0 < packed.words < plain.words
    and packed.cost(machine.prices, alternative, header)
      <= plain.cost(machine.prices, alternative, header)
  if is_better { packed } else { plain }
}
