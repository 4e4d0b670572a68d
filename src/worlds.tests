// Generated machines and types, for other modules' tests.
import ./machine { Machine, Prices }
import ./offers
import ./plans { Problem }
import ./schema { Alternative, Field, Kind, Range, Scalar, Schema, Variant }

pub data World {
  word: Word,
  tag_bits: TagBits,
  prices: DrawnPrices,
  first: DrawnAlternative,
  others: List<DrawnAlternative>,
}

pub table Word | bits: Int {
  small        | 16
  medium       | 32
  large        | 64
}

pub type TagBits = Int where 0 <= it <= 4
pub type DrawnPrices = usual | custom(u8, u8, u8, u8, u8, u8)
pub data DrawnAlternative { fields: [DrawnField?; 2], created: u16, inspected: u16 }

// A field that's a few bits short of the word is the one that competes for tags.
pub type DrawnField = short_of_word(TagBits) | range(i8, u8) | signed(u8) | text | itself

// Counts and prices from 0 to 2 make many plans cost the same.
pub fn World.with_ties(self) -> World {
  prices: DrawnPrices = match @prices {
    :usual => :usual
    :custom(test, jump, shift, load, store, allocate) =>
      :custom(test % 3, jump % 3, shift % 3, load % 3, store % 3, allocate % 3)
  }

  World { ..self, prices, first: @first.rare(), others: @others.map(other => other.rare()) }
}

fn DrawnAlternative.rare(self) -> DrawnAlternative {
  DrawnAlternative { ..self, created: @created % 3, inspected: @inspected % 3 }
}

pub fn World.machine(self) -> Machine {
  prices = match @prices {
    :usual => Prices {}
    :custom(test, jump, shift, load, store, allocate) => Prices {
      test,
      jump,
      shift,
      load,
      store,
      allocate,
    }
  }

  Machine { word_bits: @word.bits, tag_bits: @tag_bits, prices }
}

pub fn World.schema(self) -> Schema {
  var alternatives = List<Alternative>()
  for at, drawn in [@first] + @others {
    var fields = List<Field>()
    for field in drawn.fields {
      if field is some(found) {
        fields.push(Field { name: "f{fields.size}", kind: @kind(found) })
      }
    }

    alternatives.push(Alternative {
      name: "A{at}",
      fields,
      created: drawn.created,
      inspected: drawn.inspected,
    })
  }

  Schema { variants: [Variant { name: "T", alternatives }] }
}

fn World.kind(self, field: DrawnField) -> Kind {
  match field {
    :short_of_word(spare) => integer(schema.unsigned(@word.bits - spare))
    :range(low, more) => integer(Range { low, high: Int(low) + more })
    :signed(width) => integer(schema.signed(Int(width) % 64 + 1))
    :text => :text
    :itself => :variant(0)
  }
}

fn integer(range: Range) -> Kind { :scalar(Scalar { notation: :integer, range }) }

pub fn World.problem(self) -> Problem {
  candidates = @schema().variants[0].alternatives.map(alternative => {
    widths = alternative.fields.map(field => offers.field_width(field.kind, [none]))
    offers.candidate(@machine(), alternative, widths)
  })

  Problem(candidates, @machine().prices)
}
