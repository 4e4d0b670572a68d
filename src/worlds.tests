// Generated machines and types, for other modules' tests.
import random
import ./helpers
import ./machine { Machine, Prices }
import ./plans { Problem }
import ./schema { Alternative, Field, Kind, Range, Scalar, Schema, Variant }

pub data World {
  word: Word,
  tag_bits: TagBits,
  prices: DrawnPrices,
  packs: Bool,
  extends_signs: Bool,
  first: DrawnAlternative,
  others: List<DrawnAlternative>,
}

pub table Word | bits: Int {
  small        | 16
  medium       | 32
  large        | 64
}

pub type TagBits = Int where 0 <= it <= 4
pub type DrawnPrices = usual | custom(u8, u8, u8, u8, u8, u8)
pub data DrawnAlternative { fields: [DrawnField?; 2], created: u16, inspected: u16 }

// A field that's a few bits short of the word is the one that competes for tags.
pub type DrawnField = short_of_word(TagBits) | range(i8, u8) | signed(u8) | no_bits | text | itself

// Counts and prices from 0 to 2 make many plans cost the same.
pub fn World.with_ties(self) -> World {
  prices: DrawnPrices = match @prices {
    :usual => :usual
    :custom(test, jump, shift, load, store, allocate) =>
      :custom(test % 3, jump % 3, shift % 3, load % 3, store % 3, allocate % 3)
  }

  World { ..self, prices, first: @first.rare(), others: @others.map(other => other.rare()) }
}

fn DrawnAlternative.rare(self) -> DrawnAlternative {
  DrawnAlternative { ..self, created: @created % 3, inspected: @inspected % 3 }
}

// How often a profile saw each alternative.
pub type Profile = even | skewed | tied | mostly_unseen

// Generated lists are short, so a type of a real size gets its alternatives from a seed.
pub fn World.grown_to(self, size: Int, profile: Profile, seed: u32) -> World {
  var rng = random.new(seed), others = List<DrawnAlternative>()
  for _ in 1..size {
    others.push(DrawnAlternative {
      fields: [draw_field(edit rng), if rng.chance(0.25) { draw_field(edit rng) } else { none }],
      created: draw_count(edit rng, profile),
      inspected: draw_count(edit rng, profile),
    })
  }

  World { ..self, others }
}

fn draw_field(edit rng: random.Rng) -> DrawnField? {
  match rng.below(6) {
    0 => none
    1 => :short_of_word(rng.below(5))
    2 => :range(0, u8(rng.below(256)))
    3 => :signed(u8(rng.below(64)))
    4 => :text
    else => :itself
  }
}

fn draw_count(edit rng: random.Rng, profile: Profile) -> u16 {
  u16(match profile {
    :even => rng.below(1000)
    :skewed => rng.below(1 << rng.below(17))
    :tied => rng.below(3)
    :mostly_unseen => if rng.chance(0.25) { rng.below(1000) } else { 0 }
  })
}

pub fn World.machine(self) -> Machine {
  prices = match @prices {
    :usual => Prices {}
    :custom(test, jump, shift, load, store, allocate) => Prices {
      test,
      jump,
      shift,
      load,
      store,
      allocate,
    }
  }

  Machine {
    word_bits: @word.bits,
    tag_bits: @tag_bits,
    prices,
    packs: @packs,
    extends_signs: @extends_signs,
  }
}

pub fn World.schema(self) -> Schema {
  var alternatives = List<Alternative>()
  for at, drawn in [@first] + @others {
    var fields = List<Field>()
    for field in drawn.fields {
      if field is some(found) {
        fields.push(Field { name: "f{fields.size}", kind: @kind(found) })
      }
    }

    alternatives.push(Alternative {
      name: "A{at}",
      fields,
      created: drawn.created,
      inspected: drawn.inspected,
    })
  }

  Schema { variants: [Variant { name: "T", alternatives }] }
}

fn World.kind(self, field: DrawnField) -> Kind {
  match field {
    :short_of_word(spare) => integer(schema.unsigned(@word.bits - spare))
    :range(low, more) => integer(Range { low, high: Int(low) + more })
    :signed(width) => integer(schema.signed(Int(width) % 64 + 1))
    :no_bits => integer(schema.unsigned(0))
    :text => :text
    :itself => :variant(0)
  }
}

fn integer(range: Range) -> Kind { :scalar(Scalar { notation: :integer, range }) }

pub fn World.problem(self) -> Problem { helpers.problem_for(@machine(), @schema()) }
